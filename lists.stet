// Checks a list of streams, each against all the others, without comparing them in pairs.
//
// lists_on_cycles.stet does the work for an odd multiplier, and lists_on_tails.stet for an even.

part of lcg

// Says of each stream whether it shares a state with any other, and if so, where it first does.
pub fn Lcg.check_streams(self, streams: [Stream<W>]) -> List<Finding> fails BadStream {
  claim succeeds == every stream in streams { @is_state(stream.start) }
  claim if fails BadStream { number } {
    number < streams.size
      and not @is_state(streams[number].start)
      and every earlier in 0..number { @is_state(streams[earlier].start) }
  }

  claim if succeeds { are_right(result, @recurrence(), streams) }

  // No stream is called separate that shares a state, and none that's alone is accused.
  claim if succeeds {
    every number in 0..streams.size {
      (result[number] is :separate)
        == is_alone(@recurrence(), streams, number, streams[number].length.value())
    }
  }

  claim terminates
  claim never panics

  for number, stream in streams {
    @check(stream.start) catch _ { fail BadStream { number } }
  }

  if not @is_invertible() { return @check_tails(streams) }
  @check_cycles(streams)
}
