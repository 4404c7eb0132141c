// Checks a list of streams when the multiplier is odd.
//
// Every stream then goes round a cycle. Each is given a place on one line, which has a stretch for
// every cycle, and spans.stet finds where they overlap on that line.

part of lcg

fn Lcg.check_cycles(self, streams: [Stream<W>]) -> List<Finding> {
  proved require @is_invertible(), every stream in streams { @is_state(stream.start) }
  claim are_right(result, @recurrence(), streams)

  spans = streams.map(stream => @span_of(stream))
  findings = check_spans(spans)
  prove every number in 0..streams.size {
    findings[number].is_right(@recurrence(), streams, number)
  } by {
    line_settles_finding(@recurrence(), streams, spans, number, findings[number])
  }

  findings
}

// Lays a stream on the line that spans.stet searches. The cycles are in order of their homes, and
// each has room for twice as many states as the generator has.
fn Lcg.span_of(self, stream: Stream<W>) -> Span {
  proved require @is_invertible() and @is_state(stream.start)
  claim is_span_of(@recurrence(), stream, result)

  home = @home(stream.start)
  proof {
    homes.home_is_on_cycle(@recurrence(), stream.start.number())
    powers_of_two_agree(@bits + 1)
  }

  offset = @distance_on_cycle(home, stream.start) else panic("the home is on the same cycle")
  period = @period(home) catch _ { panic("the home is a state") }

  start = home.to_big().shl(@bits + 1).add(offset)
  Span { start, end: start.add(smaller(stream.length, period)), start_again: start.add(period) }
}

// Returns the least state of the cycle that this one is on. Steps that are taken in pairs keep some
// of the low bits, and give the rest every value. So it's this state or the next, with the rest 0.
fn Lcg.home(self, state: W) -> W {
  proved require @is_state(state)
  claim result.number() == homes.home_of(@recurrence(), state.number())

  kept = low_mask<W>(@lowest_changed_bit(state, 1))
  (even, odd) = (state.masked(kept), @next(state).masked(kept))
  if is_less(odd.to_big(), even.to_big()) { odd } else { even }
}
