// Checks a list of streams when the multiplier is even.
//
// Every stream then runs down a tail, to the one state that never changes. A state's *depth* is the
// number of steps that it has left to go. Two streams can only share a state at the same depth, so
// they're compared a depth at a time, from the deepest.

part of lcg

// A stream's start, and the depths of its states, which are from `deepest` down to `shallowest`.
type Tail<W: Word> { start: W, deepest: Int, shallowest: Int }

fn Lcg.check_tails(self, streams: [Stream<W>]) -> List<Finding> {
  tails = streams.map(stream => @tail_of(stream))
  var findings = List.filled(streams.size, Finding.separate)
  for depth in reverse 0..@bits + 1 {
    twins = lowest_twins(tails.map(tail => @state_at(tail, depth)))
    for number, twin in twins {
      if twin is some(other) and findings[number] is :separate {
        position = Nat.from_u64(u64(tails[number].deepest - depth))
        other_position = Nat.from_u64(u64(tails[other].deepest - depth))
        findings[number] = :overlapping(Overlap { position, other, other_position })
      }
    }
  }

  findings
}

fn Lcg.tail_of(self, stream: Stream<W>) -> Tail<W> {
  end = @jump(stream.start, @bits) catch _ { panic("the start was checked") }
  depth = @distance_on_tail(stream.start, end) else panic("a jump led there")
  states = smaller(stream.length, depth.add(one()))
  deepest = to_int(depth)
  Tail { start: stream.start, deepest, shallowest: deepest + 1 - to_int(states) }
}

// Returns none if the stream has no state at this depth.
fn Lcg.state_at(self, tail: Tail<W>, depth: Int) -> W? {
  if not (tail.shallowest <= depth <= tail.deepest) { return none }
  @jump(tail.start, tail.deepest - depth) catch _ { panic("the start was checked") }
}

// For each state in the list, returns the lowest other index that has the same one.
fn lowest_twins<W: Word>(states: [W?]) -> List<Size?> {
  var twins = List<Size?>.filled(states.size, none), firsts = Map<W, Size>()
  for number, entry in states {
    state = entry else continue
    first = firsts.get_or_insert(state, number)
    if first == number { continue }

    twins[number] = first
    if twins[first] is none { twins[first] = number }
  }

  twins
}
