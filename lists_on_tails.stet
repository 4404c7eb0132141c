// Checks a list of streams when the multiplier is even.
//
// Every stream then runs down a tail, to the one state that never changes. A state's *depth* is the
// number of steps that it has left to go. Two streams can only share a state at the same depth, so
// they're compared a depth at a time, from the deepest.

part of lcg

// A stream's start, and the depths of its states, which are from `deepest` down to `shallowest`.
type Tail<W: Word> { start: W, deepest: Int, shallowest: Int }

fn Lcg.check_tails(self, streams: [Stream<W>]) -> List<Finding> {
  spec rule = @recurrence()
  proved require not @is_invertible(), every stream in streams { @is_state(stream.start) }
  claim are_right(result, rule, streams)

  tails = streams.map(stream => @tail_of(stream))
  prove are_tails_of(rule, streams, tails)
  var findings = List.filled(streams.size, Finding.separate)
  for depth in reverse 0..@bits + 1 {
    invariant findings.size == tails.size
    invariant every done in 0..tails.size { is_found(rule, tails, done, depth, findings[done]) }

    states = tails.map(tail => @state_at(tail, depth))
    twins = lowest_twins(states)
    for number, twin in twins {
      invariant findings.size == tails.size
      invariant every done in 0..number { is_found(rule, tails, done, depth, findings[done]) }
      invariant every left in number..tails.size {
        is_found(rule, tails, left, depth + 1, findings[left])
      }

      proof twin_is_meeting(rule, tails, states, number, depth, twin)
      if twin is some(other) and findings[number] is :separate {
        position = Nat.from_u64(u64(tails[number].deepest - depth))
        other_position = Nat.from_u64(u64(tails[other].deepest - depth))
        findings[number] = :overlapping(Overlap { position, other, other_position })
      }
    }
  }

  prove every number in 0..streams.size { findings[number].is_right(rule, streams, number) } by {
    depths_settle_finding(rule, streams, tails, number, findings[number])
  }

  findings
}

fn Lcg.tail_of(self, stream: Stream<W>) -> Tail<W> {
  proved require not @is_invertible() and @is_state(stream.start)
  claim is_tail_of(@recurrence(), stream, result)

  depth = @depth_of(stream.start)
  states = smaller(stream.length, depth.add(one()))
  deepest = to_int(depth)
  Tail { start: stream.start, deepest, shallowest: deepest + 1 - to_int(states) }
}

// Returns none if the stream has no state at this depth.
fn Lcg.state_at(self, tail: Tail<W>, depth: Int) -> W? {
  proved require @is_state(tail.start) and tail.deepest <= @bits and depth >= 0
  claim is_state_at(@recurrence(), tail, depth, result)

  if not (tail.shallowest <= depth <= tail.deepest) { return none }
  @jump(tail.start, tail.deepest - depth) catch _ { panic("the start was checked") }
}

// For each state in the list, returns the lowest other index that has the same one.
fn lowest_twins<W: Word>(states: [W?]) -> List<Size?> {
  claim result.size == states.size
  claim every number in 0..states.size {
    is_lowest_twin(states, number, states.size, result[number])
  }

  var twins = List<Size?>.filled(states.size, none), firsts = Map<W, Size>()
  for number, entry in states {
    invariant twins.size == states.size and are_firsts(firsts, states, number)
    invariant every done in 0..number { is_lowest_twin(states, done, number, twins[done]) }
    invariant every left in number..states.size { twins[left] is none }

    state = entry else continue
    first = firsts.get_or_insert(state, number)
    if first == number { continue }

    twins[number] = first
    if twins[first] is none { twins[first] = number }
  }

  twins
}
