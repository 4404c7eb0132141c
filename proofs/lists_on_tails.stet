// Why comparing streams a depth at a time finds every state that they share.

part of lcg

spec fn is_tail_of<W: Word>(rule: Recurrence, stream: Stream<W>, tail: Tail<W>) -> Bool {
  tail.start.number() == stream.start.number() < pow2(rule.bits)
    and cycles.is_depth(rule, stream.start.number(), tail.deepest)
    and tail.deepest <= rule.bits
    and tail.shallowest == max(tail.deepest + 1 - stream.length.value(), 0)
}

spec fn are_tails_of<W: Word>(rule: Recurrence, streams: [Stream<W>], tails: [Tail<W>]) -> Bool {
  tails.size == streams.size
    and every number in 0..streams.size { is_tail_of(rule, streams[number], tails[number]) }
}

spec fn Tail.has(self, depth: Int) -> Bool { @shallowest <= depth <= @deepest }

spec fn Tail.state(self, rule: Recurrence, depth: Int) -> Int {
  rule.after(@start.number(), @deepest - depth)
}

spec fn is_state_at<W: Word>(rule: Recurrence, tail: Tail<W>, depth: Int, state: W?) -> Bool {
  match state {
    some(word) => tail.has(depth) and word.number() == tail.state(rule, depth)
    none => not tail.has(depth)
  }
}

spec fn are_twins<W: Word>(states: [W?], a: Int, b: Int) -> Bool {
  0 <= a < states.size
    and 0 <= b < states.size
    and a != b
    and states[a] is not none
    and states[a] == states[b]
}

// Whether this is the lowest twin among the first `count` states.
spec fn is_lowest_twin<W: Word>(states: [W?], number: Int, count: Int, twin: Size?) -> Bool {
  match twin {
    some(other) => are_twins(states, number, other)
      and every lower in 0..other { not are_twins(states, number, lower) }
    none => every other in 0..count { not are_twins(states, number, other) }
  }
}

// Whether the map says where each of the first `count` states first appears.
spec fn are_firsts<W: Word>(firsts: Map<W, Size>, states: [W?], count: Int) -> Bool {
  count <= states.size
    and (every state, first in firsts { first < count and states[first] == some(state) })
    and every number in 0..count {
      if states[number] is some(state) { firsts.get(state) is some(first) and first <= number }
    }
}

spec fn meet<W: Word>(rule: Recurrence, tails: [Tail<W>], a: Int, b: Int, depth: Int) -> Bool {
  0 <= a < tails.size
    and 0 <= b < tails.size
    and a != b
    and tails[a].has(depth)
    and tails[b].has(depth)
    and tails[a].state(rule, depth) == tails[b].state(rule, depth)
}

// Whether this stream meets none of the first `count` at this depth.
spec fn meets_none<W: Word>(
  rule: Recurrence,
  tails: [Tail<W>],
  number: Int,
  count: Int,
  depth: Int,
) -> Bool {
  opaque
  every other in 0..count { not meet(rule, tails, number, other, depth) }
}

// Whether this finding is right as far as `depth`.
spec fn is_found<W: Word>(
  rule: Recurrence,
  tails: [Tail<W>],
  number: Int,
  depth: Int,
  finding: Finding,
) -> Bool {
  require 0 <= number < tails.size

  :overlapping(found) = finding else return every deeper in depth..rule.bits + 1 {
    meets_none(rule, tails, number, tails.size, deeper)
  }

  met_at = tails[number].deepest - found.position.value()
  meet(rule, tails, number, found.other, met_at)
    and found.other_position.value() == tails[found.other].deepest - met_at
    and meets_none(rule, tails, number, found.other, met_at)
    and every deeper in met_at + 1..rule.bits + 1 {
      meets_none(rule, tails, number, tails.size, deeper)
    }
}

proof fn twin_is_meeting<W: Word>(
  rule: Recurrence,
  tails: [Tail<W>],
  states: [W?],
  number: Int,
  depth: Int,
  twin: Size?,
) {
  require states.size == tails.size, 0 <= number < tails.size
  require every at in 0..tails.size { is_state_at(rule, tails[at], depth, states[at]) }
  require is_lowest_twin(states, number, states.size, twin)
  claim if twin is some(other) {
    meet(rule, tails, number, other, depth) and meets_none(rule, tails, number, other, depth)
  } else {
    meets_none(rule, tails, number, tails.size, depth)
  }

  prove every other in 0..tails.size {
    are_twins(states, number, other) == meet(rule, tails, number, other, depth)
  } by {
    if states[number] is some(a) and states[other] is some(b) { prove a.is_same(b) == (a == b) }
  }
}

// Walks that have met reach the end of the tail together.
proof fn is_no_deeper(
  rule: Recurrence,
  a: Int,
  a_depth: Int,
  i: Int,
  b: Int,
  b_depth: Int,
  j: Int,
) {
  require a >= 0, b >= 0, cycles.is_depth(rule, a, a_depth), cycles.is_depth(rule, b, b_depth)
  require i >= 0, j >= 0, rule.after(a, i) == rule.after(b, j)
  claim a_depth - i <= max(b_depth - j, 0)

  rest = max(b_depth - j, 0)
  cycles.steps_add(rule, a, i, rest)
  cycles.steps_add(rule, b, j, rest)
  cycles.same_place_on_tail(rule, b, b_depth, j + rest, j + rest + 1)
  cycles.same_place_on_tail(rule, a, a_depth, i + rest, i + rest + 1)
}

proof fn shared_state_is_meeting<W: Word>(
  rule: Recurrence,
  streams: [Stream<W>],
  tails: [Tail<W>],
  a: Int,
  i: Int,
  b: Int,
  j: Int,
) {
  require are_tails_of(rule, streams, tails), 0 <= a < tails.size, 0 <= b < tails.size, a != b
  require 0 <= i < streams[a].length.value(), 0 <= j < streams[b].length.value()

  spec from_a = streams[a].start.number()
  spec from_b = streams[b].start.number()
  spec is_shared = rule.after(from_a, i) == rule.after(from_b, j)
  claim if is_shared { meet(rule, tails, a, b, max(tails[a].deepest - i, 0)) }

  if not is_shared { return }
  (a_depth, b_depth) = (tails[a].deepest, tails[b].deepest)
  is_no_deeper(rule, from_a, a_depth, i, from_b, b_depth, j)
  is_no_deeper(rule, from_b, b_depth, j, from_a, a_depth, i)
  cycles.same_place_on_tail(rule, from_a, a_depth, i, min(i, a_depth))
}

proof fn depths_settle_finding<W: Word>(
  rule: Recurrence,
  streams: [Stream<W>],
  tails: [Tail<W>],
  number: Int,
  finding: Finding,
) {
  require are_tails_of(rule, streams, tails), 0 <= number < tails.size
  require is_found(rule, tails, number, 0, finding)
  claim finding.is_right(rule, streams, number)

  start = streams[number].start.number()
  count = if finding is :overlapping(found) {
    found.position.value()
  } else {
    streams[number].length.value()
  }

  prove every other in 0..streams.size {
    every i in 0..count {
      every j in 0..streams[other].length.value() {
        if other != number {
          rule.after(start, i) != rule.after(streams[other].start.number(), j)
        }
      }
    }
  } by {
    shared_state_is_meeting(rule, streams, tails, number, i, other, j)
    prove meets_none(rule, tails, number, tails.size, max(tails[number].deepest - i, 0))
  }

  :overlapping(found) = finding else return
  prove every lower in 0..found.other {
    every j in 0..streams[lower].length.value() {
      if lower != number {
        rule.after(streams[lower].start.number(), j) != rule.after(start, count)
      }
    }
  } by {
    shared_state_is_meeting(rule, streams, tails, number, count, lower, j)
  }

  (other_start, steps) = (streams[found.other].start.number(), found.other_position.value())
  prove every fewer in 0..steps {
    rule.after(other_start, fewer) != rule.after(other_start, steps)
  } by {
    cycles.same_place_on_tail(rule, other_start, tails[found.other].deepest, fewer, steps)
  }
}
