// Whether two runs of one congruential generator share a state.

import big { Nat }
import ./recurrence { Recurrence }
import ./word { Word }

// A run of `length` states: `start`, and those that follow it.
pub data Stream<W: Word> { start: W, length: Nat }

// For a longer stream, write `Stream { start, length }`.
pub fn Stream.new(start: W, length: u64) -> Stream<W> {
  claim result.start == start and result.length.value() == length

  Stream { start, length: Nat.from_u64(length) }
}

pub type Verdict = separate | overlapping(Meeting)

// The earliest state of the first stream that's also in the second, as the fewest steps that it
// takes each of them to get there.
pub data Meeting { first: Nat, second: Nat }

// How one stream of a list stands to all the others.
pub type Finding = separate | overlapping(Overlap)

// The earliest position in a stream whose state is in another, the lowest-numbered other stream
// that holds that state, and the state's earliest position there.
pub data Overlap { position: Nat, other: Size, other_position: Nat }

// Whether none of the first stream's first `count` states is in the second, for use in claims.
pub spec fn are_apart<W: Word>(
  rule: Recurrence,
  first: Stream<W>,
  count: Int,
  second: Stream<W>,
) -> Bool {
  every i in 0..count {
    every j in 0..second.length.value() {
      rule.after(first.start.number(), i) != rule.after(second.start.number(), j)
    }
  }
}

// Whether this is the right verdict on two streams, for use in claims.
pub spec fn Verdict.is_right<W: Word>(
  self,
  rule: Recurrence,
  first: Stream<W>,
  second: Stream<W>,
) -> Bool {
  :overlapping(meeting) = self else return are_apart(rule, first, first.length.value(), second)
  (i, j) = (meeting.first.value(), meeting.second.value())
  i < first.length.value()
    and j < second.length.value()
    and rule.is_distance(second.start.number(), rule.after(first.start.number(), i), j)
    and are_apart(rule, first, i, second)
}

// Whether no other stream of the list holds any of this one's first `count` states.
pub spec fn is_alone<W: Word>(
  rule: Recurrence,
  streams: [Stream<W>],
  number: Int,
  count: Int,
) -> Bool {
  require 0 <= number < streams.size

  every other in 0..streams.size {
    other == number or are_apart(rule, streams[number], count, streams[other])
  }
}

// Whether this state is nowhere in the stream, for use in claims.
pub spec fn Stream.lacks(self, rule: Recurrence, state: Int) -> Bool {
  every position in 0..@length.value() { rule.after(@start.number(), position) != state }
}

// Whether this is the right finding on one stream of a list, for use in claims.
pub spec fn Finding.is_right<W: Word>(
  self,
  rule: Recurrence,
  streams: [Stream<W>],
  number: Int,
) -> Bool {
  opaque

  require 0 <= number < streams.size

  (start, length) = (streams[number].start.number(), streams[number].length.value())
  :overlapping(Overlap { position, other, other_position }) =
    self else return is_alone(rule, streams, number, length)
  state = rule.after(start, position.value())
  position.value() < length
    and is_alone(rule, streams, number, position.value())
    and other < streams.size
    and other != number
    and other_position.value() < streams[other].length.value()
    and rule.is_distance(streams[other].start.number(), state, other_position.value())
    and every lower in 0..other { lower == number or streams[lower].lacks(rule, state) }
}

// Whether each stream of the list has the right finding, in order.
pub spec fn are_right<W: Word>(
  findings: [Finding],
  rule: Recurrence,
  streams: [Stream<W>],
) -> Bool {
  findings.size == streams.size
    and every number in 0..streams.size { findings[number].is_right(rule, streams, number) }
}

// Compares two streams on a cycle of `period` states, where the second starts `gap` steps after the
// first.
internal fn compare_on_cycle(
  period: Nat,
  gap: Nat,
  first_length: Nat,
  second_length: Nat,
) -> Verdict {
  require gap.compare(period) < 0

  // No state is in both of two separate streams.
  claim if result is :separate {
    every i in 0..first_length.value() {
      every j in 0..second_length.value() { not is_same_state(period, gap, i, j) }
    }
  }

  // An overlap is real, and lies within both streams.
  claim if result is :overlapping(meeting) {
    meeting.first.value() < first_length.value()
      and meeting.second.value() < second_length.value()
      and is_same_state(period, gap, meeting.first.value(), meeting.second.value())
  }

  // Neither stream gets there any sooner, and the first has no earlier state that's in the second.
  claim if result is :overlapping(meeting) {
    (every j in 0..meeting.second.value() {
      not is_same_state(period, gap, meeting.first.value(), j)
    })
      and every i in 0..meeting.first.value() {
        every j in 0..second_length.value() { not is_same_state(period, gap, i, j) }
      }
  }

  if first_length.is_zero() or second_length.is_zero() { return :separate }
  if gap.is_zero() {
    return :overlapping(Meeting { first: Nat.zero(), second: Nat.zero() })
  }

  // One stream can only enter the other through its start.
  way_round = period.checked_sub(gap) else panic("the gap is less than the period")
  if way_round.compare(second_length) < 0 {
    :overlapping(Meeting { first: Nat.zero(), second: way_round })
  } else if gap.compare(first_length) < 0 {
    :overlapping(Meeting { first: gap, second: Nat.zero() })
  } else {
    :separate
  }
}

// Whether i steps of the first stream end at the same place on the cycle as j steps of the second.
internal spec fn is_same_state(period: Nat, gap: Nat, i: Int, j: Int) -> Bool {
  period.value() > 0 and i % period.value() == (gap.value() + j) % period.value()
}
