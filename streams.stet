// Whether two runs of one congruential generator share a state.

import big { Nat }
import ./word { Word }

// A run of `length` states: `start`, and those that follow it.
pub data Stream<W: Word> { start: W, length: Nat }

// For a longer stream, write `Stream { start, length }`.
pub fn Stream.new(start: W, length: u64) -> Stream<W> {
  Stream { start, length: Nat.from_u64(length) }
}

pub type Verdict = separate | overlapping(Meeting)

// The earliest state of the first stream that's also in the second, as the fewest steps that it
// takes each of them to get there.
pub data Meeting { first: Nat, second: Nat }

// Compares two streams on a cycle of `period` states, where the second starts `gap` steps after the
// first.
internal fn compare_on_cycle(
  period: Nat,
  gap: Nat,
  first_length: Nat,
  second_length: Nat,
) -> Verdict {
  require gap.compare(period) < 0

  // No state is in both of two separate streams.
  claim if result is :separate {
    every i in 0..first_length.value() {
      every j in 0..second_length.value() { not is_same_state(period, gap, i, j) }
    }
  }

  // An overlap is real, and lies within both streams.
  claim if result is :overlapping(meeting) {
    meeting.first.value() < first_length.value()
      and meeting.second.value() < second_length.value()
      and is_same_state(period, gap, meeting.first.value(), meeting.second.value())
  }

  if first_length.is_zero() or second_length.is_zero() { return :separate }
  if gap.is_zero() {
    return :overlapping(Meeting { first: Nat.zero(), second: Nat.zero() })
  }

  // One stream can only enter the other through its start.
  way_round = period.checked_sub(gap) else panic("the gap is less than the period")
  if way_round.compare(second_length) < 0 {
    :overlapping(Meeting { first: Nat.zero(), second: way_round })
  } else if gap.compare(first_length) < 0 {
    :overlapping(Meeting { first: gap, second: Nat.zero() })
  } else {
    :separate
  }
}

// Whether i steps of the first stream end at the same place on the cycle as j steps of the second.
spec fn is_same_state(period: Nat, gap: Nat, i: Int, j: Int) -> Bool {
  period.value() > 0 and i % period.value() == (gap.value() + j) % period.value()
}
