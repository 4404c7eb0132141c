// A stream of a congruential generator, and what it means for two of them to share no state.
//
// pairs.stet checks a pair of streams, and lists.stet checks a list of them.

import big { Nat }
import ./recurrence { Recurrence }
import ./word { Word }

// A run of `length` states: `start`, and those that follow it.
pub data Stream<W: Word> { start: W, length: Nat }

// For a longer stream, write `Stream { start, length }`.
pub fn Stream.new(start: W, length: u64) -> Stream<W> {
  claim result.start == start and result.length.value() == length

  Stream { start, length: Nat.from_u64(length) }
}

// Whether none of the first stream's first `count` states is in the second, for use in claims.
pub spec fn are_apart<W: Word>(
  rule: Recurrence,
  first: Stream<W>,
  count: Int,
  second: Stream<W>,
) -> Bool {
  every i in 0..count {
    every j in 0..second.length.value() {
      rule.after(first.start.number(), i) != rule.after(second.start.number(), j)
    }
  }
}

// Whether this state is nowhere in the stream, for use in claims.
pub spec fn Stream.lacks(self, rule: Recurrence, state: Int) -> Bool {
  every position in 0..@length.value() { rule.after(@start.number(), position) != state }
}
