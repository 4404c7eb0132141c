// The answers that the check in lists.stet gives, and what it takes for them to be right.

import big { Nat }
import ./recurrence { Recurrence }
import ./streams { Stream, are_apart }
import ./word { Word }

// How one stream of a list stands to all the others.
pub type Finding = separate | overlapping(Overlap)

// The earliest position in a stream whose state is in another, the lowest-numbered other stream
// that holds that state, and the state's earliest position there.
pub data Overlap { position: Nat, other: Size, other_position: Nat }

// Whether no other stream of the list holds any of this one's first `count` states.
pub spec fn is_alone<W: Word>(
  rule: Recurrence,
  streams: [Stream<W>],
  number: Int,
  count: Int,
) -> Bool {
  require 0 <= number < streams.size

  every other in 0..streams.size {
    other == number or are_apart(rule, streams[number], count, streams[other])
  }
}

// Whether this is the right finding on one stream of a list, for use in claims.
pub spec fn Finding.is_right<W: Word>(
  self,
  rule: Recurrence,
  streams: [Stream<W>],
  number: Int,
) -> Bool {
  opaque

  require 0 <= number < streams.size

  (start, length) = (streams[number].start.number(), streams[number].length.value())
  :overlapping(Overlap { position, other, other_position }) =
    self else return is_alone(rule, streams, number, length)
  state = rule.after(start, position.value())
  position.value() < length
    and is_alone(rule, streams, number, position.value())
    and other < streams.size
    and other != number
    and other_position.value() < streams[other].length.value()
    and rule.is_distance(streams[other].start.number(), state, other_position.value())
    and every lower in 0..other { lower == number or streams[lower].lacks(rule, state) }
}

// Whether each stream of the list has the right finding, in order.
pub spec fn are_right<W: Word>(
  findings: [Finding],
  rule: Recurrence,
  streams: [Stream<W>],
) -> Bool {
  findings.size == streams.size
    and every number in 0..streams.size { findings[number].is_right(rule, streams, number) }
}
