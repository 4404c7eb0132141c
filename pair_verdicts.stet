// The answer that the check in pairs.stet gives, and what it takes for that answer to be right.

import big { Nat }
import ./recurrence { Recurrence }
import ./streams { Stream, are_apart }
import ./word { Word }

pub type Verdict = separate | overlapping(Meeting)

// The earliest state of the first stream that's also in the second, as the fewest steps that it
// takes each of them to get there.
pub data Meeting { first: Nat, second: Nat }

// Whether this is the right verdict on two streams, for use in claims.
pub spec fn Verdict.is_right<W: Word>(
  self,
  rule: Recurrence,
  first: Stream<W>,
  second: Stream<W>,
) -> Bool {
  :overlapping(meeting) = self else return are_apart(rule, first, first.length.value(), second)
  (i, j) = (meeting.first.value(), meeting.second.value())
  i < first.length.value()
    and j < second.length.value()
    and rule.is_distance(second.start.number(), rule.after(first.start.number(), i), j)
    and are_apart(rule, first, i, second)
}
