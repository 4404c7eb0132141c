// Which of many evenly spaced streams is the first to hold a given place on a cycle.
//
// The place is some way past each worker's start, going forward round the cycle. That's its
// *offset*, and a worker holds the place if the offset is less than the length. The search keeps
// two ways to skip workers, one that lowers the offset and one that raises it. As in Euclid's
// algorithm, each is added to the other to make it finer, so a 256-bit cycle takes only a few
// hundred rounds. The first holder can always be reached by some number of each.

import big { Nat }
import ./counts { difference, divide, is_less, larger, one, steps_to_get_below }

// Some number of workers, and the offset, or the change in it, that they come to.
type Skip { workers: Nat, offset: Nat }

// Adds a skip that goes the other way, as many times as it takes to bring the offset below `bound`.
fn Skip.reduced(self, other: Skip, bound: Nat) -> Skip {
  times = steps_to_get_below(@offset, bound, other.offset)
  Skip {
    workers: @workers.add(times.mul(other.workers)),
    offset: difference(@offset, times.mul(other.offset)),
  }
}

// Worker k holds `length` places from k * stride on. Returns none if no worker ever holds this one.
internal fn first_holder(place: Nat, stride: Nat, length: Nat, period: Nat) -> Nat? {
  var here = Skip { workers: Nat.zero(), offset: divide(place, period).remainder }
  var up = Skip { workers: Nat.zero(), offset: period }

  // A whole period makes no difference, and keeps this from being 0.
  var down = Skip { workers: one(), offset: stride.add(period) }
  loop {
    here = here.reduced(down, larger(length, down.offset))
    if is_less(here.offset, length) { return here.workers }

    // Another skip down would go past 0, so a finer one is needed.
    up = up.reduced(down, down.offset)
    if up.offset.is_zero() { return none }
    down = down.reduced(up, larger(here.offset, up.offset).add(one()))
  }
}
