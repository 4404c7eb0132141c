// Which of many evenly spaced streams is the first to hold a given place on a cycle.
//
// The place is some way past each worker's start, going forward round the cycle. That's its
// *offset*, and a worker holds the place if the offset is less than the length. The search keeps
// two ways to skip workers, one that lowers the offset and one that raises it. As in Euclid's
// algorithm, each is added to the other to make it finer, so a 256-bit cycle takes only a few
// hundred rounds. The first holder can always be reached by some number of each.

part proofs/strides

import big { Nat }
import ./counts { difference, divide, gets_below, is_less, larger, one, steps_to_get_below }
import ./recurrence { Steps }

// What's being looked for, for use in claims.
internal spec data Search { place: Int, stride: Int, length: Int, period: Int }
  where place >= 0 and stride >= 0 and length >= 0 and period > 0

internal spec fn Search.offset(self, worker: Int) -> Int {
  opaque

  claim 0 <= result < @period

  (@place - worker * @stride).floor_mod(@period)
}

internal spec fn Search.is_holder(self, worker: Int) -> Bool { @offset(worker) < @length }

// Some number of workers, and the offset, or the change in it, that they come to.
type Skip { workers: Nat, offset: Nat }

// Adds a skip that goes the other way, as many times as it takes to bring the offset below `bound`.
fn Skip.reduced(self, other: Skip, bound: Nat) -> Skip {
  proved require 0 < other.offset.value() <= bound.value()
  claim is_reduced(result, self, other, bound.value())

  times = steps_to_get_below(@offset, bound, other.offset)
  Skip {
    workers: @workers.add(times.mul(other.workers)),
    offset: difference(@offset, times.mul(other.offset)),
  }
}

// Worker k holds `length` places from k * stride on. Returns none if no worker ever holds this one.
internal fn first_holder(place: Nat, stride: Nat, length: Nat, period: Nat) -> Nat? {
  proved require period.value() > 0
  spec search = Search {
    place: place.value(),
    stride: stride.value(),
    length: length.value(),
    period: period.value(),
  }

  claim if result is some(first) { search.is_holder(first.value()) }
  claim every worker: Steps {
    if search.is_holder(worker.count) { result is some(first) and first.value() <= worker.count }
  }

  claim terminates
  claim never panics except ["deep recursion"]

  var here = Skip { workers: Nat.zero(), offset: divide(place, period).remainder }
  var up = Skip { workers: Nat.zero(), offset: period }

  // A whole period makes no difference, and keeps this from being 0.
  var down = Skip { workers: one(), offset: stride.add(period) }

  proof search_begins(search, here, down, up)
  loop {
    // The skips are true ones, and every holder can still be reached by them.
    invariant search.is_at(here, down, up) and down.offset.value() > 0
    decreases down.offset.value()

    spec (old_here, old_down, old_up) = (here, down, up)
    here = here.reduced(down, larger(length, down.offset))
    proof {
      here_moves_on(search, old_here, down, up, here)
      search_ends(search, here, down, up)
    }

    if is_less(here.offset, length) { return here.workers }

    // Another skip down would go past 0, so a finer one is needed.
    up = up.reduced(down, down.offset)
    proof {
      up_gets_finer(search, here, down, old_up, up)
      search_ends(search, here, down, up)
    }

    if up.offset.is_zero() { return none }
    down = down.reduced(up, larger(here.offset, up.offset).add(one()))
    proof down_gets_finer(search, here, old_down, up, down)
  }
}
