// What a plan lays out, in exact integers and one step at a time. The claims about a Plan are made
// in these terms, and none of this is ever run.

import ./recurrence { Recurrence }

pub spec data Spacing { rule: Recurrence, seed: Int, stride: Int, length: Int }
  where seed >= 0 and stride >= 0 and length >= 0

// The state at this position of this worker's stream.
pub spec fn Spacing.state(self, worker: Int, position: Int) -> Int {
  @rule.after(@seed, worker * @stride + position)
}

// Whether these two workers share no state.
pub spec fn Spacing.are_apart(self, a: Int, b: Int) -> Bool {
  opaque
  every i in 0..@length {
    every j in 0..@length { @state(a, i) != @state(b, j) }
  }
}

// Whether no two of this many workers share a state.
pub spec fn Spacing.has_room(self, workers: Int) -> Bool {
  opaque
  every b in 0..workers {
    every a in 0..b { @are_apart(a, b) }
  }
}
