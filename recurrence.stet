// What a congruential generator does, in exact integers and one step at a time. The claims about an
// Lcg are made in these terms, and none of this is ever run.

pub spec data Recurrence { multiplier: Int, increment: Int, bits: Int }
  where multiplier >= 0 and increment >= 0 and bits >= 1

// A number of steps, which may be too large for an Int.
pub spec data Steps { count: Int } where count >= 0

// The state that this many single steps reach. Only the low `bits` bits of the start matter.
pub spec fn Recurrence.after(self, start: Int, steps: Int) -> Int {
  require start >= 0
  claim 0 <= result < pow2(@bits)

  if steps <= 0 { return start % pow2(@bits) }
  (@after(start, steps - 1) * @multiplier + @increment) % pow2(@bits)
}

// Whether `end` is that many steps after `start`, or before it if `steps` is negative.
pub spec fn Recurrence.is_jump(self, start: Int, steps: Int, end: Int) -> Bool {
  require start >= 0, end >= 0

  if steps >= 0 { @after(start, steps) == end } else { @after(end, -steps) == start }
}

// Whether no two states step to the same one.
pub spec fn Recurrence.is_one_to_one(self) -> Bool {
  opaque
  every a in 0..pow2(@bits) {
    every b in 0..pow2(@bits) { a == b or @after(a, 1) != @after(b, 1) }
  }
}

// Whether this many steps lead from `start` to `end`, and no fewer do.
pub spec fn Recurrence.is_distance(self, start: Int, end: Int, steps: Int) -> Bool {
  require start >= 0

  @after(start, steps) == end and every fewer in 0..steps { @after(start, fewer) != end }
}

pub spec fn Recurrence.never_reaches(self, start: Int, end: Int) -> Bool {
  require start >= 0

  every steps: Steps { @after(start, steps.count) != end }
}

// Whether the state that's `bits` steps on is on a cycle of exactly this length.
pub spec fn Recurrence.is_period(self, start: Int, period: Int) -> Bool {
  require start >= 0

  period > 0
    and @after(start, @bits + period) == @after(start, @bits)
    and every fewer in 1..period { @after(start, @bits + fewer) != @after(start, @bits) }
}
