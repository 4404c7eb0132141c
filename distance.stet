// How far apart two states of a congruential generator are.
//
// With an odd multiplier, a leap of 2^i steps has a *lowest changed bit*, which is the same for all
// the states of one cycle. It rises with i: by one or more from a single step to two, and by
// exactly one for each doubling after that. So the lowest bit in which two states differ says which
// power of two is the lowest in their distance.

part of lcg

// Returns the fewest steps that lead from `start` to `end`, or none if no number of steps does.
pub fn Lcg.distance(self, start: W, end: W) -> Nat? fails Refusal {
  claim succeeds == (@is_state(start) and @is_state(end))

  @check(start)
  @check(end)
  if @is_invertible() { @distance_on_cycle(start, end) } else { @distance_on_tail(start, end) }
}

// Returns the length of the cycle that the generator goes round from this state, or ends up in.
pub fn Lcg.period(self, state: W) -> Nat fails Refusal {
  @check(state)
  if not @is_invertible() or @next(state) == state { return Nat.from_u64(1) }

  // The period is the first power of two whose lowest changed bit is beyond the state's.
  Nat.from_u64(2).shl(@bits - @lowest_changed_bit(state, 1))
}

// Returns `bits` if the leap of 2^power steps leaves the state as it was.
fn Lcg.lowest_changed_bit(self, state: W, power: Size) -> Int {
  min(@ahead[power].apply(state).first_difference(state), @bits)
}

fn Lcg.distance_on_cycle(self, start: W, end: W) -> Nat? {
  by_one_step = @lowest_changed_bit(start, 0)
  by_two_steps = @lowest_changed_bit(start, 1)

  var count = [u64(0); 4], reached = start, wrong_bit = start.first_difference(end)
  while wrong_bit < @bits {
    power = if wrong_bit >= by_two_steps {
      wrong_bit - by_two_steps + 1
    } else if wrong_bit == by_one_step {
      0
    } else {
      return none  // No leap can mend this bit without spoiling a lower one.
    }

    count[power / 64] |= u64(1) << (power % 64)
    reached = @ahead[power].apply(reached)
    wrong_bit = reached.first_difference(end)
  }

  Nat.from_limbs(count)
}

// With an even multiplier, each step pushes at least one bit of the start out of the top. So within
// `bits` steps, every state has reached the one that never changes.
fn Lcg.distance_on_tail(self, start: W, end: W) -> Nat? {
  var reached = start
  for steps in 0..=@bits {
    if reached == end { return Nat.from_u64(u64(steps)) }
    reached = @next(reached)
  }

  none
}

// Says whether two streams of this generator share a state, and if so, where.
pub fn Lcg.compare_streams(self, first: Stream<W>, second: Stream<W>) -> Verdict fails Refusal {
  claim succeeds == (@is_state(first.start) and @is_state(second.start))

  @check(first.start)
  @check(second.start)
  if not @is_invertible() { return @compare_tails(first, second) }

  // Two different cycles have no state in common.
  gap = @distance_on_cycle(first.start, second.start) else return :separate

  // allow(slow-guard): the loop compares at most five limbs.
  streams.compare_on_cycle(@period(first.start), gap, first.length, second.length)
}

// Tails can merge without either passing through the other's start, so each of the first stream's
// states has to be looked for. It has no new ones after `bits` steps.
fn Lcg.compare_tails(self, first: Stream<W>, second: Stream<W>) -> Verdict {
  var state = first.start
  for count in 0..=@bits {
    steps = Nat.from_u64(u64(count))
    if steps == first.length { break }
    if @distance_on_tail(second.start, state) is some(found) and found.compare(second.length) < 0 {
      return :overlapping(Meeting { first: steps, second: found })
    }

    state = @next(state)
  }

  :separate
}
