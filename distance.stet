// How far apart two states of a congruential generator are.
//
// With an odd multiplier, a leap of 2^i steps has a *lowest changed bit*, which is the same for all
// the states of one cycle. It rises with i: by one or more from a single step to two, and by
// exactly one for each doubling after that. So the lowest bit in which two states differ says which
// power of two is the lowest in their distance.

part of lcg

// Returns the fewest steps that lead from `start` to `end`, or none if no number of steps does.
pub fn Lcg.distance(self, start: W, end: W) -> Nat? fails Refusal {
  claim succeeds == (@is_state(start) and @is_state(end))
  claim if succeeds { @is_measured(start, end, result) }
  claim terminates
  claim never panics

  @check(start)
  @check(end)
  if @is_invertible() { @distance_on_cycle(start, end) } else { @distance_on_tail(start, end) }
}

// Whether this is the right answer from `distance`, for use in claims.
pub spec fn Lcg.is_measured(self, start: W, end: W, distance: Nat?) -> Bool {
  match distance {
    some(steps) => @recurrence().is_distance(start.number(), end.number(), steps.value())
    none => @recurrence().never_reaches(start.number(), end.number())
  }
}

// Returns the length of the cycle that the generator goes round from this state, or ends up in.
pub fn Lcg.period(self, state: W) -> Nat fails Refusal {
  spec rule = @recurrence()
  claim succeeds == @is_state(state)
  claim if succeeds { rule.is_period(state.number(), result.value()) }
  claim if succeeds and @is_invertible() {
    result.value() == pow2(cycles.period_bits(rule, state.number()))
  }

  claim terminates
  claim never panics

  @check(state)
  proof {
    cycles.period_is_right(rule, state.number())
    twos_of_small(@next(state).number() - state.number(), @bits)
    prove @next(state).is_same(state) == (cycles.changed_bit(rule, state.number(), 1) == @bits)
    powers_of_two_agree(@bits - cycles.changed_bit(rule, state.number(), 2))
  }

  if not @is_invertible() or @next(state) == state { return Nat.from_u64(1) }

  // The period is the first power of two whose lowest changed bit is beyond the state's.
  Nat.from_u64(2).shl(@bits - @lowest_changed_bit(state, 1))
}

// Returns `bits` if the leap of 2^power steps leaves the state as it was.
fn Lcg.lowest_changed_bit(self, state: W, power: Size) -> Int {
  proved require power <= @bits
  claim result == cycles.changed_bit(@recurrence(), state.number(), pow2(power))

  proof {
    leap_lands(@recurrence(), @ahead[power], pow2(power), state)
    difference_in_low_bits(@recurrence(), @ahead[power].apply(state), state)
  }

  min(@ahead[power].apply(state).first_difference(state), @bits)
}

fn Lcg.distance_on_cycle(self, start: W, end: W) -> Nat? {
  spec rule = @recurrence()
  spec from = start.number()
  spec to = end.number()
  proved require @is_invertible() and @is_state(start) and @is_state(end)
  claim @is_measured(start, end, result)
  claim if result is some(steps) { steps.value() < pow2(cycles.period_bits(rule, from)) }
  claim terminates

  by_one_step = @lowest_changed_bit(start, 0)
  by_two_steps = @lowest_changed_bit(start, 1)

  var count = [u64(0); 4], reached = start, wrong_bit = start.first_difference(end)
  spec var next_power = 0
  proof {
    cycles.changed_bit_by_count(rule, from, 0)
    difference_in_low_bits(rule, start, end)
  }

  while wrong_bit < @bits {
    spec taken = big.limbs_value(count)

    invariant rule.after(reached.number(), 0) == rule.after(from, taken)
    invariant min(wrong_bit, @bits) == twos(rule.after(from, taken) - to, @bits)

    // The count's bits are found from the lowest up.
    invariant 0 <= next_power <= cycles.period_bits(rule, from) and taken < pow2(next_power)
    invariant next_power == 0 or wrong_bit > cycles.leap_bit(rule, from, next_power - 1)
    decreases W.width - wrong_bit

    power = if wrong_bit >= by_two_steps {
      wrong_bit - by_two_steps + 1
    } else if wrong_bit == by_one_step {
      0
    } else {
      proof cycles.is_off_cycle(rule, from, taken, to)
      return none  // No leap can mend this bit without spoiling a lower one.
    }

    proof {
      cycles.leap_mends_bit(rule, from, taken, power, to)
      pow2_grows(next_power, power)
      sets_higher_bit(count, power)
      leap_lands(rule, @ahead[power], pow2(power), reached)
      cycles.steps_add(rule, reached.number(), 0, pow2(power))
      cycles.steps_add(rule, from, taken, pow2(power))
    }

    spec mended_bit = wrong_bit
    count[power / 64] |= u64(1) << (power % 64)
    reached = @ahead[power].apply(reached)
    wrong_bit = reached.first_difference(end)
    spec next_power = power + 1
    proof {
      prove rule.after(reached.number(), 0) == rule.after(from, taken + pow2(power))
      difference_in_low_bits(rule, reached, end)
      prove mended_bit < wrong_bit <= W.width
    }
  }

  proof {
    taken = big.limbs_value(count)
    twos_of_small(rule.after(from, taken) - to, @bits)
    pow2_grows(next_power, cycles.period_bits(rule, from))
    cycles.is_nearest(rule, from, taken)
  }

  Nat.from_limbs(count)
}

// With an even multiplier, each step pushes at least one bit of the start out of the top. So within
// `bits` steps, every state has reached the one that never changes.
fn Lcg.distance_on_tail(self, start: W, end: W) -> Nat? {
  spec rule = @recurrence()
  spec from = start.number()
  spec to = end.number()
  proved require not @is_invertible() and @is_state(start)
  claim @is_measured(start, end, result)

  var reached = start
  for steps in 0..@bits + 1 {
    invariant reached.number() == rule.after(from, steps)
    invariant every fewer in 0..steps { rule.after(from, fewer) != to }

    prove reached.is_same(end) == (reached.number() == to)
    if reached == end { return Nat.from_u64(u64(steps)) }
    reached = @next(reached)
  }

  proof cycles.is_off_tail(rule, from, to)
  none
}

// Returns a state's *depth*, which is the fewest steps that take it to the end of its tail.
internal fn Lcg.depth_of(self, state: W) -> Nat {
  proved require not @is_invertible() and @is_state(state)
  claim cycles.is_depth(@recurrence(), state.number(), result.value()), result.value() <= @bits

  end = @jump(state, @bits) catch _ { panic("the state fits") }
  @distance_on_tail(state, end) else panic("a jump led there")
}
