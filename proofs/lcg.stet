// Why a congruential generator's tables and jumps are right.

part of lcg

proof fn fits_if_unmasked<W: Word>(word: W, mask: W, bits: Int) {
  require 0 <= bits <= W.width, mask.number() == pow2(bits) - 1
  claim (word.masked(mask) == word) == (word.number() < pow2(bits))

  prove word.masked(mask).is_same(word) == (word.number() < pow2(bits))
}

// The generator that has this leap as its single step.
spec fn Leap.recurrence(self, bits: Int) -> Recurrence {
  require bits >= 1

  Recurrence { multiplier: @multiplier.number(), increment: @increment.number(), bits }
}

// Whether the leap does the same to every state as this many single steps.
spec fn Leap.takes(self, rule: Recurrence, steps: Int) -> Bool {
  opaque
  every state in 0..pow2(rule.bits) {
    (state * @multiplier.number() + @increment.number()) % pow2(rule.bits)
      == rule.after(state, steps)
  }
}

spec fn are_squares<W: Word>(leaps: [Leap<W>], rule: Recurrence) -> Bool {
  leaps.size == rule.bits + 1
    and every power in 0..leaps.size { leaps[power].takes(rule, pow2(power)) }
}

spec fn are_inverses<W: Word>(leaps: [Leap<W>], rule: Recurrence) -> Bool {
  leaps.size == rule.bits + 1
    and every power in 0..leaps.size { leaps[power].takes(rule, pow2(rule.bits) - pow2(power)) }
}

proof fn first_leaps<W: Word>(step: Leap<W>, bits: Int) {
  require bits >= 1

  spec still = Leap { multiplier: W.from_u64(1), increment: W.from_u64(0) }
  claim still.takes(step.recurrence(bits), 0)
  claim step.takes(step.recurrence(bits), 1)
}

// Wrapping at the word's full width leaves the generator's bits right.
proof fn low_bits_survive(number: Int, bits: Int, width: Int) {
  require number >= 0, 0 <= bits <= width
  claim number % pow2(width) % pow2(bits) == number % pow2(bits)

  pow2_of_sum(bits, width - bits)
}

proof fn leap_lands<W: Word>(rule: Recurrence, leap: Leap<W>, steps: Int, state: W) {
  require rule.bits <= W.width, steps >= 0, leap.takes(rule, steps)
  claim rule.after(leap.apply(state).number(), 0) == rule.after(state.number(), steps)

  (start, multiplier, increment) =
    (state.number(), leap.multiplier.number(), leap.increment.number())
  low_bits_survive(start * multiplier + increment, rule.bits, W.width)
  cycles.remainders_multiply_add(start, multiplier, increment, pow2(rule.bits))
  cycles.steps_add(rule, start, 0, steps)
}

proof fn leaps_add<W: Word>(rule: Recurrence, first: Leap<W>, m: Int, second: Leap<W>, n: Int) {
  require rule.bits <= W.width, m >= 0, n >= 0, first.takes(rule, m), second.takes(rule, n)
  claim first.then(second).takes(rule, m + n)

  modulus = pow2(rule.bits)
  (a, b) = (first.multiplier.number(), first.increment.number())
  (c, d) = (second.multiplier.number(), second.increment.number())
  both = first.then(second)
  (e, f) = (both.multiplier.number(), both.increment.number())
  low_bits_survive(a * c, rule.bits, W.width)
  low_bits_survive(b * c + d, rule.bits, W.width)
  prove e % modulus == a * c % modulus and f % modulus == (b * c + d) % modulus

  prove every state in 0..modulus { (state * e + f) % modulus == rule.after(state, m + n) } by {
    cycles.remainders_multiply_add(state, e, f, modulus)
    cycles.remainders_multiply_add(state, a * c, b * c + d, modulus)
    cycles.remainders_multiply_add(state * a + b, c, d, modulus)
    cycles.steps_add(rule, state, m, n)
  }
}

// Whether the low bits of `reached` are that many steps from the start.
spec fn has_traveled(
  rule: Recurrence,
  start: Int,
  is_backward: Bool,
  steps: Int,
  reached: Int,
) -> Bool {
  require start >= 0, reached >= 0

  if is_backward {
    rule.after(reached, steps) == start
  } else {
    rule.after(start, steps) == rule.after(reached, 0)
  }
}

proof fn lowest_bit_of_limb(limb: u64, at: Int) {
  require limb != 0, at >= 0
  claim big.place_value(2 * at) * limb
    == big.place_value(2 * at) * masks.clear_first_set_bit(limb)
      + pow2(64 * at + masks.first_set_bit(limb))

  bit = masks.first_set_bit(limb)
  prove limb == masks.clear_first_set_bit(limb) + (1 << bit)
  pow2_is_shift(bit)
  pow2_of_sum(64 * at, bit)
  big.limb_place_value(at)
  powers_of_two_agree(64 * at)
}

proof fn powers_of_two_agree(power: Int) { claim big.power(2, power) == pow2(power) }

proof fn travels_on<W: Word>(
  rule: Recurrence,
  leaps: [Leap<W>],
  start: Int,
  is_backward: Bool,
  taken: Int,
  reached: W,
  power: Int,
) {
  require rule.bits <= W.width, start >= 0, taken >= 0, power >= 0
  require if is_backward {
    rule.multiplier % 2 == 1 and are_inverses(leaps, rule)
  } else {
    are_squares(leaps, rule)
  }

  require has_traveled(rule, start, is_backward, taken, reached.number())

  spec leap = leaps[min(power, rule.bits)]
  claim has_traveled(rule, start, is_backward, taken + pow2(power), leap.apply(reached).number())

  (here, there) = (reached.number(), leap.apply(reached).number())
  (short, long) = (pow2(min(power, rule.bits)), pow2(power))
  if is_backward {
    pow2_grows(min(power, rule.bits), rule.bits)
    leap_lands(rule, leap, pow2(rule.bits) - short, reached)

    // Undoing the leap completes a whole number of periods.
    cycles.long_leaps_agree(rule, here, max(power, rule.bits))
    cycles.steps_add(rule, there, 0, long)
    cycles.steps_add(rule, here, pow2(rule.bits) - short, long)
    cycles.steps_add(rule, there, long, taken)
    cycles.steps_add(rule, here, 0, taken)
  } else {
    leap_lands(rule, leap, short, reached)
    if power > rule.bits { cycles.long_leaps_agree(rule, here, rule.bits) }

    cycles.steps_add(rule, here, 0, long)
    cycles.steps_add(rule, start, taken, long)
  }
}
