// With an odd multiplier, all the states of a cycle have the same home, which is on that cycle.

import ../recurrence { Recurrence }
import ./cycles { changed_bit, period_bits }
import ./twos { twos, twos_of_fewer, twos_of_remainders, twos_of_small }

pub spec fn home_of(rule: Recurrence, state: Int) -> Int {
  opaque

  require state >= 0
  claim 0 <= result < pow2(rule.bits)

  kept = pow2(changed_bit(rule, state, 2))
  min(rule.after(state, 0) % kept, rule.after(state, 1) % kept)
}

proof fn share_low_bits(a: Int, b: Int, low: Int, bits: Int) {
  require a >= 0, b >= 0, 0 <= low <= bits
  claim (twos(a - b, bits) >= low) == (a % pow2(low) == b % pow2(low))

  twos_of_fewer(a - b, low, bits)
  twos_of_remainders(a, b, low)
  twos_of_small(a % pow2(low) - b % pow2(low), low)
}

proof fn pairs_keep_low_bits(rule: Recurrence, start: Int, steps: Int) {
  require rule.multiplier % 2 == 1, start >= 0, steps >= 0

  spec low = changed_bit(rule, start, 2)
  claim rule.after(start, steps) % pow2(low) == rule.after(start, steps % 2) % pow2(low)

  cycles.changed_bit_later(rule, start, steps % 2, steps - steps % 2)
  cycles.changed_bit_by_count(rule, start, steps - steps % 2)
  share_low_bits(rule.after(start, steps), rule.after(start, steps % 2), low, rule.bits)
}

proof fn same_changed_bit(rule: Recurrence, start: Int, first: Int, steps: Int) {
  require rule.multiplier % 2 == 1, start >= 0, first >= 0, steps >= 0
  claim changed_bit(rule, rule.after(start, first), steps) == changed_bit(rule, start, steps)

  cycles.changed_bit_later(rule, start, first, steps)
  cycles.steps_add(rule, start, first, steps)
}

pub proof fn same_cycle(rule: Recurrence, start: Int, steps: Int) {
  require rule.multiplier % 2 == 1, start >= 0, steps >= 0

  spec later = rule.after(start, steps)
  claim home_of(rule, later) == home_of(rule, start)
  claim period_bits(rule, later) == period_bits(rule, start)

  // The period follows from the two changed bits.
  same_changed_bit(rule, start, steps, 1)
  same_changed_bit(rule, start, steps, 2)

  // The later state and its next have the same low bits as the start and its next, in some order.
  cycles.steps_add(rule, start, steps, 0)
  cycles.steps_add(rule, start, steps, 1)
  pairs_keep_low_bits(rule, start, steps)
  pairs_keep_low_bits(rule, start, steps + 1)
}

// Every bit above the kept ones has a leap that mends it. The walk back is the rest of the cycle.
proof fn high_bits_can_be_mended(rule: Recurrence, start: Int, taken: Int, end: Int) {
  require rule.multiplier % 2 == 1, 0 <= start < pow2(rule.bits), taken >= 0
  require 0 <= end < pow2(rule.bits)

  spec wrong_bit = twos(rule.after(start, taken) - end, rule.bits)

  require wrong_bit >= changed_bit(rule, start, 2)
  decreases rule.bits - wrong_bit

  claim not rule.never_reaches(end, start)

  if wrong_bit < rule.bits {
    power = wrong_bit - changed_bit(rule, start, 2) + 1
    cycles.leap_mends_bit(rule, start, taken, power, end)
    high_bits_can_be_mended(rule, start, taken + pow2(power), end)
  } else {
    twos_of_small(rule.after(start, taken) - end, rule.bits)
    if rule.never_reaches(end, start) { cycles.never_meet(rule, end, 0, start, taken) }
  }
}

pub proof fn home_is_on_cycle(rule: Recurrence, state: Int) {
  require rule.multiplier % 2 == 1, 0 <= state < pow2(rule.bits)
  claim not rule.never_reaches(home_of(rule, state), state)

  (home, low) = (home_of(rule, state), changed_bit(rule, state, 2))
  taken = if home == rule.after(state, 0) % pow2(low) { 0 } else { 1 }
  share_low_bits(rule.after(state, taken), home, low, rule.bits)
  high_bits_can_be_mended(rule, state, taken, home)
}

pub proof fn period_fits(rule: Recurrence, state: Int) {
  require rule.multiplier % 2 == 1, state >= 0
  claim pow2(period_bits(rule, state)) <= pow2(rule.bits)

  cycles.changed_bit_by_count(rule, state, 2)
}
