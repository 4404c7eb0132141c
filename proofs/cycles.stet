// The cycles of a congruential generator, worked out from how many low bits its states share.

import ../recurrence { Recurrence, Steps }
import ./twos {
  twos, twos_of_fewer, twos_of_multiple, twos_of_negative, twos_of_power, twos_of_product,
  twos_of_remainders, twos_of_small, twos_of_sum,
}

pub proof fn steps_add(rule: Recurrence, start: Int, first: Int, second: Int) {
  require start >= 0, first >= 0, second >= 0
  decreases second
  claim rule.after(rule.after(start, first), second) == rule.after(start, first + second)

  if second > 0 { steps_add(rule, start, first, second - 1) }
}

// High bits never affect lower ones.
pub proof fn remainders_multiply_add(a: Int, b: Int, c: Int, modulus: Int) {
  require a >= 0, b >= 0, c >= 0, modulus > 0
  claim (a * b + c) % modulus == (a % modulus * b + c) % modulus
  claim (a * b + c) % modulus == (a * (b % modulus) + c % modulus) % modulus
}

// An odd multiplier keeps the bits that two states share, and an even one adds to them.
pub proof fn shared_bits_after(rule: Recurrence, a: Int, b: Int, steps: Int) {
  require a >= 0, b >= 0, steps >= 0
  decreases steps

  spec shared_bits = twos(rule.after(a, steps) - rule.after(b, steps), rule.bits)
  claim if rule.multiplier % 2 == 1 {
    shared_bits == twos(a - b, rule.bits)
  } else {
    shared_bits >= min(steps, rule.bits)
  }

  if steps == 0 {
    twos_of_remainders(a, b, rule.bits)
  } else {
    shared_bits_after(rule, a, b, steps - 1)
    (x, y) = (rule.after(a, steps - 1), rule.after(b, steps - 1))
    (next_x, next_y) = (x * rule.multiplier + rule.increment, y * rule.multiplier + rule.increment)
    twos_of_remainders(next_x, next_y, rule.bits)
    twos_of_product(x - y, rule.multiplier, rule.bits)
  }
}

pub proof fn odd_is_one_to_one(rule: Recurrence) {
  claim rule.is_one_to_one() == (rule.multiplier % 2 == 1)

  if rule.multiplier % 2 == 1 {
    prove every a in 0..pow2(rule.bits) {
      every b in 0..pow2(rule.bits) { a == b or rule.after(a, 1) != rule.after(b, 1) }
    } by {
      shared_bits_after(rule, a, b, 1)
      twos_of_small(a - b, rule.bits)
    }
  } else {
    // The top bit is lost.
    top = pow2(rule.bits - 1)
    multiply_both_sides(rule.multiplier, 2 * (rule.multiplier / 2), top)
    prove rule.after(top, 0) == top and rule.after(0, 0) == 0
    prove rule.after(top, 1) == rule.after(0, 1)
  }
}

// With an even multiplier, every start has reached the same state after `bits` steps, and stays.
pub proof fn tail_ends(rule: Recurrence, start: Int, steps: Int) {
  require rule.multiplier % 2 == 0, start >= 0, steps >= rule.bits
  claim rule.after(start, steps) == rule.after(start, rule.bits)

  steps_add(rule, start, steps - rule.bits, rule.bits)
  shared_bits_after(rule, rule.after(start, steps - rule.bits), start, rule.bits)
  twos_of_small(rule.after(start, steps) - rule.after(start, rule.bits), rule.bits)
}

// 1 + ratio + ratio^2 and so on, to this many terms.
spec fn series(ratio: Int, terms: Int) -> Int {
  require ratio >= 0
  claim result >= 0

  if terms <= 0 { 0 } else { 1 + ratio * series(ratio, terms - 1) }
}

proof fn series_in_pairs(ratio: Int, pairs: Int) {
  require ratio >= 0, pairs >= 0
  decreases pairs
  claim series(ratio, 2 * pairs) == (1 + ratio) * series(ratio * ratio, pairs)

  if pairs > 0 { series_in_pairs(ratio, pairs - 1) }
}

proof fn twos_of_series(ratio: Int, terms: Int, most: Int) {
  require ratio >= 0, ratio % 2 == 1, terms >= 0, most >= 1
  decreases terms
  claim twos(series(ratio, terms), most)
    == if terms % 2 == 1 { 0 } else { min(twos(1 + ratio, most) + twos(terms, most) - 1, most) }

  if terms == 0 { return }
  half = ratio / 2
  rest = series(ratio * ratio, terms / 2)
  series_in_pairs(ratio, terms / 2)
  if terms % 2 == 0 {
    // An odd square is 1 more than a multiple of 4.
    multiply_both_sides(ratio, 2 * half + 1, ratio)
    twos_of_series(ratio * ratio, terms / 2, most)
    twos_of_product(1 + ratio, rest, most)
    twos_of_fewer(terms / 2, most - 1, most)
  }
}

// What a single step adds to this state.
spec fn stride(rule: Recurrence, start: Int) -> Int {
  (rule.multiplier - 1) * start + rule.increment
}

proof fn closed_formula(rule: Recurrence, start: Int, steps: Int) {
  require rule.multiplier >= 1, start >= 0, steps >= 0
  decreases steps
  claim stride(rule, start) >= 0
  claim rule.after(start, steps)
    == (start + series(rule.multiplier, steps) * stride(rule, start)) % pow2(rule.bits)

  if steps > 0 { closed_formula(rule, start, steps - 1) }
}

// The lowest bit that this many steps change, or `bits` if they lead back to the start.
pub spec fn changed_bit(rule: Recurrence, start: Int, steps: Int) -> Int {
  require start >= 0

  twos(rule.after(start, steps) - rule.after(start, 0), rule.bits)
}

proof fn changed_bit_by_series(rule: Recurrence, start: Int, steps: Int) {
  require rule.multiplier >= 1, start >= 0, steps >= 0
  claim changed_bit(rule, start, steps) == min(
    twos(series(rule.multiplier, steps), rule.bits) + twos(stride(rule, start), rule.bits),
    rule.bits,
  )

  closed_formula(rule, start, steps)
  twos_of_remainders(start + series(rule.multiplier, steps) * stride(rule, start), start, rule.bits)
  twos_of_product(series(rule.multiplier, steps), stride(rule, start), rule.bits)
}

// With an odd multiplier, the lowest bit of a count settles which bit it changes first.
pub proof fn changed_bit_by_count(rule: Recurrence, start: Int, steps: Int) {
  require rule.multiplier % 2 == 1, start >= 0, steps >= 0

  spec (by_one, by_two) = (changed_bit(rule, start, 1), changed_bit(rule, start, 2))
  claim min(by_one + 1, rule.bits) <= by_two
  claim changed_bit(rule, start, steps)
    == if steps % 2 == 1 { by_one } else { min(by_two + twos(steps, rule.bits) - 1, rule.bits) }

  changed_bit_by_series(rule, start, 1)
  changed_bit_by_series(rule, start, 2)
  changed_bit_by_series(rule, start, steps)
  twos_of_series(rule.multiplier, steps, rule.bits)
}

// It's the same bit from anywhere on the cycle.
pub proof fn changed_bit_later(rule: Recurrence, start: Int, first: Int, steps: Int) {
  require rule.multiplier % 2 == 1, start >= 0, first >= 0, steps >= 0
  claim twos(rule.after(start, first + steps) - rule.after(start, first), rule.bits)
    == changed_bit(rule, start, steps)

  steps_add(rule, start, steps, first)
  shared_bits_after(rule, rule.after(start, steps), rule.after(start, 0), first)
}

// A leap of 2^bits steps can stand for any longer one whose count is a power of two.
pub proof fn long_leaps_agree(rule: Recurrence, start: Int, power: Int) {
  require start >= 0, power >= rule.bits
  claim rule.after(start, pow2(power))
    == rule.after(start, if rule.multiplier % 2 == 1 { 0 } else { rule.bits })

  if rule.multiplier % 2 == 1 {
    changed_bit_by_count(rule, start, pow2(power))
    twos_of_power(power, rule.bits)
    twos_of_small(rule.after(start, pow2(power)) - rule.after(start, 0), rule.bits)
  } else {
    power_is_larger(power)
    tail_ends(rule, start, pow2(power))
  }
}

proof fn power_is_larger(power: Int) { claim pow2(power) > power }

// With an odd multiplier, a cycle has 2 to this power of states.
pub spec fn period_bits(rule: Recurrence, start: Int) -> Int {
  require start >= 0

  if changed_bit(rule, start, 1) == rule.bits {
    0
  } else {
    rule.bits - changed_bit(rule, start, 2) + 1
  }
}

pub proof fn returns_at_period(rule: Recurrence, start: Int, first: Int, steps: Int) {
  require rule.multiplier % 2 == 1, start >= 0, first >= 0, steps >= 0

  spec period = pow2(period_bits(rule, start))
  claim (rule.after(start, first + steps) == rule.after(start, first)) == (steps % period == 0)

  changed_bit_later(rule, start, first, steps)
  changed_bit_by_count(rule, start, steps)
  twos_of_small(rule.after(start, first + steps) - rule.after(start, first), rule.bits)
  twos_of_multiple(steps, period_bits(rule, start))
  twos_of_fewer(steps, period_bits(rule, start), rule.bits)
}

// The state that's less than a period away is reached no sooner.
pub proof fn is_nearest(rule: Recurrence, start: Int, steps: Int) {
  require rule.multiplier % 2 == 1, start >= 0, 0 <= steps < pow2(period_bits(rule, start))
  claim rule.is_distance(start, rule.after(start, steps), steps)

  prove every fewer in 0..steps { rule.after(start, fewer) != rule.after(start, steps) } by {
    returns_at_period(rule, start, fewer, steps - fewer)
  }
}

pub proof fn period_is_right(rule: Recurrence, start: Int) {
  require start >= 0
  claim rule.is_period(
    start,
    if rule.multiplier % 2 == 1 { pow2(period_bits(rule, start)) } else { 1 },
  )

  if rule.multiplier % 2 == 1 {
    period = pow2(period_bits(rule, start))
    returns_at_period(rule, start, rule.bits, period)
    prove every fewer in 1..period {
      rule.after(start, rule.bits + fewer) != rule.after(start, rule.bits)
    } by {
      returns_at_period(rule, start, rule.bits, fewer)
    }
  } else {
    tail_ends(rule, start, rule.bits + 1)
  }
}

// No two states of a cycle first differ at a bit that no leap changes first.
pub proof fn is_off_cycle(rule: Recurrence, start: Int, taken: Int, end: Int) {
  require rule.multiplier % 2 == 1, start >= 0, taken >= 0

  spec wrong_bit = twos(rule.after(start, taken) - end, rule.bits)

  require wrong_bit != changed_bit(rule, start, 1), wrong_bit < changed_bit(rule, start, 2)

  claim rule.never_reaches(start, end)

  prove every steps: Steps { rule.after(start, steps.count) != end } by {
    (near, far) = (min(taken, steps.count), max(taken, steps.count))
    changed_bit_later(rule, start, near, far - near)
    changed_bit_by_count(rule, start, far - near)
    twos_of_negative(rule.after(start, taken) - end, rule.bits)
  }
}

// The lowest bit that a leap of 2^power steps changes. It may be beyond the state's.
pub spec fn leap_bit(rule: Recurrence, start: Int, power: Int) -> Int {
  require start >= 0

  if power == 0 { changed_bit(rule, start, 1) } else { changed_bit(rule, start, 2) + power - 1 }
}

// Such a leap mends that bit, and spoils none below it.
pub proof fn leap_mends_bit(rule: Recurrence, start: Int, taken: Int, power: Int, end: Int) {
  require rule.multiplier % 2 == 1, start >= 0, taken >= 0, power >= 0

  spec wrong_bit = twos(rule.after(start, taken) - end, rule.bits)

  require wrong_bit == leap_bit(rule, start, power), wrong_bit < rule.bits

  claim twos(rule.after(start, taken + pow2(power)) - end, rule.bits) > wrong_bit
  claim power < period_bits(rule, start) <= rule.bits

  (here, there) = (rule.after(start, taken), rule.after(start, taken + pow2(power)))
  changed_bit_later(rule, start, taken, pow2(power))
  changed_bit_by_count(rule, start, pow2(power))
  twos_of_power(power, rule.bits)
  twos_of_sum(there - here, here - end, rule.bits)
}

// With an even multiplier, a state that isn't reached within `bits` steps never is.
pub proof fn is_off_tail(rule: Recurrence, start: Int, end: Int) {
  require rule.multiplier % 2 == 0, start >= 0
  require every steps in 0..rule.bits + 1 { rule.after(start, steps) != end }
  claim rule.never_reaches(start, end)

  prove every steps: Steps { rule.after(start, steps.count) != end } by {
    tail_ends(rule, start, max(steps.count, rule.bits))
  }
}

// With an odd multiplier, two counts reach the same state exactly if they differ by whole periods.
pub proof fn same_place(rule: Recurrence, start: Int, i: Int, j: Int) {
  require rule.multiplier % 2 == 1, start >= 0, i >= 0, j >= 0

  spec period = pow2(period_bits(rule, start))
  claim (rule.after(start, i) == rule.after(start, j)) == (i % period == j % period)

  (near, far) = (min(i, j), max(i, j))
  returns_at_period(rule, start, near, far - near)
  twos_of_multiple(far - near, period_bits(rule, start))
  twos_of_remainders(far, near, period_bits(rule, start))
}

// If two walks meet, the first goes on to the second's start.
pub proof fn never_meet(rule: Recurrence, a: Int, i: Int, b: Int, j: Int) {
  require rule.multiplier % 2 == 1, a >= 0, i >= 0, 0 <= b < pow2(rule.bits), j >= 0
  require rule.never_reaches(a, b)
  claim rule.after(a, i) != rule.after(b, j)

  power_is_larger(j + rule.bits)
  rest = pow2(j + rule.bits) - j
  long_leaps_agree(rule, b, j + rule.bits)
  steps_add(rule, b, j, rest)
  steps_add(rule, a, i, rest)
}

// The same, in terms of the difference between the counts.
pub proof fn whole_periods_apart(rule: Recurrence, start: Int, i: Int, j: Int) {
  require rule.multiplier % 2 == 1, start >= 0, i >= 0, j >= 0
  claim (rule.after(start, i) == rule.after(start, j))
    == ((i - j) % pow2(period_bits(rule, start)) == 0)

  returns_at_period(rule, start, min(i, j), max(i, j) - min(i, j))
}

// With an even multiplier, a state that comes round again is the one at the end of the tail.
pub proof fn only_the_end_repeats(rule: Recurrence, start: Int, i: Int, j: Int) {
  require rule.multiplier % 2 == 0, start >= 0, 0 <= i < j
  require rule.after(start, i) == rule.after(start, j)
  decreases max(rule.bits - i, 0)
  claim rule.after(start, i) == rule.after(start, rule.bits)

  if i >= rule.bits {
    tail_ends(rule, start, i)
  } else {
    steps_add(rule, start, i, j - i)
    steps_add(rule, start, j, j - i)
    only_the_end_repeats(rule, start, j, 2 * j - i)
  }
}

// Whether it takes exactly this many steps to reach the end of the tail.
pub spec fn is_depth(rule: Recurrence, start: Int, depth: Int) -> Bool {
  require start >= 0

  rule.multiplier % 2 == 0
    and depth >= 0
    and rule.is_distance(start, rule.after(start, rule.bits), depth)
}

pub proof fn stays_at_the_end(rule: Recurrence, start: Int, depth: Int, steps: Int) {
  require start >= 0, is_depth(rule, start, depth), steps >= depth
  claim rule.after(start, steps) == rule.after(start, depth)

  tail_ends(rule, start, rule.bits + steps - depth)
}

pub proof fn same_place_on_tail(rule: Recurrence, start: Int, depth: Int, i: Int, j: Int) {
  require start >= 0, is_depth(rule, start, depth), i >= 0, j >= 0
  claim (rule.after(start, i) == rule.after(start, j)) == (min(i, depth) == min(j, depth))

  stays_at_the_end(rule, start, depth, max(i, depth))
  if i != j and rule.after(start, i) == rule.after(start, j) {
    only_the_end_repeats(rule, start, min(i, j), max(i, j))
  }
}
