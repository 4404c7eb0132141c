// Ties the words and limbs that a distance is measured in to the facts in cycles.stet.

part of lcg

proof fn difference_in_low_bits<W: Word>(rule: Recurrence, a: W, b: W) {
  require rule.bits <= W.width
  claim min(twos(a.number() - b.number(), W.width), rule.bits)
    == twos(rule.after(a.number(), 0) - rule.after(b.number(), 0), rule.bits)

  twos_of_fewer(a.number() - b.number(), rule.bits, W.width)
  twos_of_remainders(a.number(), b.number(), rule.bits)
}

// Setting a bit that's above all of a number's adds it.
proof fn sets_higher_bit(limbs: [u64], power: Int) {
  require 0 <= power < 64 * limbs.size, big.limbs_value(limbs) < pow2(power)

  spec (at, bit) = (power / 64, power % 64)
  claim big.limbs_value(limbs.with_item_at(at, limbs[at] | (u64(1) << bit)))
    == big.limbs_value(limbs) + pow2(power)

  place = big.place_value(2 * at)
  big.limb_place_value(at)
  powers_of_two_agree(64 * at)
  pow2_of_sum(64 * at, bit)
  pow2_is_shift(bit)
  big.value_split_at_limb(limbs, at)
  prove limbs[at] < pow2(bit) by {
    if limbs[at] >= pow2(bit) {
      mul_monotonic(pow2(bit), big.limbs_value(limbs[at..]), place)
    }
  }

  prove limbs[at] | (u64(1) << bit) == limbs[at] + pow2(bit)
  big.value_after_store(limbs, at, limbs[at] | (u64(1) << bit))
  multiply_both_sides(limbs[at] | (u64(1) << bit), limbs[at] + pow2(bit), place)
}

proof fn cycles_are_apart<W: Word>(rule: Recurrence, first: Stream<W>, second: Stream<W>) {
  spec (a, b) = (first.start.number(), second.start.number())

  require rule.multiplier % 2 == 1, b < pow2(rule.bits), rule.never_reaches(a, b)

  claim are_apart(rule, first, first.length.value(), second)

  prove every i in 0..first.length.value() {
    every j in 0..second.length.value() { rule.after(a, i) != rule.after(b, j) }
  } by {
    cycles.never_meet(rule, a, i, b, j)
  }
}

// On one cycle, comparing places is the same as comparing states.
proof fn places_settle_verdict<W: Word>(
  rule: Recurrence,
  first: Stream<W>,
  second: Stream<W>,
  period: Nat,
  gap: Nat,
  verdict: Verdict,
) {
  spec (a, b) = (first.start.number(), second.start.number())

  require rule.multiplier % 2 == 1, period.value() == pow2(cycles.period_bits(rule, a))
  require rule.after(a, gap.value()) == b, gap.compare(period) < 0
  require streams.compare_on_cycle(period, gap, first.length, second.length) == verdict

  claim verdict.is_right(rule, first, second)

  prove every i in 0..first.length.value() {
    every j in 0..second.length.value() {
      is_same_state(period, gap, i, j) == (rule.after(a, i) == rule.after(b, j))
    }
  } by {
    cycles.steps_add(rule, a, gap.value(), j)
    cycles.same_place(rule, a, i, gap.value() + j)
  }
}

proof fn tail_stays_apart<W: Word>(rule: Recurrence, first: Stream<W>, second: Stream<W>) {
  require rule.multiplier % 2 == 0, are_apart(rule, first, rule.bits + 1, second)
  claim are_apart(rule, first, first.length.value(), second)

  start = first.start.number()
  prove every i in 0..first.length.value() {
    rule.after(start, i) == rule.after(start, min(i, rule.bits))
  } by {
    cycles.tail_ends(rule, start, max(i, rule.bits))
  }
}
