// Ties the words and limbs that a distance is measured in to the facts in cycles.stet.

part of lcg

proof fn difference_in_low_bits<W: Word>(rule: Recurrence, a: W, b: W) {
  require rule.bits <= W.width
  claim min(twos(a.number() - b.number(), W.width), rule.bits)
    == twos(rule.after(a.number(), 0) - rule.after(b.number(), 0), rule.bits)

  twos_of_fewer(a.number() - b.number(), rule.bits, W.width)
  twos_of_remainders(a.number(), b.number(), rule.bits)
}

// Setting a bit that's above all of a number's adds it.
proof fn sets_higher_bit(limbs: [u64], power: Int) {
  require 0 <= power < 64 * limbs.size, big.limbs_value(limbs) < pow2(power)

  spec (at, bit) = (power / 64, power % 64)
  claim big.limbs_value(limbs.with_item_at(at, limbs[at] | (u64(1) << bit)))
    == big.limbs_value(limbs) + pow2(power)

  place = big.place_value(2 * at)
  big.limb_place_value(at)
  powers_of_two_agree(64 * at)
  pow2_of_sum(64 * at, bit)
  pow2_is_shift(bit)
  big.value_split_at_limb(limbs, at)
  prove limbs[at] < pow2(bit) by {
    if limbs[at] >= pow2(bit) {
      mul_monotonic(pow2(bit), big.limbs_value(limbs[at..]), place)
    }
  }

  prove limbs[at] | (u64(1) << bit) == limbs[at] + pow2(bit)
  big.value_after_store(limbs, at, limbs[at] | (u64(1) << bit))
  multiply_both_sides(limbs[at] | (u64(1) << bit), limbs[at] + pow2(bit), place)
}
