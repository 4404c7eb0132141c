// Reads a row of bits 64 at a time, as the code for polynomials does.

import big { limbs_value }
import ./bits { above, digit, is_set, packed, xor }

pub spec fn limb_at(number: Int, at: Int) -> u64 {
  require number >= 0
  decreases at
  claim number != 0 or result == 0

  if at <= 0 { u64(number % (1 << 64)) } else { limb_at(number / (1 << 64), at - 1) }
}

proof fn limb_is_digit(number: Int, at: Int) {
  require number >= 0
  decreases at
  claim limb_at(number, at) == digit(number, 64, at)

  if at > 0 { limb_is_digit(number / (1 << 64), at - 1) }
}

proof fn value_is_packed(limbs: [u64]) {
  decreases limbs.size
  claim limbs_value(limbs) == packed(limbs, 64), bits.are_digits(limbs, 64)

  if limbs.size > 0 { value_is_packed(limbs[1..]) }
}

pub proof fn value_grows(limbs: [u64], limb: u64) {
  claim limbs_value(limbs + [limb]) == limbs_value(limbs) + pow2(64 * limbs.size) * limb

  value_is_packed(limbs)
  bits.packed_grows(limbs, limb, 64)
}

pub proof fn limbs_of_value(limbs: [u64]) {
  claim limbs_value(limbs) < pow2(64 * limbs.size)
  claim every at in 0..limbs.size { limbs[at] == limb_at(limbs_value(limbs), at) } by {
    value_is_packed(limbs)
  }

  bits.packed_fits(limbs, 64)
}

pub proof fn value_from_limbs(limbs: [u64], number: Int, size: Int) {
  require 0 <= number < pow2(size), 0 <= size <= 64 * limbs.size
  require every at in 0..limbs.size { limbs[at] == limb_at(number, at) }
  claim limbs_value(limbs) == number

  value_is_packed(limbs)
  prove every at in 0..limbs.size { limbs[at] == digit(number, 64, at) } by {
    limb_is_digit(number, at)
  }

  bits.packed_from_digits(limbs, 64, number)
}

pub proof fn limb_of_xor(a: Int, b: Int, at: Int) {
  require a >= 0, b >= 0
  claim limb_at(xor(a, b), at) == limb_at(a, at) ^ limb_at(b, at)

  limb_is_digit(a, at)
  bits.digit_of_xor(a, b, 64, at)
}

// `other` may be the shorter list.
pub proof fn value_of_xor(limbs: [u64], other: [u64], sum: [u64]) {
  require other.size <= limbs.size == sum.size
  require every at in 0..sum.size { sum[at] == limbs[at] ^ (other.get(at) else 0) }
  claim limbs_value(sum) == xor(limbs_value(limbs), limbs_value(other))

  value_is_packed(limbs)
  bits.packed_of_xor(limbs, other, sum, 64)
}

pub proof fn limb_is_above(number: Int, at: Int) {
  require number >= 0, at >= 0
  decreases at
  claim limb_at(number, at) == above(number, 64 * at) % (1 << 64)

  if at > 0 {
    limb_is_above(number / (1 << 64), at - 1)
    bits.above_is_quotient(number, 64)
    bits.above_adds(number, 64, 64 * (at - 1))
  }
}

proof fn bit_ignores_multiple(low: Int, high: Int, count: Int, bit: Int) {
  require low >= 0, high >= 0, 0 <= bit < count
  decreases bit
  claim is_set(low + pow2(count) * high, bit) == is_set(low, bit)

  if bit > 0 { bit_ignores_multiple(low / 2, high, count - 1, bit - 1) }
}

pub proof fn bit_of_limb(number: Int, at: Int, bit: Int) {
  require number >= 0, at >= 0, 0 <= bit < 64
  claim has_bit(limb_at(number, at), bit) == is_set(number, 64 * at + bit)

  limb_is_above(number, at)
  bits.bits_of_word(limb_at(number, at), bit)
  bits.above_adds(number, 64 * at, bit)
  bit_ignores_multiple(limb_at(number, at), above(number, 64 * at) / (1 << 64), 64, bit)
}

pub proof fn limb_of_power(power: Int, at: Int) {
  require power >= 0, at >= 0
  decreases at
  claim limb_at(pow2(power), at) == if at == power / 64 { u64(1) << (power % 64) } else { 0 }

  if power >= 64 {
    pow2_of_sum(64, power - 64)
    if at > 0 { limb_of_power(power - 64, at - 1) }
  } else {
    pow2_is_shift(power)
  }
}

pub proof fn limb_of_double(number: Int, carry: u64, at: Int) {
  require number >= 0, carry <= 1, at >= 0
  decreases at
  claim limb_at(2 * number + carry, at)
    == (limb_at(number, at) <<% 1) | if at == 0 { carry } else { limb_at(number, at - 1) >> 63 }

  low = limb_at(number, 0)
  if at > 0 { limb_of_double(number / (1 << 64), low >> 63, at - 1) }
}

pub proof fn limb_of_half(number: Int, at: Int) {
  require number >= 0, at >= 0
  decreases at
  claim limb_at(number / 2, at) == (limb_at(number, at) >> 1) | (limb_at(number, at + 1) <<% 63)

  if at > 0 {
    limb_of_half(number / (1 << 64), at - 1)
  } else {
    (low, next) = (limb_at(number, 0), limb_at(number, 1))
    high = number / (1 << 64)
    division_is_unique(number / 2, 1 << 64, high / 2, low / 2 + next % 2 * (1 << 63))
  }
}

pub proof fn limb_past_end(number: Int, size: Int, at: Int) {
  require 0 <= number < pow2(size), 0 <= size <= 64 * at
  claim limb_at(number, at) == 0

  pow2_grows(size, 64 * at)
  limb_is_above(number, at)
  bits.above_is_quotient(number, 64 * at)
}
