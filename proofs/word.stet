// Carries facts about one limb over to a word of several.

part of word

// Whether `kept` is what the mask leaves of the number, if that's a mask of the low `bits` bits.
spec fn is_masked(number: Int, mask: Int, kept: Int, bits: Int) -> Bool {
  opaque
  if mask == pow2(bits) - 1 { kept == number % pow2(bits) } else { true }
}

proof fn masks_one_limb(limb: u64, mask: u64, bits: Int) {
  require 0 <= bits <= 64, mask == pow2(bits) - 1
  claim limb & mask == limb % pow2(bits)

  pow2_is_shift(bits)
}

// Puts a limb below a number that's already masked.
proof fn masks_limb(limb: u64, mask: u64, high: Int, high_mask: Int, high_kept: Int, bits: Int) {
  require high >= 0, high_mask >= 0
  require is_masked(high, high_mask, high_kept, bits - 64)
  claim is_masked(
    limb + high * (1 << 64),
    mask + high_mask * (1 << 64),
    (limb & mask) + high_kept * (1 << 64),
    bits,
  )

  unfold is_masked(high, high_mask, high_kept, bits - 64)
  if mask + high_mask * (1 << 64) == pow2(bits) - 1 {
    if bits >= 64 {
      pow2_of_sum(64, bits - 64)
      prove mask == (1 << 64) - 1 and high_mask == pow2(bits - 64) - 1
    } else if bits > 0 {
      pow2_of_sum(bits, 64 - bits)
      masks_one_limb(limb, mask, bits)
    }
  }
}

proof fn masks_four_limbs(number: U256, mask: U256, kept: U256, bits: Int) {
  require every at in 0..4 { kept.limbs[at] == number.limbs[at] & mask.limbs[at] }
  claim is_masked(number.value(), mask.value(), kept.value(), bits)

  [a0, a1, a2, a3] = number.limbs
  [b0, b1, b2, b3] = mask.limbs
  [_, c1, c2, c3] = kept.limbs
  radix = 1 << 64
  masks_limb(a3, b3, 0, 0, 0, bits - 192)
  masks_limb(a2, b2, a3, b3, c3, bits - 128)
  (a, b, c) = (a2 + a3 * radix, b2 + b3 * radix, c2 + c3 * radix)
  masks_limb(a1, b1, a, b, c, bits - 64)
  masks_limb(a0, b0, a1 + a * radix, b1 + b * radix, c1 + c * radix, bits)
}

proof fn trailing_zeros_are_twos(a: u64, b: u64, most: Int) {
  require a != b, most >= 0
  decreases most
  claim twos(a - b, most) == min((a ^ b).trailing_zeros(), most)

  if a % 2 != b % 2 {
    prove (a ^ b).trailing_zeros() == 0
  } else if most > 0 {
    prove (a ^ b).trailing_zeros() == 1 + ((a / 2) ^ (b / 2)).trailing_zeros() by bits
    trailing_zeros_are_twos(a / 2, b / 2, most - 1)
  }
}

// Puts a pair of limbs below two numbers that differ by `high`.
proof fn limbs_differ(a: u64, b: u64, high: Int, width: Int) {
  require width >= 64
  claim twos(a - b + high * (1 << 64), width)
    == if a != b { (a ^ b).trailing_zeros() } else { 64 + twos(high, width - 64) }

  twos_of_power(64, width)
  twos_of_product(high, 1 << 64, width)
  twos_of_sum(a - b, high * (1 << 64), width)
  if a != b { trailing_zeros_are_twos(a, b, width) }
}

proof fn four_limbs_differ(a: U256, b: U256) {
  spec shared_bits = twos(a.value() - b.value(), 256)
  claim every at in 0..4 {
    if a.limbs[at] != b.limbs[at] and every lower in 0..at { a.limbs[lower] == b.limbs[lower] } {
      shared_bits == 64 * at + (a.limbs[at] ^ b.limbs[at]).trailing_zeros()
    }
  }

  [a0, a1, a2, a3] = a.limbs
  [b0, b1, b2, b3] = b.limbs
  top_two = a2 - b2 + (a3 - b3) * (1 << 64)
  limbs_differ(a3, b3, 0, 64)
  limbs_differ(a2, b2, a3 - b3, 128)
  limbs_differ(a1, b1, top_two, 192)
  limbs_differ(a0, b0, a1 - b1 + top_two * (1 << 64), 256)
}
