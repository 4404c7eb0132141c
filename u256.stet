// Unsigned 256-bit integers, with just the arithmetic that a congruential generator needs.

import big { Nat }
import u128

must not panic

// The limbs are the number's digits in base 2^64, with the lowest first.
pub data U256 { limbs: [u64; 4] }

U256 is Shown {
  fn text(self) -> Text { @to_nat().decimal() }
}

// The number that this stands for, for use in claims.
pub spec fn U256.value(self) -> Int {
  opaque

  claim 0 <= result < 1 << 256

  @limbs[0] + @limbs[1] * (1 << 64) + @limbs[2] * (1 << 128) + @limbs[3] * (1 << 192)
}

pub fn U256.from_u64(number: u64) -> U256 {
  claim result.value() == number

  U256 { limbs: [number, 0, 0, 0] }
}

// Returns none if the number needs more than 256 bits.
pub fn U256.from_nat(number: Nat) -> U256? {
  claim match result {
    some(word) => word.value() == number.value()
    none => number.value() >= 1 << 256
  }

  proof if number.limbs.size > 4 { Nat { limbs: number.limbs[4..] }.equals_by_value(Nat.zero()) }

  if number.limbs.size > 4 { return none }
  var limbs = [u64(0); 4]
  for at, limb in number.limbs { limbs[at] = limb }
  U256 { limbs }
}

pub fn U256.to_nat(self) -> Nat {
  claim result.value() == @value()

  Nat.from_limbs(@limbs)
}

// Returns the low 256 bits of a * factor + addend.
internal inline fn multiply_add(a: U256, factor: U256, addend: U256) -> U256 {
  claim result.value() == (a.value() * factor.value() + addend.value()) % (1 << 256)

  [a0, a1, a2, a3] = a.limbs
  [b0, b1, b2, b3] = factor.limbs
  [c0, c1, c2, c3] = addend.limbs

  // Each group adds one row of the long multiplication, as far as the fourth limb.
  p00 = limb_product(a0, b0, c0, 0)
  p01 = limb_product(a0, b1, c1, p00.high)
  p02 = limb_product(a0, b2, c2, p01.high)
  p03 = limb_product(a0, b3, c3, p02.high)

  p10 = limb_product(a1, b0, p01.low, 0)
  p11 = limb_product(a1, b1, p02.low, p10.high)
  p12 = limb_product(a1, b2, p03.low, p11.high)

  p20 = limb_product(a2, b0, p11.low, 0)
  p21 = limb_product(a2, b1, p12.low, p20.high)

  p30 = limb_product(a3, b0, p21.low, 0)

  low = U256 { limbs: [p00.low, p10.low, p20.low, p30.low] }

  // All that was left out is a multiple of 2^256.
  spec carries = p03.high + p12.high + p21.high + p30.high
  spec skipped =
    a1 * b3 + a2 * b2 + a3 * b1 + (a2 * b3 + a3 * b2) * (1 << 64) + a3 * b3 * (1 << 128)
  spec exact = a.value() * factor.value() + addend.value()
  proof big.division_is_unique(exact, 1 << 256, carries + skipped, low.value())

  low
}

// The result always fits, since (2^64 - 1)^2 + 2 * (2^64 - 1) is 2^128 - 1.
inline fn limb_product(a: u64, b: u64, addend: u64, carry: u64) -> u128.U128 {
  claim result.value() == a * b + addend + carry

  u128.mul_wide(a, b).wrapping_add(u128.U128 { low: addend }).wrapping_add(u128.U128 { low: carry })
}
