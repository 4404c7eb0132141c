// The three sizes of number that a congruential generator can keep its state in.

part proofs/word

import big { Nat }
import u128 { U128 }
import ./proofs/twos { twos, twos_of_fewer, twos_of_power, twos_of_product, twos_of_sum }
import ./u256 { U256 }

must not panic

// An unsigned number of `width` bits: a u64, a U128 or a U256. Its functions are internal so
// that there are no others, since a distance has room for only 256 bits. proofs/word_sizes.stet
// has the package's calls proved for each of the three.
pub trait Word: Plain + Equal + Key {
  const width: Int

  // The number that this stands for, for use in claims.
  spec number(self) -> Int
    claim 0 <= result < pow2(Self.width), Self.width <= 256

  // Naming this in a proof shows that `==` compares the numbers.
  spec is_same(self, other: Self) -> Bool
    claim result == (self == other), result == (@number() == other.number())

  internal from_u64(number: u64) -> Self
    claim result.number() == number

  internal to_big(self) -> Nat
    claim result.value() == @number()

  internal is_odd(self) -> Bool
    claim result == (@number() % 2 == 1)

  // Returns the low `width` bits of self * factor + addend.
  internal multiply_add(self, factor: Self, addend: Self) -> Self
    claim result.number() == (@number() * factor.number() + addend.number()) % pow2(Self.width)

  // Returns the bits that are set in both.
  internal masked(self, mask: Self) -> Self
    claim every bits in 0..=Self.width {
      if mask.number() == pow2(bits) - 1 { result.number() == @number() % pow2(bits) }
    }

  // Returns the position of the lowest bit in which the two differ, or `width` if they're equal.
  internal first_difference(self, other: Self) -> Int
    claim result == twos(@number() - other.number(), Self.width)
}

pub u64 is Word {
  width = 64

  spec fn number(self) -> Int { self }

  spec fn is_same(self, other: u64) -> Bool { self == other }

  inline fn from_u64(number: u64) -> u64 { number }

  fn to_big(self) -> Nat { Nat.from_u64(self) }

  inline fn is_odd(self) -> Bool { self & 1 == 1 }

  inline fn multiply_add(self, factor: u64, addend: u64) -> u64 {
    claim result == (self * factor + addend) % (1 << 64)

    self *% factor +% addend
  }

  inline fn masked(self, mask: u64) -> u64 {
    claim every bits in 0..=64 {
      if mask == pow2(bits) - 1 { result == self % pow2(bits) }
    }

    self & mask
  }

  inline fn first_difference(self, other: u64) -> Int {
    claim result == twos(self - other, 64)

    proof limbs_differ(self, other, 0, 64)
    (self ^ other).trailing_zeros()
  }
}

pub U128 is Word {
  width = 128

  spec fn number(self) -> Int { @value() }

  spec fn is_same(self, other: U128) -> Bool { self == other }

  inline fn from_u64(number: u64) -> U128 { U128 { low: number } }

  fn to_big(self) -> Nat { Nat.from_limbs([@low, @high]) }

  inline fn is_odd(self) -> Bool { @low & 1 == 1 }

  inline fn multiply_add(self, factor: U128, addend: U128) -> U128 {
    claim result.value() == (@value() * factor.value() + addend.value()) % (1 << 128)

    @wrapping_mul(factor).wrapping_add(addend)
  }

  inline fn masked(self, mask: U128) -> U128 {
    claim every bits in 0..=128 {
      if mask.value() == pow2(bits) - 1 { result.value() == @value() % pow2(bits) }
    } by {
      masks_limb(@high, mask.high, 0, 0, 0, bits - 64)
      masks_limb(@low, mask.low, @high, mask.high, result.high, bits)
    }

    @bit_and(mask)
  }

  inline fn first_difference(self, other: U128) -> Int {
    claim result == twos(@value() - other.value(), 128)

    proof {
      limbs_differ(@high, other.high, 0, 64)
      limbs_differ(@low, other.low, @high - other.high, 128)
    }

    @bit_xor(other).trailing_zeros()
  }
}

pub U256 is Word {
  width = 256

  spec fn number(self) -> Int { @value() }

  spec fn is_same(self, other: U256) -> Bool { self == other }

  inline fn from_u64(number: u64) -> U256 { U256 { limbs: [number, 0, 0, 0] } }

  fn to_big(self) -> Nat { @to_nat() }

  inline fn is_odd(self) -> Bool { @limbs[0] & 1 == 1 }

  inline fn multiply_add(self, factor: U256, addend: U256) -> U256 {
    claim result.value() == (@value() * factor.value() + addend.value()) % (1 << 256)

    u256.multiply_add(self, factor, addend)
  }

  inline fn masked(self, mask: U256) -> U256 {
    claim every bits in 0..=256 {
      if mask.value() == pow2(bits) - 1 { result.value() == @value() % pow2(bits) }
    } by {
      masks_four_limbs(self, mask, result, bits)
    }

    [a0, a1, a2, a3] = @limbs
    [b0, b1, b2, b3] = mask.limbs
    U256 { limbs: [a0 & b0, a1 & b1, a2 & b2, a3 & b3] }
  }

  inline fn first_difference(self, other: U256) -> Int {
    claim result == twos(@value() - other.value(), 256)

    proof four_limbs_differ(self, other)
    for at in 0..4 {
      different = @limbs[at] ^ other.limbs[at]
      if different != 0 { return 64 * at + different.trailing_zeros() }
    }

    256
  }
}
