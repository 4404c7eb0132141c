// The three sizes of number that a congruential generator can keep its state in.

import u128 { U128 }
import ./u256 { U256 }

must not panic

// An unsigned number of `width` bits: a u64, a U128 or a U256.
pub trait Word: Plain + Equal {
  const width: Int
  from_u64(number: u64) -> Self

  // Returns the low `width` bits of self * factor + addend.
  multiply_add(self, factor: Self, addend: Self) -> Self

  // Returns the bits that are set in both.
  masked(self, mask: Self) -> Self

  // Returns the position of the lowest bit in which the two differ, or `width` if they're equal.
  first_difference(self, other: Self) -> Int
}

pub u64 is Word {
  width = 64

  inline fn from_u64(number: u64) -> u64 { number }

  inline fn multiply_add(self, factor: u64, addend: u64) -> u64 {
    claim result == (self * factor + addend) % (1 << 64)

    self *% factor +% addend
  }

  inline fn masked(self, mask: u64) -> u64 { self & mask }

  inline fn first_difference(self, other: u64) -> Int { (self ^ other).trailing_zeros() }
}

pub U128 is Word {
  width = 128

  inline fn from_u64(number: u64) -> U128 { U128 { low: number } }

  inline fn multiply_add(self, factor: U128, addend: U128) -> U128 {
    claim result.value() == (@value() * factor.value() + addend.value()) % (1 << 128)

    @wrapping_mul(factor).wrapping_add(addend)
  }

  inline fn masked(self, mask: U128) -> U128 { @bit_and(mask) }

  inline fn first_difference(self, other: U128) -> Int { @bit_xor(other).trailing_zeros() }
}

pub U256 is Word {
  width = 256

  inline fn from_u64(number: u64) -> U256 { U256 { limbs: [number, 0, 0, 0] } }

  inline fn multiply_add(self, factor: U256, addend: U256) -> U256 {
    u256.multiply_add(self, factor, addend)
  }

  inline fn masked(self, mask: U256) -> U256 {
    var limbs = @limbs
    for at in 0..4 { limbs[at] &= mask.limbs[at] }
    U256 { limbs }
  }

  inline fn first_difference(self, other: U256) -> Int {
    for at in 0..4 {
      different = @limbs[at] ^ other.limbs[at]
      if different != 0 { return 64 * at + different.trailing_zeros() }
    }

    256
  }
}
