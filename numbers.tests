// Lets tests do their own arithmetic in big numbers, whichever size of word the package is given.

import big { Nat }
import random
import u128 { U128 }
import ./u256 { U256 }

pub trait Convertible {
  as_nat(self) -> Nat

  // Keeps as many of the number's low bits as fit.
  low_bits_of(number: Nat) -> Self
}

pub u64 is Convertible {
  fn as_nat(self) -> Nat { Nat.from_u64(self) }

  fn low_bits_of(number: Nat) -> u64 { number.low_limbs(1)[0] }
}

pub U128 is Convertible {
  fn as_nat(self) -> Nat { Nat.from_limbs([@low, @high]) }

  fn low_bits_of(number: Nat) -> U128 {
    limbs = number.low_limbs(2)
    U128 { high: limbs[1], low: limbs[0] }
  }
}

pub U256 is Convertible {
  fn as_nat(self) -> Nat { Nat.from_limbs(@limbs) }

  fn low_bits_of(number: Nat) -> U256 {
    limbs = number.low_limbs(4)
    U256 { limbs: [limbs[0], limbs[1], limbs[2], limbs[3]] }
  }
}

pub const trillion = 1_000_000_000_000

pub fn nat(number: Int) -> Nat { Nat.from_u64(u64(number)) }

pub fn two_to_the(exponent: Size) -> Nat { nat(1).shl(exponent) }

pub fn minus(a: Nat, b: Nat) -> Nat { a.checked_sub(b) else panic("the difference is negative") }

pub fn random_bits(edit rng: random.Rng, bits: Size) -> Nat {
  Nat.from_bytes(rng.bytes(bits.ceil_div(8))).low_bits(bits)
}

// This draws far more bits than a state has, so that no remainder is favored.
pub fn random_below(edit rng: random.Rng, bound: Nat) -> Nat {
  (random_bits(edit rng, 384).div_rem(bound) else panic("the bound is 0")).remainder
}
