import big { Integer, Nat }
import random
import ./numbers { nat, random_bits, two_to_the }

// The plain versions keep a polynomial in a Nat, and do long multiplication and long division.

fn plain_sum(a: Nat, b: Nat) -> Nat { a.to_integer().bit_xor(b.to_integer()).magnitude }

fn plain_product(a: Nat, b: Nat, modulus: Nat) -> Nat {
  var product = nat(0)
  for bit in 0..b.bit_length() {
    if b.has_bit(bit) { product = plain_sum(product, a.shl(bit)) }
  }

  while product.bit_length() >= modulus.bit_length() {
    product = plain_sum(product, modulus.shl(product.bit_length() - modulus.bit_length()))
  }

  product
}

fn plain_power_of_x(exponent: Nat, modulus: Nat) -> Nat {
  var power = nat(1), square = nat(2)
  for bit in 0..exponent.bit_length() {
    if exponent.has_bit(bit) { power = plain_product(power, square, modulus) }
    square = plain_product(square, square, modulus)
  }

  power
}

test "powers of x go round the field of eight elements" {
  modulus = Modulus.new([0b1011])
  expect List.filled_by(8, n => modulus.power_of_x(false, [u64(n)])[0]) == [1, 2, 4, 3, 6, 7, 5, 1]
  expect List.filled_by(8, n => modulus.power_of_x(true, [u64(n)])[0]) == [1, 5, 7, 6, 3, 4, 2, 1]
}

test "powers agree with long division, on each side of a half, a limb and a block" {
  degree = each(1, 2, 31, 32, 33, 63, 64, 65, 96, 127, 128, 129, 255, 256, 257, 511, 512, 513)
  has_constant_term = each(true, false)

  var rng = random.new(degree)
  middle = random_bits(edit rng, degree - 1).shl(1)
  polynomial = two_to_the(degree).add(middle).add(nat(Int(has_constant_term)))
  exponent = random_bits(edit rng, 72)

  modulus = Modulus.new(polynomial.limbs)
  power = Nat.from_limbs(modulus.power_of_x(false, exponent.limbs))
  expect power == plain_power_of_x(exponent, polynomial)

  expect modulus.can_divide_by_x() == has_constant_term
  if has_constant_term {
    inverse = Nat.from_limbs(modulus.power_of_x(true, exponent.limbs))
    expect plain_product(power, inverse, polynomial) == nat(1)
  }
}
