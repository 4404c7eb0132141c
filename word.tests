import ./numbers { Convertible, minus, nat, two_to_the }

fn expect_big_arithmetic<W: Word + Convertible>(a: W, b: W, c: W) {
  (x, y, z) = (a.as_nat(), b.as_nat(), c.as_nat())
  expect a.multiply_add(b, c).as_nat() == x.mul(y).add(z).low_bits(W.width)
  expect a.masked(b).as_nat() == x.to_integer().bit_and(y.to_integer()).magnitude
}

test "words of each size agree with big numbers" (a: U256, b: U256, c: U256) {
  expect_big_arithmetic(a, b, c)
  expect_big_arithmetic(low_half(a), low_half(b), low_half(c))
  expect_big_arithmetic(a.limbs[0], b.limbs[0], c.limbs[0])
}

fn low_half(number: U256) -> U128 { U128.low_bits_of(number.to_nat()) }

fn expect_every_first_difference<W: Word + Convertible>() {
  ones = W.low_bits_of(minus(two_to_the(W.width), nat(1)))
  for position in 0..=W.width {
    low_ones = W.low_bits_of(minus(two_to_the(position), nat(1)))
    expect ones.first_difference(low_ones) == position
  }
}

test "a first difference is found at every position" {
  expect_every_first_difference<u64>()
  expect_every_first_difference<U128>()
  expect_every_first_difference<U256>()
}
