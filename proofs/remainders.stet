// Arithmetic modulo a polynomial over bits, on whole numbers in place of limbs. polynomial.stet is
// proved to give these answers, and linear.stet shows what they do to a generator's states.

import ./bits { above, is_set, xor }

// The polynomial x^degree + lower_terms.
pub spec data Divisor { degree: Int, lower_terms: Int }
  where degree >= 1 and 0 <= lower_terms < pow2(degree)

pub spec fn Divisor.times_x(self, remainder: Int) -> Int {
  opaque

  require remainder >= 0
  claim result >= 0

  highest = @degree - 1
  if is_set(remainder, highest) {
    xor(2 * xor(remainder, pow2(highest)), @lower_terms)
  } else {
    2 * remainder
  }
}

pub spec fn Divisor.over_x(self, remainder: Int) -> Int {
  opaque

  require remainder >= 0
  claim result >= 0

  if remainder % 2 == 1 {
    xor(xor(remainder, @lower_terms) / 2, pow2(@degree - 1))
  } else {
    remainder / 2
  }
}

pub spec fn Divisor.x_to_the(self, exponent: Int) -> Int {
  claim result >= 0

  if exponent <= 0 { 1 } else { @times_x(@x_to_the(exponent - 1)) }
}

// The square of the lowest `terms` terms.
pub spec fn Divisor.square(self, remainder: Int, terms: Int) -> Int {
  require remainder >= 0
  claim result >= 0

  if terms <= 0 { return 0 }
  last = terms - 1
  xor(@square(remainder, last), if is_set(remainder, last) { @x_to_the(2 * last) } else { 0 })
}

// The code takes terms 32 at a time.
pub spec fn Divisor.padded_degree(self) -> Int { (@degree + 31) / 32 * 32 }

pub spec fn Divisor.power(self, is_negative: Bool, exponent: Int) -> Int {
  claim result >= 0

  if exponent <= 0 { return 1 }
  square = @square(@power(is_negative, exponent / 2), @padded_degree())
  if exponent % 2 == 0 { square } else if is_negative { @over_x(square) } else { @times_x(square) }
}

pub proof fn top_term(divisor: Divisor, remainder: Int) {
  require 0 <= remainder < pow2(divisor.degree)

  spec highest = divisor.degree - 1
  claim is_set(remainder, highest) == (remainder >= pow2(highest))
  claim if is_set(remainder, highest) { xor(remainder, pow2(highest)) == remainder - pow2(highest) }

  bits.above_is_quotient(remainder, highest)
  bits.above_is_quotient(remainder, highest + 1)
  bits.above_one_more(remainder, highest)
  if remainder >= pow2(highest) { bits.xor_of_top_bit(remainder - pow2(highest), highest) }
}

pub proof fn shifts_fit(divisor: Divisor, remainder: Int) {
  require 0 <= remainder < pow2(divisor.degree)
  claim divisor.times_x(remainder) < pow2(divisor.degree)
  claim divisor.over_x(remainder) < pow2(divisor.degree)

  highest = divisor.degree - 1
  top_term(divisor, remainder)
  if is_set(remainder, highest) {
    bits.xor_fits(2 * xor(remainder, pow2(highest)), divisor.lower_terms, divisor.degree)
  }

  bits.xor_fits(remainder, divisor.lower_terms, divisor.degree)
  bits.xor_of_top_bit(xor(remainder, divisor.lower_terms) / 2, highest)
}

pub proof fn x_to_the_fits(divisor: Divisor, exponent: Int) {
  decreases exponent
  claim divisor.x_to_the(exponent) < pow2(divisor.degree)

  if exponent > 0 {
    x_to_the_fits(divisor, exponent - 1)
    shifts_fit(divisor, divisor.x_to_the(exponent - 1))
  }
}

pub proof fn square_fits(divisor: Divisor, remainder: Int, terms: Int) {
  require remainder >= 0
  decreases terms
  claim divisor.square(remainder, terms) < pow2(divisor.degree)

  if terms > 0 {
    square_fits(divisor, remainder, terms - 1)
    x_to_the_fits(divisor, 2 * (terms - 1))
    bits.xor_fits(
      divisor.square(remainder, terms - 1),
      divisor.x_to_the(2 * (terms - 1)),
      divisor.degree,
    )
  }
}

pub proof fn power_fits(divisor: Divisor, is_negative: Bool, exponent: Int) {
  claim divisor.power(is_negative, exponent) < pow2(divisor.degree)

  if exponent > 0 {
    half = divisor.power(is_negative, exponent / 2)
    square_fits(divisor, half, divisor.padded_degree())
    shifts_fit(divisor, divisor.square(half, divisor.padded_degree()))
  }
}

pub proof fn low_power_is_unreduced(divisor: Divisor, exponent: Int) {
  require 0 <= exponent < divisor.degree
  decreases exponent
  claim divisor.x_to_the(exponent) == pow2(exponent)

  if exponent > 0 {
    low_power_is_unreduced(divisor, exponent - 1)
    bits.bit_of_power(exponent - 1, divisor.degree - 1)
  }
}

pub proof fn square_of_one(divisor: Divisor, terms: Int) {
  require terms >= 1
  decreases terms
  claim divisor.square(1, terms) == 1

  if terms > 1 { square_of_one(divisor, terms - 1) }
}
