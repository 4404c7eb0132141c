// How many times 2 divides a number. Of a difference, that's how many low bits two numbers share.

// Stops counting at `most`, so that it has an answer for 0.
pub spec fn twos(number: Int, most: Int) -> Int {
  decreases most
  claim 0 <= result <= max(most, 0)
  claim if number == 0 { result == max(most, 0) }

  if most <= 0 or number % 2 != 0 { 0 } else { 1 + twos(number / 2, most - 1) }
}

pub proof fn twos_of_fewer(number: Int, fewer: Int, most: Int) {
  require 0 <= fewer <= most
  decreases most
  claim twos(number, fewer) == min(twos(number, most), fewer)

  if fewer > 0 and number % 2 == 0 { twos_of_fewer(number / 2, fewer - 1, most - 1) }
}

pub proof fn twos_of_negative(number: Int, most: Int) {
  decreases most
  claim twos(-number, most) == twos(number, most)

  if most > 0 and number % 2 == 0 { twos_of_negative(number / 2, most - 1) }
}

// The lower of the two lowest bits stays, and if they're the same bit, they cancel.
pub proof fn twos_of_sum(a: Int, b: Int, most: Int) {
  decreases most
  claim twos(a + b, most) >= min(twos(a, most), twos(b, most))
  claim if twos(a, most) != twos(b, most) { twos(a + b, most) == min(twos(a, most), twos(b, most)) }
  claim if twos(a, most) == twos(b, most) < most { twos(a + b, most) > twos(a, most) }

  if most > 0 and a % 2 == 0 and b % 2 == 0 { twos_of_sum(a / 2, b / 2, most - 1) }
}

pub proof fn twos_of_product(a: Int, b: Int, most: Int) {
  require most >= 0
  decreases most
  claim twos(a * b, most) == min(twos(a, most) + twos(b, most), most)

  if most == 0 { return }
  if a % 2 == 0 {
    twos_of_product(a / 2, b, most - 1)
    twos_of_fewer(b, most - 1, most)
  } else if b % 2 == 0 {
    twos_of_product(a, b / 2, most - 1)
  }
}

pub proof fn twos_of_power(power: Int, most: Int) {
  require power >= 0, most >= 0
  decreases most
  claim twos(pow2(power), most) == min(power, most)

  if power > 0 and most > 0 { twos_of_power(power - 1, most - 1) }
}

pub proof fn twos_of_multiple(number: Int, most: Int) {
  require number >= 0, most >= 0
  claim (twos(number, most) == most) == (number % pow2(most) == 0)
}

// Numbers that fit in `bits` bits are equal if they share them all.
pub proof fn twos_of_small(number: Int, bits: Int) {
  require bits >= 0, -pow2(bits) < number < pow2(bits)
  decreases bits
  claim (twos(number, bits) == bits) == (number == 0)

  if bits > 0 and number % 2 == 0 { twos_of_small(number / 2, bits - 1) }
}

pub proof fn twos_ignores_multiple(number: Int, factor: Int, bits: Int) {
  require bits >= 0
  claim twos(number + factor * pow2(bits), bits) == twos(number, bits)
}

pub proof fn twos_of_remainders(a: Int, b: Int, bits: Int) {
  require a >= 0, b >= 0, bits >= 0
  claim twos(a % pow2(bits) - b % pow2(bits), bits) == twos(a - b, bits)

  modulus = pow2(bits)
  twos_ignores_multiple(a % modulus - b % modulus, a / modulus - b / modulus, bits)
}
