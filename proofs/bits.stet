// Rows of bits of any length, each kept as one number. They stand for polynomials and for states.

// `^` for numbers of any size.
pub spec fn xor(a: Int, b: Int) -> Int {
  require a >= 0, b >= 0
  decreases a + b
  claim result >= 0, (result == 0) == (a == b), result % 2 == (a + b) % 2
  claim a != 0 or result == b, b != 0 or result == a

  if a == 0 and b == 0 { 0 } else { (a + b) % 2 + 2 * xor(a / 2, b / 2) }
}

// The number without its lowest `count` bits.
pub spec fn above(number: Int, count: Int) -> Int {
  require number >= 0
  decreases count
  claim 0 <= result <= number

  if count <= 0 { number } else { above(number / 2, count - 1) }
}

pub spec fn is_set(number: Int, bit: Int) -> Bool {
  require number >= 0

  above(number, bit) % 2 == 1
}

// Just the lowest `count` bits.
pub spec fn below(number: Int, count: Int) -> Int {
  require number >= 0
  claim result >= 0

  if count <= 0 { return 0 }
  xor(below(number, count - 1), if is_set(number, count - 1) { pow2(count - 1) } else { 0 })
}

pub proof fn xor_regroups(a: Int, b: Int, c: Int, d: Int) {
  require a >= 0, b >= 0, c >= 0, d >= 0
  decreases a + b + c + d
  claim xor(xor(a, b), xor(c, d)) == xor(xor(a, c), xor(b, d))

  if a + b + c + d > 0 {
    xor_regroups(a / 2, b / 2, c / 2, d / 2)
    xor_halves(a, b)
    xor_halves(c, d)
    xor_halves(a, c)
    xor_halves(b, d)
    xor_halves(xor(a, c), xor(b, d))
    (left, right) = (xor(xor(a, b), xor(c, d)), xor(xor(a, c), xor(b, d)))
    prove left / 2 == right / 2
    prove left % 2 == (a + b + c + d) % 2
    prove right % 2 == (a + b + c + d) % 2
  }
}

pub proof fn xor_halves(a: Int, b: Int) {
  require a >= 0, b >= 0
  claim xor(a, b) / 2 == xor(a / 2, b / 2)
}

pub proof fn xor_associates(a: Int, b: Int, c: Int) {
  require a >= 0, b >= 0, c >= 0
  claim xor(xor(a, b), c) == xor(a, xor(b, c))

  xor_regroups(a, b, 0, c)
}

pub proof fn xor_cancels(a: Int, b: Int) {
  require a >= 0, b >= 0
  claim xor(xor(a, b), b) == a, xor(a, xor(a, b)) == b
}

pub proof fn xor_of_words(a: u64, b: u64) {
  decreases a + b
  claim xor(a, b) == a ^ b

  if a + b > 0 { xor_of_words(a / 2, b / 2) }
}

pub proof fn above_is_quotient(number: Int, count: Int) {
  require number >= 0, count >= 0
  decreases count
  claim above(number, count) == number / pow2(count)
  claim (above(number, count) == 0) == (number < pow2(count))

  if count > 0 { above_is_quotient(number / 2, count - 1) }
}

pub proof fn above_adds(number: Int, first: Int, second: Int) {
  require number >= 0, first >= 0, second >= 0
  decreases first
  claim above(above(number, first), second) == above(number, first + second)

  if first > 0 { above_adds(number / 2, first - 1, second) }
}

pub proof fn above_one_more(number: Int, count: Int) {
  require number >= 0, count >= 0
  claim above(number, count + 1) == above(number, count) / 2
}

pub proof fn above_of_xor(a: Int, b: Int, count: Int) {
  require a >= 0, b >= 0
  decreases count
  claim above(xor(a, b), count) == xor(above(a, count), above(b, count))
  claim is_set(xor(a, b), count) == (is_set(a, count) != is_set(b, count))

  if count > 0 { above_of_xor(a / 2, b / 2, count - 1) }
}

pub proof fn xor_fits(a: Int, b: Int, count: Int) {
  require 0 <= a < pow2(count), 0 <= b < pow2(count)
  decreases count
  claim xor(a, b) < pow2(count)

  if count > 0 { xor_fits(a / 2, b / 2, count - 1) }
}

pub proof fn xor_splits(a: Int, high_a: Int, b: Int, high_b: Int, count: Int) {
  require 0 <= a < pow2(count), 0 <= b < pow2(count), high_a >= 0, high_b >= 0
  decreases count
  claim xor(a + pow2(count) * high_a, b + pow2(count) * high_b)
    == xor(a, b) + pow2(count) * xor(high_a, high_b)

  if count > 0 {
    half = pow2(count - 1)
    xor_splits(a / 2, high_a, b / 2, high_b, count - 1)
    (x, y) = (a + pow2(count) * high_a, b + pow2(count) * high_b)

    // Halving each side leaves the same split, one bit lower.
    prove x / 2 == a / 2 + half * high_a and x % 2 == a % 2
    prove y / 2 == b / 2 + half * high_b and y % 2 == b % 2
    xor_halves(x, y)
    xor_halves(a, b)
  }
}

// A bit that's above all of a number's is just added to it.
pub proof fn xor_of_top_bit(number: Int, bit: Int) {
  require 0 <= number < pow2(bit)
  claim xor(number, pow2(bit)) == number + pow2(bit)
  claim xor(number + pow2(bit), pow2(bit)) == number

  xor_splits(number, 0, 0, 1, bit)
  xor_cancels(number, pow2(bit))
}

pub proof fn below_and_above(number: Int, count: Int) {
  require number >= 0, count >= 0
  decreases count
  claim below(number, count) < pow2(count)
  claim number == below(number, count) + pow2(count) * above(number, count)

  if count > 0 {
    below_and_above(number, count - 1)
    above_one_more(number, count - 1)
    xor_of_top_bit(below(number, count - 1), count - 1)
    rest = above(number, count - 1)
    multiply_both_sides(rest, 2 * (rest / 2) + rest % 2, pow2(count - 1))
  }
}

pub proof fn bit_of_power(power: Int, bit: Int) {
  require power >= 0, bit >= 0
  decreases bit
  claim is_set(pow2(power), bit) == (bit == power)

  if bit > 0 and power > 0 { bit_of_power(power - 1, bit - 1) }
}

pub proof fn bits_of_word(word: u64, bit: Int) {
  require 0 <= bit < 64
  claim above(word, bit) == word >> bit
  claim is_set(word, bit) == has_bit(word, bit)

  above_is_quotient(word, bit)
  pow2_is_shift(bit)
}

// The number whose digits in base 2^width are these words, with the lowest first.
pub spec fn packed(words: [u64], width: Int) -> Int {
  claim result >= 0

  if words.size == 0 { 0 } else { words[0] + pow2(width) * packed(words[1..], width) }
}

pub spec fn digit(number: Int, width: Int, at: Int) -> u64 {
  require number >= 0, 1 <= width <= 64
  decreases at
  claim result < pow2(width), number != 0 or result == 0

  proof {
    pow2_grows(width, 64)
    pow2_is_shift(64)
  }

  if at <= 0 { u64(number % pow2(width)) } else { digit(number / pow2(width), width, at - 1) }
}

pub spec fn are_digits(words: [u64], width: Int) -> Bool {
  1 <= width <= 64 and every word in words { word < pow2(width) }
}

pub proof fn packed_fits(words: [u64], width: Int) {
  require are_digits(words, width)
  decreases words.size
  claim packed(words, width) < pow2(width * words.size)

  if words.size > 0 {
    packed_fits(words[1..], width)
    pow2_of_sum(width, width * (words.size - 1))
  }
}

pub proof fn packed_grows(words: [u64], word: u64, width: Int) {
  require width >= 0
  decreases words.size
  claim packed(words + [word], width) == packed(words, width) + pow2(width * words.size) * word

  if words.size > 0 {
    packed_grows(words[1..], word, width)
    pow2_of_sum(width, width * (words.size - 1))
  }
}

pub proof fn digit_of_packed(words: [u64], width: Int, at: Int) {
  require are_digits(words, width), at >= 0
  decreases at
  claim digit(packed(words, width), width, at) == (words.get(at) else 0)

  if words.size > 0 and at > 0 { digit_of_packed(words[1..], width, at - 1) }
}

pub proof fn packed_from_digits(words: [u64], width: Int, number: Int) {
  require 1 <= width <= 64, 0 <= number < pow2(width * words.size)
  require every at in 0..words.size { words[at] == digit(number, width, at) }
  decreases words.size
  claim packed(words, width) == number

  if words.size > 0 {
    rest = number / pow2(width)
    pow2_of_sum(width, width * (words.size - 1))

    packed_from_digits(words[1..], width, rest)
  }
}

pub proof fn digit_of_xor(a: Int, b: Int, width: Int, at: Int) {
  require a >= 0, b >= 0, 1 <= width <= 64
  decreases at
  claim digit(xor(a, b), width, at) == digit(a, width, at) ^ digit(b, width, at)

  radix = pow2(width)
  xor_splits(a % radix, a / radix, b % radix, b / radix, width)
  xor_fits(a % radix, b % radix, width)
  division_is_unique(xor(a, b), radix, xor(a / radix, b / radix), xor(a % radix, b % radix))
  if at > 0 {
    digit_of_xor(a / radix, b / radix, width, at - 1)
  } else {
    xor_of_words(digit(a, width, 0), digit(b, width, 0))
  }
}

// `other` may be the shorter list.
pub proof fn packed_of_xor(words: [u64], other: [u64], sum: [u64], width: Int) {
  require are_digits(words, width), are_digits(other, width), other.size <= words.size == sum.size
  require every at in 0..sum.size { sum[at] == words[at] ^ (other.get(at) else 0) }
  claim packed(sum, width) == xor(packed(words, width), packed(other, width))
  claim are_digits(sum, width)

  (a, b) = (packed(words, width), packed(other, width))
  packed_fits(words, width)
  pow2_grows(width * other.size, width * words.size)
  xor_fits(a, b, width * words.size)
  prove every at in 0..sum.size { sum[at] == digit(xor(a, b), width, at) } by {
    digit_of_xor(a, b, width, at)
    digit_of_packed(words, width, at)
  }

  packed_from_digits(sum, width, xor(a, b))
}

pub proof fn packed_zeros(words: [u64], width: Int) {
  require every word in words { word == 0 }
  decreases words.size
  claim packed(words, width) == 0

  if words.size > 0 { packed_zeros(words[1..], width) }
}

// A list with just one bit set.
pub proof fn packed_bit(words: [u64], width: Int, at: Int, bit: Int) {
  require 0 <= at < words.size, 0 <= bit < width <= 64
  require every other in 0..words.size {
    words[other] == if other == at { u64(1) << bit } else { 0 }
  }

  decreases at
  claim packed(words, width) == pow2(width * at + bit)

  if at == 0 {
    packed_zeros(words[1..], width)
    pow2_is_shift(bit)
  } else {
    packed_bit(words[1..], width, at - 1, bit)
    pow2_of_sum(width, width * (at - 1) + bit)
  }
}
