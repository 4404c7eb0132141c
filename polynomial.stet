// Polynomials whose coefficients are bits, so that adding two of them is an exclusive-or.
//
// A polynomial is a list of limbs, and bit i of the list is the coefficient of x^i.

part proofs/polynomial

import big { limbs_value }
import ./proofs/bits { above, is_set, xor }
import ./proofs/limbwise { limb_at }
import ./proofs/remainders { Divisor }

// Polynomials are padded to whole blocks, each of which fills a vector register.
type Block = [u64; 4]

// What 32 coefficients add to one block of a square: 16 choices for each group of four of them.
type SquareTable = [[Block; 16]; 8]

// A polynomial that others are reduced by.
internal type Modulus {
  degree: Size,
  // All the terms but the highest, which makes this the remainder of x^degree.
  lower_terms: List<u64>,
  // A square has no cross terms, so it's the sum of x^2i for each term x^i. These hold the
  // remainders of the terms that may need reducing, block by block.
  tables: List<SquareTable>,
} where degree >= 1
  claim @lower_terms.size == 4 * @degree.ceil_div(256) and limbs_value(@lower_terms) < pow2(@degree)

// The polynomial as a number, for use in claims.
internal spec fn Modulus.divisor(self) -> Divisor {
  Divisor { degree: @degree, lower_terms: limbs_value(@lower_terms) }
}

// This is only false while `new` is at work.
internal spec fn Modulus.has_tables(self) -> Bool {
  @tables.size == @lower_terms.size / 4 * @high_halves()
    and are_tables(@tables, @divisor(), @divisor().padded_degree(), 0)
}

spec fn Modulus.is_remainder(self, limbs: [u64]) -> Bool {
  limbs.size == @lower_terms.size and limbs_value(limbs) < pow2(@degree)
}

internal fn Modulus.new(polynomial: [u64]) -> Modulus {
  require bit_length(polynomial) >= 2
  claim result.has_tables()
  claim limbs_value(polynomial) == xor(result.divisor().lower_terms, pow2(result.divisor().degree))
  claim never panics except [too_many_tables]

  degree = bit_length(polynomial) - 1
  var lower_terms = List.filled(4 * degree.ceil_div(256), u64(0))
  proof big.value_of_zeros(lower_terms)
  for bit in 0..degree {
    invariant limbs_value(lower_terms) == bits.below(limbs_value(polynomial), bit)

    if has_bit(polynomial, bit) { flip_bit(edit lower_terms, bit) }
  }

  proof {
    bits.below_and_above(limbs_value(polynomial), degree)
    bits.xor_of_top_bit(limbs_value(lower_terms), degree)
  }

  var modulus = Modulus { degree, lower_terms, tables: [] }
  modulus.tables = modulus.square_tables()
  modulus
}

// Whether x has an inverse, which is so when the constant term is 1.
internal fn Modulus.can_divide_by_x(self) -> Bool {
  claim result == (@divisor().lower_terms % 2 == 1)

  has_bit(@lower_terms, 0)
}

// Returns the remainder of x to a power, by repeated squaring. The exponent is given by its sign,
// and by its digits in base 2^64 with the lowest first.
internal simd fn Modulus.power_of_x(self, is_negative: Bool, exponent: [u64]) -> List<u64> {
  require not is_negative or @can_divide_by_x()
  proved require @has_tables()
  claim limbs_value(result) == @divisor().power(is_negative, limbs_value(exponent))

  var power = @one(), spare = @one()
  for bit in reverse 0..bit_length(exponent) {
    invariant limbs_value(power) == @divisor().power(is_negative, above(limbs_value(exponent), bit))

    proof {
      bits.above_one_more(limbs_value(exponent), bit)
      remainders.square_of_one(@divisor(), @divisor().padded_degree())
    }

    @square(power, edit spare)
    swap(edit power, edit spare)
    if has_bit(exponent, bit) {
      if is_negative { @divide_by_x(edit power) } else { @multiply_by_x(edit power) }
    }
  }

  power
}

fn Modulus.one(self) -> List<u64> {
  claim @is_remainder(result) and limbs_value(result) == 1

  var one = List.filled(@lower_terms.size, u64(0))
  one[0] = 1
  proof big.value_of_zeros(one[1..])
  one
}

inline fn Modulus.multiply_by_x(self, edit remainder: [u64]) {
  spec start = limbs_value(old remainder)
  spec product = @divisor().times_x(start)
  proved require @is_remainder(remainder)
  claim @is_remainder(remainder) and limbs_value(remainder) == product

  highest = @degree - 1
  top = (remainder[highest / 64] >> (highest % 64)) & 1
  proof clears_top(remainder, highest, top)
  remainder[highest / 64] ^= top << (highest % 64)

  spec cleared = limbs_value(remainder)
  proof {
    limbwise.limbs_of_value(remainder)
    limbwise.limbs_of_value(@lower_terms)
  }

  var carry: u64 = 0
  for at, edit limb in remainder {
    invariant carry == if at == 0 { 0 } else { limb_at(cleared, at - 1) >> 63 }
    invariant every done in 0..at { remainder[done] == limb_at(product, done) }

    proof limb_times_x(@divisor(), start, cleared, top, at)
    shifted = (limb <<% 1) | carry
    carry = limb >> 63
    limb = shifted ^ (@lower_terms[at] & (0 -% top))
  }

  proof {
    remainders.shifts_fit(@divisor(), start)
    limbwise.value_from_limbs(remainder, product, @degree)
  }
}

// Adding the modulus first, if there's a constant term, makes the division exact.
inline fn Modulus.divide_by_x(self, edit remainder: [u64]) {
  spec start = limbs_value(old remainder)
  proved require @is_remainder(remainder)
  claim @is_remainder(remainder) and limbs_value(remainder) == @divisor().over_x(start)

  spec even = evened(@divisor(), start)
  proof {
    limbwise.limbs_of_value(remainder)
    limbwise.limbs_of_value(@lower_terms)
    bits.xor_fits(start, @divisor().lower_terms, @degree)
    limbwise.limb_past_end(even, @degree, remainder.size)
  }

  constant = remainder[0] & 1
  var carry: u64 = 0
  for at in reverse 0..remainder.size {
    invariant carry == limb_at(even, at) <<% 63
    invariant every done in at..remainder.size { remainder[done] == limb_at(even / 2, done) }

    proof limb_over_x(@divisor(), start, constant, at)
    sum = remainder[at] ^ (@lower_terms[at] & (0 -% constant))
    remainder[at] = (sum >> 1) | carry
    carry = sum <<% 63
  }

  proof {
    finishes_over_x(@divisor(), start, constant, remainder)
    remainders.shifts_fit(@divisor(), start)
  }

  highest = @degree - 1
  remainder[highest / 64] |= constant << (highest % 64)
}

// Squaring takes a remainder in *halves* of a limb. This many of the lowest have squares that need
// no reducing, and the rest have tables.
inline fn Modulus.low_halves(self) -> Size { @degree / 64 }

inline fn Modulus.high_halves(self) -> Size { @degree.ceil_div(32) - @low_halves() }

inline fn Modulus.square(self, remainder: [u64], edit out: [u64]) {
  spec divisor = @divisor()
  spec start = limbs_value(remainder)
  spec end = divisor.padded_degree()
  spec square = divisor.square(start, end)
  proved require @has_tables() and remainder.size == out.size == @lower_terms.size
  claim @is_remainder(out) and limbs_value(out) == square
  claim never panics

  (low_halves, high_halves) = (@low_halves(), @high_halves())
  for block in 0..out.size / 4 {
    // The tables give the square of the high halves, and the low halves are added afterward.
    invariant every done in 0..4 * block { out[done] == high_limb(divisor, start, end, done) }

    var sum: Block = [0; 4]
    for at, table in @tables[block * high_halves..(block + 1) * high_halves] {
      coefficients = half(remainder, low_halves + at)
      for group in 0..8 {
        invariant is_sum(sum, divisor, start, 32 * (low_halves + at) + 4 * group, block)

        spec before = sum
        choice = Int((coefficients >> (4 * group)) & 15)
        for lane in 0..4 { sum[lane] ^= table[group][choice][lane] }
        proof sum_grows(
          before,
          sum,
          table,
          divisor,
          start,
          coefficients,
          low_halves + at,
          block,
          group,
        )
      }
    }

    out[4 * block..4 * block + 4].copy_from(sum)
  }

  for at in 0..low_halves {
    invariant every done in 0..at { out[done] == limb_at(square, done) }
    invariant every left in at..out.size { out[left] == high_limb(divisor, start, end, left) }

    coefficients = half(remainder, at)
    proof completes_limb(divisor, start, coefficients, at)
    out[at] ^= spread(coefficients)
  }

  proof {
    prove every at in low_halves..out.size { out[at] == limb_at(square, at) } by {
      completes_limb(divisor, start, 0, at)
    }

    remainders.square_fits(divisor, start, end)
    limbwise.value_from_limbs(out, square, @degree)
  }
}

fn Modulus.square_tables(self) -> List<SquareTable> {
  spec divisor = @divisor()
  claim result.size == @lower_terms.size / 4 * @high_halves()
  claim are_tables(result, divisor, divisor.padded_degree(), 0)

  blocks = @lower_terms.size / 4
  count = blocks.checked_mul(@high_halves()) else too_many_tables()
  var tables = List<SquareTable>.filled(count, [[[0; 4]; 16]; 8])
  spec first = 32 * @low_halves()
  proof blank_tables(tables, divisor)

  var square = @one()
  for power in 0..64 * @low_halves() {
    invariant @is_remainder(square) and limbs_value(square) == divisor.x_to_the(power)

    @multiply_by_x(edit square)
  }

  for term in 0..32 * @high_halves() {
    invariant @is_remainder(square) and limbs_value(square) == divisor.x_to_the(2 * (first + term))

    for block in 0..blocks {
      invariant are_tables(tables, divisor, first + term, block)

      spec before = tables
      at = block * @high_halves() + term / 32
      add_term(edit tables[at][term % 32 / 4], term % 4, square[4 * block..4 * block + 4])
      proof tables_take_term(before, tables, divisor, square, first + term, block)
    }

    @multiply_by_x(edit square)
    @multiply_by_x(edit square)
  }

  tables
}

// It takes a degree of over 2^38 to get here, and no machine has the memory to find such a
// polynomial.
internal fn too_many_tables() -> never { panic("the number of tables doesn't fit in an Int") }

// The choices that include a term are the ones so far, with its square added.
inline fn add_term(edit choices: [Block; 16], term: Int, square: [u64]) {
  require 0 <= term < 4, square.size == 4
  claim adds_term(old choices, choices, term, square)

  earlier = 1 << term
  for choice in 0..earlier {
    var sum = choices[choice]
    for lane in 0..4 { sum[lane] ^= square[lane] }
    choices[earlier + choice] = sum
  }
}

inline fn half(limbs: [u64], at: Size) -> u32 {
  claim is_half(result, limbs_value(limbs), at) by { half_of_limbs(limbs, at) }

  u32.wrap(limbs[at / 2] >> (32 * (at % 2)))
}

// Moves each bit i to bit 2i, which squares a polynomial.
inline fn spread(bits: u32) -> u64 {
  claim every i in 0..32 { (result >> (2 * i)) & 3 == (bits >> i) & 1 }

  var wide = u64(bits)
  wide = (wide | (wide <<% 16)) & 0x0000_ffff_0000_ffff
  wide = (wide | (wide <<% 8)) & 0x00ff_00ff_00ff_00ff
  wide = (wide | (wide <<% 4)) & 0x0f0f_0f0f_0f0f_0f0f
  wide = (wide | (wide <<% 2)) & 0x3333_3333_3333_3333
  (wide | (wide <<% 1)) & 0x5555_5555_5555_5555
}

// Returns one more than the position of the highest bit that's set, or 0 if none is.
internal fn bit_length(limbs: [u64]) -> Size {
  claim above(limbs_value(limbs), result) == 0
  claim result == 0 or above(limbs_value(limbs), result - 1) == 1
  claim result <= 64 * limbs.size

  at = limbs.find_last_where(limb => limb != 0) else return 0

  proof {
    highest_bit(limbs, at)
    bits.above_one_more(limbs_value(limbs), 64 * at + limbs[at].bit_width() - 1)
  }

  64 * at + limbs[at].bit_width()
}

internal inline fn has_bit(limbs: [u64], bit: Size) -> Bool {
  require bit / 64 < limbs.size
  claim result == is_set(limbs_value(limbs), bit) by { bit_of_limbs(limbs, bit) }

  (limbs[bit / 64] >> (bit % 64)) & 1 == 1
}

internal inline fn flip_bit(edit limbs: [u64], bit: Size) {
  require bit / 64 < limbs.size
  claim limbs_value(limbs) == xor(limbs_value(old limbs), pow2(bit)) by {
    flips_bit(old limbs, bit)
  }

  limbs[bit / 64] ^= u64(1) << (bit % 64)
}

// Adds one list of bits to another.
internal inline fn xor_into(edit sum: [u64], other: [u64]) {
  require sum.size == other.size
  claim every at in 0..sum.size { sum[at] == (old sum)[at] ^ other[at] }

  for at in 0..sum.size { sum[at] ^= other[at] }
}
