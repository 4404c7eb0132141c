// Polynomials whose coefficients are bits, so that adding two of them is an exclusive-or.
//
// A polynomial is a list of limbs, and bit i of the list is the coefficient of x^i.

// Polynomials are padded to whole blocks, each of which fills a vector register.
type Block = [u64; 4]

// What 32 coefficients add to one block of a square: 16 choices for each group of four of them.
type SquareTable = [[Block; 16]; 8]

// A polynomial that others are reduced by.
internal type Modulus {
  degree: Size,
  // All the terms but the highest, which makes this the remainder of x^degree.
  lower_terms: List<u64>,
  // A square has no cross terms, so it's the sum of x^2i for each term x^i. These hold the
  // remainders of the terms that may need reducing, block by block.
  tables: List<SquareTable>,
} where degree >= 1

internal fn Modulus.new(polynomial: [u64]) -> Modulus {
  require bit_length(polynomial) >= 2

  degree = bit_length(polynomial) - 1
  var lower_terms = List.filled(4 * degree.ceil_div(256), u64(0))
  for bit in 0..degree {
    if has_bit(polynomial, bit) { flip_bit(edit lower_terms, bit) }
  }

  var modulus = Modulus { degree, lower_terms, tables: [] }
  modulus.tables = modulus.square_tables()
  modulus
}

// Whether x has an inverse, which is so when the constant term is 1.
internal fn Modulus.can_divide_by_x(self) -> Bool { has_bit(@lower_terms, 0) }

// Returns the remainder of x to a power, by repeated squaring. The exponent is given by its sign,
// and by its digits in base 2^64 with the lowest first.
internal simd fn Modulus.power_of_x(self, is_negative: Bool, exponent: [u64]) -> List<u64> {
  require not is_negative or @can_divide_by_x()

  var power = @one(), spare = @one()
  for bit in reverse 0..bit_length(exponent) {
    @square(power, edit spare)
    swap(edit power, edit spare)
    if has_bit(exponent, bit) {
      if is_negative { @divide_by_x(edit power) } else { @multiply_by_x(edit power) }
    }
  }

  power
}

fn Modulus.one(self) -> List<u64> {
  var one = List.filled(@lower_terms.size, u64(0))
  one[0] = 1
  one
}

inline fn Modulus.multiply_by_x(self, edit remainder: [u64]) {
  highest = @degree - 1
  top = (remainder[highest / 64] >> (highest % 64)) & 1
  remainder[highest / 64] ^= top << (highest % 64)

  var carry: u64 = 0
  for at, edit limb in remainder {
    shifted = (limb <<% 1) | carry
    carry = limb >> 63
    limb = shifted ^ (@lower_terms[at] & (0 -% top))
  }
}

// Adding the modulus first, if there's a constant term, makes the division exact.
inline fn Modulus.divide_by_x(self, edit remainder: [u64]) {
  constant = remainder[0] & 1
  var carry: u64 = 0
  for at in reverse 0..remainder.size {
    sum = remainder[at] ^ (@lower_terms[at] & (0 -% constant))
    remainder[at] = (sum >> 1) | carry
    carry = sum <<% 63
  }

  highest = @degree - 1
  remainder[highest / 64] |= constant << (highest % 64)
}

// Squaring takes a remainder in *halves* of a limb. This many of the lowest have squares that need
// no reducing, and the rest have tables.
inline fn Modulus.low_halves(self) -> Size { @degree / 64 }

inline fn Modulus.high_halves(self) -> Size { @degree.ceil_div(32) - @low_halves() }

inline fn Modulus.square(self, remainder: [u64], edit out: [u64]) {
  (low_halves, high_halves) = (@low_halves(), @high_halves())
  for block in 0..out.size / 4 {
    var sum: Block = [0; 4]
    for at, table in @tables[block * high_halves..(block + 1) * high_halves] {
      coefficients = half(remainder, low_halves + at)
      for group in 0..8 {
        choice = Int((coefficients >> (4 * group)) & 15)
        for lane in 0..4 { sum[lane] ^= table[group][choice][lane] }
      }
    }

    out[4 * block..4 * block + 4].copy_from(sum)
  }

  for at in 0..low_halves { out[at] ^= spread(half(remainder, at)) }
}

fn Modulus.square_tables(self) -> List<SquareTable> {
  blocks = @lower_terms.size / 4
  var tables = List<SquareTable>.filled(blocks * @high_halves(), [[[0; 4]; 16]; 8])

  var square = @one()
  for _ in 0..64 * @low_halves() { @multiply_by_x(edit square) }
  for term in 0..32 * @high_halves() {
    // The choices that include this term are the ones so far, with its square added.
    earlier = 1 << (term % 4)
    for block in 0..blocks {
      edit choices = tables[block * @high_halves() + term / 32][term % 32 / 4]
      for choice in 0..earlier {
        for lane in 0..4 {
          choices[earlier + choice][lane] = choices[choice][lane] ^ square[4 * block + lane]
        }
      }
    }

    @multiply_by_x(edit square)
    @multiply_by_x(edit square)
  }

  tables
}

inline fn half(limbs: [u64], at: Size) -> u32 { u32.wrap(limbs[at / 2] >> (32 * (at % 2))) }

// Moves each bit i to bit 2i, which squares a polynomial.
inline fn spread(bits: u32) -> u64 {
  claim every i in 0..32 { (result >> (2 * i)) & 3 == (bits >> i) & 1 }

  var wide = u64(bits)
  wide = (wide | (wide <<% 16)) & 0x0000_ffff_0000_ffff
  wide = (wide | (wide <<% 8)) & 0x00ff_00ff_00ff_00ff
  wide = (wide | (wide <<% 4)) & 0x0f0f_0f0f_0f0f_0f0f
  wide = (wide | (wide <<% 2)) & 0x3333_3333_3333_3333
  (wide | (wide <<% 1)) & 0x5555_5555_5555_5555
}

// Returns one more than the position of the highest bit that's set, or 0 if none is.
internal fn bit_length(limbs: [u64]) -> Size {
  at = limbs.find_last_where(limb => limb != 0) else return 0
  64 * at + limbs[at].bit_width()
}

internal inline fn has_bit(limbs: [u64], bit: Size) -> Bool {
  (limbs[bit / 64] >> (bit % 64)) & 1 == 1
}

internal inline fn flip_bit(edit limbs: [u64], bit: Size) {
  limbs[bit / 64] ^= u64(1) << (bit % 64)
}

// Adds one list of bits to another.
internal inline fn xor_into(edit sum: [u64], other: [u64]) {
  require sum.size == other.size
  claim every at in 0..sum.size { sum[at] == (old sum)[at] ^ other[at] }

  for at in 0..sum.size { sum[at] ^= other[at] }
}
