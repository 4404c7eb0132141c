// Why the limbs and tables of a Modulus give the answers in remainders.stet.

part of polynomial

proof fn bit_of_limbs(limbs: [u64], bit: Int) {
  require 0 <= bit < 64 * limbs.size
  claim (limbs[bit / 64] >> (bit % 64)) & 1 == if is_set(limbs_value(limbs), bit) { 1 } else { 0 }

  limbwise.limbs_of_value(limbs)
  limbwise.bit_of_limb(limbs_value(limbs), bit / 64, bit % 64)
}

proof fn highest_bit(limbs: [u64], at: Int) {
  require 0 <= at < limbs.size,
    limbs[at] != 0,
    every later in at + 1..limbs.size { limbs[later] == 0 }
  claim above(limbs_value(limbs), 64 * at + limbs[at].bit_width() - 1) == 1

  width = limbs[at].bit_width()
  big.value_split_at_limb(limbs, at)
  big.value_of_zeros(limbs[at + 1..])
  big.limb_place_value(at)
  powers_agree(64 * at)
  division_is_unique(limbs_value(limbs), pow2(64 * at), limbs[at], limbs_value(limbs[..at]))
  bits.above_is_quotient(limbs_value(limbs), 64 * at)
  bits.above_adds(limbs_value(limbs), 64 * at, width - 1)
  bits.bits_of_word(limbs[at], width - 1)
  prove limbs[at] >> (width - 1) == 1 by bits
}

proof fn powers_agree(power: Int) { claim big.power(2, power) == pow2(power) }

proof fn flips_bit(limbs: [u64], bit: Int) {
  require 0 <= bit < 64 * limbs.size

  spec flipped = limbs.with_item_at(bit / 64, limbs[bit / 64] ^ (u64(1) << (bit % 64)))
  claim limbs_value(flipped) == xor(limbs_value(limbs), pow2(bit))

  sum = xor(limbs_value(limbs), pow2(bit))
  limbwise.limbs_of_value(limbs)
  pow2_grows(bit + 1, 64 * limbs.size)
  bits.xor_fits(limbs_value(limbs), pow2(bit), 64 * limbs.size)
  prove every at in 0..limbs.size { flipped[at] == limb_at(sum, at) } by {
    limbwise.limb_of_xor(limbs_value(limbs), pow2(bit), at)
    limbwise.limb_of_power(bit, at)
  }

  limbwise.value_from_limbs(flipped, sum, 64 * limbs.size)
}

proof fn clears_top(limbs: [u64], bit: Int, top: u64) {
  require 0 <= bit < 64 * limbs.size, top == (limbs[bit / 64] >> (bit % 64)) & 1

  spec cleared = limbs.with_item_at(bit / 64, limbs[bit / 64] ^ (top << (bit % 64)))
  claim top == if is_set(limbs_value(limbs), bit) { 1 } else { 0 }
  claim limbs_value(cleared)
    == if top == 1 { xor(limbs_value(limbs), pow2(bit)) } else { limbs_value(limbs) }

  bit_of_limbs(limbs, bit)
  if top == 1 { flips_bit(limbs, bit) } else { prove cleared == limbs }
}

proof fn masks_by_bit(word: u64, bit: u64) {
  require bit <= 1
  claim word & (0 -% bit) == if bit == 1 { word } else { 0 }
}

// `cleared` is the remainder without its highest term, which was `top`.
proof fn limb_times_x(divisor: Divisor, remainder: Int, cleared: Int, top: u64, at: Int) {
  spec highest = divisor.degree - 1

  require remainder >= 0, at >= 0, top == if is_set(remainder, highest) { 1 } else { 0 }
  require cleared == if top == 1 { xor(remainder, pow2(highest)) } else { remainder }

  spec carry = if at == 0 { u64(0) } else { limb_at(cleared, at - 1) >> 63 }
  claim limb_at(divisor.times_x(remainder), at)
    == ((limb_at(cleared, at) <<% 1) | carry) ^ (limb_at(divisor.lower_terms, at) & (0 -% top))

  unfold divisor.times_x(remainder)
  masks_by_bit(limb_at(divisor.lower_terms, at), top)
  limbwise.limb_of_double(cleared, 0, at)
  prove limb_at(2 * cleared, at) == (limb_at(cleared, at) <<% 1) | carry
  limbwise.limb_of_xor(2 * cleared, divisor.lower_terms, at)
}

// The remainder, with the modulus's lower terms added if that's needed to clear its constant term.
spec fn evened(divisor: Divisor, remainder: Int) -> Int {
  require remainder >= 0

  if remainder % 2 == 1 { xor(remainder, divisor.lower_terms) } else { remainder }
}

proof fn limb_over_x(divisor: Divisor, remainder: Int, constant: u64, at: Int) {
  require remainder >= 0, at >= 0, constant == remainder % 2

  spec even = evened(divisor, remainder)
  claim limb_at(even, at)
    == limb_at(remainder, at) ^ (limb_at(divisor.lower_terms, at) & (0 -% constant))
  claim limb_at(even / 2, at) == (limb_at(even, at) >> 1) | (limb_at(even, at + 1) <<% 63)

  limbwise.limb_of_xor(remainder, divisor.lower_terms, at)
  limbwise.limb_of_half(even, at)
  masks_by_bit(limb_at(divisor.lower_terms, at), constant)
}

proof fn setting_is_flipping(word: u64, bit: Int) {
  require 0 <= bit < 64, (word >> bit) & 1 == 0
  claim word | (u64(1) << bit) == word ^ (u64(1) << bit) by bits
}

// The highest term is 0 after a division, so setting it is the same as flipping it.
proof fn finishes_over_x(divisor: Divisor, remainder: Int, constant: u64, halved: [u64]) {
  spec highest = divisor.degree - 1

  require 0 <= remainder < pow2(divisor.degree),
    constant == remainder % 2,
    divisor.degree <= 64 * halved.size
  require every at in 0..halved.size { halved[at] == limb_at(evened(divisor, remainder) / 2, at) }

  spec (at, bit) = (highest / 64, highest % 64)
  claim limbs_value(halved.with_item_at(at, halved[at] | (constant << bit)))
    == divisor.over_x(remainder)

  half = evened(divisor, remainder) / 2
  bits.xor_fits(remainder, divisor.lower_terms, divisor.degree)
  limbwise.value_from_limbs(halved, half, highest)
  if constant == 1 {
    bits.above_is_quotient(half, highest)
    bit_of_limbs(halved, highest)
    setting_is_flipping(halved[at], bit)
    flips_bit(halved, highest)
  }
}

// A limb of the square of one term, if that term is there.
spec fn term_limb(divisor: Divisor, term: Int, is_there: Bool, at: Int) -> u64 {
  opaque
  if is_there { limb_at(divisor.x_to_the(2 * term), at) } else { 0 }
}

// A limb of the square of the chosen terms, from the four that begin at `first`.
spec fn choice_limb(divisor: Divisor, first: Int, choice: Int, at: Int) -> u64 {
  opaque
  term_limb(divisor, first, choice % 2 == 1, at)
    ^ term_limb(divisor, first + 1, choice / 2 % 2 == 1, at)
    ^ term_limb(divisor, first + 2, choice / 4 % 2 == 1, at)
    ^ term_limb(divisor, first + 3, choice / 8 % 2 == 1, at)
}

// Whether the choices among the group's first `terms` terms are filled in.
spec fn has_choices(
  choices: [Block; 16],
  divisor: Divisor,
  first: Int,
  block: Int,
  terms: Int,
) -> Bool {
  opaque
  every choice in 0..min(pow2(terms), 16) {
    every lane in 0..4 {
      choices[choice][lane] == choice_limb(divisor, first, choice, 4 * block + lane)
    }
  }
}

// Whether the table for this half and block is filled in for the terms below `end`.
spec fn is_table(table: SquareTable, divisor: Divisor, half: Int, block: Int, end: Int) -> Bool {
  opaque
  every group in 0..8 {
    has_choices(
      table[group],
      divisor,
      32 * half + 4 * group,
      block,
      max(0, min(end - 32 * half - 4 * group, 4)),
    )
  }
}

// The blocks before `ahead` have one more term than the others.
spec fn are_tables(tables: [SquareTable], divisor: Divisor, end: Int, ahead: Int) -> Bool {
  low_halves = divisor.degree / 64
  high_halves = divisor.padded_degree() / 32 - low_halves
  every at, table in tables {
    is_table(
      table,
      divisor,
      low_halves + at % high_halves,
      at / high_halves,
      if at / high_halves < ahead { end + 1 } else { end },
    )
  }
}

proof fn choice_grows(divisor: Divisor, first: Int, terms: Int, choice: Int, at: Int) {
  require 0 <= terms < 4, 0 <= choice < 1 << terms
  claim choice_limb(divisor, first, (1 << terms) + choice, at)
    == choice_limb(divisor, first, choice, at) ^ limb_at(divisor.x_to_the(2 * (first + terms)), at)
}

// A term belongs to just one group of one table in each block.
proof fn table_takes_term(
  table: SquareTable,
  next: SquareTable,
  divisor: Divisor,
  half: Int,
  block: Int,
  term: Int,
) {
  require term >= 0, is_table(table, divisor, half, block, term)

  spec group = term % 32 / 4

  require if half == term / 32 {
    has_choices(next[group], divisor, term - term % 4, block, term % 4 + 1)
      and every other in 0..8 { other == group or next[other] == table[other] }
  } else {
    next == table
  }

  claim is_table(next, divisor, half, block, term + 1)
}

proof fn blank_tables(tables: [SquareTable], divisor: Divisor) {
  require every table in tables { table == [[[0; 4]; 16]; 8] }

  spec low_halves = divisor.degree / 64
  claim are_tables(tables, divisor, 32 * low_halves, 0)
}

spec fn adds_term(choices: [Block; 16], next: [Block; 16], term: Int, square: [u64]) -> Bool {
  require 0 <= term < 4, square.size == 4

  every choice in 0..1 << term {
    next[choice] == choices[choice] and every lane in 0..4 {
      next[(1 << term) + choice][lane] == choices[choice][lane] ^ square[lane]
    }
  }
}

proof fn choices_take_term(
  choices: [Block; 16],
  next: [Block; 16],
  divisor: Divisor,
  square: [u64],
  first: Int,
  terms: Int,
  block: Int,
) {
  require 0 <= terms < 4, square.size == 4, adds_term(choices, next, terms, square)
  require has_choices(choices, divisor, first, block, terms)
  require every lane in 0..4 {
    square[lane] == limb_at(divisor.x_to_the(2 * (first + terms)), 4 * block + lane)
  }

  claim has_choices(next, divisor, first, block, terms + 1)

  prove every choice in 0..2 * (1 << terms) {
    every lane in 0..4 {
      next[choice][lane] == choice_limb(divisor, first, choice, 4 * block + lane)
    }
  } by {
    earlier = choice - (1 << terms)
    if earlier >= 0 {
      choice_grows(divisor, first, terms, earlier, 4 * block + lane)
    }
  }
}

proof fn tables_take_term(
  tables: [SquareTable],
  next: [SquareTable],
  divisor: Divisor,
  square: [u64],
  term: Int,
  block: Int,
) {
  spec low_halves = divisor.degree / 64
  spec high_halves = divisor.padded_degree() / 32 - low_halves
  spec changed = block * high_halves + term / 32 - low_halves
  spec group = term % 32 / 4

  require 32 * low_halves <= term < divisor.padded_degree(),
    0 <= block,
    4 * block + 4 <= square.size
  require limbs_value(square) == divisor.x_to_the(2 * term),
    are_tables(tables, divisor, term, block)
  require 0 <= changed < tables.size == next.size
  require every at in 0..tables.size { at == changed or next[at] == tables[at] }
  require every other in 0..8 {
    other == group or next[changed][other] == tables[changed][other]
  }

  require adds_term(
    tables[changed][group],
    next[changed][group],
    term % 4,
    square[4 * block..4 * block + 4],
  )

  claim are_tables(next, divisor, term, block + 1)

  limbwise.limbs_of_value(square)
  prove is_table(tables[changed], divisor, term / 32, block, term)

  choices_take_term(
    tables[changed][group],
    next[changed][group],
    divisor,
    square[4 * block..4 * block + 4],
    term - term % 4,
    term % 4,
    block,
  )
  prove every at in 0..next.size {
    if at / high_halves == block {
      is_table(next[at], divisor, low_halves + at % high_halves, block, term + 1)
    }
  } by {
    table_takes_term(tables[at], next[at], divisor, low_halves + at % high_halves, block, term)
  }
}

proof fn square_grows(divisor: Divisor, remainder: Int, term: Int, at: Int) {
  require remainder >= 0, term >= 0
  claim limb_at(divisor.square(remainder, term + 1), at)
    == limb_at(divisor.square(remainder, term), at)
      ^ term_limb(divisor, term, is_set(remainder, term), at)

  limbwise.limb_of_xor(divisor.square(remainder, term), divisor.x_to_the(2 * term), at)
}

// A limb of the square of the terms that have tables, as far as `end`.
spec fn high_limb(divisor: Divisor, remainder: Int, end: Int, at: Int) -> u64 {
  opaque

  require remainder >= 0

  limb_at(divisor.square(remainder, end), at)
    ^ limb_at(divisor.square(remainder, divisor.degree / 64 * 32), at)
}

spec fn is_sum(sum: Block, divisor: Divisor, remainder: Int, end: Int, block: Int) -> Bool {
  opaque

  require remainder >= 0

  every lane in 0..4 {
    sum[lane] == high_limb(divisor, remainder, end, 4 * block + lane)
  }
}

proof fn sum_grows(
  sum: Block,
  next: Block,
  table: SquareTable,
  divisor: Divisor,
  remainder: Int,
  coefficients: u32,
  half: Int,
  block: Int,
  group: Int,
) {
  require remainder >= 0, 0 <= half, 0 <= group < 8, 32 * half + 32 <= divisor.padded_degree()
  require is_table(table, divisor, half, block, divisor.padded_degree()),
    is_half(coefficients, remainder, half)

  spec choice = Int((coefficients >> (4 * group)) & 15)
  spec first = 32 * half + 4 * group

  require is_sum(sum, divisor, remainder, first, block)
  require every lane in 0..4 { next[lane] == sum[lane] ^ table[group][choice][lane] }

  claim is_sum(next, divisor, remainder, first + 4, block)

  prove every lane in 0..4 {
    next[lane] == high_limb(divisor, remainder, first + 4, 4 * block + lane)
  } by {
    table_adds_group(table, divisor, remainder, coefficients, half, block, group, lane)
  }
}

spec fn is_half(coefficients: u32, number: Int, at: Int) -> Bool {
  opaque

  require number >= 0

  every bit in 0..32 {
    ((coefficients >> bit) & 1 == 1) == is_set(number, 32 * at + bit)
  }
}

proof fn half_of_limbs(limbs: [u64], at: Int) {
  require 0 <= at < 2 * limbs.size

  spec coefficients = u32.wrap(limbs[at / 2] >> (32 * (at % 2)))
  claim is_half(coefficients, limbs_value(limbs), at)

  prove every bit in 0..32 {
    ((coefficients >> bit) & 1 == 1) == is_set(limbs_value(limbs), 32 * at + bit)
  } by {
    bit_of_limbs(limbs, 32 * at + bit)
  }
}

proof fn table_adds_group(
  table: SquareTable,
  divisor: Divisor,
  remainder: Int,
  coefficients: u32,
  half: Int,
  block: Int,
  group: Int,
  lane: Int,
) {
  require remainder >= 0,
    0 <= half,
    0 <= group < 8,
    0 <= lane < 4,
    32 * half + 32 <= divisor.padded_degree()
  require is_table(table, divisor, half, block, divisor.padded_degree()),
    is_half(coefficients, remainder, half)

  spec choice = Int((coefficients >> (4 * group)) & 15)
  spec (first, at) = (32 * half + 4 * group, 4 * block + lane)
  claim high_limb(divisor, remainder, first + 4, at)
    == high_limb(divisor, remainder, first, at) ^ table[group][choice][lane]

  prove has_choices(table[group], divisor, first, block, 4)
  choice_adds_group(divisor, remainder, first, choice, at)
}

proof fn choice_adds_group(divisor: Divisor, remainder: Int, first: Int, choice: Int, at: Int) {
  require remainder >= 0, first >= 0
  require (choice % 2 == 1) == is_set(remainder, first),
    (choice / 2 % 2 == 1) == is_set(remainder, first + 1)
  require (choice / 4 % 2 == 1) == is_set(remainder, first + 2),
    (choice / 8 % 2 == 1) == is_set(remainder, first + 3)
  claim high_limb(divisor, remainder, first + 4, at)
    == high_limb(divisor, remainder, first, at) ^ choice_limb(divisor, first, choice, at)

  square_grows(divisor, remainder, first, at)
  square_grows(divisor, remainder, first + 1, at)
  square_grows(divisor, remainder, first + 2, at)
  square_grows(divisor, remainder, first + 3, at)
  adds_four(
    limb_at(divisor.square(remainder, first), at),
    limb_at(divisor.square(remainder, divisor.degree / 64 * 32), at),
    term_limb(divisor, first, is_set(remainder, first), at),
    term_limb(divisor, first + 1, is_set(remainder, first + 1), at),
    term_limb(divisor, first + 2, is_set(remainder, first + 2), at),
    term_limb(divisor, first + 3, is_set(remainder, first + 3), at),
  )
}

proof fn adds_four(sum: u64, low: u64, a: u64, b: u64, c: u64, d: u64) {
  claim sum ^ a ^ b ^ c ^ d ^ low == (sum ^ low) ^ (a ^ b ^ c ^ d)
}

// While no term needs reducing, squaring moves each bit i to bit 2i.
proof fn bit_of_low_square(divisor: Divisor, remainder: Int, terms: Int, bit: Int) {
  require remainder >= 0, 0 <= 2 * terms <= divisor.degree, bit >= 0
  decreases terms
  claim is_set(divisor.square(remainder, terms), bit)
    == (bit % 2 == 0 and bit / 2 < terms and is_set(remainder, bit / 2))

  if terms > 0 {
    bit_of_low_square(divisor, remainder, terms - 1, bit)
    remainders.low_power_is_unreduced(divisor, 2 * (terms - 1))
    bits.bit_of_power(2 * (terms - 1), bit)
    bits.above_of_xor(divisor.square(remainder, terms - 1), pow2(2 * (terms - 1)), bit)
  }
}

proof fn bit_of_spread(coefficients: u32, bit: Int) {
  require 0 <= bit < 64
  claim ((spread(coefficients) >> bit) & 1 == 1)
    == (bit % 2 == 0 and (coefficients >> (bit / 2)) & 1 == 1) by bits
}

// Adding the spread of a low half completes a limb of the square. The others are complete already.
proof fn completes_limb(divisor: Divisor, remainder: Int, coefficients: u32, at: Int) {
  require remainder >= 0,
    at >= 0,
    if at < divisor.degree / 64 { is_half(coefficients, remainder, at) } else { coefficients == 0 }
  claim limb_at(divisor.square(remainder, divisor.padded_degree()), at)
    == high_limb(divisor, remainder, divisor.padded_degree(), at) ^ spread(coefficients)

  terms = divisor.degree / 64 * 32
  low = limb_at(divisor.square(remainder, terms), at)
  prove every bit in 0..64 {
    ((low >> bit) & 1 == 1) == ((spread(coefficients) >> bit) & 1 == 1)
  } by {
    limbwise.bit_of_limb(divisor.square(remainder, terms), at, bit)
    bit_of_low_square(divisor, remainder, terms, 64 * at + bit)
    bit_of_spread(coefficients, bit)
  }
}
