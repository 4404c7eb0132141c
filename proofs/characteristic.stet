// Reads the lists that characteristic.stet works on as the rows of chains.stet.

part of characteristic

spec fn state_limbs(recipe: ShiftRecipe) -> Int { state_bits(recipe).ceil_div(64) }

spec fn is_row(recipe: ShiftRecipe, row: [u64]) -> Bool {
  row.size >= state_limbs(recipe) and linear.fits(recipe, limbs_value(row[..state_limbs(recipe)]))
}

spec fn row_of(recipe: ShiftRecipe, row: [u64]) -> Row {
  opaque

  claim row.size > 0 or result == Row { state: 0, record: 0 }

  size = state_limbs(recipe)
  if row.size < size { return Row { state: 0, record: 0 } }
  Row { state: limbs_value(row[..size]), record: limbs_value(row[size..]) }
}

spec fn table_of(recipe: ShiftRecipe, rows: [List<u64>]) -> [Row] {
  opaque

  claim result.size == rows.size,
    every at in 0..rows.size { result[at] == row_of(recipe, rows[at]) }

  rows.map(row => row_of(recipe, row))
}

spec fn are_rows(recipe: ShiftRecipe, rows: [List<u64>]) -> Bool {
  rows.size == state_bits(recipe) and is_triangular(table_of(recipe, rows)) and every row in rows {
    row.size == 0 or (is_row(recipe, row) and row_of(recipe, row).state != 0)
  }
}

// Whether the row is what's left of `given` once its lowest `count` bits have been cleared.
spec fn is_swept(recipe: ShiftRecipe, table: [Row], given: Row, row: [u64], count: Int) -> Bool {
  is_row(recipe, row)
    and 0 <= count <= twos(row_of(recipe, row).state, table.size)
    and row_of(recipe, row) == sweep(table, given, count)
}

proof fn one_does_not_annihilate(recipe: ShiftRecipe) { claim not annihilates(recipe, 1) }

proof fn larger_has_no_fewer_limbs(a: Nat, b: Nat) {
  require a.value() <= b.value()
  claim a.limbs.size <= b.limbs.size

  if a.limbs.size > b.limbs.size {
    top = a.limbs.size - 1
    limbwise.limbs_of_value(a.limbs)
    limbwise.limbs_of_value(b.limbs)
    limbwise.limb_past_end(a.value(), 64 * b.limbs.size, top)
  }
}

proof fn word_is_joined(
  words: [u64],
  width: Int,
  at: Int,
  limbs: [u64],
  pending: u64,
  pending_bits: Int,
) {
  require 1 <= width <= 64, 0 <= at < words.size, words[at] < pow2(width)
  require 0 <= pending_bits < 64, pending < pow2(pending_bits)
  require 64 * limbs.size + pending_bits == width * at
  require limbs_value(limbs) + pow2(64 * limbs.size) * pending == packed(words[..at], width)

  spec joined = pending + (i128(words[at]) << pending_bits)
  claim 0 <= joined < pow2(pending_bits + width) <= 1 << 127
  claim pending_bits + width >= 64 or joined < 1 << 64
  claim limbs_value(limbs) + pow2(64 * limbs.size) * joined == packed(words[..at + 1], width)

  pow2_is_shift(pending_bits)
  pow2_of_sum(pending_bits, width)
  pow2_grows(pending_bits + width, 127)
  if pending_bits + width < 64 { pow2_grows(pending_bits + width, 64) }
  pow2_of_sum(64 * limbs.size, pending_bits)
  bits.packed_grows(words[..at], words[at], width)
}

proof fn limb_is_filled(limbs: [u64], joined: i128, joined_bits: Int) {
  require joined_bits >= 64, 0 <= joined < pow2(joined_bits)
  claim joined >> 64 < pow2(joined_bits - 64)
  claim limbs_value(limbs + [u64.wrap(joined)]) + pow2(64 * (limbs.size + 1)) * (joined >> 64)
    == limbs_value(limbs) + pow2(64 * limbs.size) * joined

  pow2_of_sum(64, joined_bits - 64)
  pow2_of_sum(64, 64 * limbs.size)
  limbwise.value_grows(limbs, u64.wrap(joined))
}

proof fn joins_row(recipe: ShiftRecipe, row: [u64], state: [u64], record: [u64]) {
  require state.size == state_limbs(recipe), linear.fits(recipe, limbs_value(state))
  require row == state + record
  claim is_row(recipe, row),
    row_of(recipe, row) == Row { state: limbs_value(state), record: limbs_value(record) }
}

proof fn lowest_bit_of_word(word: u64, most: Int) {
  require word != 0, most >= 0
  decreases most
  claim twos(word, most) == min(word.trailing_zeros(), most)

  if word % 2 == 0 and most > 0 {
    prove word.trailing_zeros() == 1 + (word / 2).trailing_zeros() by bits
    lowest_bit_of_word(word / 2, most - 1)
  }
}

proof fn lowest_bit_of_limbs(limbs: [u64], at: Int) {
  require 0 <= at < limbs.size, limbs[at] != 0, every lower in 0..at { limbs[lower] == 0 }
  decreases at
  claim twos(limbs_value(limbs), 64 * limbs.size) == 64 * at + limbs[at].trailing_zeros()

  (most, rest) = (64 * limbs.size, limbs_value(limbs[1..]))
  factors.twos_of_power(64, most)
  factors.twos_of_product(pow2(64), rest, most)
  if at == 0 {
    lowest_bit_of_word(limbs[0], most)
    factors.twos_of_sum(limbs[0], pow2(64) * rest, most)
  } else {
    lowest_bit_of_limbs(limbs[1..], at - 1)
    factors.twos_of_fewer(rest, most - 64, most)
  }
}

proof fn lowest_bit_of_row(recipe: ShiftRecipe, row: [u64], limb: Int) {
  require is_row(recipe, row),
    0 <= limb < state_limbs(recipe),
    row[limb] != 0,
    every lower in 0..limb { row[lower] == 0 }

  spec bit = 64 * limb + row[limb].trailing_zeros()
  claim twos(row_of(recipe, row).state, state_bits(recipe)) == bit, 0 <= bit < state_bits(recipe)

  state = row[..state_limbs(recipe)]
  lowest_bit_of_limbs(state, limb)
  factors.twos_of_fewer(limbs_value(state), state_bits(recipe), 64 * state.size)
  factors.twos_of_small(limbs_value(state), state_bits(recipe))
}

// The limbs before the one that has the lowest bit are 0.
proof fn lower_limbs_are_zero(recipe: ShiftRecipe, row: [u64], limb: Int) {
  require is_row(recipe, row), 0 <= limb <= state_limbs(recipe)
  require twos(row_of(recipe, row).state, state_bits(recipe)) >= 64 * limb
  decreases limb
  claim every lower in 0..limb { row[lower] == 0 }

  if limb > 0 {
    lower_limbs_are_zero(recipe, row, limb - 1)
    if row[limb - 1] != 0 { lowest_bit_of_row(recipe, row, limb - 1) }
  }
}

proof fn rows_add(recipe: ShiftRecipe, row: [u64], other: [u64], sum: [u64]) {
  require is_row(recipe, row), is_row(recipe, other), other.size <= row.size == sum.size
  require every at in 0..sum.size { sum[at] == row[at] ^ (other.get(at) else 0) }
  claim is_row(recipe, sum), row_of(recipe, sum) == row_of(recipe, row).plus(row_of(recipe, other))

  size = state_limbs(recipe)
  limbwise.value_of_xor(row[..size], other[..size], sum[..size])
  limbwise.value_of_xor(row[size..], other[size..], sum[size..])
  bits.xor_fits(limbs_value(row[..size]), limbs_value(other[..size]), state_bits(recipe))
}

proof fn nothing_is_left(recipe: ShiftRecipe, row: [u64]) {
  require is_row(recipe, row), every limb in 0..state_limbs(recipe) { row[limb] == 0 }
  claim row_of(recipe, row).state == 0

  big.value_of_zeros(row[..state_limbs(recipe)])
}

proof fn one_bit_state(recipe: ShiftRecipe, registers: [u64], bit: Int) {
  spec width = recipe.word_bits

  require 0 <= bit < state_bits(recipe), registers.size >= recipe.words
  require every at in 0..registers.size {
    registers[at] == if at == bit / width { u64(1) << (bit % width) } else { 0 }
  }

  claim are_narrow(registers, width), packed(registers[..recipe.words], width) == pow2(bit)

  pow2_is_shift(bit % width)
  pow2_grows(bit % width + 1, width)
  bits.packed_bit(registers[..recipe.words], width, bit / width, bit % width)
}

proof fn row_is_stored(
  recipe: ShiftRecipe,
  rows: [List<u64>],
  row: [u64],
  bit: Int,
  next: [List<u64>],
) {
  require are_rows(recipe, rows), is_row(recipe, row), 0 <= bit < rows.size == next.size
  require twos(row_of(recipe, row).state, rows.size) == bit
  require next[bit] == row, every at in 0..rows.size { at == bit or next[at] == rows[at] }
  claim are_rows(recipe, next),
    table_of(recipe, next) == table_of(recipe, rows).with_item_at(bit, row_of(recipe, row))
}

proof fn records_are_dropped(recipe: ShiftRecipe, rows: [List<u64>], next: [List<u64>]) {
  require are_rows(recipe, rows), next.size == rows.size
  require every at in 0..rows.size {
    next[at] == rows[at][..min(rows[at].size, state_limbs(recipe))]
  }

  claim are_rows(recipe, next),
    table_of(recipe, next) == chains.without_records(table_of(recipe, rows))

  prove every at in 0..rows.size {
    row_of(recipe, next[at]) == Row { state: row_of(recipe, rows[at]).state, record: 0 }
  }
}
