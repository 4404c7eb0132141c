// Reads the lists that characteristic.stet works on as the rows of chains.stet.

part of characteristic

spec fn is_row(recipe: ShiftRecipe, row: [u64]) -> Bool {
  row.size >= recipe.words and are_narrow(row[..recipe.words], recipe.word_bits)
}

spec fn row_of(recipe: ShiftRecipe, row: [u64]) -> Row {
  opaque

  claim row.size > 0 or result == Row { state: 0, record: 0 }

  if row.size < recipe.words { return Row { state: 0, record: 0 } }
  Row {
    state: packed(row[..recipe.words], recipe.word_bits),
    record: limbs_value(row[recipe.words..]),
  }
}

spec fn table_of(recipe: ShiftRecipe, rows: [List<u64>]) -> [Row] {
  opaque

  claim result.size == rows.size,
    every at in 0..rows.size { result[at] == row_of(recipe, rows[at]) }

  rows.map(row => row_of(recipe, row))
}

spec fn are_rows(recipe: ShiftRecipe, rows: [List<u64>]) -> Bool {
  rows.size == state_bits(recipe) and is_triangular(table_of(recipe, rows)) and every row in rows {
    row.size == 0 or (is_row(recipe, row) and row_of(recipe, row).state != 0)
  }
}

// Whether the row is what's left of `given` once its lowest `count` bits have been cleared.
spec fn is_swept(recipe: ShiftRecipe, table: [Row], given: Row, row: [u64], count: Int) -> Bool {
  is_row(recipe, row)
    and 0 <= count <= twos(row_of(recipe, row).state, table.size)
    and row_of(recipe, row) == sweep(table, given, count)
}

proof fn joins_row(recipe: ShiftRecipe, row: [u64], state: [u64], record: [u64]) {
  require recipe.is_state(state), row == state + record
  claim is_row(recipe, row),
    row_of(recipe, row)
      == Row { state: packed(state, recipe.word_bits), record: limbs_value(record) }
}

proof fn lowest_bit_of_word(word: u64, most: Int) {
  require word != 0, most >= 0
  decreases most
  claim twos(word, most) == min(word.trailing_zeros(), most)

  if word % 2 == 0 and most > 0 {
    prove word.trailing_zeros() == 1 + (word / 2).trailing_zeros() by bits
    lowest_bit_of_word(word / 2, most - 1)
  }
}

proof fn lowest_bit_of_packed(words: [u64], width: Int, at: Int) {
  require 1 <= width <= 64, are_narrow(words, width), 0 <= at < words.size, words[at] != 0
  require every lower in 0..at { words[lower] == 0 }
  decreases at
  claim twos(packed(words, width), width * words.size) == width * at + words[at].trailing_zeros()
  claim words[at].trailing_zeros() < width

  (most, rest) = (width * words.size, packed(words[1..], width))
  mul_monotonic(1, words.size, width)
  factors.twos_of_power(width, most)
  factors.twos_of_product(pow2(width), rest, most)
  if at == 0 {
    lowest_bit_of_word(words[0], width)
    factors.twos_of_small(words[0], width)
    factors.twos_of_sum(words[0], pow2(width) * rest, most)
  } else {
    lowest_bit_of_packed(words[1..], width, at - 1)
    factors.twos_of_fewer(rest, width * (words.size - 1), most)
  }
}

proof fn lowest_bit_of_row(recipe: ShiftRecipe, row: [u64], word: Int) {
  require is_row(recipe, row),
    0 <= word < recipe.words,
    row[word] != 0,
    every lower in 0..word { row[lower] == 0 }

  spec bit = word * recipe.word_bits + row[word].trailing_zeros()
  claim twos(row_of(recipe, row).state, state_bits(recipe)) == bit, 0 <= bit < state_bits(recipe)

  lowest_bit_of_packed(row[..recipe.words], recipe.word_bits, word)
}

// The words before the one that has the lowest bit are 0.
proof fn lower_words_are_zero(recipe: ShiftRecipe, row: [u64], word: Int) {
  require is_row(recipe, row), 0 <= word <= recipe.words
  require twos(row_of(recipe, row).state, state_bits(recipe)) >= word * recipe.word_bits
  decreases word
  claim every lower in 0..word { row[lower] == 0 }

  if word > 0 {
    lower_words_are_zero(recipe, row, word - 1)
    if row[word - 1] != 0 {
      lowest_bit_of_packed(row[..recipe.words], recipe.word_bits, word - 1)
    }
  }
}

proof fn rows_add(recipe: ShiftRecipe, row: [u64], other: [u64], sum: [u64]) {
  require is_row(recipe, row), is_row(recipe, other), other.size <= row.size == sum.size
  require every at in 0..sum.size { sum[at] == row[at] ^ (other.get(at) else 0) }
  claim is_row(recipe, sum), row_of(recipe, sum) == row_of(recipe, row).plus(row_of(recipe, other))

  words = recipe.words
  bits.packed_of_xor(row[..words], other[..words], sum[..words], recipe.word_bits)
  limbwise.value_of_xor(row[words..], other[words..], sum[words..])
}

proof fn nothing_is_left(recipe: ShiftRecipe, row: [u64]) {
  require is_row(recipe, row), every word in 0..recipe.words { row[word] == 0 }
  claim row_of(recipe, row).state == 0

  bits.packed_zeros(row[..recipe.words], recipe.word_bits)
}

proof fn one_bit_state(recipe: ShiftRecipe, registers: [u64], bit: Int) {
  spec width = recipe.word_bits

  require 0 <= bit < state_bits(recipe), registers.size >= recipe.words
  require every at in 0..registers.size {
    registers[at] == if at == bit / width { u64(1) << (bit % width) } else { 0 }
  }

  claim are_narrow(registers, width), packed(registers[..recipe.words], width) == pow2(bit)

  pow2_is_shift(bit % width)
  pow2_grows(bit % width + 1, width)
  bits.packed_bit(registers[..recipe.words], width, bit / width, bit % width)
}

proof fn row_is_stored(
  recipe: ShiftRecipe,
  rows: [List<u64>],
  row: [u64],
  bit: Int,
  next: [List<u64>],
) {
  require are_rows(recipe, rows), is_row(recipe, row), 0 <= bit < rows.size == next.size
  require twos(row_of(recipe, row).state, rows.size) == bit
  require next[bit] == row, every at in 0..rows.size { at == bit or next[at] == rows[at] }
  claim are_rows(recipe, next),
    table_of(recipe, next) == table_of(recipe, rows).with_item_at(bit, row_of(recipe, row))

  linear.unpacks(recipe, row[..recipe.words])
}

proof fn records_are_dropped(recipe: ShiftRecipe, rows: [List<u64>], next: [List<u64>]) {
  require are_rows(recipe, rows), next.size == rows.size
  require every at in 0..rows.size { next[at] == rows[at][..min(rows[at].size, recipe.words)] }
  claim are_rows(recipe, next),
    table_of(recipe, next) == chains.without_records(table_of(recipe, rows))

  prove every at in 0..rows.size {
    row_of(recipe, next[at]) == Row { state: row_of(recipe, rows[at]).state, record: 0 }
  }
}
