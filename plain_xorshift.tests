// A slow and obvious shift-and-xor generator, which shares no code with the package, and some
// recipes to try.

import big { Nat }
import random
import ./shifts { Operation, Term }

pub data Recipe {
  word_bits: Size,
  words: Size,
  scratch_words: Size = 0,
  operations: List<Operation>,
}

// Works one bit at a time.
pub fn Recipe.step(self, state: [u64]) -> List<u64> {
  var words = copy state
  words.grow_by(@scratch_words, 0)
  for operation in @operations {
    match operation {
      :set(target, term) => words[target] = @evaluate(term, words)
      :xor(target, term) => words[target] ^= @evaluate(term, words)
    }
  }

  copy words[..@words]
}

fn Recipe.evaluate(self, term: Term, words: [u64]) -> u64 {
  var value: u64 = 0
  for bit in 0..@word_bits {
    (word, from) = match term {
      :word(index) => (words[index], bit)
      :left(index, count) => (words[index], bit - count)
      :right(index, count) => (words[index], bit + count)
      :rotated_left(index, count) => (words[index], (bit - count).floor_mod(@word_bits))
    }

    if 0 <= from < @word_bits { value |= ((word >> from) & 1) << bit }
  }

  value
}

// Column i is what a step makes of the state that has only bit i set.
fn Recipe.matrix(self) -> List<List<u64>> {
  List.filled_by(@words * @word_bits, bit => {
    var state = List.filled(@words, u64(0))
    state[bit / @word_bits] = u64(1) << (bit % @word_bits)
    @step(state)
  })
}

fn Recipe.has_bit(self, state: [u64], bit: Size) -> Bool {
  (state[bit / @word_bits] >> (bit % @word_bits)) & 1 == 1
}

fn xor(edit state: [u64], other: [u64]) {
  for at, word in other { state[at] ^= word }
}

fn Recipe.product(self, matrix: [List<u64>], state: [u64]) -> List<u64> {
  var sum = List.filled(@words, u64(0))
  for bit, column in matrix {
    if @has_bit(state, bit) { xor(edit sum, column) }
  }

  sum
}

// Reaches distances that single steps can't, by squaring the whole matrix.
pub fn Recipe.by_matrix(self, start: [u64], steps: Nat) -> List<u64> {
  var matrix = @matrix(), state = copy start
  for bit in 0..steps.bit_length() {
    if steps.has_bit(bit) { state = @product(matrix, state) }
    matrix = matrix.map(column => @product(matrix, column))
  }

  state
}

pub fn Recipe.has_full_rank(self) -> Bool {
  var columns = @matrix()
  for bit in 0..@words * @word_bits {
    pivot =
      columns.swap_remove(columns.find_where(column => @has_bit(column, bit)) else return false)
    for edit column in columns {
      if @has_bit(column, bit) { xor(edit column, pivot) }
    }
  }

  true
}

pub fn Recipe.random_state(self, edit rng: random.Rng) -> List<u64> {
  List.filled_by(@words, _ => rng.next() >> (64 - @word_bits))
}

// Some of these can be inverted, and few have a full period. They have one scratch word.
pub fn random_recipe(edit rng: random.Rng, word_bits: Size, words: Size) -> Recipe {
  var operations: List<Operation> = [:set(words, random_term(edit rng, word_bits, words))]
  count = rng.below(3 * words + 3)
  for _ in 0..count {
    target = rng.below(words + 1)
    term = random_term(edit rng, word_bits, words + 1)
    operations.push(if rng.below(2 * count) == 0 { :set(target, term) } else { :xor(target, term) })
  }

  Recipe { word_bits, words, scratch_words: 1, operations }
}

fn random_term(edit rng: random.Rng, word_bits: Size, words: Size) -> Term {
  source = rng.below(words)
  count = rng.below(word_bits)
  match rng.below(4) {
    0 => :word(source)
    1 => :left(source, count)
    2 => :right(source, count)
    else => :rotated_left(source, count)
  }
}

pub const xorshift32 = Recipe {
  word_bits: 32,
  words: 1,
  operations: [:xor(0, :left(0, 13)), :xor(0, :right(0, 17)), :xor(0, :left(0, 5))],
}

pub const xorshift64 = Recipe {
  word_bits: 64,
  words: 1,
  operations: [:xor(0, :left(0, 13)), :xor(0, :right(0, 7)), :xor(0, :left(0, 17))],
}

// Marsaglia's xor128.
pub const xorshift128 = Recipe {
  word_bits: 32,
  words: 4,
  scratch_words: 1,
  operations: [
    :set(4, :word(0)),
    :xor(4, :left(4, 11)),
    :set(0, :word(1)),
    :set(1, :word(2)),
    :set(2, :word(3)),
    :xor(3, :right(3, 19)),
    :xor(3, :word(4)),
    :xor(3, :right(4, 8)),
  ],
}

pub const xoshiro256 = Recipe {
  word_bits: 64,
  words: 4,
  scratch_words: 1,
  operations: [
    :set(4, :left(1, 17)),
    :xor(2, :word(0)),
    :xor(3, :word(1)),
    :xor(1, :word(2)),
    :xor(0, :word(3)),
    :xor(2, :word(4)),
    :set(3, :rotated_left(3, 45)),
  ],
}
