// A shift-and-xor step keeps its words narrow, is linear, and ignores what the scratch words held.

import ../shift_recipe {
  ShiftRecipe, are_allowed, are_narrow, is_set, shift_of, source_of, target_of, term_of, value_of,
  zeros,
}
import ../shifts { Operation, Term }

pub proof fn fewer_are_allowed(
  word_bits: Int,
  words: Int,
  operations: [Operation],
  scratch_words: Int,
  fewer: Int,
  count: Int,
) {
  require fewer <= count <= operations.size,
    are_allowed(word_bits, words, operations, scratch_words, count)
  decreases count - fewer
  claim are_allowed(word_bits, words, operations, scratch_words, fewer)

  if fewer < count and count > 0 {
    fewer_are_allowed(word_bits, words, operations, scratch_words, fewer, count - 1)
  }
}

pub proof fn narrow_means_no_high_bits(word: u64, word_bits: Int) {
  require 1 <= word_bits <= 64
  claim (word < pow2(word_bits)) == (word <= u64.max_value() >> (64 - word_bits))
  claim (word < pow2(word_bits)) == (word.bit_width() <= word_bits)

  pow2_is_shift(word_bits)
}

pub proof fn xor_is_narrow(a: u64, b: u64, word_bits: Int) {
  require 1 <= word_bits <= 64, a < pow2(word_bits), b < pow2(word_bits)
  claim a ^ b < pow2(word_bits)

  narrow_means_no_high_bits(a, word_bits)
  narrow_means_no_high_bits(b, word_bits)
  narrow_means_no_high_bits(a ^ b, word_bits)
}

// The two parts of a rotation have no bit in common.
proof fn rotation_is_xor(word: u64, shift: Int, word_bits: Int) {
  require 0 < shift < word_bits <= 64, word < pow2(word_bits)

  spec high = (word <<% shift) & (u64.max_value() >> (64 - word_bits))
  spec low = word >> (word_bits - shift)
  claim high | low == high ^ low

  pow2_of_sum(shift, word_bits - shift)
  pow2_is_shift(shift)
  pow2_is_shift(word_bits - shift)
  fills_gap(word, u64.max_value() >> (64 - word_bits), low, shift)
}

proof fn fills_gap(word: u64, mask: u64, low: u64, shift: Int) {
  require 0 < shift < 64, low < 1 << shift
  claim ((word <<% shift) & mask) | low == ((word <<% shift) & mask) ^ low

  prove (word <<% shift) & ((u64(1) << shift) - 1) == 0 by bits
}

proof fn shifts_are_linear(a: u64, b: u64, mask: u64, shift: Int) {
  require 0 <= shift < 64
  claim (a ^ b) >> shift == (a >> shift) ^ (b >> shift)
  claim ((a ^ b) <<% shift) & mask == ((a <<% shift) & mask) ^ ((b <<% shift) & mask)
}

proof fn term_is_linear(term: Term, a: u64, b: u64, word_bits: Int) {
  require 0 <= shift_of(term) < word_bits <= 64, a < pow2(word_bits), b < pow2(word_bits)
  claim value_of(term, a ^ b, word_bits)
    == value_of(term, a, word_bits) ^ value_of(term, b, word_bits)

  shift = shift_of(term)
  ones = u64.max_value() >> (64 - word_bits)
  shifts_are_linear(a, b, ones, shift)
  if shift > 0 {
    back = word_bits - shift
    xor_is_narrow(a, b, word_bits)
    rotation_is_xor(a, shift, word_bits)
    rotation_is_xor(b, shift, word_bits)
    rotation_is_xor(a ^ b, shift, word_bits)
    shifts_are_linear(a, b, ones, back)
    words_regroup((a <<% shift) & ones, (b <<% shift) & ones, a >> back, b >> back)
  }
}

proof fn term_is_narrow(term: Term, word: u64, word_bits: Int) {
  require 0 <= shift_of(term) < word_bits <= 64, word < pow2(word_bits)
  claim value_of(term, word, word_bits) < pow2(word_bits)

  shift = shift_of(term)
  ones = u64.max_value() >> (64 - word_bits)
  if shift > 0 {
    rotation_is_xor(word, shift, word_bits)
    narrow_means_no_high_bits((word <<% shift) & ones, word_bits)
    xor_is_narrow((word <<% shift) & ones, word >> (word_bits - shift), word_bits)
  }
}

spec fn can_run(recipe: ShiftRecipe, registers: [u64], count: Int) -> Bool {
  registers.size == recipe.words + recipe.scratch_words
    and are_narrow(registers, recipe.word_bits)
    and 0 <= count <= recipe.operations.size
    and are_allowed(recipe.word_bits, recipe.words, recipe.operations, recipe.scratch_words, count)
}

pub proof fn run_is_narrow(recipe: ShiftRecipe, registers: [u64], count: Int) {
  require can_run(recipe, registers, count)
  decreases count
  claim are_narrow(recipe.run(registers, count), recipe.word_bits)

  if count > 0 {
    run_is_narrow(recipe, registers, count - 1)
    (before, operation) = (recipe.run(registers, count - 1), recipe.operations[count - 1])
    source = before[source_of(term_of(operation))]
    term_is_narrow(term_of(operation), source, recipe.word_bits)
    xor_is_narrow(
      before[target_of(operation)],
      value_of(term_of(operation), source, recipe.word_bits),
      recipe.word_bits,
    )
  }
}

pub proof fn run_is_linear(
  recipe: ShiftRecipe,
  a: [u64],
  b: [u64],
  sum: [u64],
  count: Int,
  word: Int,
) {
  require can_run(recipe, a, count), can_run(recipe, b, count), can_run(recipe, sum, count)
  require every at in 0..recipe.words { sum[at] == a[at] ^ b[at] }
  require 0 <= word < sum.size, is_set(word, recipe.words, recipe.operations, count)
  decreases count
  claim recipe.run(sum, count)[word] == recipe.run(a, count)[word] ^ recipe.run(b, count)[word]

  if count == 0 { return }
  operation = recipe.operations[count - 1]
  (run_a, run_b) = (recipe.run(a, count - 1), recipe.run(b, count - 1))
  if word != target_of(operation) {
    run_is_linear(recipe, a, b, sum, count - 1, word)
    return
  }

  (term, source) = (term_of(operation), source_of(term_of(operation)))
  run_is_linear(recipe, a, b, sum, count - 1, source)
  run_is_narrow(recipe, a, count - 1)
  run_is_narrow(recipe, b, count - 1)
  term_is_linear(term, run_a[source], run_b[source], recipe.word_bits)
  if operation is :xor(_, _) {
    run_is_linear(recipe, a, b, sum, count - 1, word)
    words_regroup(
      run_a[word],
      run_b[word],
      value_of(term, run_a[source], recipe.word_bits),
      value_of(term, run_b[source], recipe.word_bits),
    )
  }
}

pub proof fn words_regroup(a: u64, b: u64, c: u64, d: u64) {
  claim (a ^ b) ^ (c ^ d) == (a ^ c) ^ (b ^ d)
}

pub proof fn scratch_is_ignored(recipe: ShiftRecipe, registers: [u64]) {
  require registers.size == recipe.words + recipe.scratch_words,
    are_narrow(registers, recipe.word_bits)

  spec count = recipe.operations.size
  claim recipe.run(registers, count)[..recipe.words] == recipe.after(registers[..recipe.words], 1)

  (blank, cleared) =
    (zeros(registers.size), registers[..recipe.words] + zeros(recipe.scratch_words))
  prove every word in 0..recipe.words {
    recipe.run(registers, count)[word] == recipe.run(cleared, count)[word]
  } by {
    run_is_linear(recipe, blank, blank, blank, count, word)
    run_is_linear(recipe, cleared, blank, registers, count, word)
  }
}
