// What a shift-and-xor generator does, one operation and one step at a time. The claims about an
// Xorshift are made in these terms, and none of this is ever run.

import ./shifts { Operation, Term }

pub spec data ShiftRecipe {
  word_bits: Int,
  words: Int,
  operations: List<Operation>,
  scratch_words: Int,
}
  where 1 <= word_bits <= 64
    and words >= 1
    and scratch_words >= 0
    and are_allowed(word_bits, words, operations, scratch_words, operations.size)

pub spec fn target_of(operation: Operation) -> Int {
  match operation {
    :set(target, _) | :xor(target, _) => target
  }
}

pub spec fn term_of(operation: Operation) -> Term {
  match operation {
    :set(_, term) | :xor(_, term) => term
  }
}

pub spec fn source_of(term: Term) -> Int {
  match term {
    :word(source) | :left(source, _) | :right(source, _) | :rotated_left(source, _) => source
  }
}

pub spec fn shift_of(term: Term) -> Int {
  match term {
    :word(_) => 0
    :left(_, shift) | :right(_, shift) | :rotated_left(_, shift) => shift
  }
}

// Whether a word is part of the state, or has been set by one of the first `count` operations.
pub spec fn is_set(word: Int, words: Int, operations: [Operation], count: Int) -> Bool {
  require count <= operations.size

  word < words or any at in 0..count { target_of(operations[at]) == word }
}

// Whether each of the first `count` operations names words that exist, shifts by less than a word,
// and reads only what's been set.
pub spec fn are_allowed(
  word_bits: Int,
  words: Int,
  operations: [Operation],
  scratch_words: Int,
  count: Int,
) -> Bool {
  require count <= operations.size

  if count <= 0 { return true }
  operation = operations[count - 1]
  (target, term) = (target_of(operation), term_of(operation))
  are_allowed(word_bits, words, operations, scratch_words, count - 1)
    and 0 <= target < words + scratch_words
    and 0 <= source_of(term) < words + scratch_words
    and 0 <= shift_of(term) < word_bits
    and is_set(source_of(term), words, operations, count - 1)
    and (operation is :set(_, _) or is_set(target, words, operations, count - 1))
}

// Whether these are arguments that `Xorshift.new` has to accept.
pub spec fn is_recipe(
  word_bits: Int,
  words: Int,
  operations: [Operation],
  scratch_words: Int,
) -> Bool {
  1 <= word_bits <= 64
    and words >= 1
    and scratch_words >= 0
    and words + scratch_words <= 1 << 56
    and are_allowed(word_bits, words, operations, scratch_words, operations.size)
}

// What a term makes of the word that it names.
pub spec fn value_of(term: Term, word: u64, word_bits: Int) -> u64 {
  opaque

  require 0 <= shift_of(term) < word_bits <= 64

  ones = u64.max_value() >> (64 - word_bits)
  match term {
    :word(_) | :rotated_left(_, 0) => word
    :left(_, shift) => (word <<% shift) & ones
    :right(_, shift) => word >> shift
    :rotated_left(_, shift) => ((word <<% shift) & ones) | (word >> (word_bits - shift))
  }
}

pub spec fn are_narrow(words: [u64], word_bits: Int) -> Bool {
  every word in words { word < pow2(word_bits) }
}

pub spec fn ShiftRecipe.is_state(self, state: [u64]) -> Bool {
  state.size == @words and are_narrow(state, @word_bits)
}

// What the state's words and the scratch words hold after the first `count` operations.
pub spec fn ShiftRecipe.run(self, registers: [u64], count: Int) -> [u64] {
  require registers.size == @words + @scratch_words, count <= @operations.size
  require are_allowed(@word_bits, @words, @operations, @scratch_words, count)
  claim result.size == registers.size

  if count <= 0 { return registers }
  before = @run(registers, count - 1)
  operation = @operations[count - 1]
  (target, term) = (target_of(operation), term_of(operation))
  value = value_of(term, before[source_of(term)], @word_bits)
  before.with_item_at(target, if operation is :set(_, _) { value } else { before[target] ^ value })
}

pub spec fn zeros(count: Int) -> [u64] {
  claim result.size == max(count, 0), every word in result { word == 0 }

  if count <= 0 { [] } else { zeros(count - 1) + [u64(0)] }
}

// The state that this many single steps reach.
pub spec fn ShiftRecipe.after(self, start: [u64], steps: Int) -> [u64] {
  require start.size == @words
  claim result.size == @words

  if steps <= 0 { return start }
  @run(@after(start, steps - 1) + zeros(@scratch_words), @operations.size)[..@words]
}

// Whether `end` is that many steps after `start`, or before it if `steps` is negative.
pub spec fn ShiftRecipe.is_jump(self, start: [u64], steps: Int, end: [u64]) -> Bool {
  @is_state(start)
    and @is_state(end)
    and if steps >= 0 { @after(start, steps) == end } else { @after(end, -steps) == start }
}

// A list that may be too long for a program to hold.
pub spec data Words { list: List<u64> }

pub spec fn ShiftRecipe.collide(self, a: [u64], b: [u64]) -> Bool {
  @is_state(a) and @is_state(b) and a != b and @after(a, 1) == @after(b, 1)
}

// Whether no two states step to the same one.
pub spec fn ShiftRecipe.is_one_to_one(self) -> Bool {
  opaque
  every a: Words {
    every b: Words { not @collide(a.list, b.list) }
  }
}
