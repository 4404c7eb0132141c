// The step of a shift-and-xor generator: how a caller writes it down, and how it's run.

part proofs/shifts

import ./problems { BadRecipe }
import ./proofs/steps
import ./shift_recipe {
  ShiftRecipe, are_allowed, are_narrow, is_set, shift_of, source_of, target_of, term_of, value_of,
}

// A value to assign. The first number is a word's index, and the second is a count of bits.
pub type Term = word(Int) | left(Int, Int) | right(Int, Int) | rotated_left(Int, Int)

// One line of a step. The number is the index of the word that changes, so `:set(2, :word(0))` is
// C's `s[2] = s[0]`, and `:xor(0, :left(1, 13))` is `s[0] ^= s[1] << 13`.
pub type Operation = set(Int, Term) | xor(Int, Term)

type WordBits = Int where 1 <= it <= 64
type ShiftCount = Int where 0 <= it < 64

// Every operation is put in this one form, so that running it takes no branch. A mask of 0 turns
// its part off.
type Instruction {
  target: Size,
  source: Size,
  target_mask: u64,
  left: ShiftCount,
  left_mask: u64,
  right: ShiftCount,
  right_mask: u64,
}

inline fn Instruction.value(self, source: u64) -> u64 {
  ((source <<% @left) & @left_mask) | ((source >> @right) & @right_mask)
}

spec fn Instruction.does(self, operation: Operation, word_bits: WordBits) -> Bool {
  term = term_of(operation)
  ones = u64.max_value() >> (64 - word_bits)
  @target == target_of(operation)
    and @source == source_of(term)
    and @target_mask == (if operation is :set(_, _) { 0 } else { ones })
    and @computes(term, word_bits)
}

spec fn Instruction.computes(self, term: Term, word_bits: WordBits) -> Bool {
  opaque
  0 <= shift_of(term) < word_bits and every word: u64 {
    if word <= u64.max_value() >> (64 - word_bits) {
      @value(word) == value_of(term, word, word_bits)
    }
  }
}

// A step that has been checked. It works on *registers*, which are the state's words and then the
// scratch words.
internal type Step {
  internal readonly word_bits: WordBits,
  internal readonly words: Size,
  register_count: Size,
  instructions: List<Instruction>,
  internal readonly recipe: ProofOnly<ShiftRecipe>,
} where 1 <= words <= register_count
  claim @recipe.word_bits == @word_bits and @recipe.words == @words
  claim @register_count == @words + @recipe.scratch_words
  claim @instructions.size == @recipe.operations.size and every at, instruction in @instructions {
    instruction.does(@recipe.operations[at], @word_bits)
  }

internal fn Step.new(
  word_bits: Int,
  words: Int,
  operations: [Operation],
  scratch_words: Int,
) -> Step fails BadRecipe {
  claim succeeds == shift_recipe.is_recipe(word_bits, words, operations, scratch_words)
  claim if succeeds {
    result.recipe == ShiftRecipe { word_bits, words, operations, scratch_words }
  }

  if not (1 <= word_bits <= 64) { fail :bad_width(64) }
  if words < 1 or scratch_words < 0 { fail :bad_word_count }
  register_count = Size.of(i128(words) + scratch_words) else fail :bad_word_count

  var instructions = List<Instruction>(), assigned = Set<Int>()
  for at, operation in operations {
    invariant are_allowed(word_bits, words, operations, scratch_words, at)
    invariant every word: Int {
      (word < words or assigned.has(word)) == is_set(word, words, operations, at)
    }

    invariant instructions.size == at
      and every done in 0..at { instructions[done].does(operations[done], word_bits) }

    proof if are_allowed(word_bits, words, operations, scratch_words, operations.size) {
      steps.fewer_are_allowed(word_bits, words, operations, scratch_words, at + 1, operations.size)
    }

    instruction = compile(operation, at, word_bits, register_count)

    // A word that carries a value over from the step before is part of the state. If it were taken
    // for scratch, jumps would leave it out.
    is_unset_source = instruction.source >= words and not assigned.has(instruction.source)
    is_unset_target = instruction.target >= words and not assigned.has(instruction.target)
    if is_unset_source or (is_unset_target and operation is :xor(_, _)) { fail :unset_scratch(at) }

    assigned.add(instruction.target)
    instructions.push(instruction)
  }

  recipe: ProofOnly<ShiftRecipe> =
    proof_only(ShiftRecipe { word_bits, words, operations, scratch_words })
  Step { word_bits, words, register_count, instructions, recipe }
}

fn compile(operation: Operation, at: Int, word_bits: WordBits, register_count: Size) -> Instruction
    fails BadRecipe {
  claim succeeds
    == (0 <= target_of(operation) < register_count
      and 0 <= source_of(term_of(operation)) < register_count
      and 0 <= shift_of(term_of(operation)) < word_bits)
  claim if succeeds { result.does(operation, word_bits) }

  ones = u64.max_value() >> (64 - word_bits)
  (target, target_mask, term) = match operation {
    :set(index, value) => (index, u64(0), value)
    :xor(index, value) => (index, ones, value)
  }

  (source, count) = match term {
    :word(index) => (index, 0)
    :left(index, bits) | :right(index, bits) | :rotated_left(index, bits) => (index, bits)
  }

  if not (0 <= target < register_count and 0 <= source < register_count) { fail :no_such_word(at) }
  if not (0 <= count < word_bits) { fail :bad_shift(at) }

  (left, left_mask, right, right_mask) = match term {
    :word(_) | :left(_, _) => (count, ones, 0, u64(0))
    :right(_, _) => (0, u64(0), count, ones)
    :rotated_left(_, _) => (count, ones, (word_bits - count) % word_bits, ones)
  }

  instruction = Instruction { target, source, target_mask, left, left_mask, right, right_mask }
  proof masks_compute(instruction, term, word_bits)
  instruction
}

// Returns registers that are all 0.
internal fn Step.registers(self) -> List<u64> { List.filled(@register_count, u64(0)) }

// Takes one step, whatever the scratch words held.
internal inline fn Step.run(self, edit registers: [u64]) {
  proved require registers.size == @words + @recipe.scratch_words
    and are_narrow(registers, @word_bits)
  claim are_narrow(registers, @word_bits)
  claim registers[..@words] == @recipe.after((old registers)[..@words], 1)

  spec (start, operations) = (registers, @recipe.operations)
  for at, instruction in @instructions {
    invariant registers == @recipe.run(start, at)

    proof {
      steps.fewer_are_allowed(
        @word_bits,
        @words,
        operations,
        @recipe.scratch_words,
        at + 1,
        operations.size,
      )
      steps.run_is_narrow(@recipe, start, at)
      instruction_runs(
        instruction,
        operations[at],
        registers[instruction.source],
        registers[instruction.target],
        @word_bits,
      )
    }

    value = instruction.value(registers[instruction.source])
    kept = registers[instruction.target] & instruction.target_mask
    registers[instruction.target] = kept ^ value
  }

  proof {
    steps.run_is_narrow(@recipe, start, operations.size)
    steps.scratch_is_ignored(@recipe, start)
  }
}
