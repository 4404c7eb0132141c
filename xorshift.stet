// Generators whose step is a sequence of shifts and exclusive-ors.

import ./problems { BadRecipe, Refusal }
import ./shifts { Operation, Step }

pub type Xorshift { single_step: Step }

// Makes a generator whose state is `words` words of `word_bits` bits each, and whose step is the
// operations in order. Scratch words are temporaries, numbered after the state's words. Each has to
// be set before it's read.
pub fn Xorshift.new(
  word_bits: Int,
  words: Int,
  operations: [Operation],
  scratch_words: Int = 0,
) -> Xorshift fails BadRecipe {
  single_step = Step.new(word_bits, words, operations, scratch_words)
  Xorshift { single_step }
}

// Returns the state after a single step.
pub fn Xorshift.step(self, state: [u64]) -> List<u64> fails Refusal {
  @check(state)
  var registers = @single_step.registers()
  registers[..state.size].copy_from(state)
  @single_step.run(edit registers)
  registers.truncate(state.size)
  registers
}

fn Xorshift.check(self, state: [u64]) fails Refusal {
  if state.size != @single_step.words { fail :wrong_word_count(@single_step.words) }
  if state.any(word => word.bit_width() > @single_step.word_bits) { fail :state_too_wide }
}
