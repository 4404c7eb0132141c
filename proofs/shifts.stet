// Why an instruction's masks do what its operation says.

part of shifts

proof fn masks_compute(instruction: Instruction, term: Term, word_bits: WordBits) {
  spec ones = u64.max_value() >> (64 - word_bits)
  spec shift = shift_of(term)

  require 0 <= shift < word_bits
  require instruction.left_mask == if term is :right(_, _) { 0 } else { ones }
  require instruction.right_mask == if term is :word(_) | :left(_, _) { 0 } else { ones }
  require if term is :right(_, _) { instruction.right == shift } else { instruction.left == shift }
  require if term is :rotated_left(_, _) {
    instruction.right == if shift == 0 { 0 } else { word_bits - shift }
  }

  claim instruction.computes(term, word_bits)

  prove every word: u64 {
    if word <= ones { instruction.value(word) == value_of(term, word, word_bits) }
  } by {
    mask_keeps(word, 0, word_bits)
    mask_keeps(word, instruction.right, word_bits)
  }
}

proof fn mask_keeps(word: u64, shift: ShiftCount, word_bits: WordBits) {
  spec ones = u64.max_value() >> (64 - word_bits)

  require word <= ones

  claim (word >> shift) & ones == word >> shift by bits
}

proof fn instruction_runs(
  instruction: Instruction,
  operation: Operation,
  source: u64,
  target: u64,
  word_bits: WordBits,
) {
  require instruction.does(operation, word_bits), 0 <= shift_of(term_of(operation)) < word_bits
  require source < pow2(word_bits), target < pow2(word_bits)

  spec value = value_of(term_of(operation), source, word_bits)
  claim (target & instruction.target_mask) ^ instruction.value(source)
    == if operation is :set(_, _) { value } else { target ^ value }

  steps.narrow_means_no_high_bits(source, word_bits)
  mask_keeps(target, 0, word_bits)
}
