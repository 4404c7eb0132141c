// Generators whose step is a sequence of shifts and exclusive-ors.
//
// Such a step is a matrix of bits, T, and so it satisfies its own characteristic polynomial. Any
// power of T therefore equals a polynomial in T with no more terms than a state has bits. A jump
// finds that polynomial by repeated squaring, which is far cheaper than squaring the matrix, and
// then takes one step for each term.

import big { Integer, limbs_value }
import ./characteristic
import ./polynomial { Modulus, bit_length, has_bit, xor_into }
import ./problems { BadRecipe, Refusal }
import ./proofs/bits { above, packed }
import ./proofs/inverses
import ./proofs/linear { applied }
import ./proofs/powers { divides_out }
import ./proofs/steps as step_laws
import ./shift_recipe { ShiftRecipe, are_narrow, is_recipe }
import ./shifts { Operation, Step }

pub type Xorshift { single_step: Step, modulus: Modulus }
  claim @modulus.has_tables() and divides_out(@single_step.recipe, @modulus.divisor())
  claim if @single_step.recipe.is_one_to_one() { @modulus.divisor().lower_terms % 2 == 1 }

// Makes a generator whose state is `words` words of `word_bits` bits each, and whose step is the
// operations in order. Scratch words are temporaries, numbered after the state's words. Each has to
// be set before it's read.
pub fn Xorshift.new(
  word_bits: Int,
  words: Int,
  operations: [Operation],
  scratch_words: Int = 0,
) -> Xorshift fails BadRecipe {
  claim succeeds == is_recipe(word_bits, words, operations, scratch_words)
  claim if succeeds {
    result.recipe() == ShiftRecipe { word_bits, words, operations, scratch_words }
  }

  claim terminates
  claim never panics except [polynomial.too_many_tables]

  single_step = Step.new(word_bits, words, operations, scratch_words)

  // allow(slow-guard): the loop only looks for the polynomial's highest limb.
  Xorshift { single_step, modulus: Modulus.new(characteristic.polynomial_of(single_step)) }
}

// Whether every state has exactly one before it. The polynomial's constant term is T's determinant.
pub fn Xorshift.is_invertible(self) -> Bool {
  claim result == @recipe().is_one_to_one()

  proof if @modulus.divisor().lower_terms % 2 == 1 {
    inverses.constant_term_inverts(@recipe(), @modulus.divisor())
  }

  @modulus.can_divide_by_x()
}

// The generator's recipe, for use in claims.
pub spec fn Xorshift.recipe(self) -> ShiftRecipe { @single_step.recipe }

// Whether this is one of the generator's states, for use in claims.
pub spec fn Xorshift.is_state(self, state: [u64]) -> Bool { @recipe().is_state(state) }

// Returns the state after a single step.
pub fn Xorshift.step(self, state: [u64]) -> List<u64> fails Refusal {
  claim succeeds == @is_state(state)
  claim if succeeds { result == @recipe().after(state, 1) }
  claim terminates
  claim never panics

  @check(state)
  var registers = @single_step.registers()
  registers[..state.size].copy_from(state)
  @single_step.run(edit registers)
  registers.truncate(state.size)
  registers
}

// Returns the state that's `steps` steps after this one, or before it if `steps` is negative.
pub fn Xorshift.jump(self, state: [u64], steps: Int) -> List<u64> fails Refusal {
  claim succeeds == (@is_state(state) and (steps >= 0 or @is_invertible()))
  claim (fails :not_invertible) == (fails and @is_state(state))
  claim if succeeds { @recipe().is_jump(state, steps, result) }
  claim terminates
  claim never panics

  @travel(state, steps < 0, [u64(i128(steps).abs())])
}

// The same as `jump`, for a count of any size.
pub fn Xorshift.jump_far(self, state: [u64], steps: Integer) -> List<u64> fails Refusal {
  claim succeeds == (@is_state(state) and (steps.value() >= 0 or @is_invertible()))
  claim (fails :not_invertible) == (fails and @is_state(state))
  claim if succeeds { @recipe().is_jump(state, steps.value(), result) }
  claim terminates
  claim never panics

  @travel(state, steps.sign() < 0, steps.magnitude.limbs)
}

// The count is given by its digits in base 2^64, with the lowest first.
fn Xorshift.travel(self, state: [u64], is_backward: Bool, count: [u64]) -> List<u64> fails Refusal {
  spec recipe = @recipe()
  spec steps = limbs_value(count)
  claim succeeds == (@is_state(state) and (not is_backward or @is_invertible()))
  claim (fails :not_invertible) == (fails and @is_state(state))
  claim if succeeds {
    recipe.is_jump(state, if is_backward { -steps } else { steps }, result)
  }

  @check(state)
  if is_backward and not @is_invertible() { fail :not_invertible }

  // This is Horner's rule, with a step in place of each multiplication.
  terms = @modulus.power_of_x(is_backward, count)
  var registers = @single_step.registers()
  spec (width, start) = (recipe.word_bits, packed(state, recipe.word_bits))
  proof bits.packed_zeros(registers[..state.size], width)
  for term in reverse 0..bit_length(terms) {
    invariant are_narrow(registers, width)
    invariant packed(registers[..state.size], width)
      == applied(recipe, above(limbs_value(terms), term), start)

    proof {
      bits.above_one_more(limbs_value(terms), term)
      linear.applied_splits(recipe, above(limbs_value(terms), term), start)
      linear.advance_of_packed(recipe, registers[..state.size])
    }

    @single_step.run(edit registers)
    if has_bit(terms, term) {
      spec before = registers[..state.size]
      xor_into(edit registers[..state.size], state)
      proof bits.packed_of_xor(before, state, registers[..state.size], width)
    }
  }

  proof powers.power_lands(
    recipe,
    @modulus.divisor(),
    state,
    is_backward,
    steps,
    registers[..state.size],
  )
  registers.truncate(state.size)
  registers
}

fn Xorshift.check(self, state: [u64]) fails Refusal {
  claim succeeds == @is_state(state), not fails :not_invertible

  prove every word in state {
    (word.bit_width() <= @single_step.word_bits) == (word < pow2(@single_step.word_bits))
  } by {
    step_laws.narrow_means_no_high_bits(word, @single_step.word_bits)
  }

  if state.size != @single_step.words { fail :wrong_word_count(@single_step.words) }
  if state.any(word => word.bit_width() > @single_step.word_bits) { fail :state_too_wide }
}
