// A shift-and-xor step as a linear map, T, on states that are each packed into one number.

import ../shift_recipe { ShiftRecipe, zeros }
import ./bits { digit, packed, xor }
import ./steps

pub spec fn state_bits(recipe: ShiftRecipe) -> Int {
  claim result >= 1

  recipe.word_bits * recipe.words
}

pub spec fn fits(recipe: ShiftRecipe, state: Int) -> Bool { 0 <= state < pow2(state_bits(recipe)) }

pub spec fn digits(number: Int, width: Int, count: Int) -> [u64] {
  require number >= 0, 1 <= width <= 64, count >= 0
  claim result.size == count, every at in 0..count { result[at] == digit(number, width, at) }

  if count == 0 {
    []
  } else {
    digits(number, width, count - 1) + [digit(number, width, count - 1)]
  }
}

pub spec fn advance(recipe: ShiftRecipe, state: Int) -> Int {
  opaque

  require state >= 0
  claim result >= 0

  packed(recipe.after(digits(state, recipe.word_bits, recipe.words), 1), recipe.word_bits)
}

pub spec fn stepped(recipe: ShiftRecipe, state: Int, count: Int) -> Int {
  require state >= 0
  claim result >= 0

  if count <= 0 { state } else { advance(recipe, stepped(recipe, state, count - 1)) }
}

// What the polynomial, with T in place of x, makes of a state.
pub spec fn applied(recipe: ShiftRecipe, polynomial: Int, state: Int) -> Int {
  require state >= 0
  decreases polynomial
  claim result >= 0

  if polynomial <= 0 { return 0 }
  xor(
    advance(recipe, applied(recipe, polynomial / 2, state)),
    if polynomial % 2 == 1 { state } else { 0 },
  )
}

// Whether the polynomial sends every state to 0.
pub spec fn annihilates(recipe: ShiftRecipe, polynomial: Int) -> Bool {
  opaque
  every state in 0..pow2(state_bits(recipe)) { applied(recipe, polynomial, state) == 0 }
}

pub proof fn step_keeps_state(recipe: ShiftRecipe, state: [u64]) {
  require recipe.is_state(state)
  claim recipe.is_state(recipe.after(state, 1))

  steps.run_is_narrow(recipe, state + zeros(recipe.scratch_words), recipe.operations.size)
}

pub proof fn unpacks(recipe: ShiftRecipe, state: [u64]) {
  require recipe.is_state(state)

  spec number = packed(state, recipe.word_bits)
  claim fits(recipe, number), digits(number, recipe.word_bits, recipe.words) == state

  bits.packed_fits(state, recipe.word_bits)
  prove every at in 0..state.size { digit(number, recipe.word_bits, at) == state[at] } by {
    bits.digit_of_packed(state, recipe.word_bits, at)
  }
}

pub proof fn advance_of_packed(recipe: ShiftRecipe, state: [u64]) {
  require recipe.is_state(state)
  claim advance(recipe, packed(state, recipe.word_bits))
    == packed(recipe.after(state, 1), recipe.word_bits)

  unpacks(recipe, state)
}

pub proof fn advance_fits(recipe: ShiftRecipe, state: Int) {
  require state >= 0
  claim fits(recipe, advance(recipe, state))

  words = digits(state, recipe.word_bits, recipe.words)
  step_keeps_state(recipe, words)
  unpacks(recipe, recipe.after(words, 1))
}

pub proof fn advance_is_linear(recipe: ShiftRecipe, a: Int, b: Int) {
  require a >= 0, b >= 0
  claim advance(recipe, xor(a, b)) == xor(advance(recipe, a), advance(recipe, b))

  (width, words, scratch) = (recipe.word_bits, recipe.words, zeros(recipe.scratch_words))
  (left, right, sum) =
    (digits(a, width, words), digits(b, width, words), digits(xor(a, b), width, words))
  prove every at in 0..words { sum[at] == left[at] ^ right[at] } by {
    bits.digit_of_xor(a, b, width, at)
  }

  prove every at in 0..words {
    recipe.after(sum, 1)[at] == recipe.after(left, 1)[at] ^ recipe.after(right, 1)[at]
  } by {
    steps.run_is_linear(
      recipe,
      left + scratch,
      right + scratch,
      sum + scratch,
      recipe.operations.size,
      at,
    )
  }

  step_keeps_state(recipe, left)
  step_keeps_state(recipe, right)
  bits.packed_of_xor(recipe.after(left, 1), recipe.after(right, 1), recipe.after(sum, 1), width)
}

pub proof fn advance_of_zero(recipe: ShiftRecipe) {
  claim advance(recipe, 0) == 0

  advance_is_linear(recipe, 0, 0)
}

// Horner's rule, which holds for the polynomial 0 too.
pub proof fn applied_splits(recipe: ShiftRecipe, polynomial: Int, state: Int) {
  require polynomial >= 0, state >= 0
  claim applied(recipe, polynomial, state) == xor(
    advance(recipe, applied(recipe, polynomial / 2, state)),
    if polynomial % 2 == 1 { state } else { 0 },
  )

  advance_of_zero(recipe)
}

pub proof fn applied_fits(recipe: ShiftRecipe, polynomial: Int, state: Int) {
  require polynomial >= 0, fits(recipe, state)
  claim fits(recipe, applied(recipe, polynomial, state))

  rest = applied(recipe, polynomial / 2, state)
  advance_fits(recipe, rest)
  bits.xor_fits(advance(recipe, rest), state, state_bits(recipe))
}

pub proof fn applied_adds(recipe: ShiftRecipe, p: Int, q: Int, state: Int) {
  require p >= 0, q >= 0, state >= 0
  decreases p + q
  claim applied(recipe, xor(p, q), state)
    == xor(applied(recipe, p, state), applied(recipe, q, state))

  if p > 0 and q > 0 {
    (rest_p, rest_q) = (applied(recipe, p / 2, state), applied(recipe, q / 2, state))
    (last_p, last_q) = (if p % 2 == 1 { state } else { 0 }, if q % 2 == 1 { state } else { 0 })
    applied_adds(recipe, p / 2, q / 2, state)
    advance_is_linear(recipe, rest_p, rest_q)
    prove xor(last_p, last_q) == if xor(p, q) % 2 == 1 { state } else { 0 }
    bits.xor_regroups(advance(recipe, rest_p), advance(recipe, rest_q), last_p, last_q)
  }
}

pub proof fn applied_is_linear(recipe: ShiftRecipe, polynomial: Int, a: Int, b: Int) {
  require polynomial >= 0, a >= 0, b >= 0
  decreases polynomial
  claim applied(recipe, polynomial, xor(a, b))
    == xor(applied(recipe, polynomial, a), applied(recipe, polynomial, b))

  if polynomial > 0 {
    (rest_a, rest_b) = (applied(recipe, polynomial / 2, a), applied(recipe, polynomial / 2, b))
    applied_is_linear(recipe, polynomial / 2, a, b)
    advance_is_linear(recipe, rest_a, rest_b)
    bits.xor_regroups(advance(recipe, rest_a), advance(recipe, rest_b), a, b)
  }
}

pub proof fn applied_commutes(recipe: ShiftRecipe, polynomial: Int, state: Int) {
  require polynomial >= 0, state >= 0
  decreases polynomial
  claim applied(recipe, polynomial, advance(recipe, state))
    == advance(recipe, applied(recipe, polynomial, state))

  advance_of_zero(recipe)
  if polynomial > 0 {
    applied_commutes(recipe, polynomial / 2, state)
    advance_is_linear(recipe, advance(recipe, applied(recipe, polynomial / 2, state)), state)
  }
}
