// Why a remainder of x^n takes a state as far as n single steps do.

import ../shift_recipe { ShiftRecipe }
import ./bits { below, is_set, xor }
import ./linear { advance, annihilates, applied, fits, stepped }
import ./remainders { Divisor }

// Whether taking remainders by the divisor makes no difference to any state.
pub spec fn divides_out(recipe: ShiftRecipe, divisor: Divisor) -> Bool {
  annihilates(recipe, xor(divisor.lower_terms, pow2(divisor.degree)))
}

proof fn stepped_adds(recipe: ShiftRecipe, state: Int, first: Int, second: Int) {
  require state >= 0, first >= 0, second >= 0
  decreases second
  claim stepped(recipe, stepped(recipe, state, first), second)
    == stepped(recipe, state, first + second)

  if second > 0 { stepped_adds(recipe, state, first, second - 1) }
}

proof fn one_term(recipe: ShiftRecipe, power: Int, state: Int) {
  require power >= 0, state >= 0
  decreases power
  claim applied(recipe, pow2(power), state) == stepped(recipe, state, power)

  linear.advance_of_zero(recipe)
  if power > 0 { one_term(recipe, power - 1, state) }
}

proof fn commutes_with_steps(recipe: ShiftRecipe, polynomial: Int, state: Int, count: Int) {
  require polynomial >= 0, state >= 0
  decreases count
  claim applied(recipe, polynomial, stepped(recipe, state, count))
    == stepped(recipe, applied(recipe, polynomial, state), count)

  if count > 0 {
    commutes_with_steps(recipe, polynomial, state, count - 1)
    linear.applied_commutes(recipe, polynomial, stepped(recipe, state, count - 1))
  }
}

proof fn lower_terms_match_top(recipe: ShiftRecipe, divisor: Divisor, state: Int) {
  require divides_out(recipe, divisor), fits(recipe, state)
  claim applied(recipe, divisor.lower_terms, state)
    == advance(recipe, applied(recipe, pow2(divisor.degree - 1), state))

  unfold annihilates(recipe, xor(divisor.lower_terms, pow2(divisor.degree)))
  linear.applied_adds(recipe, divisor.lower_terms, pow2(divisor.degree), state)
}

proof fn times_x_steps(recipe: ShiftRecipe, divisor: Divisor, remainder: Int, state: Int) {
  require divides_out(recipe, divisor), fits(recipe, state), remainder >= 0
  claim applied(recipe, divisor.times_x(remainder), state)
    == advance(recipe, applied(recipe, remainder, state))

  top = pow2(divisor.degree - 1)
  if is_set(remainder, divisor.degree - 1) {
    (whole, of_top) = (applied(recipe, remainder, state), applied(recipe, top, state))
    lower_terms_match_top(recipe, divisor, state)
    linear.applied_adds(recipe, 2 * xor(remainder, top), divisor.lower_terms, state)
    linear.applied_splits(recipe, 2 * xor(remainder, top), state)
    linear.applied_adds(recipe, remainder, top, state)
    linear.advance_is_linear(recipe, whole, of_top)
    bits.xor_cancels(advance(recipe, whole), advance(recipe, of_top))
  }
}

pub proof fn over_x_steps_back(recipe: ShiftRecipe, divisor: Divisor, remainder: Int, state: Int) {
  require divides_out(recipe, divisor),
    divisor.lower_terms % 2 == 1,
    fits(recipe, state),
    remainder >= 0
  claim advance(recipe, applied(recipe, divisor.over_x(remainder), state))
    == applied(recipe, remainder, state)

  (top, even) = (pow2(divisor.degree - 1), xor(remainder, divisor.lower_terms))
  if remainder % 2 == 1 {
    lower_terms_match_top(recipe, divisor, state)
    linear.applied_adds(recipe, even / 2, top, state)
    linear.advance_is_linear(recipe, applied(recipe, even / 2, state), applied(recipe, top, state))
    linear.applied_splits(recipe, even, state)
    linear.applied_adds(recipe, remainder, divisor.lower_terms, state)
    bits.xor_cancels(applied(recipe, remainder, state), applied(recipe, divisor.lower_terms, state))
  }
}

proof fn x_to_the_steps(recipe: ShiftRecipe, divisor: Divisor, exponent: Int, state: Int) {
  require divides_out(recipe, divisor), fits(recipe, state), exponent >= 0
  decreases exponent
  claim applied(recipe, divisor.x_to_the(exponent), state) == stepped(recipe, state, exponent)

  if exponent > 0 {
    x_to_the_steps(recipe, divisor, exponent - 1, state)
    times_x_steps(recipe, divisor, divisor.x_to_the(exponent - 1), state)
  }
}

// The two cross terms of a square cancel.
proof fn one_more_term_twice(recipe: ShiftRecipe, lower: Int, term: Int, state: Int) {
  require lower >= 0, term >= 0, state >= 0

  spec whole = xor(lower, pow2(term))
  claim applied(recipe, whole, applied(recipe, whole, state))
    == xor(applied(recipe, lower, applied(recipe, lower, state)), stepped(recipe, state, 2 * term))

  (a, b) = (applied(recipe, lower, state), stepped(recipe, state, term))
  (twice, cross, far) =
    (applied(recipe, lower, a), applied(recipe, lower, b), stepped(recipe, state, 2 * term))
  one_term(recipe, term, state)
  one_term(recipe, term, a)
  one_term(recipe, term, b)
  commutes_with_steps(recipe, lower, state, term)
  stepped_adds(recipe, state, term, term)
  linear.applied_adds(recipe, lower, pow2(term), state)
  linear.applied_adds(recipe, lower, pow2(term), a)
  linear.applied_adds(recipe, lower, pow2(term), b)
  linear.applied_is_linear(recipe, whole, a, b)
  bits.xor_associates(twice, cross, xor(cross, far))
  bits.xor_cancels(cross, far)
}

proof fn square_applies_twice(
  recipe: ShiftRecipe,
  divisor: Divisor,
  remainder: Int,
  terms: Int,
  state: Int,
) {
  require divides_out(recipe, divisor), fits(recipe, state), remainder >= 0, terms >= 0
  decreases terms
  claim applied(recipe, divisor.square(remainder, terms), state)
    == applied(recipe, below(remainder, terms), applied(recipe, below(remainder, terms), state))

  if terms > 0 {
    last = terms - 1
    square_applies_twice(recipe, divisor, remainder, last, state)
    if is_set(remainder, last) {
      x_to_the_steps(recipe, divisor, 2 * last, state)
      linear.applied_adds(
        recipe,
        divisor.square(remainder, last),
        divisor.x_to_the(2 * last),
        state,
      )
      one_more_term_twice(recipe, below(remainder, last), last, state)
    }
  }
}

proof fn power_applies_twice(
  recipe: ShiftRecipe,
  divisor: Divisor,
  is_negative: Bool,
  exponent: Int,
  state: Int,
) {
  require divides_out(recipe, divisor), fits(recipe, state)

  spec power = divisor.power(is_negative, exponent)
  claim applied(recipe, divisor.square(power, divisor.padded_degree()), state)
    == applied(recipe, power, applied(recipe, power, state))

  terms = divisor.padded_degree()
  remainders.power_fits(divisor, is_negative, exponent)
  pow2_grows(divisor.degree, terms)
  bits.below_and_above(power, terms)
  square_applies_twice(recipe, divisor, power, terms, state)
}

proof fn power_steps_forward(recipe: ShiftRecipe, divisor: Divisor, exponent: Int, state: Int) {
  require divides_out(recipe, divisor), fits(recipe, state), exponent >= 0
  decreases exponent
  claim applied(recipe, divisor.power(false, exponent), state) == stepped(recipe, state, exponent)

  if exponent == 0 { return }

  (half, root) = (exponent / 2, divisor.power(false, exponent / 2))
  linear.applied_fits(recipe, root, state)
  power_steps_forward(recipe, divisor, half, state)
  power_steps_forward(recipe, divisor, half, applied(recipe, root, state))
  stepped_adds(recipe, state, half, half)
  power_applies_twice(recipe, divisor, false, half, state)
  times_x_steps(recipe, divisor, divisor.square(root, divisor.padded_degree()), state)
}

proof fn power_steps_back(recipe: ShiftRecipe, divisor: Divisor, exponent: Int, state: Int) {
  require divides_out(recipe, divisor),
    divisor.lower_terms % 2 == 1,
    fits(recipe, state),
    exponent >= 0
  decreases exponent
  claim stepped(recipe, applied(recipe, divisor.power(true, exponent), state), exponent) == state

  if exponent == 0 { return }

  (half, root) = (exponent / 2, divisor.power(true, exponent / 2))
  square = divisor.square(root, divisor.padded_degree())
  linear.applied_fits(recipe, root, state)
  power_steps_back(recipe, divisor, half, state)
  power_steps_back(recipe, divisor, half, applied(recipe, root, state))
  power_applies_twice(recipe, divisor, true, half, state)
  stepped_adds(recipe, applied(recipe, square, state), half, half)
  if exponent % 2 == 1 {
    earlier = applied(recipe, divisor.over_x(square), state)
    over_x_steps_back(recipe, divisor, square, state)
    stepped_adds(recipe, earlier, 1, 2 * half)
  }
}

proof fn stepped_is_after(recipe: ShiftRecipe, state: [u64], count: Int) {
  require recipe.is_state(state)
  decreases count
  claim recipe.is_state(recipe.after(state, count))
  claim stepped(recipe, bits.packed(state, recipe.word_bits), count)
    == bits.packed(recipe.after(state, count), recipe.word_bits)

  if count > 0 {
    before = recipe.after(state, count - 1)
    stepped_is_after(recipe, state, count - 1)
    prove recipe.after(before, 1) == recipe.after(state, count)
    linear.step_keeps_state(recipe, before)
    linear.advance_of_packed(recipe, before)
  }
}

pub proof fn power_lands(
  recipe: ShiftRecipe,
  divisor: Divisor,
  start: [u64],
  is_backward: Bool,
  count: Int,
  end: [u64],
) {
  require divides_out(recipe, divisor), not is_backward or divisor.lower_terms % 2 == 1
  require recipe.is_state(start), recipe.is_state(end), count >= 0

  spec from = bits.packed(start, recipe.word_bits)

  require bits.packed(end, recipe.word_bits)
    == applied(recipe, divisor.power(is_backward, count), from)

  claim recipe.is_jump(start, if is_backward { -count } else { count }, end)

  linear.unpacks(recipe, start)
  linear.unpacks(recipe, end)
  if is_backward {
    power_steps_back(recipe, divisor, count, from)
    stepped_is_after(recipe, end, count)
  } else {
    power_steps_forward(recipe, divisor, count, from)
    stepped_is_after(recipe, start, count)
    linear.unpacks(recipe, recipe.after(start, count))
  }
}
