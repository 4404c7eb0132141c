// Linear congruential generators, whose step is state * multiplier + increment, modulo 2^bits.
//
// Doing one multiply-and-add after another is again a multiply-and-add, so the step is squared
// once for each bit when the generator is made. A jump then applies one of those squares for each
// bit that's set in its count. The arithmetic runs at the word's full width, and only the answer is
// cut down to `bits`, since high bits never affect lower ones.

part distance, pairs, lists, lists_on_cycles, lists_on_tails
part proofs/lcg, proofs/distance, proofs/pairs, proofs/lists_on_cycles, proofs/lists_on_tails

import big { Integer, Nat }
import masks
import ./counts { difference, is_less, one, smaller, to_int }
import ./list_findings { Finding, Overlap, are_right, is_alone }
import ./pair_verdicts { Meeting, Verdict }
import ./problems { BadRecipe, BadStream, Refusal }
import ./proofs/cycles
import ./proofs/homes
import ./proofs/twos { twos, twos_of_fewer, twos_of_remainders, twos_of_small }
import ./recurrence { Recurrence, Steps }
import ./spans { Span, check_spans, is_holder_found, is_next_start, is_right_on_line, is_unheld }
import ./streams { Stream, are_apart }
import ./word { Word }

// Some number of steps, taken as one.
type Leap<W: Word> { multiplier: W, increment: W }

inline fn Leap.apply(self, state: W) -> W { state.multiply_add(@multiplier, @increment) }

inline fn Leap.then(self, next: Leap<W>) -> Leap<W> {
  Leap {
    multiplier: @multiplier.multiply_add(next.multiplier, W.from_u64(0)),
    increment: next.apply(@increment),
  }
}

pub type Lcg<W: Word> {
  pub readonly multiplier: W,
  pub readonly increment: W,
  pub readonly bits: Int,
  mask: W,
  // Item i takes 2^i steps, for each i from 0 to `bits`. The last also stands for every larger
  // power of two, because squaring no longer changes it. With an odd multiplier it leaves each
  // state where it is, and with an even one it sends them all to the same state.
  ahead: List<Leap<W>>,
  // The same for steps back. It's empty if the step can't be inverted.
  behind: List<Leap<W>>,
} where 1 <= bits <= W.width and ahead.size == bits + 1
  claim @mask.number() == pow2(@bits) - 1
  claim are_squares(@ahead, @recurrence())
  claim @multiplier.number() % 2 == 0 or are_inverses(@behind, @recurrence())

// The generator's recipe, for use in claims.
pub spec fn Lcg.recurrence(self) -> Recurrence {
  Recurrence { multiplier: @multiplier.number(), increment: @increment.number(), bits: @bits }
}

// Makes a generator whose states have `bits` bits, which may be fewer than W has.
pub fn Lcg.new(multiplier: W, increment: W, bits: Int) -> Lcg<W> fails BadRecipe {
  claim succeeds
    == (1 <= bits <= W.width
      and multiplier.number() < pow2(bits)
      and increment.number() < pow2(bits))
  claim if succeeds {
    result.multiplier == multiplier and result.increment == increment and result.bits == bits
  }

  claim terminates
  claim never panics

  if not (1 <= bits <= W.width) { fail :bad_width(W.width) }
  mask = low_mask<W>(bits)
  proof {
    fits_if_unmasked(multiplier, mask, bits)
    fits_if_unmasked(increment, mask, bits)
  }

  if multiplier.masked(mask) != multiplier { fail :multiplier_too_wide }
  if increment.masked(mask) != increment { fail :increment_too_wide }

  ahead = squares(Leap { multiplier, increment }, bits)
  behind = if multiplier.is_odd() { inverses(ahead) } else { [] }
  Lcg { multiplier, increment, bits, mask, ahead, behind }
}

fn low_mask<W: Word>(bits: Int) -> W {
  proved require 0 <= bits <= W.width
  claim result.number() == pow2(bits) - 1

  var mask = W.from_u64(0)
  for bit in 0..bits {
    invariant mask.number() == pow2(bit) - 1

    proof pow2_grows(bit + 1, W.width)
    mask = mask.multiply_add(W.from_u64(2), W.from_u64(1))
  }

  mask
}

fn squares<W: Word>(step: Leap<W>, bits: Size) -> List<Leap<W>> {
  proved require 1 <= bits <= W.width
  spec rule = step.recurrence(bits)
  claim are_squares(result, rule), result[0].recurrence(bits) == rule

  proof first_leaps(step, bits)
  var leaps = List.filled(bits + 1, step), leap = step
  for power in 1..bits + 1 {
    // Each leap takes twice the steps of the one before it.
    invariant every done in 0..power { leaps[done].takes(rule, pow2(done)) }

    proof leaps_add(rule, leap, pow2(power - 1), leap, pow2(power - 1))
    leap = leap.then(leap)
    leaps[power] = leap
  }

  leaps
}

// Every state returns after 2^bits steps, so going back 2^i steps is going forward 2^bits - 2^i,
// which is the sum of the powers of two from 2^i to 2^(bits - 1).
fn inverses<W: Word>(ahead: [Leap<W>]) -> List<Leap<W>> {
  spec bits = ahead.size - 1
  spec rule = ahead[0].recurrence(bits)
  proved require 1 <= bits <= W.width and are_squares(ahead, rule)
  claim are_inverses(result, rule)

  proof first_leaps(ahead[0], bits)
  var leap = Leap { multiplier: W.from_u64(1), increment: W.from_u64(0) }
  var leaps = List.filled(ahead.size, leap)
  for power in reverse 0..ahead.size - 1 {
    invariant leap.takes(rule, pow2(bits) - pow2(power))
    invariant every done in power..ahead.size { leaps[done].takes(rule, pow2(bits) - pow2(done)) }

    proof leaps_add(rule, leap, pow2(bits) - pow2(power + 1), ahead[power], pow2(power))
    leap = leap.then(ahead[power])
    leaps[power] = leap
  }

  leaps
}

// Whether every state has exactly one before it, which is so when the multiplier is odd.
pub fn Lcg.is_invertible(self) -> Bool {
  claim result == (@multiplier.number() % 2 == 1)
  claim result == @recurrence().is_one_to_one() by { cycles.odd_is_one_to_one(@recurrence()) }

  @multiplier.is_odd()
}

// Whether this is one of the generator's states, for use in claims.
pub spec fn Lcg.is_state(self, state: W) -> Bool { state.number() < pow2(@bits) }

// Returns the state after a single step.
pub fn Lcg.step(self, state: W) -> W fails Refusal {
  claim succeeds == @is_state(state)
  claim if succeeds {
    result.number() == (state.number() * @multiplier.number() + @increment.number()) % pow2(@bits)
  }

  claim terminates
  claim never panics

  @check(state)
  @next(state)
}

// Returns the state that's `steps` steps after this one, or before it if `steps` is negative.
pub fn Lcg.jump(self, state: W, steps: Int) -> W fails Refusal {
  claim succeeds == (@is_state(state) and (steps >= 0 or @is_invertible()))
  claim (fails :not_invertible) == (fails and @is_state(state))
  claim if succeeds {
    @is_state(result) and @recurrence().is_jump(state.number(), steps, result.number())
  }

  claim terminates
  claim never panics

  @travel(state, steps < 0, [u64(i128(steps).abs())])
}

// The same as `jump`, for a count of any size.
pub fn Lcg.jump_far(self, state: W, steps: Integer) -> W fails Refusal {
  claim succeeds == (@is_state(state) and (steps.value() >= 0 or @is_invertible()))
  claim (fails :not_invertible) == (fails and @is_state(state))
  claim if succeeds {
    @is_state(result) and @recurrence().is_jump(state.number(), steps.value(), result.number())
  }

  claim terminates
  claim never panics

  // A negative count isn't 0. This saves the prover a long search.
  proof steps.magnitude.equals_by_value(Nat.zero())
  @travel(state, steps.sign() < 0, steps.magnitude.limbs)
}

// The count is given by its digits in base 2^64, with the lowest first.
inline fn Lcg.travel(self, state: W, is_backward: Bool, count: [u64]) -> W fails Refusal {
  spec rule = @recurrence()
  claim succeeds == (@is_state(state) and (not is_backward or @is_invertible()))
  claim (fails :not_invertible) == (fails and @is_state(state))
  claim if succeeds {
    @is_state(result)
      and has_traveled(rule, state.number(), is_backward, big.limbs_value(count), result.number())
  }

  @check(state)
  if is_backward and not @is_invertible() { fail :not_invertible }

  leaps = if is_backward { @behind[..] } else { @ahead[..] }
  var reached = state
  spec var taken = 0
  for at, limb in count {
    invariant taken == big.limbs_value(count[..at])
    invariant has_traveled(rule, state.number(), is_backward, taken, reached.number())

    proof big.prefix_value_step(count, at)
    var left = limb
    while left != 0 {
      invariant taken >= 0
        and taken + big.place_value(2 * at) * left == big.limbs_value(count[..at + 1])

      power = 64 * at + masks.first_set_bit(left)
      proof {
        lowest_bit_of_limb(left, at)
        travels_on(rule, leaps, state.number(), is_backward, taken, reached, power)
      }

      reached = leaps[min(power, @bits)].apply(reached)
      left = masks.clear_first_set_bit(left)
      spec taken += pow2(power)
    }
  }

  proof cycles.steps_add(rule, reached.number(), 0, taken)
  reached.masked(@mask)
}

fn Lcg.check(self, state: W) fails Refusal {
  claim succeeds == @is_state(state), not fails :not_invertible

  proof fits_if_unmasked(state, @mask, @bits)
  if state.masked(@mask) != state { fail :state_too_wide }
}

fn Lcg.next(self, state: W) -> W {
  spec exact = state.number() * @multiplier.number() + @increment.number()
  claim result.number() == exact % pow2(@bits)
  claim result.number() == @recurrence().after(state.number(), 1)

  proof {
    low_bits_survive(exact, @bits, W.width)
    cycles.remainders_multiply_add(
      state.number(),
      @multiplier.number(),
      @increment.number(),
      pow2(@bits),
    )
  }

  state.multiply_add(@multiplier, @increment).masked(@mask)
}
