import big { Nat }
import u128 { U128 }
import ./numbers { Convertible, nat, two_to_the }
import ./plain_lcg { PlainLcg, TinyLcg, every_tiny_lcg }
import ./u256 { U256 }

fn pcg32() -> Lcg<u64> {
  Lcg<u64>.new(6364136223846793005, 1442695040888963407, bits: 64)
}

fn TinyLcg.fast(self) -> Lcg<u64> { Lcg.new(@multiplier, @increment, @bits) }

test "Java's generator gives the well-known first number for the seed 42" {
  java = Lcg<u64>.new(0x5_deec_e66d, 11, bits: 48)
  state = java.jump(42 ^ 0x5_deec_e66d, 1)
  expect i32.wrap(state >> 16) == -1170105035
}

test "a recipe that doesn't fit is refused" {
  expect Lcg<u64>.new(1, 1, bits: each(-1, 0, 65)) fails :bad_width(64)
  expect Lcg.new(U256.from_u64(1), U256.from_u64(1), bits: 257) fails :bad_width(256)
  expect Lcg<u64>.new(256, 1, bits: 8) fails :multiplier_too_wide
  expect Lcg<u64>.new(255, 256, bits: 8) fails :increment_too_wide
  expect Lcg.new(U128 { high: 1 }, U128 {}, bits: 64) fails :multiplier_too_wide
}

test "a state that doesn't fit is refused" {
  generator = Lcg<u64>.new(5, 1, bits: 8)
  expect generator.step(255) == 252
  expect generator.step(256) fails :state_too_wide
  expect generator.jump(256, each(-1, 0, 1)) fails :state_too_wide
  expect generator.jump_far(256, Integer.from_int(1)) fails :state_too_wide
}

test "every tiny generator jumps to where it steps, and back only if it's one-to-one" {
  for tiny in every_tiny_lcg(4) {
    generator = tiny.fast()
    states = tiny.states()
    is_one_to_one = Set.of(states.map(state => tiny.walk(state, 2)[1])).size == states.size
    expect generator.is_invertible() == is_one_to_one

    for start in states {
      for steps, state in tiny.walk(start, 2 * states.size + 2) {
        expect generator.jump(start, steps) == state
        if is_one_to_one or steps == 0 {
          expect generator.jump(state, -steps) == start
        } else {
          expect generator.jump(state, -steps) fails :not_invertible
        }
      }
    }
  }
}

test "the most negative count is a jump like any other" {
  generator = Lcg.new(U128 { low: 5 }, U128 { low: 1 }, bits: 128)
  earlier = generator.jump(U128 { low: 7 }, Int.min_value())
  expect generator.step(generator.jump(earlier, Int.max_value())) == U128 { low: 7 }
}

test "whole periods make no difference" {
  steps = two_to_the(each(64, 65, 1000)).add(nat(3)).to_integer()
  expect pcg32().jump_far(42, steps) == pcg32().jump(42, 3)
  expect pcg32().jump_far(42, steps.neg()) == pcg32().jump(42, -3)
}

// A recipe and a state, which are cut down to fit each size of word in turn.
data Sample { multiplier: U256, increment: U256, state: U256, unused_bits: u8 }

fn Sample.fitted<W: Word + Convertible>(self) -> (Lcg<W>, PlainLcg, W) {
  bits = W.width - Int(@unused_bits) % W.width
  multiplier = @multiplier.to_nat().low_bits(bits)
  increment = @increment.to_nat().low_bits(bits)
  generator = Lcg.new(W.low_bits_of(multiplier), W.low_bits_of(increment), bits)
  state = W.low_bits_of(@state.to_nat().low_bits(bits))
  (generator, PlainLcg { multiplier, increment, bits }, state)
}

fn expect_single_steps<W: Word + Convertible>(sample: Sample) {
  (generator, plain, start) = sample.fitted<W>()
  var state = start.as_nat()
  for steps in 0..20 {
    expect generator.jump(start, steps).as_nat() == state
    expect generator.step(W.low_bits_of(state)).as_nat() == plain.step(state)
    state = plain.step(state)
  }
}

test "a short jump agrees with single steps, at any width" (sample: Sample) {
  expect_single_steps<u64>(sample)
  expect_single_steps<U128>(sample)
  expect_single_steps<U256>(sample)
}

fn expect_formula<W: Word + Convertible>(sample: Sample, steps: Nat) {
  (generator, plain, start) = sample.fitted<W>()
  end = generator.jump_far(start, steps.to_integer())
  expect end.as_nat() == plain.by_formula(start.as_nat(), steps)

  if plain.multiplier.is_odd() or steps.is_zero() {
    expect generator.jump_far(end, steps.to_integer().neg()) == start
  } else {
    expect generator.jump_far(end, steps.to_integer().neg()) fails :not_invertible
  }
}

test "a long jump agrees with the closed formula" (sample: Sample, count: [u64; 5]) {
  expect_formula<u64>(sample, Nat.from_limbs(count))
  expect_formula<U128>(sample, Nat.from_limbs(count))
  expect_formula<U256>(sample, Nat.from_limbs(count))
}
