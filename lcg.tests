import big { Nat }
import random
import u128 { U128 }
import ./numbers { Convertible, minus, nat, random_bits, trillion, two_to_the }
import ./plain_lcg { PlainLcg, every_tiny_lcg }
import ./sample_lcgs { lcg_of, pcg, randu }
import ./u256 { U256 }

test "Java's generator gives the well-known first number for the seed 42" {
  java = Lcg<u64>.new(0x5_deec_e66d, 11, bits: 48)
  state = java.jump(42 ^ 0x5_deec_e66d, 1)
  expect i32.wrap(state >> 16) == -1170105035
}

test "a recipe that doesn't fit is refused" {
  expect Lcg<u64>.new(1, 1, bits: each(-1, 0, 65)) fails :bad_width(64)
  expect Lcg.new(U256.from_u64(1), U256.from_u64(1), bits: 257) fails :bad_width(256)
  expect Lcg<u64>.new(256, 1, bits: 8) fails :multiplier_too_wide
  expect Lcg<u64>.new(255, 256, bits: 8) fails :increment_too_wide
  expect Lcg.new(U128 { high: 1 }, U128 {}, bits: 64) fails :multiplier_too_wide
}

test "a state that doesn't fit is refused" {
  generator = Lcg<u64>.new(5, 1, bits: 8)
  expect generator.step(255) == 252
  expect generator.step(256) fails :state_too_wide
  expect generator.jump(256, each(-1, 0, 1)) fails :state_too_wide
  expect generator.jump_far(256, Integer.from_int(1)) fails :state_too_wide
}

test "every tiny generator jumps to where it steps, and back only if it's one-to-one" {
  for tiny in every_tiny_lcg(4) {
    generator = lcg_of(tiny)
    states = tiny.states()
    is_one_to_one = Set.of(states.map(state => tiny.walk(state, 2)[1])).size == states.size
    expect generator.is_invertible() == is_one_to_one

    for start in states {
      for steps, state in tiny.walk(start, 2 * states.size + 2) {
        expect generator.jump(start, steps) == state
        if is_one_to_one or steps == 0 {
          expect generator.jump(state, -steps) == start
        } else {
          expect generator.jump(state, -steps) fails :not_invertible
        }
      }
    }
  }
}

test "the most negative count is a jump like any other" {
  generator = Lcg.new(U128 { low: 5 }, U128 { low: 1 }, bits: 128)
  earlier = generator.jump(U128 { low: 7 }, Int.min_value())
  expect generator.step(generator.jump(earlier, Int.max_value())) == U128 { low: 7 }
}

test "whole periods make no difference" {
  steps = two_to_the(each(64, 65, 1000)).add(nat(3)).to_integer()
  expect pcg().jump_far(42, steps) == pcg().jump(42, 3)
  expect pcg().jump_far(42, steps.neg()) == pcg().jump(42, -3)
}

// A recipe and a state, which are cut down to fit each size of word in turn.
data Sample { multiplier: U256, increment: U256, state: U256, unused_bits: u8 }

fn Sample.fitted<W: Word + Convertible>(self) -> (Lcg<W>, PlainLcg, W) {
  bits = W.width - Int(@unused_bits) % W.width
  multiplier = @multiplier.to_nat().low_bits(bits)
  increment = @increment.to_nat().low_bits(bits)
  generator = Lcg.new(W.low_bits_of(multiplier), W.low_bits_of(increment), bits)
  state = W.low_bits_of(@state.to_nat().low_bits(bits))
  (generator, PlainLcg { multiplier, increment, bits }, state)
}

fn expect_single_steps<W: Word + Convertible>(sample: Sample) {
  (generator, plain, start) = sample.fitted<W>()
  var state = start.as_nat()
  for steps in 0..20 {
    expect generator.jump(start, steps).as_nat() == state
    expect generator.step(W.low_bits_of(state)).as_nat() == plain.step(state)
    state = plain.step(state)
  }
}

test "a short jump agrees with single steps, at any width" (sample: Sample) {
  expect_single_steps<u64>(sample)
  expect_single_steps<U128>(sample)
  expect_single_steps<U256>(sample)
}

fn expect_formula<W: Word + Convertible>(sample: Sample, steps: Nat) {
  (generator, plain, start) = sample.fitted<W>()
  end = generator.jump_far(start, steps.to_integer())
  expect end.as_nat() == plain.by_formula(start.as_nat(), steps)

  if plain.multiplier.is_odd() or steps.is_zero() {
    expect generator.jump_far(end, steps.to_integer().neg()) == start
  } else {
    expect generator.jump_far(end, steps.to_integer().neg()) fails :not_invertible
  }
}

test "a long jump agrees with the closed formula" (sample: Sample, count: [u64; 5]) {
  expect_formula<u64>(sample, Nat.from_limbs(count))
  expect_formula<U128>(sample, Nat.from_limbs(count))
  expect_formula<U256>(sample, Nat.from_limbs(count))
}

test "every distance and period of every tiny generator is what a walk finds" {
  for tiny in every_tiny_lcg(5) {
    generator = lcg_of(tiny)
    states = tiny.states()
    for start in states {
      path = tiny.walk(start, 2 * states.size + 1)
      for end in states {
        expect generator.distance(start, end) == path.find(end).map(nat)
      }

      // Half way along, the walk is sure to be in its cycle.
      before_repeat = path[states.size + 1..].find(path[states.size]) else panic("it didn't repeat")
      expect generator.period(start) == nat(before_repeat + 1)
    }
  }
}

test "a span starts at its place on its cycle, and no two cycles share a stretch of the line" {
  for tiny in every_tiny_lcg(5).filter(tiny => tiny.multiplier % 2 == 1) {
    generator = lcg_of(tiny)
    spans = tiny.states().map(start => generator.span_of(Stream.new(start, 1000)))
    for start, span in spans {
      cycle = tiny.walk(u64(start), spans.size)
      expect generator.home(u64(start)) == cycle.min()
      expect span.end == span.start.add(generator.period(u64(start)))

      for state, other in spans {
        held = [other.start, other.start_again].filter(place => is_less(place, span.end))
        expect held.filter_map(place => place.checked_sub(span.start)).first()
          == cycle.find(u64(state)).map(nat)
      }
    }
  }
}

test "a trillion steps are measured, and so is the long way round" {
  later = pcg().jump(42, trillion)
  expect pcg().distance(42, later) == nat(trillion)
  expect pcg().distance(later, 42) == minus(two_to_the(64), nat(trillion))
  expect pcg().period(42) == two_to_the(64)
}

test "RANDU reaches only a quarter of the odd states" {
  expect randu().period(1) == two_to_the(29)
  expect randu().distance(1, 1769499) == nat(3)
  expect randu().distance(1, each(0, 2, 5, 7)) is none
}

test "the longest period, distance and tail fit" {
  (zero, one, two) = (U256.from_u64(0), U256.from_u64(1), U256.from_u64(2))
  counter = Lcg.new(one, one, bits: 256)
  expect counter.period(zero) == two_to_the(256)
  expect counter.distance(one, zero) == minus(two_to_the(256), nat(1))
  expect Lcg.new(two, zero, bits: 256).distance(one, zero) == nat(256)
}

test "a state that doesn't fit has no distance or period" {
  generator = Lcg<u64>.new(each(4, 5), 1, bits: 8)
  expect generator.distance(256, 0) fails :state_too_wide
  expect generator.distance(0, 256) fails :state_too_wide
  expect generator.period(256) fails :state_too_wide
}

fn expect_distance_undoes_jump<W: Word + Convertible>(sample: Sample, steps: Nat) {
  (generator, plain, start) = sample.fitted<W>()
  end = plain.by_formula(start.as_nat(), steps)
  distance = generator.distance(start, W.low_bits_of(end)) else panic("no distance was found")
  expect plain.by_formula(start.as_nat(), distance) == end

  if plain.multiplier.is_odd() {
    // A power of two that returns to the start, when half of it doesn't, is the true period. Only
    // one distance is less than that.
    period = generator.period(start)
    expect period.count_ones() == 1 and plain.by_formula(start.as_nat(), period) == start.as_nat()
    expect period == nat(1) or plain.by_formula(start.as_nat(), period.shr(1)) != start.as_nat()
    expect distance.compare(period) < 0
  } else {
    expect distance.is_zero() or plain.by_formula(start.as_nat(), minus(distance, nat(1))) != end
  }
}

test "a distance is the shortest jump that gets there" (sample: Sample, count: U256) {
  expect_distance_undoes_jump<u64>(sample, count.to_nat())
  expect_distance_undoes_jump<U128>(sample, count.to_nat())
  expect_distance_undoes_jump<U256>(sample, count.to_nat())
}

// Generated numbers are mostly small, and real recipes aren't.
test "jumps and distances are right at every width, for numbers that fill it" {
  var rng = random.new(1)
  for unused_bits in 0..256 {
    multiplier = U256.low_bits_of(random_bits(edit rng, 256))
    increment = U256.low_bits_of(random_bits(edit rng, 256))
    state = U256.low_bits_of(random_bits(edit rng, 256))
    sample = Sample { multiplier, increment, state, unused_bits: u8(unused_bits) }
    steps = random_bits(edit rng, 256)

    expect_formula<u64>(sample, steps)
    expect_formula<U128>(sample, steps)
    expect_formula<U256>(sample, steps)
    expect_distance_undoes_jump<u64>(sample, steps)
    expect_distance_undoes_jump<U128>(sample, steps)
    expect_distance_undoes_jump<U256>(sample, steps)
  }
}

// A multiplier that's near 1 or -1 in its low bits, or a step that leaves some low bits alone,
// splits the states into many cycles. One flipped bit then may or may not lead to another.
fn expect_cycles_told_apart<W: Word + Convertible>(edit rng: random.Rng) -> Bool {
  bits = W.width - rng.below(8)
  near_one = random_bits(edit rng, 256).shl(rng.between(1, 12)).add(nat(1)).low_bits(bits)
  multiplier = if rng.below(2) == 0 { near_one } else { minus(two_to_the(bits), near_one) }
  increment = random_bits(edit rng, 256).shl(rng.below(12)).low_bits(bits)
  start = random_bits(edit rng, 256).shl(rng.below(12)).low_bits(bits)
  plain = PlainLcg { multiplier, increment, bits }

  flipped = two_to_the(if rng.below(4) == 0 { rng.below(bits) } else { rng.below(12) })
  later = plain.by_formula(start, random_bits(edit rng, 256))
  end = later.to_integer().bit_xor(flipped.to_integer()).magnitude
  expected = plain.search(start, end)

  generator = Lcg.new(W.low_bits_of(multiplier), W.low_bits_of(increment), bits)
  expect generator.distance(W.low_bits_of(start), W.low_bits_of(end)) == expected

  // Each of these streams goes all the way round its cycle.
  first = Stream { start: W.low_bits_of(start), length: two_to_the(bits) }
  second = Stream { start: W.low_bits_of(end), length: two_to_the(bits) }
  expect (generator.compare_streams(first, second) == :separate) == (expected is none)
  expected is none
}

test "wide states on different cycles have no distance, and their streams are separate" {
  width = each(64, 128, 256)
  var rng = random.new(width), seen = Set<Bool>()
  for _ in 0..24 {
    seen.add(match width {
      64 => expect_cycles_told_apart<u64>(edit rng)
      128 => expect_cycles_told_apart<U128>(edit rng)
      else => expect_cycles_told_apart<U256>(edit rng)
    })
  }

  expect seen.size == 2
}
