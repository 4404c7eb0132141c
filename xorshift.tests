import big { Nat }
import random
import tasks
import ./numbers { minus, nat, random_bits, two_to_the }
import ./plain_xorshift { Recipe, random_recipe, xorshift128, xorshift32, xorshift64, xoshiro256 }

fn Recipe.fast(self) -> Xorshift {
  Xorshift.new(@word_bits, @words, @operations, @scratch_words)
}

test "the well-known generators take their well-known first steps" {
  expect xorshift32.fast().step([2463534242]) == [723471715]
  expect xorshift64.fast().step([88172645463325252]) == [8748534153485358512]
  expect xorshift128.fast().step([123456789, 362436069, 521288629, 88675123])[3] == 3701687786
  expect xoshiro256.fast().step([1, 2, 3, 4]) == [7, 0, 262146, 211106232532992]
}

test "a step agrees with one that's worked a bit at a time" (seed: Int) {
  var rng = random.new(seed)
  word_bits = rng.between(1, 64)
  words = rng.between(1, 6)
  recipe = random_recipe(edit rng, word_bits, words)
  state = recipe.random_state(edit rng)
  expect recipe.fast().step(state) == recipe.step(state)
}

test "a recipe that doesn't fit is refused" {
  expect Xorshift.new(each(-1, 0, 65), 1, []) fails :bad_width(64)
  expect Xorshift.new(8, each(-1, 0, Int.max_value()), []) fails :bad_word_count
  expect Xorshift.new(8, 1, [], each(-1, Int.max_value())) fails :bad_word_count
}

test "an operation that doesn't fit is refused, and named" {
  good: Operation = :xor(0, :left(1, 7))
  word = each(-1, 2)
  count = each(-1, 8)
  expect Xorshift.new(8, 2, [good, :set(word, :word(0))]) fails :no_such_word(1)
  expect Xorshift.new(8, 2, [good, :xor(0, :right(word, 1))]) fails :no_such_word(1)
  expect Xorshift.new(8, 2, [:xor(0, :left(0, count)), good]) fails :bad_shift(0)
  expect Xorshift.new(8, 2, [good, :set(0, :rotated_left(0, count))]) fails :bad_shift(1)
}

test "a scratch word can't carry a value from one step to the next" {
  save: Operation = :set(1, :word(0))
  expect Xorshift.new(8, 1, [:xor(0, :word(1)), save], 1) fails :unset_scratch(0)
  expect Xorshift.new(8, 1, [:xor(1, :word(0))], 1) fails :unset_scratch(0)
  expect Xorshift.new(8, 1, [:set(1, :left(1, 1))], 1) fails :unset_scratch(0)
  expect Xorshift.new(8, 1, [save, :xor(0, :word(2))], 2) fails :unset_scratch(1)
}

test "a state that doesn't fit is refused" {
  generator = xorshift32.fast()
  expect generator.step([0xffff_ffff]) succeeds
  expect generator.step([0x1_0000_0000]) fails :state_too_wide
  expect generator.step([]) fails :wrong_word_count(1)
  expect generator.step([1, 2]) fails :wrong_word_count(1)
  expect generator.jump([0x1_0000_0000], each(-1, 0, 1)) fails :state_too_wide
  expect generator.jump_far([1, 2], Integer.from_int(0)) fails :wrong_word_count(1)
}

test "xoshiro256's jump polynomials are the ones that its authors publish" {
  modulus = xoshiro256.fast().modulus
  expect modulus.power_of_x(false, two_to_the(128).limbs)
    == [0x180ec6d33cfd0aba, 0xd5a61266f0c9392c, 0xa9582618e03fc9aa, 0x39abdc4529b1661c]
  expect modulus.power_of_x(false, two_to_the(192).limbs)
    == [0x76e15d3efefdcbbf, 0xc5004e441c522fb3, 0x77710069854ee241, 0x39109bb02acbe635]
}

test "a full-period generator comes round after 2^bits - 1 steps, either way" {
  recipe = each(xorshift32, xorshift64, xorshift128, xoshiro256)
  generator = recipe.fast()
  var rng = random.new(1)
  state = recipe.random_state(edit rng)
  period = minus(two_to_the(recipe.word_bits * recipe.words), nat(1)).to_integer()

  expect generator.jump_far(state, period) == state
  expect generator.jump_far(state, period.neg()) == state
  expect generator.jump_far(state, period.mul(period).add_int(1)) == recipe.step(state)
  expect recipe.step(generator.jump(generator.jump(state, Int.min_value()), Int.max_value()))
    == state
}

test "a step that does nothing can be undone, and one that loses bits can't" {
  expect Xorshift.new(64, 3, []).jump([1, 2, 3], each(-1000, 1000)) == [1, 2, 3]

  shifter = Xorshift.new(64, 1, [:set(0, :left(0, 1))])
  expect shifter.jump([1], 63) == [0x8000_0000_0000_0000]
  expect shifter.jump([1], 64) == [0]
  expect shifter.jump([2], 0) == [2]
  expect shifter.jump([2], -1) fails :not_invertible
}

// One word of taus88: x = (x with its low `dropped` bits cleared) << c ^ ((x << a) ^ x) >> b.
fn taus_word(word: Int, a: Int, b: Int, c: Int, dropped: Int) -> List<Operation> {
  scratch = 3
  [
    :set(scratch, :left(word, a)),
    :xor(scratch, :word(word)),
    :set(word, :right(word, dropped)),
    :set(word, :left(word, dropped + c)),
    :xor(word, :right(scratch, b)),
  ]
}

test "taus88 can't jump backward, so an earlier state is reached from the seed" {
  operations = taus_word(0, 13, 19, 12, 1) + taus_word(1, 2, 25, 4, 3) + taus_word(2, 3, 11, 17, 4)
  taus88 = Xorshift.new(32, 3, operations, scratch_words: 1)
  seed: List<u64> = [341, 341, 341]

  // This is the draw that Boost checks its taus88 by.
  later = taus88.jump(seed, 10_000)
  expect later[0] ^ later[1] ^ later[2] == 3535848941

  expect taus88.jump(later, -1) fails :not_invertible
  expect taus88.step(taus88.jump(seed, 9_999)) == later
}

fn Recipe.every_state(self) -> List<List<u64>> {
  List.filled_by(1 << (@words * @word_bits), number => {
    List.filled_by(@words, word => u64((number >> (word * @word_bits)) % (1 << @word_bits)))
  })
}

test "a tiny generator jumps to where it steps, and back only if it's one-to-one" {
  (word_bits, words) = each((1, 1), (1, 6), (2, 3), (3, 2), (6, 1))
  var rng = random.new(word_bits * 10 + words), seen = Set<Bool>()
  for _ in 0..40 {
    recipe = random_recipe(edit rng, word_bits, words)
    generator = recipe.fast()
    states = recipe.every_state()
    is_one_to_one = Set.of(states.map(state => recipe.step(state))).size == states.size
    expect generator.is_invertible() == is_one_to_one
    seen.add(is_one_to_one)

    for start in states {
      var state = copy start
      for steps in 1..=16 {
        state = recipe.step(state)
        expect generator.jump(start, steps) == state
        if is_one_to_one {
          expect generator.jump(state, -steps) == start
        } else {
          expect generator.jump(state, -steps) fails :not_invertible
        }
      }
    }
  }

  expect seen.size == 2
}

test "a long jump agrees with squaring the step's matrix" (seed: Int) {
  var rng = random.new(seed)
  word_bits = rng.between(1, 64)
  words = rng.between(1, 5)
  recipe = random_recipe(edit rng, word_bits, words)
  start = recipe.random_state(edit rng)
  steps = random_bits(edit rng, 72)

  generator = recipe.fast()
  end = generator.jump_far(start, steps.to_integer())
  expect end == recipe.by_matrix(start, steps)
  expect generator.is_invertible() == recipe.has_full_rank()
  if generator.is_invertible() {
    expect generator.jump_far(end, steps.to_integer().neg()) == start
  }
}

test "a state of many blocks jumps to where it steps" (seed: Int) {
  var rng = random.new(seed)
  words = rng.between(9, 17)
  recipe = random_recipe(edit rng, 61, words)
  start = recipe.random_state(edit rng)
  steps = rng.between(2000, 4000)

  generator = recipe.fast()
  var state = copy start
  for _ in 0..steps { state = generator.step(state) }
  expect generator.jump(start, steps) == state
}

// Stops the test if the generator takes twice the memory that the README gives for its bits.
fn Recipe.jump_in_stated_memory(self, start: [u64], steps: Int) -> List<u64> {
  bits = @words * @word_bits
  tasks.isolated(limits: tasks.Limits { memory: bits * bits / 2 }, () => {
    @fast().jump(start, steps)
  })
}

// Moves each word down, and makes the new last one from the oldest word and those at the taps.
fn shift_register(word_bits: Size, words: Size, taps: [Int]) -> Recipe {
  var operations: List<Operation> = [:set(words, :word(0))]
  for tap in taps { operations.push(:xor(words, :word(tap))) }
  for word in 0..words { operations.push(:set(word, :word(word + 1))) }
  Recipe { word_bits, words, scratch_words: 1, operations }
}

test "one bit of Ziff's four-tap generator jumps in the memory that its 9,689 bits call for" {
  taps = [9689 - 471, 9689 - 1586, 9689 - 6988]
  recipe = shift_register(word_bits: 1, words: 9689, taps)
  var rng = random.new(1)
  start = recipe.random_state(edit rng)
  steps = 30_000

  var draws = copy start
  for at in 0..steps {
    draws.push(draws[at] ^ draws[at + taps[0]] ^ draws[at + taps[1]] ^ draws[at + taps[2]])
  }

  expect recipe.jump_in_stated_memory(start, steps) == draws[steps..]
}

test "memory goes by the bits of state, however they're split into words" {
  word_bits = each(1..=64)
  words = 2048.ceil_div(word_bits)
  var rng = random.new(word_bits)

  // A shift register has a few long chains of states, and a random recipe has many short ones.
  register = shift_register(word_bits, words, taps: [words / 3])
  for recipe in [register, random_recipe(edit rng, word_bits, words)] {
    start = recipe.random_state(edit rng)
    expect recipe.jump_in_stated_memory(start, 2) == recipe.step(recipe.step(start))
  }
}
