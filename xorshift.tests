import random
import ./plain_xorshift { Recipe, random_recipe, xorshift128, xorshift32, xorshift64, xoshiro256 }

fn Recipe.fast(self) -> Xorshift {
  Xorshift.new(@word_bits, @words, @operations, @scratch_words)
}

test "the well-known generators take their well-known first steps" {
  expect xorshift32.fast().step([2463534242]) == [723471715]
  expect xorshift64.fast().step([88172645463325252]) == [8748534153485358512]
  expect xorshift128.fast().step([123456789, 362436069, 521288629, 88675123])[3] == 3701687786
  expect xoshiro256.fast().step([1, 2, 3, 4]) == [7, 0, 262146, 211106232532992]
}

test "a step agrees with one that's worked a bit at a time" (seed: Int) {
  var rng = random.new(seed)
  word_bits = rng.between(1, 64)
  words = rng.between(1, 6)
  recipe = random_recipe(edit rng, word_bits, words)
  state = recipe.random_state(edit rng)
  expect recipe.fast().step(state) == recipe.step(state)
}

test "a recipe that doesn't fit is refused" {
  expect Xorshift.new(each(-1, 0, 65), 1, []) fails :bad_width(64)
  expect Xorshift.new(8, each(-1, 0, Int.max_value()), []) fails :bad_word_count
  expect Xorshift.new(8, 1, [], each(-1, Int.max_value())) fails :bad_word_count
}

test "an operation that doesn't fit is refused, and named" {
  good: Operation = :xor(0, :left(1, 7))
  word = each(-1, 2)
  count = each(-1, 8)
  expect Xorshift.new(8, 2, [good, :set(word, :word(0))]) fails :no_such_word(1)
  expect Xorshift.new(8, 2, [good, :xor(0, :right(word, 1))]) fails :no_such_word(1)
  expect Xorshift.new(8, 2, [:xor(0, :left(0, count)), good]) fails :bad_shift(0)
  expect Xorshift.new(8, 2, [good, :set(0, :rotated_left(0, count))]) fails :bad_shift(1)
}

test "a scratch word can't carry a value from one step to the next" {
  save: Operation = :set(1, :word(0))
  expect Xorshift.new(8, 1, [:xor(0, :word(1)), save], 1) fails :unset_scratch(0)
  expect Xorshift.new(8, 1, [:xor(1, :word(0))], 1) fails :unset_scratch(0)
  expect Xorshift.new(8, 1, [:set(1, :left(1, 1))], 1) fails :unset_scratch(0)
  expect Xorshift.new(8, 1, [save, :xor(0, :word(2))], 2) fails :unset_scratch(1)
}

test "a state that doesn't fit is refused" {
  generator = xorshift32.fast()
  expect generator.step([0xffff_ffff]) succeeds
  expect generator.step([0x1_0000_0000]) fails :state_too_wide
  expect generator.step([]) fails :wrong_word_count(1)
  expect generator.step([1, 2]) fails :wrong_word_count(1)
}
