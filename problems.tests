import ./numbers { nat }

test "a message says what to mend" {
  expect "{BadRecipe.bad_width(128)}" == "the number of bits has to be from 1 to 128"
  expect "{BadRecipe.multiplier_too_wide}" == "the multiplier has more bits than the generator"
  expect "{BadRecipe.increment_too_wide}" == "the increment has more bits than the generator"
  expect "{BadRecipe.bad_word_count}" == "the number of words, or of scratch words, is out of range"
  expect "{BadRecipe.no_such_word(1)}" == "operation 1 names a word that the generator doesn't have"
  expect "{BadRecipe.bad_shift(2)}"
    == "operation 2 shifts by a negative count, or by a whole word or more"
  expect "{BadRecipe.unset_scratch(3)}" == "operation 3 reads a scratch word that hasn't been set"
  expect "{Refusal.state_too_wide}" == "the state has more bits than the generator"
  expect "{Refusal.wrong_word_count(1)}" == "the state has to have 1 word"
  expect "{Refusal.wrong_word_count(4)}" == "the state has to have 4 words"
  expect "{BadStream { number: 2 }}" == "the start of stream 2 has more bits than the generator"
  expect "{BadPlan.seed_too_wide}" == "the seed has more bits than the generator"
  expect "{BadPlan.too_many_workers(nat(8))}"
    == "two workers would share a state, so there can be at most 8"
  expect "{NoSuchWorker { workers: nat(8) }}" == "a worker's number has to be less than 8"
  expect "{BadBatch.zero_size}" == "a batch's size has to be at least 1"
  expect "{BadBatch.no_such_batch(nat(2))}" == "a batch's number has to be less than 2"
}
