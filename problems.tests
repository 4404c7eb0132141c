test "a message says what to mend" {
  expect "{BadRecipe.bad_width(128)}" == "the number of bits has to be from 1 to 128"
  expect "{BadRecipe.unset_scratch(3)}" == "operation 3 reads a scratch word that hasn't been set"
  expect "{Refusal.wrong_word_count(1)}" == "the state has to have 1 word"
  expect "{Refusal.wrong_word_count(4)}" == "the state has to have 4 words"
}
