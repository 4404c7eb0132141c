// The ways in which a call can fail.

import big { Nat }

// Why a generator can't be made.
pub type BadRecipe =
  | bad_width(Int)  // This holds the most bits that are allowed.
  | multiplier_too_wide
  | increment_too_wide
  | bad_word_count
  // Each of these holds the index of the operation that's wrong.
  | no_such_word(Int)
  | bad_shift(Int)
  | unset_scratch(Int)

BadRecipe is Shown {
  fn text(self) -> Text {
    match self {
      :bad_width(most) => "the number of bits has to be from 1 to {most}"
      :multiplier_too_wide => "the multiplier has more bits than the generator"
      :increment_too_wide => "the increment has more bits than the generator"
      :bad_word_count => "the number of words, or of scratch words, is out of range"
      :no_such_word(at) => "operation {at} names a word that the generator doesn't have"
      :bad_shift(at) => "operation {at} shifts by a negative count, or by a whole word or more"
      :unset_scratch(at) => "operation {at} reads a scratch word that hasn't been set"
    }
  }
}

// Why a generator won't answer.
pub type Refusal =
  | state_too_wide
  | wrong_word_count(Int)  // This holds the number of words that the generator has.
  | not_invertible

Refusal is Shown {
  fn text(self) -> Text {
    match self {
      :state_too_wide => "the state has more bits than the generator"
      :wrong_word_count(words) => "the state has to have {words.with_noun("word", "words")}"
      :not_invertible => "the step can't be inverted, so the generator can't jump backward"
    }
  }
}

// A list can't be checked. This holds the number of the first stream whose start doesn't fit.
pub data BadStream { number: Size }

BadStream is Shown {
  fn text(self) -> Text {
    "the start of stream {@number} has more bits than the generator"
  }
}

// Why a plan can't be made.
pub type BadPlan =
  | seed_too_wide
  | too_many_workers(Nat)  // This holds the most that the seed, stride and length allow.

BadPlan is Shown {
  fn text(self) -> Text {
    match self {
      :seed_too_wide => "the seed has more bits than the generator"
      :too_many_workers(most) => "two workers would share a state, so there can be at most {most}"
    }
  }
}

// A plan was asked for a worker that it doesn't have. This holds how many it does have.
pub data NoSuchWorker { workers: Nat }

NoSuchWorker is Shown {
  fn text(self) -> Text { "a worker's number has to be less than {@workers}" }
}

// Why one of a plan's workers can't be given a batch.
pub type BadBatch =
  | zero_size
  | no_such_batch(Nat)  // This holds the number of batches that the worker does have.

BadBatch is Shown {
  fn text(self) -> Text {
    match self {
      :zero_size => "a batch's size has to be at least 1"
      :no_such_batch(batches) => "a batch's number has to be less than {batches}"
    }
  }
}
