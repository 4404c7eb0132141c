// The ways in which a call can fail.

// Why a generator can't be made.
pub type BadRecipe =
  | bad_width(Int)  // This holds the most bits that are allowed.
  | multiplier_too_wide
  | increment_too_wide

BadRecipe is Shown {
  fn text(self) -> Text {
    match self {
      :bad_width(most) => "the number of bits has to be from 1 to {most}"
      :multiplier_too_wide => "the multiplier has more bits than the generator"
      :increment_too_wide => "the increment has more bits than the generator"
    }
  }
}

// Why a generator won't answer.
pub type Refusal = state_too_wide | not_invertible

Refusal is Shown {
  fn text(self) -> Text {
    match self {
      :state_too_wide => "the state has more bits than the generator"
      :not_invertible => "the step can't be inverted, so the generator can't jump backward"
    }
  }
}
