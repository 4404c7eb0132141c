// Moves simple random generators forward or backward by any number of steps, and measures how far
// apart two congruential states are.

pub module

import ./u256
import ./word

pub type U256 = u256.U256
pub trait Word = word.Word
