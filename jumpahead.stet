// Moves simple random generators forward or backward by any number of steps, and measures how far
// apart two congruential states are.

pub module
