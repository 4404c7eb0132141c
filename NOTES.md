# Notes

## Rules that must always hold
1. A jump lands on exactly the state that single steps would reach, however far it goes.
2. A backward jump is refused exactly when the step can't be inverted. Otherwise, stepping forward again returns to where it began.
3. A distance is the fewest steps from one state to the other, and there is none only if no number of steps gets there.
4. A stream is called separate exactly when it shares no state with the other of its pair, or with any other in its list. Every overlap that's named is real, and is the earliest in that stream, which for a pair is the first.
5. A recipe or a state that doesn't fit the generator is refused, and never cut down to fit.
6. No two workers of a plan ever share a state, in their streams or in their batches, and no plan whose seed fits is refused unless two would.
7. Tracing any state of a worker's stream or batches names that worker, and tracing any other state names none.
8. A worker's batches, taken in order, are exactly the stream that it would draw by single steps, however many workers the plan has. Nothing is skipped, and nothing is added.

## Other rules
- A backward jump is refused for every state of a step that can't be inverted, even a state that has just one before it. A jump of 0 steps isn't backward.
- An empty stream is separate from every other.
- Checking a list of 100,000 streams of a 64-bit generator has to take a few seconds at most, whatever their lengths, overlaps and cycles.
- Making a plan, asking it for a stream or a batch, and tracing a state each have to take well under a second, and little memory, for counts of up to a million bits.
- README.md has to give these warnings. The owner accepts the last on that condition.
  - A plan is refused only for sharing between workers, so a worker can repeat its own states. It says when, for an odd multiplier and an even one, and how to check beforehand.
  - A step that drops bits can't be inverted, and that covers well-known generators. It says to reach an earlier state by jumping forward from the seed.
  - A jump's time grows with the size of the state and of the count. It says how, with the Twister's measured times for a trillion steps and for a count as wide as its state.
  - The largest well-mixed recipes may be slow to make, and one that's too large for memory isn't refused.
