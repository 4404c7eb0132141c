# Notes

## Open questions
None.

## Rules that must always hold
1. A jump lands on exactly the state that single steps would reach, however far it goes.
2. A backward jump is refused exactly when the step can't be inverted. Otherwise, stepping forward again returns to where it began.
3. A distance is the fewest steps from one state to the other, and there is none only if no number of steps gets there.
4. Two streams are called separate only if they share no state, and an overlap names the earliest state of the first that they do share.
5. A recipe or a state that doesn't fit the generator is refused, and never cut down to fit.
6. No two workers of a plan ever share a state, in their streams or in their batches, and no plan whose seed fits is refused unless two would.
7. A stream in a list is called separate exactly when it shares no state with any other, and every overlap that's named is real and the earliest.
8. Tracing any state of a worker's stream names that worker, and tracing any other state names none.
9. A batch starts on exactly the state that its worker would reach by single steps.
10. A worker's batches, taken in order, are exactly its stream: nothing is skipped, and nothing is added.
11. Every state of a batch traces to that batch's worker.
12. A worker's batches don't depend on how many workers the plan has.

## Other rules
- A backward jump is refused for every state of a step that can't be inverted, even a state that has just one before it. A jump of 0 steps isn't backward.
- An empty stream is separate from every other, and a stream that only repeats its own states overlaps nothing.
- A length counts states, and not steps. For a generator that steps before it draws, and whose step can't be inverted, give the state after the seed as the start.
- Checking a list takes time that grows roughly with the number of streams, whatever their lengths, overlaps and cycles. 100,000 streams of a 64-bit generator take a few seconds at most.
- Making a plan, asking it for a stream and tracing a state each take well under a second, and little memory, for any number of workers.
- Asking for a batch takes well under a second, however far in it is.
- A plan whose seed doesn't fit is refused for that, even if it has no workers or would have too many.
- A shift or a rotation is by at least 0 bits, and by less than a word.
- A recipe that reads a scratch word before setting it is refused, since a value that's carried between steps belongs in the state.
- A shift-and-xor recipe is refused if it has more than 2^56 words, counting scratch words. That's its only limit on size.
- README.md has to say that a plan is refused only for sharing between workers, when a worker repeats its own states, with an odd multiplier and with an even one, and how to check for that beforehand.
- README.md has to say that a step that drops bits can't be inverted, that this covers well-known generators, and that the way to an earlier state is then to jump forward from the seed.
- README.md has to say that a recipe that's too large for memory isn't refused, and that the largest well-mixed recipes may be slow to make. The owner accepts both on that condition.
- README.md has to say how a jump's time grows with the size of the state and of the count, with the Twister's measured times for a trillion steps and for a count as wide as its state.
