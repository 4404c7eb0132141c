# Notes

## Open questions
- **Is a modulus that isn't a power of two wanted?** SPEC.md says "on up to 256 bits" and "bit by bit", so the multiplying kind works modulo 2^bits. That leaves out generators with a prime modulus, such as MINSTD, where a distance is a discrete logarithm.
- **Does a stream's length count states or steps?** It counts states. A stream of length n holds its start and the n - 1 states after it, so streams that are cut back to back are separate.

## Rules that must always hold
1. A jump lands on exactly the state that single steps would reach, however far it goes.
2. A backward jump is refused exactly when the step can't be inverted. Otherwise, stepping forward again returns to where it began.
3. A distance is the fewest steps from one state to the other, and there is none only if no number of steps gets there.
4. Two streams are called separate only if they share no state, and an overlap names a state that they do share.
5. A recipe or a state that doesn't fit the generator is refused, and never cut down to fit.
