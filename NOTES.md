# Notes

## Open questions
- **Is a modulus that isn't a power of two wanted?** SPEC.md says "on up to 256 bits" and "bit by bit", so the multiplying kind works modulo 2^bits. That leaves out generators with a prime modulus, such as MINSTD, where a distance is a discrete logarithm.
- **Does a stream's length count states or steps?** It counts states. A stream of length n holds its start and the n - 1 states after it, so streams that are cut back to back are separate. A generator that steps before it draws gets the same verdict if its step can be inverted. If it can't, give the state after the seed as the start.
- **Should a shift-and-xor recipe that's too large for memory be refused?** SPEC.md gives no limit, so `Xorshift.new` tries any size, and the program stops if memory runs out. That takes a mistyped count of words or scratch words, or a real generator such as GSL's gfsr4, whose 310,048 bits would need about 24 GB. The alternative is a limit that the caller can raise, with a `BadRecipe` beyond it.
- **Do the largest well-mixed generators have to be quick to make?** `Xorshift.new` takes over half a minute for WELL19937a, and over six minutes for a similar recipe of 44,512 bits. A jump of a trillion steps then takes under a second. Berlekamp–Massey should find the polynomial in seconds, but it would need a new proof, and today's method as a fallback.

## Rules that must always hold
1. A jump lands on exactly the state that single steps would reach, however far it goes.
2. A backward jump is refused exactly when the step can't be inverted. Otherwise, stepping forward again returns to where it began.
3. A distance is the fewest steps from one state to the other, and there is none only if no number of steps gets there.
4. Two streams are called separate only if they share no state, and an overlap names the earliest state of the first that they do share.
5. A recipe or a state that doesn't fit the generator is refused, and never cut down to fit.

## Other rules
- A backward jump is refused for every state of a step that can't be inverted, even a state that has just one before it. A jump of 0 steps isn't backward.
- An empty stream is separate from every other.
- A shift or a rotation is by at least 0 bits, and by less than a word.
- A recipe that reads a scratch word before setting it is refused, since a value that's carried between steps belongs in the state.
- A shift-and-xor recipe is refused if it has more than 2^56 words, counting scratch words. That's its only limit on size.
