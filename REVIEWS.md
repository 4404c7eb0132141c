# Reviews

## 2027-01-07, at 60d4472

**No bug was found.**

### What was tried
All of it ran through a separate program that imports the package.

- About 245,000 calls were compared with models in Python, and all agreed. They covered jumps, distances and periods at 1 to 256 bits in all three words, with multipliers near 0, 1 and -1. Pairs, lists, plans, traces and batches were checked by single steps on short cycles and tails. 600 full plans of up to 256 bits were checked by another algorithm, and 3,000 random shift recipes by single steps and their rank.
- Lists of 100,000 streams that were random, sorted, on many tiny cycles or on merging tails took at most 0.3 s at 64 bits, and 2.3 s at 256. A million took 2 to 3.2 s at 64 bits. Plans and batches with counts of a million bits took at most 30 ms.
- Shift registers of up to 81,856 bits took about the memory that README.md gives. The slowest, with 44,497 one-bit words, took 12 s to make and 6 s to jump.
- The extremes of Int as counts, shifts and word numbers were answered or refused. Recipes of 2^50 words or more ran out of memory, as NOTES.md accepts.
- The README's examples and the demo run as shown. A caller can't forge a plan, or change its number of workers.
- In a scratch copy, a wrong conversion of a U128 and an endless loop in a U256's arithmetic each made `stet prove` fail. The loop was caught only through the calls in bench/main.stet and test/scale.stet, so "always end" relies on those files.

### Known gaps, for the owner to decide
Each is deliberate, but could hurt a user. "The small generator" has 4 bits, multiplier 5 and increment 1, and its plans here have seed 0.

1. **A last batch can draw states that aren't in its worker's stream** (the open question in NOTES.md). Always stopping at the end of the stream would end all three of these.
   - *They may trace to nobody.* Take 48 bits, multiplier 19073486328125 and increment 0, and a plan with that number as its seed, 10^9 workers, stride 152917 and length 1000. With size 300, worker 0's batch 3 is (157707636778829, 300). Its position 100 is 78021279959517, for which `trace` gives none. So a state from a crash log can lead to no worker.
   - *They may be repeats.* On the small generator, with 1 worker and a stride and length of 16, batch 5 of size 3 is (3, 3). It draws 3, 0, 1, and batch 0 has drawn 0 and 1 already.
   - *Adding a worker can change another's batch.* On the small generator, with a stride and length of 8, worker 0's batch 2 of size 3 is (2, 3) if there's one worker, and (2, 2) if there are two. The ticket asks for a length of 3 in both, which would share a state with worker 1.
2. **With an even multiplier, separate streams can still draw the same number, if the generator steps before it draws.** With 8 bits, multiplier 2 and increment 0, the streams (1, 1) and (129, 1) are `:separate`, and both step to 2. NOTES.md says to give the state after the seed as the start. README.md didn't, and now does.
3. **A plan accepts a stream that's longer than its cycle.** RANDU (31 bits, multiplier 65539) has a period of 2^29 from seed 1. A plan with 1 worker and a length of 10^12 is accepted, and that worker goes round over 1,800 times with no warning.

## 2027-01-07, second review, at fd4140c

**No bug was found.**

### What was tried
This looked where the first review didn't, through a program that took the package by `stet add`.

- **Other builds.** 41,717 calls agreed with a model in Python in each of seven builds: plain, development, release, `--min`, `--no-avx512`, JavaScript and Wasm. They included what's only tested: which failure names a bad recipe or state, the count in a `NoSuchWorker`, and the messages. `stet prove deps` passes in the caller.
- **Published generators.** Jumps agreed with single steps for taus88, LFSR113, LFSR258, TT800, R250, R521, R1279, WELL1024a, WELL19937a, WELL44497a and both Mersenne Twisters. Eight were also jumped by their whole period, and came back to the start. The large ones took up to 15% more memory than README.md's n²/4.
- **Callers.** 200 tasks shared one plan, with generators made at build time as constants, and each got the states that single steps give. A caller can't add its own `Word`, edit a generator, or copy a plan with a new length.
- **Speed.** 72 lists of 100,000 streams with even multipliers, and starts patterned to collide in a hash table, took at most 2.4 s. On a length of 20 million bits, a batch took at most 0.5 s, with sizes of 64 to 10 million bits.

### Known gaps, for the owner to decide
The first review's three still stand. These add to them.

1. **A last batch can run much further past its stream than the first review showed** (the open question in NOTES.md). Take the README's PCG, and a plan with seed 42, 4 workers, and a stride and length of 1000. Always stopping at the end of the stream would end both of these.
   - *A large size, meant as "all in one batch", can multiply the work.* With size 10^12, batch 0 has length 1000 for workers 0 to 2, and 10^12 for worker 3. With a stride of 10^15, it's 10^12 for all four.
   - *A later run can repeat its draws.* With size 300, worker 3's batch 3 is (10315143664948951894, 300). A second plan that carries on where the first one's streams end has the seed 10187171922774306634, and its first 200 states are in that batch.
2. **Several well-known generators can't jump backward at all.** `jump(state, -1)` is refused for both Mersenne Twisters, WELL19937a, WELL44497a, taus88, LFSR113 and LFSR258, since their steps drop a few unused bits. SPEC.md asks for that refusal, but README.md names two of them with no warning. Going forward round the period gets there, and a jump that long takes 15 s for the Twister.
3. **A large shift recipe is slow to jump, and README.md only warns that it's slow to make.** With 32-bit words and the step x[n] = x[n - 4423] ^ x[n - 2098], going back one step took 1.4 s, and a trillion forward took 6 s. A jump of 2^4423 - 1 was stopped after about 7 minutes. Making WELL44497a took 6 minutes, which the owner has accepted.
