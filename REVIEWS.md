# Reviews

## 2027-01-07, at 60d4472

**No bug was found.**

### What was tried
All of it ran through a separate program that imports the package.

- About 245,000 calls were compared with models in Python, and all agreed. They covered jumps, distances and periods at 1 to 256 bits in all three words, with multipliers near 0, 1 and -1. Pairs, lists, plans, traces and batches were checked by single steps on short cycles and tails. 600 full plans of up to 256 bits were checked by another algorithm, and 3,000 random shift recipes by single steps and their rank.
- Lists of 100,000 streams that were random, sorted, on many tiny cycles or on merging tails took at most 0.3 s at 64 bits, and 2.3 s at 256. A million took 2 to 3.2 s at 64 bits. Plans and batches with counts of a million bits took at most 30 ms.
- Shift registers of up to 81,856 bits took about the memory that README.md gives. The slowest, with 44,497 one-bit words, took 12 s to make and 6 s to jump.
- The extremes of Int as counts, shifts and word numbers were answered or refused. Recipes of 2^50 words or more ran out of memory, as NOTES.md accepts.
- The README's examples and the demo run as shown. A caller can't forge a plan, or change its number of workers.
- In a scratch copy, a wrong conversion of a U128 and an endless loop in a U256's arithmetic each made `stet prove` fail. The loop was caught only through the calls in bench/main.stet and test/scale.stet, so "always end" relies on those files.

### Known gaps, for the owner to decide
Each is deliberate, but could hurt a user. "The small generator" has 4 bits, multiplier 5 and increment 1, and its plans here have seed 0.

1. **A last batch can draw states that aren't in its worker's stream** (the open question in NOTES.md). Always stopping at the end of the stream would end all three of these.
   - *They may trace to nobody.* Take 48 bits, multiplier 19073486328125 and increment 0, and a plan with that number as its seed, 10^9 workers, stride 152917 and length 1000. With size 300, worker 0's batch 3 is (157707636778829, 300). Its position 100 is 78021279959517, for which `trace` gives none. So a state from a crash log can lead to no worker.
   - *They may be repeats.* On the small generator, with 1 worker and a stride and length of 16, batch 5 of size 3 is (3, 3). It draws 3, 0, 1, and batch 0 has drawn 0 and 1 already.
   - *Adding a worker can change another's batch.* On the small generator, with a stride and length of 8, worker 0's batch 2 of size 3 is (2, 3) if there's one worker, and (2, 2) if there are two. The ticket asks for a length of 3 in both, which would share a state with worker 1.
2. **With an even multiplier, separate streams can still draw the same number, if the generator steps before it draws.** With 8 bits, multiplier 2 and increment 0, the streams (1, 1) and (129, 1) are `:separate`, and both step to 2. NOTES.md says to give the state after the seed as the start. README.md didn't, and now does.
3. **A plan accepts a stream that's longer than its cycle.** RANDU (31 bits, multiplier 65539) has a period of 2^29 from seed 1. A plan with 1 worker and a length of 10^12 is accepted, and that worker goes round over 1,800 times with no warning.
