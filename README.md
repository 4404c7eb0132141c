# jumpahead

This Stet package moves a simple random generator forward or backward by any number of steps, without taking those steps one at a time. If a simulation goes wrong after a trillion draws, you can skip straight to the draw where it happened.

It works for two kinds of generator: those that multiply and add, such as PCG's, and those that shift and xor, such as xoshiro and the Mersenne Twister. For the first kind, it also measures how far apart two states are, checks that streams don't overlap, and lays out streams for many workers. It works on a generator's states, so scrambling a state into an output is left to you.

Its jumps, distances and checks of streams are proved to give the answers that single steps would give. [What's proved](#whats-proved) and [What's only tested](#whats-only-tested) have the details.

## Your first jump

In your own project, run `stet add PATH me/jumpahead`, where PATH is this package's folder. Then save this program as src/main.stet.

```stet
import me/jumpahead { Lcg }

fn main() {
  pcg = Lcg<u64>.new(multiplier: 6364136223846793005, increment: 1442695040888963407, bits: 64)
  later = pcg.jump(42, 1_000_000_000_000)
  Console.print("A trillion steps after 42: {later}")
  Console.print("A trillion steps back again: {pcg.jump(later, -1_000_000_000_000)}")
}
```

Run it with `stet run src/main.stet`, and it prints this:

```text
A trillion steps after 42: 1621903161643487274
A trillion steps back again: 42
```

The other examples on this page are tests. To run one, save it in a file such as src/example.stet, and run `stet test src/example.stet`. There's also a longer program in this package's folder, which `stet run demo/main.stet` runs.

## Multiply-and-add generators

An `Lcg` is a linear congruential generator. Its step is `state * multiplier + increment`, modulo 2^bits, for 1 to 256 bits. Keep the state in a `u64`, a `u128.U128` or this package's `U256`. The smallest that fits is the fastest.

Besides jumping, an Lcg can find the distance between two states, and compare two streams. A *stream* is its start and the states after it, `length` in all. Both streams have to come from the same recipe.

```stet
import big { Nat }
import me/jumpahead { Lcg, Stream }

test "a trillion draws of PCG" {
  pcg = Lcg<u64>.new(multiplier: 6364136223846793005, increment: 1442695040888963407, bits: 64)
  later = pcg.jump(42, 1_000_000_000_000)
  expect later == 1621903161643487274
  expect pcg.jump(later, -1_000_000_000_000) == 42
  expect pcg.distance(42, later) == Nat.from_u64(1_000_000_000_000)

  first = Stream<u64>.new(start: 42, length: 1_000_000_000_000)
  expect pcg.compare_streams(first, Stream.new(later, 500)) == :separate
  expect pcg.compare_streams(first, Stream.new(pcg.jump(later, -1), 500)) is :overlapping(_)
}
```

A length counts states, and not steps. If your generator steps before it draws and its multiplier is even, give the state after the seed as the start of a stream or the seed of a plan. Otherwise two separate streams could still draw the same number.

## Shift-and-xor generators

An `Xorshift`'s state is any number of words, of 1 to 64 bits each. The step is a list of operations, each of which sets a word or xors into it. The value is a word as it is (`:word`), shifted (`:left`, `:right`) or rotated (`:rotated_left`). The demo has xoshiro256, with four words and a temporary.

```stet
import me/jumpahead { Xorshift }

test "xorshift32 comes full circle" {
  // x ^= x << 13; x ^= x >> 17; x ^= x << 5
  xorshift = Xorshift.new(
    word_bits: 32,
    words: 1,
    operations: [:xor(0, :left(0, 13)), :xor(0, :right(0, 17)), :xor(0, :left(0, 5))],
  )

  expect xorshift.jump([2463534242], 1) == [723471715]
  expect xorshift.jump([723471715], -1) == [2463534242]
  expect xorshift.jump([2463534242], 4_294_967_295) == [2463534242]
}
```

## Before you rely on it

**Not every generator can jump backward.** A step that drops some bits of its state can't be inverted, even if the generator never uses those bits, so a backward jump is refused as `:not_invertible`. That covers well-known generators: both Mersenne Twisters, WELL19937a, WELL44497a, taus88, LFSR113 and LFSR258. It also covers an Lcg with an even multiplier. `is_invertible()` says whether yours can go back.

If it can't, reach an earlier state by jumping forward from the seed by fewer steps. The state 1,000 steps before a crash at step n is `generator.jump(seed, n - 1000)`, so keep the seed, and count the steps.

**A worker can repeat its own states.** A plan is refused only if two workers would share a state, so it may still give one worker a stream that goes round and round. [Check for repeats](#check-for-repeats) before you draw.

**A large shift-and-xor recipe is slow to make, and slow to jump.** Making one can take minutes, and a very long jump can take hours. [Speed](#speed) says how the times grow.

**A recipe that's too large for memory isn't refused.** An Xorshift with n bits of state needs about n²/4 bytes, and if the machine doesn't have them, the program runs out of memory.

## Many workers

When many workers draw from one multiply-and-add generator, no two of them should draw the same state. You can check streams that you already have, or let a plan lay them out. Streams, workers and positions are numbered from 0, and a stream that only repeats its own states overlaps nothing.

### Check a list

`check_streams` says that each stream is `:separate` from all the others, or gives it an `Overlap`. That has the earliest position in the stream whose state is in another, the lowest-numbered other stream that holds that state, and the state's earliest position there.

```stet
import big { Nat }
import me/jumpahead { Lcg, Overlap, Stream }

test "the last stream wraps round into the first" {
  // From 0, this runs 0, 1, 6, 15, 12, 13, 2, 11, 8, 9, 14, 7, 4, 5, 10, 3, and then 0 again.
  small = Lcg<u64>.new(multiplier: 5, increment: 1, bits: 4)
  streams = [Stream<u64>.new(0, 4), Stream<u64>.new(12, 4), Stream<u64>.new(8, 9)]
  expect small.check_streams(streams) == [
    :overlapping(Overlap { position: Nat.zero(), other: 2, other_position: Nat.from_u64(8) }),
    :separate,
    :overlapping(Overlap { position: Nat.from_u64(8), other: 0, other_position: Nat.zero() }),
  ]
}
```

### Make a plan

A `Plan` spaces its workers' streams evenly, so that worker k's starts k strides after the seed. A plan is refused if two workers would share a state, and the refusal gives the most that would fit. Streams may run past the end of the cycle, if they fall in the gaps between earlier ones.

```stet
import big { Nat }
import me/jumpahead { Lcg, Plan }

test "a stream for each of a billion particles" {
  generator = Lcg<u64>.new(multiplier: 19073486328125, increment: 0, bits: 48)
  seed: u64 = 19073486328125
  (workers, stride) = (Nat.from_u64(1_000_000_000), Nat.from_u64(152917))

  plan = Plan.new(generator, seed, workers, stride, length: Nat.from_u64(1000))
  expect plan.stream(Nat.from_u64(999_999_999)).start == 130197113016177

  expect Plan.new(generator, seed, workers, stride, length: stride) fails :too_many_workers(most)
    and most == Nat.from_u64(460176070)
}
```

### Trace a state

A plan says which worker's stream holds a state, and its earliest position there.

```stet
import big { Nat }
import me/jumpahead { Lcg, Origin, Plan }

test "a state from a crash log leads to its worker" {
  pcg = Lcg<u64>.new(multiplier: 6364136223846793005, increment: 1442695040888963407, bits: 64)
  trillion = Nat.from_u64(1_000_000_000_000)
  plan = Plan.new(pcg, seed: 42, workers: Nat.from_u64(100_000), stride: trillion, length: trillion)

  expect plan.trace(14221423350638679266)
    == Origin { worker: Nat.zero(), position: Nat.from_u64(999_999_999_000) }
  expect plan.trace(16073327331219484714)
    == Origin { worker: Nat.from_u64(99_999), position: Nat.zero() }
  expect plan.trace(7) is none
}
```

### Hand out batches

A *batch* is a piece of a worker's stream that can be run alone. A worker's batch b starts b times the size steps after the worker does, and its length is the size, or what's left of the stream if that's less. So draw as many states as the batch's `length` says. Batches are numbered from 0, and a worker has as many as it takes to cover its stream.

```stet
import big { Nat }
import me/jumpahead { BadBatch, Lcg, Plan, Stream }

test "one bad batch is run again alone" {
  pcg = Lcg<u64>.new(multiplier: 6364136223846793005, increment: 1442695040888963407, bits: 64)
  trillion = Nat.from_u64(1_000_000_000_000)
  plan = Plan.new(pcg, seed: 42, workers: Nat.from_u64(100_000), stride: trillion, length: trillion)
  (worker, size) = (Nat.zero(), Nat.from_u64(1000))

  expect plan.batch(worker, size, number: Nat.from_u64(999_999_999))
    == Stream<u64>.new(start: 14221423350638679266, length: 1000)
  expect plan.batch(worker, size, number: trillion) fails BadBatch.no_such_batch(batches)
    and batches == Nat.from_u64(1_000_000_000)

  // Only one state of the stream is left for this last batch.
  expect plan.batch(worker, size: Nat.from_u64(3), number: Nat.from_u64(333_333_333_333)).length
    == Nat.from_u64(1)
}
```

### Check for repeats

Only sharing between workers is refused, so a plan that's accepted may still have a worker that repeats its own states. Check for that before you draw:

- **With an odd multiplier,** a worker repeats exactly when the length is more than `generator.period(seed)`. Its stream then holds the whole cycle, so the plan has room for only one worker.
- **With an even multiplier,** the generator comes within `bits` steps to a state that steps to itself, and stays there. `period` is always 1, so it can't tell you when. Find that state by `generator.jump(seed, generator.bits)`, and give it to the plan's `trace`. A worker repeats exactly when it holds that state at a position below length - 1. Only the last worker can.

```stet
import big { Nat }
import me/jumpahead { Lcg, Origin, Plan }

test "RANDU's one worker goes round over 1,800 times" {
  randu = Lcg<u64>.new(multiplier: 65539, increment: 0, bits: 31)
  trillion = Nat.from_u64(1_000_000_000_000)
  plan = Plan.new(randu, seed: 1, workers: Nat.from_u64(1), stride: trillion, length: trillion)
  expect plan.length.compare(randu.period(plan.seed)) > 0  // The period is 2^29.
}

test "the last worker draws 32, 64, 128, 0 and 0" {
  doubling = Lcg<u64>.new(multiplier: 2, increment: 0, bits: 8)
  five = Nat.from_u64(5)
  plan = Plan.new(doubling, seed: 1, workers: Nat.from_u64(2), stride: five, length: five)

  // Worker 1 gets there at position 3, and its stream goes on to position 4.
  end = doubling.jump(plan.seed, doubling.bits)
  expect plan.trace(end) == Origin { worker: Nat.from_u64(1), position: Nat.from_u64(3) }
}
```

## Calls

| Call | Kind | What it returns |
|-|-|-|
| `step(state)` | Both | The next state. |
| `jump(state, steps)` | Both | The state that many steps later, or earlier if `steps` is negative. |
| `jump_far(state, steps)` | Both | The same, for a `big.Integer` of any size. |
| `is_invertible()` | Both | Whether it can jump backward. |
| `distance(start, end)` | Lcg | The fewest steps forward from one to the other, or none if it never gets there. |
| `period(state)` | Lcg | The length of the cycle that the state is on, or ends up on. If the step can be inverted, a longer stream repeats itself. If it can't, the period is 1, but up to `bits` other states come first. |
| `compare_streams(first, second)` | Lcg | `:separate`, or `:overlapping` with the position in each stream of the first one's earliest shared state. |
| `check_streams(streams)` | Lcg | A `Finding` for each stream, in order: `:separate`, or `:overlapping` with an `Overlap`. |
| `Plan.new(generator, seed, workers, stride, length)` | Plan | A plan whose workers share no state. The three counts are `Nat`s, of any size. |
| `stream(worker)` | Plan | That worker's stream. |
| `batch(worker, size, number)` | Plan | That batch of the worker's stream, as a stream. All three are `Nat`s, of any size. |
| `trace(state)` | Plan | The state's `Origin`, or none if it's in no worker's stream. |

## Failures

A call that can't give a right answer fails, and nothing is ever cut down to fit. Each failure prints as a message that says what's wrong. If several things are wrong, the call names just one.

| Call | Fails with | When |
|-|-|-|
| `Lcg.new` or `Xorshift.new` | `BadRecipe` | The recipe breaks one of the limits under [What's proved](#whats-proved). |
| `step`, `jump`, `jump_far`, `distance`, `period`, `compare_streams` or `trace` | `Refusal.state_too_wide` | A state has more bits than the generator. |
| An Xorshift's `step`, `jump` or `jump_far` | `Refusal.wrong_word_count` | The state has too many words, or too few. The failure says how many it should have. |
| `jump` or `jump_far` | `Refusal.not_invertible` | The state fits, but the jump is backward and the step can't be inverted. |
| `check_streams` | `BadStream` | A stream's start doesn't fit. The failure has the number of the first such stream. |
| `Plan.new` | `BadPlan.seed_too_wide` | The seed doesn't fit, whatever the counts are. |
| `Plan.new` | `BadPlan.too_many_workers` | Two workers would share a state. The failure has the most that would fit. |
| `stream` or `batch` | `NoSuchWorker` | The plan doesn't have that worker. The failure says how many it does have. |
| `batch` | `BadBatch.zero_size` | The plan has the worker, but the size is 0. |
| `batch` | `BadBatch.no_such_batch` | The worker and the size are good, but the batch would start at or past the stream's end. The failure says how many batches the worker has. |

## Speed

These times are from bench/main.stet, on one core of a recent Xeon, and they vary from run to run. Make a generator once, and keep it.

| Generator | `new` | A trillion steps | A count as wide as the state | `distance` |
|-|-|-|-|-|
| 64-bit Lcg | 0.2 µs | 25 ns | 41 ns | 0.16 µs |
| 128-bit Lcg | 0.9 µs | 38 ns | 0.12 µs | 0.55 µs |
| 256-bit Lcg | 5 µs | 0.13 µs | 0.8 µs | 1.5 µs |
| 64-bit Xorshift | 13 µs | 1.7 µs | 1.8 µs | |
| 256-bit Xorshift | 0.14 ms | 6 µs | 12 µs | |
| 1,024-bit Xorshift | 3.5 ms | 51 µs | 0.36 ms | |
| 4,096-bit Xorshift | 84 ms | 1.6 ms | 58 ms | |

| Generator | `Plan.new` | `trace` | `check_streams`, of 100,000 |
|-|-|-|-|
| 64-bit Lcg | 5 µs | 2.5 µs | 0.2 s |
| 128-bit Lcg | 13 µs | 3 µs | 0.2 s |
| 256-bit Lcg | 30 µs | 5 µs | 0.35 s |

Checking n streams takes time that grows as n log n, and memory that grows as n, however they overlap. An even multiplier is slower: up to 0.3 s for 100,000 streams at 64 bits, and 2.3 s at 256. A plan keeps only its generator and the numbers that it was made from. Its calls take under a millisecond with 2^256 workers, and about 10 ms if the counts have a million bits. A batch takes 0.1 to 0.9 s if the plan's length has 20 million bits, and 0.5 to 5 s at 100 million, depending on its size.

Making an Xorshift with n bits of state needs about n²/4 bytes, whatever the width of its words, and time that can grow as n³. The time depends on the recipe too: the Mersenne Twister takes 0.2 s, and WELL19937a, which is the same size, takes over half a minute. WELL44497a has taken 6 minutes.

**A large Xorshift is slow to jump, too.** A jump does one squaring for each bit of its count, and a squaring's time grows as n². So twice the bits in the count take twice as long, and twice the bits of state take four times as long, or more once the generator outgrows the processor's cache. For a count as wide as the state, the time grows as n³. Each jump also takes up to n single steps.

| Generator | Bits of state | A trillion steps | 2^128 - 1 steps | A count as wide as the state |
|-|-|-|-|-|
| Mersenne Twister | 19,968 | 0.1 s | 0.3 s | 15 to 37 s |
| `x[i] = x[i - 4423] ^ x[i - 2098]`, in 32-bit words | 141,536 | 6 to 7 s | 19 s | Over 5 hours, by an estimate of 0.14 s a bit |

## What's proved

A *claim* is a rule that's written beside the code, and that `stet prove` proves for every input. The claims compare the package with two plain descriptions that take one step at a time: recurrence.stet for an Lcg, and shift_recipe.stet for an Xorshift. spacing.stet says what a plan lays out, in terms of the first. The claims hold for every recipe, state, count and list, and for each of an Lcg's three sizes of word. The calls in proofs/word_sizes.stet make the prover cover all three. The reasoning is in proofs/, and it relies on the claims of Stet's `big` and standard library.

The rules are about states, and not the numbers that are drawn from them. A stream's first state is its start.

**Both kinds**

- A jump forward lands on exactly the state that single steps reach. A jump backward lands on a state from which that many single steps return to where it began.
- `is_invertible` is true exactly when no two states step to the same one.
- A state *fits* if it's below 2^bits, or for an Xorshift, if it has the right number of words and each is below 2^word_bits. `step`, `distance`, `period` and `compare_streams` refuse exactly the states that don't fit.
- A jump refuses those states too. From a state that fits, it's refused exactly when it's backward and the step can't be inverted, and the refusal is `:not_invertible`.
- `new` makes a generator with the recipe that it was given, and refuses exactly the recipes that break one of these limits:
  - An Lcg has from 1 bit to as many as its word holds, and its multiplier and increment are below 2^bits.
  - An Xorshift's words have 1 to 64 bits. It has at least one word of state, and at most 2^56 words with its temporaries. Each operation names words that exist, shifts by at least 0 bits and less than a word, and reads no temporary before it's set.

**Multiply-and-add generators**

- A distance leads from the start to the end, and no fewer steps do. It's none only if no number of steps gets there.
- A period is the exact length of the cycle that the state is on after `bits` steps.
- Two streams are called separate exactly when they share no state, whatever the multiplier, and whether or not they're on the same cycle. Otherwise the answer names the first stream's earliest state that's in the second, and its earliest position there.
- A U256 keeps its value when it's converted to or from a `Nat`, and `from_nat` returns none only for a number that's too large.

**Lists, plans and batches**

- A stream in a list is called separate exactly when it shares no state with any other. Otherwise its overlap is real, and has the earliest position, the lowest-numbered other stream and the earliest position there.
- A list is refused exactly when a start doesn't fit, and the refusal names the first such stream.
- No two workers of a plan share a state. A plan is refused as `:seed_too_wide` if its seed doesn't fit, and otherwise only if two workers would share a state. That refusal gives exactly the most workers that wouldn't.
- Worker k's stream starts k strides after the seed, and has the plan's length. Asking for it is refused exactly when the plan has no such worker.
- Tracing a state of a worker's stream names that worker and the state's earliest position there, and tracing any other state names none. It's refused exactly when the state doesn't fit.
- Batch b starts on exactly the state that its worker reaches in b times the size single steps. Its length is the size, or what's left of the stream if that's less.
- A worker's batches, taken in order, are exactly its stream: nothing is skipped, and nothing is added.
- Every state of a batch traces to that batch's worker.
- A worker's batches are the same in plans that differ only in their number of workers.
- No batch of one worker shares a state with another worker's stream or batches, even if they ask for different sizes.
- A batch is refused exactly when the plan has no such worker, the size is 0, or it would start at or past the stream's length. The refusal is the first of those that applies, and the number of batches that it gives is the fewest that cover the stream.

**No hangs or panics**

Making a generator or a plan always ends, and never panics. The same goes for `step`, the jumps, `distance`, `period`, `compare_streams`, `check_streams`, `stream`, `batch` and `trace`. That leaves out:

- running out of memory,
- one check in `Xorshift.new`, which only a state too large for any machine's memory could fail,
- a plan's calls running out of stack in `big`, which multiplies and divides very large numbers by recursion.

## What's only tested

`stet test --scripts` tries these on some inputs, and they aren't proved.

- **A failure's details are right.** That covers which failure names a bad recipe or a state that doesn't fit, what count a `NoSuchWorker` has, and what each message says.
- **The two plain descriptions match real generators.** The tests compare the package with separate plain versions, and with known outputs of Java's generator, RANDU, Marsaglia's xorshifts, xoroshiro128, xoshiro256, taus88 and the Mersenne Twister.
- **The two checks find a worker that repeats its own states.** The calls that they make are proved, and the checks themselves are compared with single steps on generators of up to 8 bits.
- **An Xorshift's memory goes by its bits of state.** The tests hold it under n²/2 bytes, at every width of word for 2,048 bits of state, and in one-bit words for 9,689.
- **Lists, plans and batches are quick.** test/scale.stet allows 5 s for each of nine hard lists of 100,000 64-bit streams, half a second to make, ask and trace each of three huge 256-bit plans, and half a second for each of four last batches, two in plans of 2^200 workers and two with a size of 100,000 bits.

No other time is proved or tested. The figures above were measured by hand.
