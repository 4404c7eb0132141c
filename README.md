# jumpahead

A Stet package that moves simple random generators forward or backward by any number of steps, and measures how far apart two congruential states are. Use it to skip to the draw where a bug appeared, or to check that two workers' streams don't overlap.

Add it with `stet add PATH me/jumpahead`. demo/main.stet is a whole program that uses it, which `stet run demo/main.stet` runs.

## Multiply-and-add generators

The step is `state * multiplier + increment`, modulo 2^bits, for 1 to 256 bits. Keep the state in a `u64`, a `u128.U128` or this package's `U256`. The smallest that fits is the fastest.

```stet
import big { Nat }
import me/jumpahead { Lcg, Stream }

test "a trillion draws of PCG" {
  pcg = Lcg<u64>.new(multiplier: 6364136223846793005, increment: 1442695040888963407, bits: 64)
  later = pcg.jump(42, 1_000_000_000_000)
  expect later == 1621903161643487274
  expect pcg.jump(later, -1_000_000_000_000) == 42
  expect pcg.distance(42, later) == Nat.from_u64(1_000_000_000_000)

  first = Stream<u64>.new(start: 42, length: 1_000_000_000_000)
  expect pcg.compare_streams(first, Stream.new(later, 500)) == :separate
  expect pcg.compare_streams(first, Stream.new(pcg.jump(later, -1), 500)) is :overlapping(_)
}
```

A stream is its start and the states after it, `length` in all. Both streams have to come from the same recipe.

## Shift-and-xor generators

The state is any number of words, of 1 to 64 bits each. The step is a list of operations, each of which sets a word or xors into it. The value is a word as it is (`:word`), shifted (`:left`, `:right`) or rotated (`:rotated_left`). The demo has xoshiro256, with four words and a temporary.

```stet
import me/jumpahead { Xorshift }

test "xorshift32 comes full circle" {
  // x ^= x << 13; x ^= x >> 17; x ^= x << 5
  xorshift = Xorshift.new(
    word_bits: 32,
    words: 1,
    operations: [:xor(0, :left(0, 13)), :xor(0, :right(0, 17)), :xor(0, :left(0, 5))],
  )

  expect xorshift.jump([2463534242], 1) == [723471715]
  expect xorshift.jump([723471715], -1) == [2463534242]
  expect xorshift.jump([2463534242], 4_294_967_295) == [2463534242]
}
```

## Calls

| Call | Kind | What it returns |
|-|-|-|
| `step(state)` | Both | The next state. |
| `jump(state, steps)` | Both | The state that many steps later, or earlier if `steps` is negative. |
| `jump_far(state, steps)` | Both | The same, for a `big.Integer` of any size. |
| `is_invertible()` | Both | Whether it can jump backward. |
| `distance(start, end)` | Lcg | The fewest steps forward from one to the other, or none if it never gets there. |
| `period(state)` | Lcg | The length of the cycle that the state is on, or ends up on. A longer stream repeats itself. |
| `compare_streams(first, second)` | Lcg | `:separate`, or `:overlapping` with the position in each stream of the first one's earliest shared state. |

`new` fails with a `BadRecipe`. The other calls fail with a `Refusal` if a state doesn't fit the generator, or if a jump is backward and the step can't be inverted. The package works on states, so scrambling a state into an output is left to you.

## Speed

These times are from bench/main.stet, on one core of a recent Xeon. Make a generator once, and keep it.

| Generator | `new` | A trillion steps | A count as wide as the state | `distance` |
|-|-|-|-|-|
| 64-bit Lcg | 0.2 µs | 25 ns | 41 ns | 0.16 µs |
| 128-bit Lcg | 0.9 µs | 38 ns | 0.12 µs | 0.55 µs |
| 256-bit Lcg | 5 µs | 0.13 µs | 0.8 µs | 1.5 µs |
| 64-bit Xorshift | 13 µs | 1.7 µs | 1.8 µs | |
| 256-bit Xorshift | 0.14 ms | 6 µs | 12 µs | |
| 1,024-bit Xorshift | 3.5 ms | 51 µs | 0.36 ms | |
| 4,096-bit Xorshift | 84 ms | 1.6 ms | 58 ms | |

Making an Xorshift with n bits of state needs about n²/2 bytes, and time that can grow as n³.

## What's proved

These hold for every call that returns.

- A multiply-and-add on a 64-, 128- or 256-bit word gives exactly the low bits of the true answer.
- A congruential jump is refused exactly when the state doesn't fit, or the jump is backward and the multiplier is even. `distance` and `compare_streams` refuse only a state that doesn't fit. Telling which states fit is only tested.
- A shift-and-xor jump is refused exactly when the state has the wrong number of words or too wide a word, or the jump is backward and `is_invertible` is false. That `is_invertible` is right is only tested.
- Given the period of a cycle and the gap between two starts on it, streams are called separate only if they share no state, and a reported overlap is real and lies within both. Finding the period and the gap is only tested.

## What's only tested

- **Where a jump lands.** Congruential jumps are compared with single steps for every recipe and state of up to 4 bits, and with the closed formula at every width up to 256. Shift-and-xor jumps are compared with single steps and with matrix squaring on random recipes, and with xoshiro256's published jump polynomials.
- **Distances and periods,** against a walk for every recipe and pair of states of up to 5 bits, and against the closed formula at every width.
- **The rest of a verdict on streams,** including streams on different cycles and those with an even multiplier. Verdicts are compared with lists of the streams' states, for every recipe of up to 3 bits and for random 8-bit ones.
- **Which recipes are refused.**

Indexes into the tables are checked at run time, and three loops aren't proved to end.
