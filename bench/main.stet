// Times the package's calls, on small generators and on the largest in common use.

import big { Nat }
import jumpahead { Lcg, Operation, Plan, Stream, U256, Word, Xorshift }
import random
import u128 { U128 }
import extra/timing

// Counts of about a trillion. There are many, so that the processor can't learn their bits.
fn trillions() -> List<Int> {
  var rng = random.new(1)
  List.filled_by(256, _ => rng.between(1_000_000_000_000, 2_000_000_000_000))
}

fn long_counts(bits: Size) -> List<big.Integer> {
  var rng = random.new(2)
  List.filled_by(256, _ => Nat.from_bytes(rng.bytes(bits / 8)).to_integer())
}

fn time_lcg<W: Word>(edit bench: timing.Bench, multiplier: W, start: W) {
  name = "lcg{W.width}"
  generator = Lcg.new(multiplier, start, W.width)
  counts = long_counts(W.width)
  ends = counts.map(count => generator.jump_far(start, count))
  first = Stream.new(start, 1_000_000_000_000)

  bench.time("{name} new", timing.inputs(ends), end => Lcg.new(multiplier, end, W.width).step(end))
  bench.time("{name} trillion", timing.inputs(trillions()), steps => generator.jump(start, steps))
  bench.time("{name} longest", timing.inputs(counts), steps => generator.jump_far(start, steps))
  bench.time("{name} distance", timing.inputs(ends), end => generator.distance(start, end))
  bench.time("{name} streams", timing.inputs(ends), end => {
    generator.compare_streams(first, Stream.new(end, 1_000_000_000_000))
  })
}

fn time_workers<W: Word>(edit bench: timing.Bench, multiplier: W, seed: W) {
  name = "lcg{W.width}"
  generator = Lcg.new(multiplier, seed, W.width)
  (workers, length) = (Nat.from_u64(100_000), Nat.from_u64(1_000_000))
  strides = long_counts(W.width).map(count => count.magnitude)
  plan = Plan.new(generator, seed, workers, strides[0], length)
  streams = List.filled_by(100_000, worker => plan.stream(Nat.from_u64(u64(worker))))

  bench.time("{name} plan", timing.inputs(strides), stride => {
    Plan.new(generator, seed, workers, stride, length).workers
  })

  bench.time("{name} trace", timing.inputs(streams), stream => plan.trace(stream.start))
  bench.time("{name} list", timing.inputs([streams]), list => generator.check_streams(list))
}

// Marsaglia's xorshift for 64-bit words, which moves each word down and makes a new last one.
fn xorshift(words: Size, a: Int, b: Int, c: Int) -> Xorshift {
  (last, scratch) = (words - 1, words)
  var operations: List<Operation> = [:set(scratch, :word(0)), :xor(scratch, :left(scratch, a))]
  for word in 0..last { operations.push(:set(word, :word(word + 1))) }
  operations += [
    :xor(last, :right(last, c)),
    :xor(last, :word(scratch)),
    :xor(last, :right(scratch, b)),
  ]
  Xorshift.new(64, words, operations, scratch_words: 1)
}

fn time_xorshift(edit bench: timing.Bench, words: Size, a: Int, b: Int, c: Int) {
  name = "xorshift{64 * words}"
  generator = xorshift(words, a, b, c)
  start = List.filled(words, u64(42))
  counts = long_counts(64 * words)

  bench.time("{name} new", timing.inputs([words]), size => xorshift(size, a, b, c).step(start))
  bench.time("{name} trillion", timing.inputs(trillions()), steps => generator.jump(start, steps))
  bench.time(
    "{name} longest",
    timing.inputs(counts[..4]),
    steps => generator.jump_far(start, steps),
  )
}

fn main() {
  report = timing.run(timing.Options { time_per_case: 200ms, rounds: 10 }, (edit bench) => {
    limb: u64 = 6364136223846793005
    time_lcg(edit bench, limb, u64(1))
    time_lcg(edit bench, U128 { high: limb, low: limb }, U128 { low: 1 })
    time_lcg(edit bench, U256 { limbs: [limb; 4] }, U256.from_u64(1))

    time_workers(edit bench, limb, u64(1))
    time_workers(edit bench, U128 { high: limb, low: limb }, U128 { low: 1 })
    time_workers(edit bench, U256 { limbs: [limb; 4] }, U256.from_u64(1))

    time_xorshift(edit bench, 1, 13, 7, 17)
    time_xorshift(edit bench, 4, 23, 17, 26)
    time_xorshift(edit bench, 16, 31, 11, 30)
    time_xorshift(edit bench, 64, 25, 3, 49)
  })

  Console.print(report.text())
}
