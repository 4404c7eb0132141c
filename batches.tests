import random
import u128 { U128 }
import ./numbers { Convertible, minus, nat, random_below, trillion, two_to_the }
import ./plain_lcg { PlainLcg, TinyLcg, every_tiny_lcg }
import ./plain_plans { origin, plain_streams }
import ./sample_lcgs { doubling, lcg_of, particle_code, pcg, plan_of, randu, small, widest }
import ./u256 { U256 }

fn batches_of(plan: Plan<u64>, worker: Int, size: Int, count: Size) -> List<Stream<u64>> {
  expect plan.batch(nat(worker), nat(size), nat(count)) fails BadBatch.no_such_batch(batches)
    and batches == nat(count)

  List.filled_by(count, number => plan.batch(nat(worker), nat(size), nat(number)))
}

fn stream(start: u64, length: u64) -> Stream<u64> { Stream.new(start, length) }

test "a worker's stream is handed out in batches" {
  plan = plan_of(small(), seed: 0, workers: 2, stride: 8, length: 8)
  expect batches_of(plan, worker: 0, size: 4, count: 2) == [stream(0, 4), stream(12, 4)]
  expect batches_of(plan, worker: 1, size: 4, count: 2) == [stream(8, 4), stream(4, 4)]
  expect batches_of(plan, worker: 1, size: 8, count: 1) == [stream(8, 8)]
  expect batches_of(plan, worker: 1, size: 1, count: 8)[7] == stream(3, 1)
}

test "a stream that starts past the end of the cycle is handed out in batches" {
  plan = plan_of(small(), seed: 0, workers: 8, stride: 6, length: 2)
  expect batches_of(plan, worker: 3, size: 1, count: 2) == [stream(6, 1), stream(15, 1)]
}

test "a batch is refused for its worker first, and then for its size" {
  plan = plan_of(small(), seed: 0, workers: 8, stride: 6, length: each(2, 0))
  number = each(nat(0), nat(2), two_to_the(300))
  expect plan.batch(nat(8), nat(each(0, 1)), number) fails NoSuchWorker { workers }
    and workers == nat(8)
  expect plan.batch(nat(3), nat(0), number) fails BadBatch.zero_size
}

test "a step that can't be inverted has batches too, and an empty stream has none" {
  plan = plan_of(doubling(), seed: 1, workers: 2, stride: 4, length: 4)
  expect batches_of(plan, worker: 1, size: 2, count: 2) == [stream(16, 2), stream(64, 2)]

  empty = plan_of(doubling(), seed: 1, workers: 2, stride: 4, length: 0)
  expect batches_of(empty, worker: 1, size: 2, count: 0).is_empty()
}

test "the start of a particle's batch traces back to it" {
  plan = plan_of(particle_code(), 19073486328125, 1_000_000_000, stride: 152917, length: 1000)
  batch = plan.batch(nat(999_999_999), size: nat(100), number: nat(7))
  expect batch == stream(274018385738529, 100)
  expect plan.trace(batch.start) == origin(999_999_999, 700)
}

test "a trillion states of PCG make a billion batches" {
  plan = plan_of(pcg(), 42, workers: 100_000, stride: trillion, length: trillion)
  expect plan.batch(nat(0), nat(1000), nat(999_999_999)) == stream(14221423350638679266, 1000)
  expect plan.batch(nat(0), nat(1000), nat(1_000_000_000)) fails BadBatch.no_such_batch(batches)
    and batches == nat(1_000_000_000)
}

test "the last batch of the longest cycle ends just before the seed" {
  (zero, half, size) = (U256.from_u64(0), two_to_the(128), two_to_the(64))
  plan = Plan.new(widest(), zero, half, half, half)
  expect plan.batch(minus(half, nat(1)), size, minus(size, nat(1)))
    == Stream { start: widest().jump_far(zero, size.to_integer().neg()), length: size }
}

test "a last batch has only what's left of its stream, on a cycle or on a tail" {
  plan = plan_of(small(), seed: 0, workers: 2, stride: 8, length: 8)
  expect batches_of(plan, 0, size: 3, count: 3) == [stream(0, 3), stream(15, 3), stream(2, 2)]
  expect batches_of(plan, 1, size: 3, count: 3) == [stream(8, 3), stream(7, 3), stream(10, 2)]
  expect plan.batch(nat(1), size: two_to_the(300), number: nat(0)) == stream(8, 8)

  // The stream's length sets where it ends, however long the stride is.
  tail = Plan.new(doubling(), 1, nat(2), stride: two_to_the(1000), length: nat(5))
  expect batches_of(tail, 0, size: 4, count: 2) == [stream(1, 4), stream(16, 1)]
  expect batches_of(tail, 0, size: 9, count: 1) == [stream(1, 5)]
}

test "a last batch ends with its stream, for spaced streams, a last worker and a lone worker" {
  gaps = plan_of(small(), seed: 0, workers: 2, stride: 8, length: 5)
  expect batches_of(gaps, 0, size: 4, count: 2) == [stream(0, 4), stream(12, 1)]

  last = plan_of(small(), seed: 0, workers: 2, stride: 4, length: 4)
  expect batches_of(last, 1, size: 3, count: 2) == [stream(12, 3), stream(11, 1)]

  alone = plan_of(each(small(), doubling()), seed: 1, workers: 1, stride: 4, length: 4)
  expect batches_of(alone, 0, size: 1000, count: 1) == [stream(1, 4)]
}

test "a size beyond the stream's length hands out the whole stream in one batch" {
  plan = plan_of(pcg(), 42, workers: 4, stride: 1000, length: 1000)
  expect batches_of(plan, 3, size: trillion, count: 1) == [stream(11011015376732848130, 1000)]

  gaps = plan_of(pcg(), 42, workers: 4, stride: 1000 * trillion, length: 1000)
  expect batches_of(gaps, 0, size: trillion, count: 1) == [stream(42, 1000)]
  expect batches_of(gaps, 3, size: trillion, count: 1) == [stream(14205251896856117290, 1000)]
}

test "a last batch is separate from a run that starts where the plan ends" {
  plan = plan_of(pcg(), 42, workers: 4, stride: 1000, length: 1000)
  last = plan.batch(nat(3), size: nat(300), number: nat(3))
  expect last == stream(10315143664948951894, 100)

  next_run = stream(10187171922774306634, 1000)
  expect next_run.start == pcg().jump(42, 4000)
  expect pcg().compare_streams(last, next_run) == :separate
}

test "adding a worker doesn't change another's batches" {
  plan = plan_of(pcg(), 42, workers: each(4, 5), stride: 1_000_000, length: 1_000_000)
  batches = batches_of(plan, worker: 3, size: 4096, count: 245)
  expect batches[243] == stream(6816768271487168490, 4096)
  expect batches[244] == stream(8016622297469960170, 576)
}

test "the end of a particle's last batch traces back to it" {
  plan = plan_of(particle_code(), 19073486328125, 1_000_000_000, stride: 152917, length: 1000)
  expect plan.batch(nat(5), size: nat(300), number: nat(3)) == stream(165986928691577, 100)
  expect particle_code().jump(165986928691577, 99) == 219813595306365
  expect plan.trace(219813595306365) == origin(5, 999)
}

test "the batches of a whole cycle draw no state twice" {
  plan = plan_of(small(), seed: 0, workers: 1, stride: 16, length: 16)
  expect batches_of(plan, worker: 0, size: 5, count: 4)
    == [stream(0, 5), stream(13, 5), stream(14, 5), stream(3, 1)]
}

test "the last worker on a tail stops where its stream does" {
  plan = plan_of(doubling(), seed: 1, workers: 2, stride: 4, length: 4)
  expect batches_of(plan, worker: 0, size: 3, count: 2) == [stream(1, 3), stream(8, 1)]
  expect batches_of(plan, worker: 1, size: 3, count: 2) == [stream(16, 3), stream(128, 1)]
}

test "the last batch of the last of 2^127 workers has just the state that's left" {
  (zero, length) = (U256.from_u64(0), two_to_the(128))
  plan = Plan.new(widest(), zero, two_to_the(127), stride: length, length: length)
  number = counts.divide(minus(length, nat(1)), nat(3)).quotient
  start = widest().jump_far(zero, minus(two_to_the(255), nat(1)).to_integer())
  expect plan.batch(minus(two_to_the(127), nat(1)), nat(3), number) == Stream.new(start, 1)
}

test "a stream that's longer than its cycle has batches for its whole length" {
  plan = plan_of(randu(), seed: 1, workers: 1, stride: trillion, length: trillion)
  expect batches_of(plan, worker: 0, size: 600_000_000_000, count: 2)
    == [stream(1, 600_000_000_000), stream(1837023233, 400_000_000_000)]
  expect plan_of(randu(), 1, 2, trillion, trillion) fails :too_many_workers(most) and most == nat(1)
}

fn expect_plain_batches(tiny: TinyLcg, seed: u64, stride: Size, length: Size, sizes: [Size]) {
  generator = lcg_of(tiny)
  streams = plain_streams(tiny, seed, stride, length)
  for workers in [streams.size / 2, streams.size] {
    plan = plan_of(generator, seed, workers, stride, length)
    var drawn_by = Map<u64, Size>()
    for worker in 0..workers {
      for size in sizes {
        expected = streams[worker].chunks(size).map(states => stream(states[0], u64(states.size)))
        batches = batches_of(plan, worker, size, expected.size)
        expect batches == expected

        // Whatever sizes they ask for, workers draw exactly their own states and none of another's.
        drawn = batches.flat_map(batch => tiny.walk(batch.start, counts.to_int(batch.length)))
        expect drawn == streams[worker]
        for state in drawn { expect drawn_by.get_or_insert(state, worker) == worker }
      }
    }
  }
}

test "every batch of every tiny generator is what single steps lay out" {
  for tiny in every_tiny_lcg(3) {
    sizes = List.filled_by((1 << tiny.bits) + 1, at => Size(at + 1))
    for seed in tiny.states() {
      for stride in 0..=(1 << tiny.bits) + 1 {
        for length in sizes { expect_plain_batches(tiny, seed, stride, length, sizes) }
      }
    }
  }
}

test "the batches of 8-bit generators are what single steps lay out" (
  multiplier: u8,
  increment: u8,
  seed: u8,
  stride: u8,
) {
  tiny = TinyLcg { multiplier, increment, bits: 8 }
  for length in [3, 5, 9, 40] { expect_plain_batches(tiny, seed, stride, length, [2, 7, 30]) }
}

// Each of two workers has a stream that's one state short of half the longest cycle.
fn expect_wide_batches<W: Word + Convertible>(edit rng: random.Rng, bits: Size) {
  half = two_to_the(bits - 1)
  multiplier = random_below(edit rng, half.shr(1)).shl(2).add(nat(1))
  increment = random_below(edit rng, half).shl(1).add(nat(1))
  plain = PlainLcg { multiplier, increment, bits }
  generator = Lcg.new(W.low_bits_of(multiplier), W.low_bits_of(increment), bits)
  seed = random_below(edit rng, half)
  plan = Plan.new(generator, W.low_bits_of(seed), nat(2), half, length: minus(half, nat(1)))

  // A size that's a power of two leaves the last batch one state short, unless it's so large that
  // one batch is the whole stream.
  size = two_to_the(rng.between(1, bits - 1))
  last = minus(counts.divide(half, size).quotient, nat(1))
  start = W.low_bits_of(plain.by_formula(seed, half.add(last.mul(size))))
  expect plan.batch(nat(1), size, last) == Stream { start, length: minus(size, nat(1)) }
  expect plan.batch(nat(1), half.shl(1), nat(0)) == plan.stream(nat(1))
}

test "at every width, a last batch has only what's left of its stream" {
  var rng = random.new(1)
  for bits in 3..=256 {
    if bits <= 64 { expect_wide_batches<u64>(edit rng, bits) }
    if bits <= 128 { expect_wide_batches<U128>(edit rng, bits) }
    expect_wide_batches<U256>(edit rng, bits)
  }
}
