import random
import u128 { U128 }
import ./numbers { Convertible, minus, nat, random_below, trillion, two_to_the }
import ./plain_lcg { TinyLcg, every_tiny_lcg }
import ./plain_plans { origin, plain_origin, plain_streams }
import ./sample_lcgs { doubling, lcg_of, particle_code, pcg, plan_of, small, widest }
import ./u256 { U256 }

fn expect_most<W: Word>(generator: Lcg<W>, seed: W, stride: Nat, length: Nat, most: Nat) {
  expect Plan.new(generator, seed, most, stride, length) succeeds
  for workers in [most.add(nat(1)), most.add(two_to_the(300))] {
    expect Plan.new(generator, seed, workers, stride, length) fails :too_many_workers(limit)
      and limit == most
  }
}

// Whether this worker repeats its own states, by the checks that README.md gives.
fn is_said_to_repeat(plan: Plan<u64>, worker: Size) -> Bool {
  generator = plan.generator
  if generator.is_invertible() { return is_less(generator.period(plan.seed), plan.length) }

  end = generator.jump(plan.seed, generator.bits)
  plan.trace(end) is some(holder)
    and holder.worker == nat(worker)
    and is_less(holder.position, minus(plan.length, nat(1)))
}

fn expect_plain_plan(tiny: TinyLcg, seed: u64, stride: Size, length: Size) {
  generator = lcg_of(tiny)
  streams = plain_streams(tiny, seed, stride, length)
  expect_most(generator, seed, nat(stride), nat(length), nat(streams.size))

  plan = plan_of(generator, seed, streams.size, stride, length)
  for worker, states in streams {
    expect plan.stream(nat(worker)) == Stream.new(states[0], u64(length))

    repeats = Set.of(states).size < length
    expect is_said_to_repeat(plan, worker) == repeats
    if repeats { expect worker == streams.size - 1 }
  }

  for workers in [streams.size / 2, streams.size] {
    traced = plan_of(generator, seed, workers, stride, length)
    for state in tiny.states() {
      expect traced.trace(state) == plain_origin(streams[..workers], state)
    }
  }
}

test "every plan of every tiny generator is what single steps lay out" {
  for tiny in every_tiny_lcg(3) {
    for seed in tiny.states() {
      for stride in 0..=(1 << tiny.bits) + 1 {
        for length in 1..=(1 << tiny.bits) + 1 { expect_plain_plan(tiny, seed, stride, length) }
      }
    }
  }
}

test "the plans of 8-bit generators are what single steps lay out" (
  multiplier: u8,
  increment: u8,
  seed: u8,
  stride: u8,
) {
  tiny = TinyLcg { multiplier, increment, bits: 8 }
  for length in [1, 2, 3, 5, 9, 40, 300] { expect_plain_plan(tiny, seed, stride, length) }
}

test "later streams may go round the cycle, into the gaps between earlier ones" {
  plan = plan_of(small(), seed: 0, workers: 8, stride: 6, length: 2)
  for worker in 0..8 {
    expect plan.stream(nat(worker)) == Stream.new(u64(2 * worker), 2)
  }

  expect plan.stream(nat(8)) fails NoSuchWorker { workers } and workers == nat(8)

  expect_most(small(), 0, stride: nat(6), length: nat(2), most: nat(8))
  expect plan_of(small(), 0, workers: 8, stride: 6, length: 3) fails :too_many_workers(most)
    and most == nat(3)
}

test "only one worker may reach the end of a tail" {
  expect_most(doubling(), 1, stride: nat(3), length: nat(3), most: nat(3))
  expect_most(doubling(), 1, stride: nat(0), length: nat(1), most: nat(1))
  expect_most(doubling(), 1, stride: two_to_the(1000), length: nat(8), most: nat(2))
  expect_most(doubling(), 1, stride: two_to_the(1000), length: two_to_the(999), most: nat(1))
}

test "any number of workers can have empty streams" {
  workers = nat(10).pow(30)
  plan = Plan.new(each(doubling(), small()), 1, workers, stride: nat(0), length: nat(0))
  expect plan.stream(minus(workers, nat(1))) == Stream<u64>.new(1, 0)
  expect plan.trace(1) is none
}

test "a plan may have no workers" {
  plan = plan_of(each(doubling(), small()), 1, workers: 0, stride: each(0, 1), length: 5)
  expect plan.stream(nat(0)) fails NoSuchWorker { .. }
  expect plan.trace(1) is none
}

test "a seed that doesn't fit is refused, whatever the counts are" {
  generator = each(doubling(), small())
  expect plan_of(
    generator,
    256,
    workers: each(0, 1000),
    stride: each(0, 1),
    length: each(0, 1),
  ) fails :seed_too_wide
}

test "a billion particles fit if their streams are short enough" {
  (seed, stride) = (u64(19073486328125), 152917)
  expect plan_of(
    particle_code(),
    seed,
    1_000_000_000,
    stride,
    length: stride,
  ) fails :too_many_workers(most) and most == nat(460176070)
  expect plan_of(particle_code(), seed, trillion, stride, length: 1000) fails :too_many_workers(
    limit
  ) and limit == nat(56141480605)

  plan = plan_of(particle_code(), seed, 1_000_000_000, stride, length: 1000)
  expect plan.stream(nat(999_999_999)).start == 130197113016177
  expect plan.trace(187438447885837) == origin(999_999_999, 777)
}

test "PCG has room for 100,000 streams of a trillion states" {
  plan = plan_of(pcg(), 42, workers: 100_000, stride: trillion, length: trillion)
  expect plan.stream(nat(99_999)).start == 16073327331219484714
}

test "workers can share out the longest cycles exactly" {
  half = two_to_the(128)
  expect_most(widest(), U256.from_u64(0), stride: half, length: half, most: half)
  expect_most(widest(), U256.from_u64(0), stride: nat(1), length: nat(1), most: two_to_the(256))

  wide = Lcg.new(U128 { low: 5 }, U128 { low: 1 }, bits: 128)
  expect_most(wide, U128 {}, stride: two_to_the(500).add(nat(4)), length: nat(4), most: half.shr(2))
}

test "a state is traced to its worker, if the plan has that worker" {
  expect plan_of(small(), 0, workers: 8, stride: 6, length: 2).trace(15) == origin(3, 1)
  expect plan_of(small(), 0, workers: 3, stride: 6, length: 2).trace(15) is none
}

test "the end of a tail is traced to the worker that reaches it, even from beyond it" {
  plan = plan_of(doubling(), 1, workers: 3, stride: 3, length: 3)
  expect plan.trace(0) == origin(2, 2)
  expect plan.trace(3) is none
  expect Plan.new(doubling(), 1, nat(2), two_to_the(1000), nat(8)).trace(0) == origin(1, 0)
}

test "a state that doesn't fit can't be traced, even in an empty plan" {
  expect plan_of(small(), 0, workers: 8, stride: 6, length: 2).trace(16) fails :state_too_wide
  expect plan_of(each(doubling(), small()), 0, 0, 0, 0).trace(256) fails :state_too_wide
}

test "the last state of the longest cycle is the last worker's last" {
  (zero, half) = (U256.from_u64(0), two_to_the(128))
  last = minus(half, nat(1))
  expect Plan.new(widest(), zero, half, half, half).trace(widest().jump(zero, -1))
    == Origin { worker: last, position: last }
}

// The stride is as wide as the state, so the streams go round the cycle a great many times.
fn expect_full_plan<W: Word + Convertible>(edit rng: random.Rng, bits: Size) {
  size = two_to_the(bits)
  multiplier = random_below(edit rng, size.shr(1)).shl(1).add(nat(1))
  increment = random_below(edit rng, size)
  generator = Lcg.new(W.low_bits_of(multiplier), W.low_bits_of(increment), bits)
  seed = W.low_bits_of(random_below(edit rng, size))
  stride = random_below(edit rng, size)
  length = random_below(edit rng, two_to_the(rng.below(bits))).add(nat(1))

  var most = nat(0)
  _ = Plan.new(generator, seed, size.add(nat(1)), stride, length) catch refusal {
    if refusal is :too_many_workers(limit) { most = limit }
  }

  plan = Plan.new(generator, seed, most, stride, length)
  next = Stream { start: generator.jump_far(seed, most.mul(stride).to_integer()), length }
  expect generator.compare_streams(plan.stream(nat(0)), next) is :overlapping(_)

  for worker in [minus(most, nat(1)), random_below(edit rng, most)] {
    stream = plan.stream(worker)
    expect worker.is_zero() or generator.compare_streams(plan.stream(nat(0)), stream) == :separate

    steps = random_below(edit rng, length)
    position = counts.divide(steps, generator.period(seed)).remainder
    expect plan.trace(generator.jump_far(stream.start, steps.to_integer()))
      == Origin { worker, position }
  }
}

test "at every width, the fullest plan leaves no room, and its states trace back" {
  var rng = random.new(1)
  for bits in 1..=256 {
    if bits <= 64 { expect_full_plan<u64>(edit rng, bits) }
    if bits <= 128 { expect_full_plan<U128>(edit rng, bits) }
    expect_full_plan<U256>(edit rng, bits)
  }
}
