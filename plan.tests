import u128 { U128 }
import ./numbers { minus, nat, two_to_the }
import ./plain_lcg { TinyLcg, every_tiny_lcg }
import ./u256 { U256 }

const trillion = 1_000_000_000_000

fn plan_of(generator: Lcg<u64>, seed: u64, workers: Int, stride: Int, length: Int) -> Plan<u64> {
  Plan.new(generator, seed, nat(workers), nat(stride), nat(length))
}

fn expect_most<W: Word>(generator: Lcg<W>, seed: W, stride: Nat, length: Nat, most: Nat) {
  expect Plan.new(generator, seed, most, stride, length) succeeds
  for workers in [most.add(nat(1)), most.add(two_to_the(300))] {
    expect Plan.new(generator, seed, workers, stride, length) fails :too_many_workers(limit)
      and limit == most
  }
}

fn small() -> Lcg<u64> { Lcg<u64>.new(5, 1, bits: 4) }

fn doubling() -> Lcg<u64> { Lcg<u64>.new(2, 0, bits: 8) }

fn particle_code() -> Lcg<u64> { Lcg<u64>.new(19073486328125, 0, bits: 48) }

fn widest() -> Lcg<U256> { Lcg.new(U256.from_u64(5), U256.from_u64(1), bits: 256) }

// Adds workers until one would share a state, and returns the states of those before it.
fn plain_streams(tiny: TinyLcg, seed: u64, stride: Size, length: Size) -> List<List<u64>> {
  var streams = List<List<u64>>(), used = Set<u64>(), start = seed
  loop {
    states = tiny.walk(start, length)
    if states.any(state => used.has(state)) { return streams }
    used.extend(states)
    streams.push(states)
    start = tiny.walk(start, stride + 1)[stride]
  }
}

fn expect_plain_plan(tiny: TinyLcg, seed: u64, stride: Size, length: Size) {
  generator = Lcg.new(tiny.multiplier, tiny.increment, tiny.bits)
  streams = plain_streams(tiny, seed, stride, length)
  expect_most(generator, seed, nat(stride), nat(length), nat(streams.size))

  plan = plan_of(generator, seed, streams.size, stride, length)
  for worker, states in streams {
    expect plan.stream(nat(worker)) == Stream.new(states[0], u64(length))
  }
}

test "every plan of every tiny generator is what single steps lay out" {
  for tiny in every_tiny_lcg(3) {
    for seed in tiny.states() {
      for stride in 0..=(1 << tiny.bits) + 1 {
        for length in 1..=(1 << tiny.bits) + 1 { expect_plain_plan(tiny, seed, stride, length) }
      }
    }
  }
}

test "so are the plans of 8-bit generators" (multiplier: u8, increment: u8, seed: u8, stride: u8) {
  tiny = TinyLcg { multiplier, increment, bits: 8 }
  for length in [1, 2, 3, 5, 9, 40, 300] { expect_plain_plan(tiny, seed, stride, length) }
}

test "later streams may go round the cycle, into the gaps between earlier ones" {
  plan = plan_of(small(), seed: 0, workers: 8, stride: 6, length: 2)
  for worker in 0..8 {
    expect plan.stream(nat(worker)) == Stream.new(u64(2 * worker), 2)
  }

  expect plan.stream(nat(8)) fails NoSuchWorker { workers } and workers == nat(8)

  expect_most(small(), 0, stride: nat(6), length: nat(2), most: nat(8))
  expect plan_of(small(), 0, workers: 8, stride: 6, length: 3) fails :too_many_workers(most)
    and most == nat(3)
}

test "only one worker may reach the end of a tail" {
  expect_most(doubling(), 1, stride: nat(3), length: nat(3), most: nat(3))
  expect_most(doubling(), 1, stride: nat(0), length: nat(1), most: nat(1))
  expect_most(doubling(), 1, stride: two_to_the(1000), length: nat(8), most: nat(2))
  expect_most(doubling(), 1, stride: two_to_the(1000), length: two_to_the(999), most: nat(1))
}

test "any number of workers can have empty streams" {
  workers = nat(10).pow(30)
  plan = Plan.new(each(doubling(), small()), 1, workers, stride: nat(0), length: nat(0))
  expect plan.stream(minus(workers, nat(1))) == Stream<u64>.new(1, 0)
}

test "a plan may have no workers" {
  plan = plan_of(each(doubling(), small()), 1, workers: 0, stride: each(0, 1), length: 5)
  expect plan.stream(nat(0)) fails NoSuchWorker { .. }
}

test "a seed that doesn't fit is refused, whatever the counts are" {
  generator = each(doubling(), small())
  expect plan_of(
    generator,
    256,
    workers: each(0, 1000),
    stride: each(0, 1),
    length: each(0, 1),
  ) fails :seed_too_wide
}

test "a billion particles fit if their streams are short enough" {
  (seed, stride) = (u64(19073486328125), 152917)
  expect plan_of(
    particle_code(),
    seed,
    1_000_000_000,
    stride,
    length: stride,
  ) fails :too_many_workers(most) and most == nat(460176070)
  expect plan_of(particle_code(), seed, trillion, stride, length: 1000) fails :too_many_workers(
    limit
  ) and limit == nat(56141480605)

  plan = plan_of(particle_code(), seed, 1_000_000_000, stride, length: 1000)
  expect plan.stream(nat(999_999_999)).start == 130197113016177
}

test "PCG has room for 100,000 streams of a trillion states" {
  pcg = Lcg<u64>.new(6364136223846793005, 1442695040888963407, bits: 64)
  plan = plan_of(pcg, 42, workers: 100_000, stride: trillion, length: trillion)
  expect plan.stream(nat(99_999)).start == 16073327331219484714
}

test "workers can share out the longest cycles exactly" {
  half = two_to_the(128)
  expect_most(widest(), U256.from_u64(0), stride: half, length: half, most: half)
  expect_most(widest(), U256.from_u64(0), stride: nat(1), length: nat(1), most: two_to_the(256))

  wide = Lcg.new(U128 { low: 5 }, U128 { low: 1 }, bits: 128)
  expect_most(wide, U128 {}, stride: two_to_the(500).add(nat(4)), length: nat(4), most: half.shr(2))
}
