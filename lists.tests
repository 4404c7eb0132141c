import random
import u128 { U128 }
import ./numbers { Convertible, minus, nat, random_bits, trillion, two_to_the }
import ./plain_lcg { TinyLcg, every_tiny_lcg }
import ./plain_lists { overlap, plain_findings }
import ./sample_lcgs { lcg_of, pcg, plan_of, small }
import ./u256 { U256 }

// Each pair is a start and a length.
fn findings_of(generator: Lcg<u64>, pairs: [(u64, Int)]) -> List<Finding> {
  generator.check_streams(pairs.map(((start, length)) => Stream.new(start, u64(length))))
}

fn expect_plain_findings(tiny: TinyLcg, pairs: [(u64, Int)]) {
  walks = pairs.map(((start, length)) => tiny.walk(start, length))
  expect findings_of(lcg_of(tiny), pairs) == plain_findings(walks)
}

test "streams that share out a cycle are separate, until the last wraps round" {
  expect findings_of(small(), [(0, 4), (12, 4), (8, 8)]) == [:separate, :separate, :separate]
  expect findings_of(small(), [(0, 4), (12, 4), (8, 9)])
    == [overlap(0, 2, 8), :separate, overlap(8, 0, 0)]
}

test "an overlap names the lowest-numbered stream that holds the earliest shared state" {
  expect findings_of(small(), [(15, 2), (0, 6), (1, 5), (6, 0)])
    == [overlap(0, 1, 3), overlap(1, 2, 0), overlap(0, 1, 1), :separate]
}

test "a stream that only repeats its own cycle is separate" {
  generator = Lcg<u64>.new(5, 0, bits: 4)
  expect findings_of(generator, [(1, 100), (3, 100), (2, 100), (10, 1)])
    == [:separate, :separate, overlap(1, 3, 0), overlap(0, 2, 1)]
}

test "tails overlap where they merge" {
  generator = Lcg<u64>.new(2, 0, bits: 4)
  expect findings_of(generator, [(1, 3), (3, 3), (5, 3)])
    == [overlap(2, 2, 2), :separate, overlap(2, 0, 2)]
}

test "equal streams overlap unless they're empty, and an empty list has an empty answer" {
  generator = Lcg<u64>.new(each(4, 5), 1, bits: 4)
  expect findings_of(generator, [(7, 1), (7, 1), (7, 0), (7, 0)])
    == [overlap(0, 1, 0), overlap(0, 0, 0), :separate, :separate]
  expect findings_of(generator, []).is_empty()
}

test "a refusal names the first stream whose start doesn't fit, even if it's empty" {
  generator = Lcg<u64>.new(each(4, 5), 1, bits: 4)
  expect findings_of(generator, [(0, 4), (16, 0), (17, 1)]) fails BadStream { number: 1 }
}

test "lists of every tiny generator are judged as their states say" {
  var rng = random.new(1)
  for tiny in every_tiny_lcg(5) {
    for count in 1..=12 {
      longest = 1 + rng.below((1 << tiny.bits) + 2)
      pairs = List.filled_by(count, _ => (u64(rng.below(1 << tiny.bits)), rng.below(longest + 1)))
      expect_plain_findings(tiny, pairs)
    }
  }
}

test "lists of 8-bit generators are judged as their states say" (
  multiplier: u8,
  increment: u8,
  pairs: List<(u8, u8)>,
) {
  tiny = TinyLcg { multiplier, increment, bits: 8 }
  for limit in [4, 20, 256] {
    expect_plain_findings(tiny, pairs.map(((start, length)) => (u64(start), Int(length) % limit)))
  }
}

fn Lcg.finding_by_pairs(self, streams: [Stream<W>], number: Int) -> Finding {
  var best = Finding.separate
  for other, stream in streams {
    if other != number and @compare_streams(streams[number], stream) is :overlapping(meeting) {
      if best is :overlapping(found) and found.position.compare(meeting.first) <= 0 { continue }
      best =
        :overlapping(Overlap { position: meeting.first, other, other_position: meeting.second })
    }
  }

  best
}

// The starts are on a few cycles or tails, and the gaps and lengths are of every size.
fn expect_same_as_pairs<W: Word + Convertible>(edit rng: random.Rng, bits: Size) {
  near_one = random_bits(edit rng, bits).shl(rng.below(4)).add(nat(1)).low_bits(bits)
  multiplier = if rng.below(2) == 0 { near_one } else { minus(two_to_the(bits), near_one) }
  increment = random_bits(edit rng, bits).shl(rng.below(4))
  generator =
    Lcg.new(W.low_bits_of(multiplier.low_bits(bits)), W.low_bits_of(increment.low_bits(bits)), bits)

  (base, scale) =
    (random_bits(edit rng, bits), some_scale(edit rng, bits, generator.is_invertible()))
  streams = List.filled_by(6, _ => {
    seed = base.add(two_to_the(if rng.below(2) == 0 { rng.below(3) } else { bits - 1 }))
    steps = random_bits(edit rng, scale).to_integer()
    start = generator.jump_far(W.low_bits_of(seed.low_bits(bits)), steps)
    Stream { start, length: random_bits(edit rng, scale).shl(rng.below(3)).shr(2) }
  })

  expect generator.check_streams(streams)
    == List.filled_by(streams.size, number => generator.finding_by_pairs(streams, number))
}

fn some_scale(edit rng: random.Rng, bits: Size, is_invertible: Bool) -> Size {
  if not is_invertible { return 1 + rng.below(9) }
  if rng.below(2) == 0 { bits } else { 1 + rng.below(bits) }
}

test "at every width, a list is judged as its pairs are" {
  var rng = random.new(1)
  for bits in 1..=256 {
    if bits <= 64 { expect_same_as_pairs<u64>(edit rng, bits) }
    if bits <= 128 { expect_same_as_pairs<U128>(edit rng, bits) }
    expect_same_as_pairs<U256>(edit rng, bits)
  }
}

test "a stream may be far longer than the longest cycle or tail" {
  (zero, one) = (U256.from_u64(0), U256.from_u64(1))
  streams = [Stream { start: one, length: two_to_the(1000) }, Stream.new(zero, 1)]
  last = minus(two_to_the(256), nat(1))
  expect Lcg.new(one, one, bits: 256).check_streams(streams) == [
    :overlapping(Overlap { position: last, other: 1, other_position: nat(0) }),
    :overlapping(Overlap { position: nat(0), other: 0, other_position: last }),
  ]

  expect Lcg.new(U256.from_u64(2), zero, bits: 256).check_streams(streams)
    == [overlap(256, 1, 0), overlap(0, 0, 256)]
}

test "a plan's 100,000 streams are separate, until each grows by a state" {
  set_time_limit(120s)
  workers = 100_000
  plan = plan_of(pcg(), 42, workers, stride: trillion, length: trillion)
  streams = List.filled_by(workers, worker => plan.stream(nat(worker)))
  expect pcg().check_streams(streams) == List.filled(workers, Finding.separate)

  findings = pcg().check_streams(streams.map(stream => Stream.new(stream.start, u64(trillion + 1))))
  expect findings.size == workers and findings[0] == overlap(trillion, 1, 0)
  for number in 1..workers { expect findings[number] == overlap(0, number - 1, trillion) }
}
