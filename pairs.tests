import ./numbers { minus, nat, trillion, two_to_the }
import ./plain_lcg { TinyLcg, every_tiny_lcg }
import ./sample_lcgs { lcg_of, pcg, widest }
import ./u256 { U256 }

fn meeting_at(first: Nat, second: Nat) -> Verdict { :overlapping(Meeting { first, second }) }

fn plain_verdict(first: [u64], second: [u64]) -> Verdict {
  for at, state in first {
    if second.find(state) is some(found) { return meeting_at(nat(at), nat(found)) }
  }

  :separate
}

// From empty to longer than any cycle or tail.
fn every_stream(tiny: TinyLcg) -> List<(Stream<u64>, List<u64>)> {
  var all = List<(Stream<u64>, List<u64>)>()
  for start in tiny.states() {
    for length in 0..=(1 << tiny.bits) + 1 {
      all.push((Stream.new(start, u64(length)), tiny.walk(start, length)))
    }
  }

  all
}

test "every pair of streams of every tiny generator is judged as its states say" {
  for tiny in every_tiny_lcg(3) {
    generator = lcg_of(tiny)
    streams = every_stream(tiny)
    for (first, first_states) in streams {
      for (second, second_states) in streams {
        expect generator.compare_streams(first, second)
          == plain_verdict(first_states, second_states)
      }
    }
  }
}

test "streams of 8-bit generators are judged as their states say" (
  multiplier: u8,
  increment: u8,
  starts: [u8; 2],
  lengths: [u8; 2],
) {
  tiny = TinyLcg { multiplier, increment, bits: 8 }
  verdict = lcg_of(tiny)
    .compare_streams(Stream<u64>.new(starts[0], lengths[0]), Stream<u64>.new(starts[1], lengths[1]))
  expect verdict
    == plain_verdict(tiny.walk(starts[0], lengths[0]), tiny.walk(starts[1], lengths[1]))
}

test "streams that are back to back are separate, until one grows by a state" {
  next = Stream.new(pcg().jump(42, trillion), 5)
  exact = Stream<u64>.new(42, u64(trillion))
  longer = Stream<u64>.new(42, u64(trillion + 1))

  expect pcg().compare_streams(exact, next) == :separate
  expect pcg().compare_streams(next, exact) == :separate
  expect pcg().compare_streams(longer, next) == meeting_at(nat(trillion), nat(0))
  expect pcg().compare_streams(next, longer) == meeting_at(nat(0), nat(trillion))
}

test "two streams can share out the longest period exactly, but can't wrap round it" {
  generator = widest()
  first = Stream.new(U256.from_u64(9), 10)
  start = generator.jump(first.start, 10)
  rest = minus(two_to_the(256), nat(10))

  expect generator.compare_streams(first, Stream { start, length: rest }) == :separate
  too_long = each(rest.add(nat(1)), two_to_the(256), two_to_the(1000))
  expect generator.compare_streams(first, Stream { start, length: too_long })
    == meeting_at(nat(0), rest)
}

test "tails that merge overlap, though neither reaches the other's start" {
  generator = Lcg<u64>.new(2, 0, bits: 64)
  (low, high) = (Stream<u64>.new(1, 2), Stream<u64>.new(0x8000_0000_0000_0001, 2))
  expect generator.distance(low.start, high.start) is none
  expect generator.distance(high.start, low.start) is none
  expect generator.compare_streams(low, high) == meeting_at(nat(1), nat(1))
}

test "a stream whose start doesn't fit is refused, even if it's empty" {
  generator = Lcg<u64>.new(each(4, 5), 1, bits: 8)
  (good, bad) = (Stream<u64>.new(0, 1), Stream<u64>.new(256, 0))
  expect generator.compare_streams(good, bad) fails :state_too_wide
  expect generator.compare_streams(bad, good) fails :state_too_wide
}
