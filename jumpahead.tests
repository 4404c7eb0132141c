// Worked examples that use only the names that the package gives its callers.

import big { Nat }
import u128 { U128 }
import ./numbers { Convertible, nat, two_to_the }
import ./plain_lists { overlap }
import ./sample_lcgs { pcg }

fn decimal<W: Convertible + Owned>(digits: Str) -> W {
  W.low_bits_of(Nat.parse_decimal(digits) else panic("it isn't a number"))
}

fn expect_pcg64_jumps<W: Word + Convertible>() {
  generator = Lcg<W>.new(
    multiplier: decimal<W>("47026247687942121848144207491837523525"),
    increment: decimal<W>("117397592171526113268558934119004209487"),
    bits: 128,
  )

  (start, end) = (decimal<W>("42"), decimal<W>("301824223931262678664113539926768746538"))
  steps = nat(10).pow(30)
  expect generator.jump_far(start, steps.to_integer()) == end
  expect generator.distance(start, end) == steps
  expect generator.jump_far(end, steps.to_integer().neg()) == start
}

test "a 128-bit generator gives the same answers in either word that holds it" {
  expect_pcg64_jumps<U128>()
  expect_pcg64_jumps<U256>()
}

test "xoroshiro128 jumps to where its authors' jump function does, and back" {
  operations: List<Operation> = [
    :xor(1, :word(0)),
    :set(0, :rotated_left(0, 24)),
    :xor(0, :word(1)),
    :xor(0, :left(1, 16)),
    :set(1, :rotated_left(1, 37)),
  ]
  xoroshiro = Xorshift.new(word_bits: 64, words: 2, operations)
  steps = two_to_the(64).to_integer()
  later = xoroshiro.jump_far([1, 2], steps)
  expect later == [7420758724034209717, 9442990532527272306]
  expect xoroshiro.jump_far(later, steps.neg()) == [1, 2]
}

test "a plan's last worker is the first to reach the end of the tail" {
  generator = Lcg<u64>.new(6, 1, bits: 32)
  end: u64 = 858993459
  expect generator.step(end) == end
  expect generator.distance(7, end) == nat(30)

  expect Plan.new(generator, 7, nat(5), nat(10), nat(10)) fails :too_many_workers(most)
    and most == nat(4)
  expect Plan.new(generator, 7, nat(4), nat(10), nat(10)).trace(end)
    == Origin { worker: nat(3), position: nat(0) }
}

test "two tails merge at the same place, as a pair and as a list" {
  generator = Lcg<u64>.new(6, 1, bits: 32)
  (short, long, other) = (Stream<u64>.new(7, 27), Stream<u64>.new(7, 28), Stream<u64>.new(8, 33))
  expect generator.compare_streams(short, other) == :separate
  expect generator.check_streams([short, other]) == [:separate, :separate]

  expect generator.compare_streams(long, other)
    == :overlapping(Meeting { first: nat(27), second: nat(29) })
  expect generator.check_streams([long, other]) == [overlap(27, 1, 29), overlap(29, 0, 27)]
}

test "the longest tail is shared out among workers and batches" {
  generator = Lcg.new(U256.from_u64(2), U256.from_u64(0), bits: 256)
  (zero, seed) = (U256.from_u64(0), U256.from_u64(1))
  expect Plan.new(generator, seed, nat(4), nat(100), nat(100)) fails :too_many_workers(most)
    and most == nat(3)

  plan = Plan.new(generator, seed, nat(3), nat(100), nat(100))
  expect plan.trace(zero) == Origin { worker: nat(2), position: nat(56) }

  (worker, size) = (nat(2), nat(40))
  expect plan.batch(worker, size, nat(0)) == Stream.new(U256.low_bits_of(two_to_the(200)), 40)
  expect plan.batch(worker, size, nat(1)) == Stream.new(U256.low_bits_of(two_to_the(240)), 40)
  expect plan.batch(worker, size, nat(2)) == Stream.new(zero, 20)
  expect plan.batch(worker, size, nat(3)) fails BadBatch.no_such_batch(batches)
    and batches == nat(3)
}

test "batches of different sizes overlap only if they're the same worker's" {
  plan = Plan.new(pcg(), 42, workers: nat(2), stride: nat(1000), length: nat(1000))
  batches = [
    plan.batch(worker: nat(0), size: nat(300), number: nat(3)),
    plan.batch(worker: nat(0), size: nat(400), number: nat(2)),
    plan.batch(worker: nat(1), size: nat(300), number: nat(0)),
  ]
  expect batches == [
    Stream<u64>.new(1958070276543225342, 100),
    Stream<u64>.new(14617092336439925962, 200),
    Stream<u64>.new(3780446852550674546, 300),
  ]
  expect pcg().check_streams(batches) == [overlap(0, 1, 100), overlap(100, 0, 0), :separate]
}

test "a recipe with two faults is refused for just one" {
  expect Lcg<u64>.new(256, 256, bits: 8) fails :multiplier_too_wide
  expect Xorshift.new(word_bits: 0, words: 0, operations: []) fails :bad_width(64)
  expect Xorshift.new(8, 2, [:xor(5, :left(0, 9))]) fails :no_such_word(0)
}

test "a call with two faults is refused for just one" {
  expect Xorshift.new(8, 2, []).step([256]) fails :wrong_word_count(2)
  expect Xorshift.new(8, 1, [:set(0, :left(0, 1))]).jump([256], -1) fails :state_too_wide
}
