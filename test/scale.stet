// Holds lists, plans and batches to the times that they promise. The lists and plans are the
// hardest that are known, and the batches have very many workers or very large counts.

import big { Nat }
import jumpahead { Finding, Lcg, Plan, Stream, U256 }
import random

const count = 100_000
const longest = u64.max_value()

type Failed { reason: Text }

Failed is Shown {
  fn text(self) -> Text { @reason }
}

fn expect_quick(name: Str, limit: Duration, is_right: fn() -> Bool) {
  began = Clock.monotonic()
  if not is_right() { fail Failed { reason: "{name}: the answer is wrong" } }
  taken = Clock.monotonic() - began
  Console.print("{name}: {taken.ms()} ms")
  if taken > limit { fail Failed { reason: "{name}: took over {limit}" } }
}

fn time_list(name: Str, generator: Lcg<u64>, streams: [Stream<u64>], separate: Int) {
  expect_quick(name, 5s, () => {
    findings = generator.check_streams(streams) catch _ { return false }
    findings.count(finding => finding == Finding.separate) == separate
  })
}

fn streams_by(stream: fn(u64) -> Stream<u64>) -> List<Stream<u64>> {
  List.filled_by(count, number => stream(u64(number)))
}

fn time_lists() {
  var rng = random.new(1)
  short = streams_by(_ => Stream.new(rng.next(), 10))
  endless = streams_by(_ => Stream.new(rng.next(), longest))
  equal = streams_by(_ => Stream<u64>.new(7, longest))

  pcg = Lcg<u64>.new(6364136223846793005, 1442695040888963407, bits: 64)
  time_list("short streams", pcg, short, separate: count)
  time_list("streams that all hold each other", pcg, endless, separate: 0)
  time_list("equal streams", pcg, equal, separate: 0)

  counter = Lcg<u64>.new(1, 1, bits: 64)
  time_list("outermost first", counter, streams_by(k => Stream.new(k, 2 * (count - k))), 0)
  time_list("innermost first", counter, streams_by(k => Stream.new(count - k, 2 * k + 1)), 0)
  time_list("a cycle for each", Lcg<u64>.new(1, 1 << 60, bits: 64), endless, separate: count)
  time_list("cycles of two", Lcg<u64>.new(longest, 1, bits: 64), endless, separate: count)

  // Doubling has the longest tails, and leaves states that differ only in their top bits.
  doubling = Lcg<u64>.new(2, 0, bits: 64)
  time_list("whole tails", doubling, endless, separate: 0)
  time_list("equal tails", doubling, equal, separate: 0)
}

fn time_plan(name: Str, workers: Nat, stride: Nat, length: Nat) {
  generator = Lcg.new(U256.from_u64(5), U256.from_u64(1), bits: 256)
  last = workers.checked_sub(Nat.from_u64(1)) else panic("there are workers")
  expect_quick(name, 500ms, () => {
    {
      plan = Plan.new(generator, U256.from_u64(0), workers, stride, length)
      plan.trace(plan.stream(last).start)?.worker == last
    } catch _ {
      false
    }
  })
}

// The golden ratio's share of the cycle takes the most rounds to search.
fn golden_stride() -> Nat {
  half = Nat.from_u64(1).shl(255)
  Nat.from_u64(5).shl(510).sqrt().checked_sub(half) else panic("it's over half")
}

fn time_plans() {
  one = Nat.from_u64(1)
  time_plan("a worker for every state", one.shl(256), stride: one, length: one)
  time_plan(
    "a stride of 100,000 bits",
    one.shl(256),
    stride: Nat.from_u64(3).pow(63_093),
    length: one,
  )

  time_plan("a golden stride", one.shl(200), stride: golden_stride(), length: one.shl(32))
}

// Worker 0's last batch has just one state of the stream left, however large the size is.
fn time_last_batch(name: Str, multiplier: u64, workers: Nat, stride: Nat, size: Nat) {
  generator = Lcg.new(U256.from_u64(multiplier), U256.from_u64(1), bits: 256)
  length = size.mul(size).add(Nat.from_u64(1))
  plan = Plan.new(generator, U256.from_u64(0), workers, stride, length)
  expect_quick(name, 500ms, () => {
    batch = plan.batch(Nat.zero(), size, number: size) catch _ { return false }
    batch.length == Nat.from_u64(1)
  })
}

fn time_batches() {
  one = Nat.from_u64(1)
  (short, huge) = (one.shl(16), Nat.from_u64(3).pow(63_093))

  // A batch's time doesn't depend on how many other workers there are, or on where they are.
  many = one.shl(200)
  time_last_batch("a batch among 2^200 scattered streams", 5, many, golden_stride(), short)
  time_last_batch("a batch among 2^200 adjacent streams", 5, many, one.shl(32).add(one), short)

  time_last_batch("a batch size of 100,000 bits, on a cycle", 5, one, huge, huge)
  time_last_batch("a batch size of 100,000 bits, on a tail", 2, one, huge, huge)
}

fn main() {
  time_lists()
  time_plans()
  time_batches()
}
