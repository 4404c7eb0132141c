// Evenly spaced streams for any number of workers, of which no two share a state.
//
// A plan keeps only the numbers that it was made from, and works out each stream when it's asked.

import big { Nat }
import ./counts { difference, is_less, one, steps_to_get_below }
import ./lcg { Lcg }
import ./problems { BadPlan, NoSuchWorker, Refusal }
import ./streams { Stream }
import ./strides { first_holder }
import ./word { Word }

pub type Plan<W: Word> {
  pub readonly generator: Lcg<W>,
  pub readonly seed: W,
  pub readonly workers: Nat,
  pub readonly stride: Nat,
  pub readonly length: Nat,
}

// The worker whose stream holds a state, and the state's earliest position there.
pub data Origin { worker: Nat, position: Nat }

// Gives worker k the `length` states that start k * stride steps after the seed.
pub fn Plan.new(
  take generator: Lcg<W>,
  seed: W,
  take workers: Nat,
  take stride: Nat,
  take length: Nat,
) -> Plan<W> fails BadPlan {
  limit = most_workers(generator, seed, stride, length) catch _ { fail :seed_too_wide }
  if limit is some(most) and is_less(most, workers) { fail :too_many_workers(most) }
  Plan { generator, seed, workers, stride, length }
}

// Returns none if there's no limit.
fn most_workers<W: Word>(generator: Lcg<W>, seed: W, stride: Nat, length: Nat) -> Nat? {
  period = generator.period(seed)
  if length.is_zero() { return none }
  if is_less(stride, length) { return one() }
  if generator.is_invertible() { return most_on_cycle(stride, length, period) }

  // Only the state at the end of the tail ever repeats, so just one worker may get that far.
  end = generator.jump(seed, generator.bits)
  tail = generator.distance(seed, end) else panic("a jump led there")
  steps_to_get_below(tail, length, stride).add(one())
}

// Two workers share a state exactly if worker 0 shares one with the worker that's as far from it.
// That's when the other's stream, made longer by length - 1, holds worker 0's last state.
fn most_on_cycle(stride: Nat, length: Nat, period: Nat) -> Nat? {
  proved require length.value() > 0 and period.value() > 0

  last = difference(length, one())

  // The search begins at worker 1, so places are counted from its start.
  place = last.add(stride.mul(difference(period, one())))
  first_holder(place, stride, length.add(last), period).map(skipped => skipped.add(one()))
}

// Returns one worker's stream. Workers are numbered from 0.
pub fn Plan.stream(self, worker: Nat) -> Stream<W> fails NoSuchWorker {
  if not is_less(worker, @workers) { fail NoSuchWorker { workers: @workers } }
  Stream { start: @start_of(worker), length: @length }
}

fn Plan.start_of(self, worker: Nat) -> W {
  steps = worker.mul(@stride).to_integer()
  @generator.jump_far(@seed, steps) catch _ { panic("the seed fits") }
}

// Says where in the plan a state is. Returns none if it's in no worker's stream.
pub fn Plan.trace(self, state: W) -> Origin? fails Refusal {
  place = try @generator.distance(@seed, state)
  worker = try @suspect(place)
  if not is_less(worker, @workers) { return none }

  position = try @generator.distance(@start_of(worker), state)
  if is_less(position, @length) { Origin { worker, position } } else { none }
}

// Returns the only worker that could hold the state that's `place` steps after the seed.
fn Plan.suspect(self, place: Nat) -> Nat? fails Refusal {
  if @generator.is_invertible() {
    return first_holder(place, @stride, @length, @generator.period(@seed))
  }

  // On a tail, it's the first whose stream doesn't end too soon.
  if @stride.is_zero() { Nat.zero() } else { steps_to_get_below(place, @length, @stride) }
}
