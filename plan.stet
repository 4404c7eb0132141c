// Evenly spaced streams for any number of workers, of which no two share a state.
//
// A plan keeps only the numbers that it was made from, and works out each stream when it's asked.

part batches, proofs/batches, proofs/plan

import big { Nat }
import ./counts { difference, gets_below, is_less, one, smaller, steps_to_get_below }
import ./lcg { Lcg }
import ./problems { BadBatch, BadPlan, NoSuchWorker, Refusal }
import ./proofs/cycles
import ./recurrence { Recurrence, Steps }
import ./spacing { Spacing }
import ./streams { Stream, are_apart }
import ./strides { Search, first_holder, offset_counts_steps }
import ./word { Word }

pub type Plan<W: Word> {
  pub readonly generator: Lcg<W>,
  pub readonly seed: W,
  pub readonly workers: Nat,
  pub readonly stride: Nat,
  pub readonly length: Nat,
}
  claim @generator.is_state(@seed)
  claim @spacing().has_room(@workers.value())  // No two workers share a state.

// What the plan lays out, for use in claims.
pub spec fn Plan.spacing(self) -> Spacing { spacing_of(@generator, @seed, @stride, @length) }

pub spec fn spacing_of<W: Word>(generator: Lcg<W>, seed: W, stride: Nat, length: Nat) -> Spacing {
  Spacing {
    rule: generator.recurrence(),
    seed: seed.number(),
    stride: stride.value(),
    length: length.value(),
  }
}

// The worker whose stream holds a state, and the state's earliest position there.
pub data Origin { worker: Nat, position: Nat }

// Gives worker k the `length` states that start k * stride steps after the seed. Only sharing
// between workers is refused, so a worker may repeat its own states.
pub fn Plan.new(generator: Lcg<W>, seed: W, workers: Nat, stride: Nat, length: Nat) -> Plan<W>
    fails BadPlan {
  spec asked = spacing_of(generator, seed, stride, length)
  claim succeeds == (generator.is_state(seed) and asked.has_room(workers.value()))
  claim (fails :seed_too_wide) == not generator.is_state(seed)
  claim if fails :too_many_workers(most) {
    asked.has_room(most.value()) and not asked.has_room(most.value() + 1)
  }

  claim if succeeds { result.spacing() == asked and result.workers == workers }
  claim terminates
  claim never panics except ["deep recursion"]

  limit = most_workers(generator, seed, stride, length) catch _ { fail :seed_too_wide }
  if limit is some(most) and is_less(most, workers) { fail :too_many_workers(most) }
  Plan { generator, seed, workers, stride, length }
}

// Returns none if there's no limit.
fn most_workers<W: Word>(generator: Lcg<W>, seed: W, stride: Nat, length: Nat) -> Nat? {
  spec asked = spacing_of(generator, seed, stride, length)
  claim succeeds == generator.is_state(seed)
  claim if succeeds { is_limit(asked, result) }

  period = generator.period(seed)
  proof short_plans(asked)
  if length.is_zero() { return none }
  if is_less(stride, length) { return one() }
  if generator.is_invertible() {
    most = most_on_cycle(stride, length, period)
    proof limit_on_cycle(asked, most)
    return most
  }

  // Only the state at the end of the tail ever repeats, so just one worker may get that far.
  depth = generator.depth_of(seed)
  last = steps_to_get_below(depth, length, stride)
  proof limit_on_tail(asked, depth.value(), last.value())
  last.add(one())
}

// Two workers share a state exactly if worker 0 shares one with the worker that's as far from it.
// That's when the other's stream, made longer by length - 1, holds worker 0's last state.
fn most_on_cycle(stride: Nat, length: Nat, period: Nat) -> Nat? {
  proved require length.value() > 0 and period.value() > 0
  claim is_first_clash(clash_search(stride.value(), length.value(), period.value()), result)

  last = difference(length, one())

  // The search begins at worker 1, so places are counted from its start, and this one is `last`
  // less a stride. A Nat can't be negative, but on a cycle, going forward period - 1 strides is the
  // same as going back one.
  place = last.add(stride.mul(difference(period, one())))
  first_holder(place, stride, length.add(last), period).map(skipped => skipped.add(one()))
}

// Returns one worker's stream. Workers are numbered from 0.
pub fn Plan.stream(self, worker: Nat) -> Stream<W> fails NoSuchWorker {
  claim succeeds == (worker.value() < @workers.value())
  claim if succeeds {
    result.start.number() == @spacing().state(worker.value(), 0) and result.length == @length
  }

  claim terminates
  claim never panics except ["deep recursion"]

  @check(worker)
  Stream { start: @start_of(worker), length: @length }
}

fn Plan.check(self, worker: Nat) fails NoSuchWorker {
  claim succeeds == (worker.value() < @workers.value())

  if not is_less(worker, @workers) { fail NoSuchWorker { workers: @workers } }
}

fn Plan.start_of(self, worker: Nat) -> W {
  claim result.number() == @spacing().state(worker.value(), 0)

  @state_at(worker.mul(@stride))
}

// Returns the state that's `place` steps after the seed.
fn Plan.state_at(self, take place: Nat) -> W {
  claim result.number() == @generator.recurrence().after(@seed.number(), place.value())

  @generator.jump_far(@seed, place.to_integer()) catch _ { panic("the seed fits") }
}

// Says where in the plan a state is. Returns none if it's in no worker's stream.
pub fn Plan.trace(self, state: W) -> Origin? fails Refusal {
  spec spacing = @spacing()
  claim succeeds == @generator.is_state(state)

  // The state is where the answer says.
  claim if succeeds and result is some(origin) {
    origin.worker.value() < @workers.value()
      and origin.position.value() < spacing.length
      and spacing.state(origin.worker.value(), origin.position.value()) == state.number()
  }

  // Every state of every worker's stream names that worker, and no later position.
  claim if succeeds {
    every worker in 0..@workers.value() {
      every position in 0..spacing.length {
        if spacing.state(worker, position) == state.number() {
          result is some(origin)
            and origin.worker.value() == worker
            and origin.position.value() <= position
        }
      }
    }
  }

  claim terminates
  claim never panics except ["deep recursion"]

  place = try @generator.distance(@seed, state)
  worker = try @suspect(place)
  if not is_less(worker, @workers) { return none }

  distance = @generator.distance(@start_of(worker), state)
  proof stream_is_walk(spacing, worker.value(), 0)
  position = try distance
  if is_less(position, @length) { Origin { worker, position } } else { none }
}

// Returns the only worker that could hold the state that's `place` steps after the seed.
fn Plan.suspect(self, place: Nat) -> Nat? {
  spec spacing = @spacing()
  spec state = spacing.rule.after(spacing.seed, place.value())
  proved require spacing.rule.is_distance(spacing.seed, state, place.value())
  claim is_only_holder(spacing, @workers.value(), place.value(), result)

  if @generator.is_invertible() {
    period = @generator.period(@seed) catch _ { panic("the seed fits") }
    first = first_holder(place, @stride, @length, period)
    proof first_on_cycle_is_only(spacing, @workers.value(), place.value(), first)
    return first
  }

  // On a tail, it's the first whose stream doesn't end too soon.
  first = if @stride.is_zero() { Nat.zero() } else { steps_to_get_below(place, @length, @stride) }
  proof first_on_tail_is_only(spacing, @workers.value(), place.value(), first)
  first
}
