// Hands out a worker's stream in batches, so that each can be run alone.

part of plan

// Returns the batch that starts number * size steps after the worker does. A worker has as many
// batches as it takes to cover its stream, and each has `size` states. But a last batch that would
// then share a state with another worker stops at the end of the stream.
pub fn Plan.batch(self, worker: Nat, size: Nat, number: Nat) -> Stream<W>
    fails NoSuchWorker | BadBatch {
  spec spacing = @spacing()
  spec has_worker = worker.value() < @workers.value()
  spec first = number.value() * size.value()
  claim succeeds == (has_worker and size.value() > 0 and first < spacing.length)
  claim (fails NoSuchWorker) == not has_worker
  claim (fails BadBatch.zero_size) == (has_worker and size.value() == 0)

  // That many batches cover the stream, and one fewer wouldn't.
  claim if fails BadBatch.no_such_batch(count) {
    (count.value() - 1) * size.value() < spacing.length <= count.value() * size.value()
  }

  claim if succeeds {
    result.start.number() == spacing.state(worker.value(), first)
  }

  claim if succeeds {
    if spacing.is_alone(@workers.value(), worker.value(), first + size.value()) {
      result.length == size
    } else {
      result.length.value() == spacing.length - first and result.length.value() < size.value()
    }
  }

  claim terminates
  claim never panics except ["deep recursion"]

  whole = @stream(worker)
  if size.is_zero() { fail BadBatch.zero_size }
  batches = steps_to_get_below(@length, one(), size)
  if not is_less(number, batches) { fail BadBatch.no_such_batch(batches) }

  done = number.mul(size)
  left = difference(@length, done)
  start = @generator.jump_far(whole.start, done.to_integer()) catch _ { panic("the start fits") }
  proof {
    cycles.steps_add(spacing.rule, spacing.seed, worker.value() * spacing.stride, first)
    alone_within_stream(spacing, @workers.value(), worker.value(), first + size.value())
  }

  must_stop = is_less(left, size) and @runs_into_another(worker, done.add(size))
  Stream { start, length: if must_stop { left } else { size } }
}

// Every position of a worker's stream is in a batch, at the place where taking the batches in
// order would come to it.
pub proof fn batches_skip_nothing<W: Word>(
  plan: Plan<W>,
  worker: Nat,
  size: Nat,
  number: Nat,
  steps: Int,
) {
  spec position = number.value() * size.value() + steps

  require worker.value() < plan.workers.value()
  require 0 <= steps < size.value(), position < plan.length.value()

  claim plan.batch(worker, size, number) succeeds
  claim steps < plan.batch(worker, size, number).length.value()
  claim plan.generator.recurrence().after(plan.batch(worker, size, number).start.number(), steps)
    == plan.spacing().state(worker.value(), position)

  batch_is_walk(plan.spacing(), worker.value(), number.value() * size.value(), steps)
}

// Every state of a batch is the stream's own at that place, and comes before the next batch starts.
pub proof fn batches_add_nothing<W: Word>(
  plan: Plan<W>,
  worker: Nat,
  size: Nat,
  number: Nat,
  steps: Int,
) {
  require plan.batch(worker, size, number) succeeds

  spec batch = plan.batch(worker, size, number)
  spec position = number.value() * size.value() + steps

  require 0 <= steps < batch.length.value()

  claim steps < size.value(), position < plan.length.value()
  claim plan.generator.recurrence().after(batch.start.number(), steps)
    == plan.spacing().state(worker.value(), position)

  batch_is_walk(plan.spacing(), worker.value(), number.value() * size.value(), steps)
}

// Every state of a batch traces to that batch's worker.
pub proof fn batches_trace_to_their_worker<W: Word>(
  plan: Plan<W>,
  worker: Nat,
  size: Nat,
  number: Nat,
  steps: Int,
  state: W,
) {
  require plan.batch(worker, size, number) succeeds

  spec batch = plan.batch(worker, size, number)

  require 0 <= steps < batch.length.value()
  require state.number() == plan.generator.recurrence().after(batch.start.number(), steps)

  claim plan.trace(state) succeeds
  claim plan.trace(state) is some(origin) and origin.worker.value() == worker.value()

  batches_add_nothing(plan, worker, size, number, steps)
}

// Two plans that differ only in their number of workers give the same batches to any worker that
// they both have.
pub proof fn batches_ignore_other_workers<W: Word>(
  plan: Plan<W>,
  other: Plan<W>,
  worker: Nat,
  size: Nat,
  number: Nat,
) {
  require plan.spacing() == other.spacing()
  require plan.batch(worker, size, number) succeeds, worker.value() < other.workers.value()

  claim other.batch(worker, size, number) succeeds
  claim other.batch(worker, size, number).start.number()
    == plan.batch(worker, size, number).start.number()
  claim other.batch(worker, size, number).length.value()
    == plan.batch(worker, size, number).length.value()
}

// No batch of one worker shares a state with any batch of another, whatever their sizes.
pub proof fn batches_are_apart<W: Word>(
  plan: Plan<W>,
  a: Nat,
  a_size: Nat,
  a_number: Nat,
  b: Nat,
  b_size: Nat,
  b_number: Nat,
) {
  require a.value() != b.value()
  require plan.batch(a, a_size, a_number) succeeds, plan.batch(b, b_size, b_number) succeeds

  spec (first, second) = (plan.batch(a, a_size, a_number), plan.batch(b, b_size, b_number))
  claim are_apart(plan.generator.recurrence(), first, first.length.value(), second)

  (spacing, workers) = (plan.spacing(), plan.workers.value())
  (a_done, b_done) = (a_number.value() * a_size.value(), b_number.value() * b_size.value())

  // Each batch either stays within its stream, or was found to be clear of the other streams.
  alone_within_stream(spacing, workers, a.value(), a_done + first.length.value())
  alone_within_stream(spacing, workers, b.value(), b_done + second.length.value())
  lone_batches_are_apart(spacing, workers, a.value(), a_done, first, b.value(), b_done, second)
}

// Whether this worker would enter another's stream, if it drew `count` states. It could only do so
// through the other's start.
fn Plan.runs_into_another(self, worker: Nat, count: Nat) -> Bool {
  spec spacing = @spacing()
  proved require worker.value() < @workers.value() and 0 < spacing.length < count.value()
  claim result == not spacing.is_alone(@workers.value(), worker.value(), count.value())

  if @generator.is_invertible() {
    // Look for a worker that starts from 1 to `reach` steps after this one. That stays short of a
    // whole period, so that this worker doesn't find itself.
    period = @generator.period(@seed) catch _ { panic("the seed fits") }
    reach = difference(smaller(count, period), one())
    found = first_holder(worker.mul(@stride).add(reach), @stride, reach, period)
    proof alone_on_cycle(spacing, @workers.value(), worker.value(), count.value(), found)
    return found is some(other) and is_less(other, @workers)
  }

  // On a tail, the next worker's start comes before any other.
  next = worker.add(one())
  proof alone_on_tail(spacing, @workers.value(), worker.value(), count.value())
  if not is_less(next, @workers) { return false }
  gap = @generator.distance(@start_of(worker), @start_of(next)) catch _ { panic("the starts fit") }
  gap is some(steps) and is_less(steps, count)
}
