// Hands out a worker's stream in batches, so that each can be run alone.

part of plan

// Returns the batch that starts number * size steps after the worker does. A worker has as many
// batches as it takes to cover its stream, and each has `size` states, or what's left of the stream
// if that's less.
pub fn Plan.batch(self, worker: Nat, size: Nat, number: Nat) -> Stream<W>
    fails NoSuchWorker | BadBatch {
  spec spacing = @spacing()
  spec has_worker = worker.value() < @workers.value()
  spec first = number.value() * size.value()
  claim succeeds == (has_worker and size.value() > 0 and first < spacing.length)
  claim (fails NoSuchWorker) == not has_worker
  claim (fails BadBatch.zero_size) == (has_worker and size.value() == 0)

  // That many batches cover the stream, and one fewer wouldn't.
  claim if fails BadBatch.no_such_batch(count) {
    (count.value() - 1) * size.value() < spacing.length <= count.value() * size.value()
  }

  claim if succeeds {
    result.start.number() == spacing.state(worker.value(), first)
  }

  claim if succeeds {
    result.length.value() == min(size.value(), spacing.length - first)
  }

  claim terminates
  claim never panics except ["deep recursion"]

  @check(worker)
  if size.is_zero() { fail BadBatch.zero_size }

  // This divides the length by the size and rounds up, by counting the batches that it takes to
  // leave less than one state.
  batches = steps_to_get_below(@length, one(), size)
  if not is_less(number, batches) { fail BadBatch.no_such_batch(batches) }

  done = number.mul(size)
  left = difference(@length, done)
  start = @state_at(worker.mul(@stride).add(done))
  Stream { start, length: smaller(size, left) }
}

// Every position of a worker's stream is in a batch, at the place where taking the batches in
// order would come to it.
pub proof fn batches_skip_nothing<W: Word>(
  plan: Plan<W>,
  worker: Nat,
  size: Nat,
  number: Nat,
  steps: Int,
) {
  spec position = number.value() * size.value() + steps

  require worker.value() < plan.workers.value()
  require 0 <= steps < size.value(), position < plan.length.value()

  claim plan.batch(worker, size, number) succeeds
  claim steps < plan.batch(worker, size, number).length.value()
  claim plan.generator.recurrence().after(plan.batch(worker, size, number).start.number(), steps)
    == plan.spacing().state(worker.value(), position)

  stream_is_walk(plan.spacing(), worker.value(), number.value() * size.value())
}

// Every state of a batch is the stream's own at that place, and comes before the next batch starts.
pub proof fn batches_add_nothing<W: Word>(
  plan: Plan<W>,
  worker: Nat,
  size: Nat,
  number: Nat,
  steps: Int,
) {
  require plan.batch(worker, size, number) succeeds

  spec batch = plan.batch(worker, size, number)
  spec position = number.value() * size.value() + steps

  require 0 <= steps < batch.length.value()

  claim steps < size.value(), position < plan.length.value()
  claim plan.generator.recurrence().after(batch.start.number(), steps)
    == plan.spacing().state(worker.value(), position)

  stream_is_walk(plan.spacing(), worker.value(), number.value() * size.value())
}

// Every state of a batch traces to that batch's worker.
pub proof fn batches_trace_to_their_worker<W: Word>(
  plan: Plan<W>,
  worker: Nat,
  size: Nat,
  number: Nat,
  steps: Int,
  state: W,
) {
  require plan.batch(worker, size, number) succeeds

  spec batch = plan.batch(worker, size, number)

  require 0 <= steps < batch.length.value()
  require state.number() == plan.generator.recurrence().after(batch.start.number(), steps)

  claim plan.trace(state) succeeds
  claim plan.trace(state) is some(origin) and origin.worker.value() == worker.value()

  batches_add_nothing(plan, worker, size, number, steps)
}

// Two plans that differ only in their number of workers give the same batches to any worker that
// they both have.
pub proof fn batches_ignore_other_workers<W: Word>(
  plan: Plan<W>,
  other: Plan<W>,
  worker: Nat,
  size: Nat,
  number: Nat,
) {
  require plan.spacing() == other.spacing()
  require plan.batch(worker, size, number) succeeds, worker.value() < other.workers.value()

  claim other.batch(worker, size, number) succeeds
  claim other.batch(worker, size, number).start.number()
    == plan.batch(worker, size, number).start.number()
  claim other.batch(worker, size, number).length.value()
    == plan.batch(worker, size, number).length.value()
}

// No batch of one worker shares a state with any batch of another, whatever their sizes.
pub proof fn batches_are_apart<W: Word>(
  plan: Plan<W>,
  a: Nat,
  a_size: Nat,
  a_number: Nat,
  b: Nat,
  b_size: Nat,
  b_number: Nat,
) {
  require a.value() != b.value()
  require plan.batch(a, a_size, a_number) succeeds, plan.batch(b, b_size, b_number) succeeds

  spec (first, second) = (plan.batch(a, a_size, a_number), plan.batch(b, b_size, b_number))
  claim are_apart(plan.generator.recurrence(), first, first.length.value(), second)

  (spacing, workers) = (plan.spacing(), plan.workers.value())
  (a_done, b_done) = (a_number.value() * a_size.value(), b_number.value() * b_size.value())
  parts_of_streams_are_apart(spacing, workers, a.value(), a_done, first, b.value(), b_done, second)
}
