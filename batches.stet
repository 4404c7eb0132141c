// Hands out a worker's stream in batches, so that each can be run alone.

part of plan

// Returns the batch that starts number * size steps after the worker does. A worker has as many
// batches as it takes to cover its stream, and each has `size` states. But a last batch that would
// then share a state with another worker stops at the end of the stream.
pub fn Plan.batch(self, worker: Nat, size: Nat, number: Nat) -> Stream<W>
    fails NoSuchWorker | BadBatch {
  whole = @stream(worker)
  if size.is_zero() { fail BadBatch.zero_size }
  batches = steps_to_get_below(@length, one(), size)
  if not is_less(number, batches) { fail BadBatch.no_such_batch(batches) }

  done = number.mul(size)
  left = difference(@length, done)
  start = @generator.jump_far(whole.start, done.to_integer()) catch _ { panic("the start fits") }
  must_stop = is_less(left, size) and @runs_into_another(worker, done.add(size))
  Stream { start, length: if must_stop { left } else { size } }
}

// Whether this worker would enter another's stream, if it drew `count` states. It could only do so
// through the other's start.
fn Plan.runs_into_another(self, worker: Nat, count: Nat) -> Bool {
  if @generator.is_invertible() {
    // Look for a worker that starts from 1 to `reach` steps after this one. That stays short of a
    // whole period, so that this worker doesn't find itself.
    period = @generator.period(@seed) catch _ { panic("the seed fits") }
    reach = difference(smaller(count, period), one())
    other = first_holder(worker.mul(@stride).add(reach), @stride, reach, period) else return false
    return is_less(other, @workers)
  }

  // On a tail, the next worker's start comes before any other.
  next = worker.add(one())
  if not is_less(next, @workers) { return false }
  gap = @generator.distance(@start_of(worker), @start_of(next)) catch _ { panic("the starts fit") }
  gap is some(steps) and is_less(steps, count)
}
