// Why a last batch stops early exactly when it has to, and why that keeps the workers apart.

part of plan

proof fn alone_within_stream(spacing: Spacing, workers: Int, worker: Int, count: Int) {
  require spacing.has_room(workers), 0 <= worker < workers
  claim if count <= spacing.length { spacing.is_alone(workers, worker, count) }
}

proof fn apart_within_streams(spacing: Spacing, workers: Int, a: Int, i: Int, b: Int, j: Int) {
  require spacing.has_room(workers), 0 <= a < workers, 0 <= b < workers
  require 0 <= i < spacing.length, 0 <= j < spacing.length
  claim a == b or spacing.state(a, i) != spacing.state(b, j)
}

// On a cycle, two workers that meet can both go back until one of them is at its start.
proof fn meeting_goes_back(spacing: Spacing, a: Int, i: Int, b: Int, j: Int) {
  require spacing.rule.multiplier % 2 == 1, a >= 0, b >= 0, 0 <= j <= i
  require spacing.state(a, i) == spacing.state(b, j)
  claim spacing.state(a, i - j) == spacing.state(b, 0)

  (rule, seed, stride) = (spacing.rule, spacing.seed, spacing.stride)
  cycles.whole_periods_apart(rule, seed, a * stride + i, b * stride + j)
  cycles.whole_periods_apart(rule, seed, a * stride + i - j, b * stride)
}

// Its holders are the workers that start from 1 to `length` steps after this one.
spec fn start_search(spacing: Spacing, worker: Int, count: Int) -> Search {
  require worker >= 0, count > 0

  (period, stride) = (period_of(spacing), spacing.stride)
  reach = min(count, period) - 1
  Search { place: worker * stride + reach, stride, length: reach, period }
}

proof fn start_is_at_offset(spacing: Spacing, worker: Int, count: Int, i: Int, other: Int) {
  require spacing.rule.multiplier % 2 == 1, worker >= 0, other >= 0, count > 0

  spec search = start_search(spacing, worker, count)

  require 0 <= i <= search.length

  claim (spacing.state(worker, i) == spacing.state(other, 0))
    == (search.offset(other) == search.length - i)

  (rule, seed, stride) = (spacing.rule, spacing.seed, spacing.stride)
  cycles.whole_periods_apart(rule, seed, other * stride, worker * stride + i)
  offset_counts_steps(search, other, search.length - i)
}

proof fn first_lap(spacing: Spacing, worker: Int, i: Int) {
  require spacing.rule.multiplier % 2 == 1, worker >= 0, i >= 0
  claim spacing.state(worker, i % period_of(spacing)) == spacing.state(worker, i)

  start = worker * spacing.stride
  cycles.whole_periods_apart(spacing.rule, spacing.seed, start + i, start + i % period_of(spacing))
}

proof fn meeting_is_holder(
  spacing: Spacing,
  workers: Int,
  worker: Int,
  count: Int,
  i: Int,
  other: Int,
  j: Int,
) {
  require spacing.rule.multiplier % 2 == 1, spacing.has_room(workers)
  require 0 <= worker < workers, 0 <= other < workers, other != worker
  require 0 <= i < count, 0 <= j < spacing.length
  require spacing.state(worker, i) == spacing.state(other, j)
  claim start_search(spacing, worker, count).is_holder(other)

  meeting_goes_back(spacing, worker, i, other, j)
  first_lap(spacing, worker, i - j)
  apart_within_streams(spacing, workers, worker, 0, other, 0)
  start_is_at_offset(spacing, worker, count, (i - j) % period_of(spacing), other)
}

proof fn alone_on_cycle(spacing: Spacing, workers: Int, worker: Int, count: Int, found: Nat?) {
  require spacing.rule.multiplier % 2 == 1, spacing.has_room(workers)
  require 0 <= worker < workers, 0 < spacing.length < count

  spec search = start_search(spacing, worker, count)

  require if found is some(first) { search.is_holder(first.value()) }
  require every other: Steps {
    if search.is_holder(other.count) { found is some(first) and first.value() <= other.count }
  }

  claim spacing.is_alone(workers, worker, count)
    == not (found is some(first) and first.value() < workers)

  if found is some(first) and first.value() < workers {
    steps = search.length - search.offset(first.value())
    start_is_at_offset(spacing, worker, count, steps, first.value())
  } else {
    prove every other in 0..workers {
      every i in 0..count {
        every j in 0..spacing.length {
          other == worker or spacing.state(worker, i) != spacing.state(other, j)
        }
      }
    } by {
      if other != worker and spacing.state(worker, i) == spacing.state(other, j) {
        meeting_is_holder(spacing, workers, worker, count, i, other, j)
      }
    }
  }
}

// On a tail, a worker that meets a later one has come to the next worker's start by then.
proof fn meeting_passes_next(spacing: Spacing, a: Int, i: Int, b: Int, j: Int) {
  require spacing.rule.multiplier % 2 == 0, 0 <= a < b, i >= 0, j >= 0
  require spacing.state(a, i) == spacing.state(b, j)
  claim spacing.state(a, min(i, spacing.stride)) == spacing.state(a + 1, 0)

  (rule, seed, stride) = (spacing.rule, spacing.seed, spacing.stride)
  if i < stride {
    stays_once_it_repeats(rule, seed, a * stride + i, b * stride + j, (a + 1) * stride)
  }
}

proof fn stays_once_it_repeats(rule: Recurrence, seed: Int, first: Int, again: Int, later: Int) {
  require rule.multiplier % 2 == 0, seed >= 0, 0 <= first < again, first <= later
  require rule.after(seed, first) == rule.after(seed, again)
  claim rule.after(seed, later) == rule.after(seed, first)

  cycles.only_the_end_repeats(rule, seed, first, again)
  cycles.tail_ends(rule, seed, rule.bits + later - first)
}

// So it never meets an earlier one, whose stream would have reached the end of the tail.
proof fn earlier_is_never_met(spacing: Spacing, workers: Int, a: Int, i: Int, b: Int, j: Int) {
  require spacing.rule.multiplier % 2 == 0, spacing.has_room(workers)
  require 0 <= a < b < workers, 0 <= i < spacing.length, j >= 0
  claim spacing.state(a, i) != spacing.state(b, j)

  if spacing.state(a, i) == spacing.state(b, j) { meeting_passes_next(spacing, a, i, b, j) }
}

proof fn alone_on_tail(spacing: Spacing, workers: Int, worker: Int, count: Int) {
  require spacing.rule.multiplier % 2 == 0, spacing.has_room(workers)
  require 0 <= worker < workers, spacing.length > 0

  spec (start, next) = (spacing.state(worker, 0), spacing.state(worker + 1, 0))
  spec misses_next = every i in 0..count { spacing.rule.after(start, i) != next }
  claim spacing.is_alone(workers, worker, count) == (worker + 1 == workers or misses_next)

  (rule, seed, stride) = (spacing.rule, spacing.seed, spacing.stride)
  if worker + 1 == workers or misses_next {
    prove every other in 0..workers {
      every i in 0..count {
        every j in 0..spacing.length {
          other == worker or spacing.state(worker, i) != spacing.state(other, j)
        }
      }
    } by {
      if other < worker { earlier_is_never_met(spacing, workers, other, j, worker, i) }
      if other > worker and spacing.state(worker, i) == spacing.state(other, j) {
        meeting_passes_next(spacing, worker, i, other, j)
        cycles.steps_add(rule, seed, worker * stride, min(i, stride))
      }
    }
  } else if spacing.is_alone(workers, worker, count) {
    prove every i in 0..count { rule.after(start, i) != next } by {
      cycles.steps_add(rule, seed, worker * stride, i)
    }
  }
}

proof fn batch_is_walk(spacing: Spacing, worker: Int, first: Int, steps: Int) {
  require worker >= 0, first >= 0, steps >= 0
  claim spacing.rule.after(spacing.state(worker, first), steps)
    == spacing.state(worker, first + steps)
}

// Even if two workers meet beyond both their streams, one has passed another's start on the way.
proof fn one_is_not_alone(
  spacing: Spacing,
  workers: Int,
  a: Int,
  i: Int,
  a_count: Int,
  b: Int,
  j: Int,
  b_count: Int,
) {
  require 0 <= a < workers, 0 <= b < workers, a != b, spacing.length > 0
  require 0 <= i < a_count, 0 <= j < b_count, spacing.state(a, i) == spacing.state(b, j)
  claim not (spacing.is_alone(workers, a, a_count) and spacing.is_alone(workers, b, b_count))

  if spacing.rule.multiplier % 2 == 1 {
    if j <= i {
      meeting_goes_back(spacing, a, i, b, j)
    } else {
      meeting_goes_back(spacing, b, j, a, i)
    }
  } else if a < b {
    meeting_passes_next(spacing, a, i, b, j)
  } else {
    meeting_passes_next(spacing, b, j, a, i)
  }
}

proof fn lone_batches_are_apart<W: Word>(
  spacing: Spacing,
  workers: Int,
  a: Int,
  a_done: Int,
  first: Stream<W>,
  b: Int,
  b_done: Int,
  second: Stream<W>,
) {
  spec (a_size, b_size) = (first.length.value(), second.length.value())

  require 0 <= a < workers, 0 <= b < workers, a != b, spacing.length > 0, a_done >= 0, b_done >= 0
  require first.start.number() == spacing.state(a, a_done)
  require second.start.number() == spacing.state(b, b_done)
  require spacing.is_alone(workers, a, a_done + a_size),
    spacing.is_alone(workers, b, b_done + b_size)

  claim are_apart(spacing.rule, first, a_size, second)

  (a_start, b_start) = (first.start.number(), second.start.number())
  prove every i in 0..a_size {
    every j in 0..b_size {
      spacing.rule.after(a_start, i) != spacing.rule.after(b_start, j)
    }
  } by {
    batch_is_walk(spacing, a, a_done, i)
    batch_is_walk(spacing, b, b_done, j)
    if spacing.state(a, a_done + i) == spacing.state(b, b_done + j) {
      one_is_not_alone(
        spacing,
        workers,
        a,
        a_done + i,
        a_done + a_size,
        b,
        b_done + j,
        b_done + b_size,
      )
    }
  }
}
