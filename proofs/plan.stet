// Why a plan's limit on workers is exact, and why a trace finds the right worker.

part of plan

// Whether this is the most workers that there's room for, where none means that any number fit.
spec fn is_limit(spacing: Spacing, limit: Nat?) -> Bool {
  match limit {
    some(most) => is_most(spacing, most.value())
    none => every workers: Steps { spacing.has_room(workers.count) }
  }
}

spec fn is_most(spacing: Spacing, most: Int) -> Bool {
  spacing.has_room(most) and not spacing.has_room(most + 1)
}

proof fn clash_leaves_no_room(spacing: Spacing, workers: Int, a: Int, i: Int, b: Int, j: Int) {
  require 0 <= a < workers, 0 <= b < workers, a != b
  require 0 <= i < spacing.length, 0 <= j < spacing.length
  claim if spacing.state(a, i) == spacing.state(b, j) { not spacing.has_room(workers) }
}

// Empty streams always fit, and if the stride is less than the length, worker 0 holds 1's start.
proof fn short_plans(spacing: Spacing) {
  claim if spacing.length == 0 {
    every workers: Steps { spacing.has_room(workers.count) }
  }

  claim if spacing.stride < spacing.length { is_most(spacing, 1) }
}

spec fn period_of(spacing: Spacing) -> Int { pow2(cycles.period_bits(spacing.rule, spacing.seed)) }

// Holder k of this search is worker k + 1 of the plan.
spec fn clash_search(stride: Int, length: Int, period: Int) -> Search {
  require stride >= 0, length > 0, period > 0

  Search { place: length - 1 + stride * (period - 1), stride, length: 2 * length - 1, period }
}

spec fn is_first_clash(search: Search, limit: Nat?) -> Bool {
  (if limit is some(most) {
    most.value() >= 1 and search.is_holder(most.value() - 1)
  } else {
    true
  })
    and every worker: Steps {
      if search.is_holder(worker.count) { limit is some(most) and most.value() <= worker.count + 1 }
    }
}

proof fn clash_is_at_offset(spacing: Spacing, a: Int, i: Int, b: Int, j: Int) {
  require spacing.rule.multiplier % 2 == 1
  require 0 <= a < b, 0 <= i < spacing.length, 0 <= j < spacing.length

  spec search = clash_search(spacing.stride, spacing.length, period_of(spacing))
  spec steps = j - i + spacing.length - 1
  claim (spacing.state(a, i) == spacing.state(b, j))
    == (steps % search.period == search.offset(b - a - 1))

  (first, second) = (a * spacing.stride + i, b * spacing.stride + j)
  cycles.whole_periods_apart(spacing.rule, spacing.seed, second, first)
  offset_counts_steps(search, b - a - 1, steps)
  turns_are_whole(
    second - first,
    (b - a - 1) * search.stride + steps - search.place,
    spacing.stride,
    search.period,
  )
}

proof fn turns_are_whole(a: Int, b: Int, turns: Int, period: Int) {
  require period > 0, a == b + turns * period
  claim (a % period == 0) == (b % period == 0)
}

proof fn room_before_first_clash(spacing: Spacing, limit: Nat?, workers: Int) {
  require spacing.rule.multiplier % 2 == 1, spacing.length > 0

  spec search = clash_search(spacing.stride, spacing.length, period_of(spacing))

  require is_first_clash(search, limit), not (limit is some(most) and most.value() < workers)

  claim spacing.has_room(workers)

  prove every b in 0..workers {
    every a in 0..b { spacing.are_apart(a, b) }
  } by {
    prove every i in 0..spacing.length {
      every j in 0..spacing.length { spacing.state(a, i) != spacing.state(b, j) }
    } by {
      clash_is_at_offset(spacing, a, i, b, j)
    }
  }
}

proof fn limit_on_cycle(spacing: Spacing, limit: Nat?) {
  require spacing.rule.multiplier % 2 == 1, spacing.length > 0

  spec search = clash_search(spacing.stride, spacing.length, period_of(spacing))

  require is_first_clash(search, limit)

  claim is_limit(spacing, limit)

  if limit is some(most) {
    room_before_first_clash(spacing, limit, most.value())
    gap = search.offset(most.value() - 1) - (spacing.length - 1)
    clash_is_at_offset(spacing, 0, max(-gap, 0), most.value(), max(gap, 0))
    clash_leaves_no_room(spacing, most.value() + 1, 0, max(-gap, 0), most.value(), max(gap, 0))
  }
}

// `last` is the first worker to reach the end of the tail.
proof fn limit_on_tail(spacing: Spacing, depth: Int, last: Int) {
  require cycles.is_depth(spacing.rule, spacing.seed, depth), 0 < spacing.length <= spacing.stride
  require last >= 0, gets_below(depth, spacing.length, spacing.stride, last)
  claim is_most(spacing, last + 1)

  (rule, seed, stride) = (spacing.rule, spacing.seed, spacing.stride)
  prove every b in 0..last + 1 {
    every a in 0..b { spacing.are_apart(a, b) }
  } by {
    prove every i in 0..spacing.length {
      every j in 0..spacing.length { spacing.state(a, i) != spacing.state(b, j) }
    } by {
      cycles.same_place_on_tail(rule, seed, depth, a * stride + i, b * stride + j)
    }
  }

  // The last worker's last state is the end of the tail, and so is the next worker's first.
  end = spacing.length - 1
  cycles.same_place_on_tail(rule, seed, depth, last * stride + end, (last + 1) * stride)
  clash_leaves_no_room(spacing, last + 2, last, end, last + 1, 0)
}

// From position `first` on, a worker's stream is what single steps from that state reach.
proof fn stream_is_walk(spacing: Spacing, worker: Int, first: Int) {
  require worker >= 0, first >= 0

  spec start = spacing.state(worker, first)
  claim every position in first..spacing.length {
    spacing.state(worker, position) == spacing.rule.after(start, position - first)
      and not spacing.rule.never_reaches(start, spacing.state(worker, position))
  }
}

// Whether no worker but this one holds the state that's `place` steps after the seed.
spec fn is_only_holder(spacing: Spacing, workers: Int, place: Int, holder: Nat?) -> Bool {
  every worker in 0..workers {
    every position in 0..spacing.length {
      if spacing.state(worker, position) == spacing.rule.after(spacing.seed, place) {
        holder is some(only) and only.value() == worker
      }
    }
  }
}

proof fn first_on_cycle_is_only(spacing: Spacing, workers: Int, place: Int, holder: Nat?) {
  require spacing.rule.multiplier % 2 == 1, spacing.has_room(workers), place >= 0

  spec search = Search {
    place,
    stride: spacing.stride,
    length: spacing.length,
    period: period_of(spacing),
  }

  require if holder is some(first) { search.is_holder(first.value()) }
  require every worker: Steps {
    if search.is_holder(worker.count) { holder is some(first) and first.value() <= worker.count }
  }

  claim is_only_holder(spacing, workers, place, holder)

  (rule, seed, stride) = (spacing.rule, spacing.seed, spacing.stride)
  prove every worker in 0..workers {
    every position in 0..spacing.length {
      if spacing.state(worker, position) == rule.after(seed, place) {
        holder is some(only) and only.value() == worker
      }
    }
  } by {
    cycles.whole_periods_apart(rule, seed, worker * stride + position, place)
    offset_counts_steps(search, worker, position)
    if holder is some(first) and first.value() < worker {
      offset = search.offset(first.value())
      offset_counts_steps(search, first.value(), offset)
      cycles.whole_periods_apart(rule, seed, first.value() * stride + offset, place)
      clash_leaves_no_room(spacing, workers, first.value(), offset, worker, position)
    }
  }
}

proof fn first_on_tail_is_only(spacing: Spacing, workers: Int, place: Int, holder: Nat) {
  spec rule = spacing.rule
  spec first = holder.value()

  require rule.multiplier % 2 == 0, spacing.has_room(workers), place >= 0
  require rule.is_distance(spacing.seed, rule.after(spacing.seed, place), place)
  require if spacing.stride == 0 {
    first == 0
  } else {
    gets_below(place, spacing.length, spacing.stride, first)
  }

  claim is_only_holder(spacing, workers, place, holder)

  (seed, stride) = (spacing.seed, spacing.stride)
  prove every worker in 0..workers {
    every position in 0..spacing.length {
      if spacing.state(worker, position) == rule.after(seed, place) { first == worker }
    }
  } by {
    steps = worker * stride + position
    if first < worker {
      if first * stride > place {
        // The state comes round again, so it's the end of the tail, where both workers start.
        cycles.only_the_end_repeats(rule, seed, place, steps)
        cycles.stays_at_the_end(rule, seed, place, first * stride)
      }

      clash_leaves_no_room(
        spacing,
        workers,
        first,
        max(place - first * stride, 0),
        worker,
        position,
      )
    }
  }
}
