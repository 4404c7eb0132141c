// Checks a pair of streams for a state that they share.
//
// With an odd multiplier every state is on a cycle, so the distance between the two starts settles
// it. With an even one, the streams run down tails, and the first is followed a state at a time.

part of lcg

// Says whether two streams of this generator share a state, and if so, where.
pub fn Lcg.compare_streams(self, first: Stream<W>, second: Stream<W>) -> Verdict fails Refusal {
  claim succeeds == (@is_state(first.start) and @is_state(second.start))
  claim if succeeds { result.is_right(@recurrence(), first, second) }
  claim terminates
  claim never panics

  @check(first.start)
  @check(second.start)
  if not @is_invertible() { return @compare_tails(first, second) }

  gap = @distance_on_cycle(first.start, second.start) else {
    proof cycles_are_apart(@recurrence(), first, second)
    return :separate  // Two different cycles have no state in common.
  }

  period = @period(first.start)
  verdict = compare_on_cycle(period, gap, first.length, second.length)
  proof places_settle_verdict(@recurrence(), first, second, period, gap, verdict)
  verdict
}

// Compares two streams on a cycle of `period` states, where the second starts `gap` steps after the
// first.
fn compare_on_cycle(period: Nat, gap: Nat, first_length: Nat, second_length: Nat) -> Verdict {
  proved require gap.value() < period.value()

  // No state is in both of two separate streams.
  claim if result is :separate {
    every i in 0..first_length.value() {
      every j in 0..second_length.value() { not is_same_state(period, gap, i, j) }
    }
  }

  // An overlap is real, and lies within both streams.
  claim if result is :overlapping(meeting) {
    meeting.first.value() < first_length.value()
      and meeting.second.value() < second_length.value()
      and is_same_state(period, gap, meeting.first.value(), meeting.second.value())
  }

  // Neither stream gets there any sooner, and the first has no earlier state that's in the second.
  claim if result is :overlapping(meeting) {
    (every j in 0..meeting.second.value() {
      not is_same_state(period, gap, meeting.first.value(), j)
    })
      and every i in 0..meeting.first.value() {
        every j in 0..second_length.value() { not is_same_state(period, gap, i, j) }
      }
  }

  if first_length.is_zero() or second_length.is_zero() { return :separate }
  if gap.is_zero() {
    return :overlapping(Meeting { first: Nat.zero(), second: Nat.zero() })
  }

  // One stream can only enter the other through its start.
  way_round = difference(period, gap)
  if is_less(way_round, second_length) {
    :overlapping(Meeting { first: Nat.zero(), second: way_round })
  } else if is_less(gap, first_length) {
    :overlapping(Meeting { first: gap, second: Nat.zero() })
  } else {
    :separate
  }
}

// Tails can merge without either passing through the other's start, so each of the first stream's
// states has to be looked for. It has no new ones after `bits` steps.
fn Lcg.compare_tails(self, first: Stream<W>, second: Stream<W>) -> Verdict {
  spec rule = @recurrence()
  proved require not @is_invertible() and @is_state(first.start) and @is_state(second.start)
  claim result.is_right(rule, first, second)

  var state = first.start
  for count in 0..@bits + 1 {
    invariant state.number() == rule.after(first.start.number(), count)
    invariant count <= first.length.value() and are_apart(rule, first, count, second)

    steps = Nat.from_u64(u64(count))
    proof steps.equals_by_value(first.length)
    if steps == first.length { return :separate }

    distance = @distance_on_tail(second.start, state)
    if distance is some(found) and is_less(found, second.length) {
      return :overlapping(Meeting { first: steps, second: found })
    }

    state = @next(state)
  }

  proof tail_stays_apart(rule, first, second)
  :separate
}
