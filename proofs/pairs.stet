// Why the verdict on a pair of streams is right, on a cycle or on a tail.

part of lcg

// Whether i steps of the first stream end at the same place on the cycle as j steps of the second.
spec fn is_same_state(period: Nat, gap: Nat, i: Int, j: Int) -> Bool {
  period.value() > 0 and i % period.value() == (gap.value() + j) % period.value()
}

proof fn cycles_are_apart<W: Word>(rule: Recurrence, first: Stream<W>, second: Stream<W>) {
  spec (a, b) = (first.start.number(), second.start.number())

  require rule.multiplier % 2 == 1, b < pow2(rule.bits), rule.never_reaches(a, b)

  claim are_apart(rule, first, first.length.value(), second)

  prove every i in 0..first.length.value() {
    every j in 0..second.length.value() { rule.after(a, i) != rule.after(b, j) }
  } by {
    cycles.never_meet(rule, a, i, b, j)
  }
}

// On one cycle, comparing places is the same as comparing states.
proof fn places_settle_verdict<W: Word>(
  rule: Recurrence,
  first: Stream<W>,
  second: Stream<W>,
  period: Nat,
  gap: Nat,
  verdict: Verdict,
) {
  spec (a, b) = (first.start.number(), second.start.number())

  require rule.multiplier % 2 == 1, period.value() == pow2(cycles.period_bits(rule, a))
  require rule.after(a, gap.value()) == b, gap.value() < period.value()
  require compare_on_cycle(period, gap, first.length, second.length) == verdict

  claim verdict.is_right(rule, first, second)

  prove every i in 0..first.length.value() {
    every j in 0..second.length.value() {
      is_same_state(period, gap, i, j) == (rule.after(a, i) == rule.after(b, j))
    }
  } by {
    cycles.steps_add(rule, a, gap.value(), j)
    cycles.same_place(rule, a, i, gap.value() + j)
  }
}

proof fn tail_stays_apart<W: Word>(rule: Recurrence, first: Stream<W>, second: Stream<W>) {
  require rule.multiplier % 2 == 0, are_apart(rule, first, rule.bits + 1, second)
  claim are_apart(rule, first, first.length.value(), second)

  start = first.start.number()
  prove every i in 0..first.length.value() {
    rule.after(start, i) == rule.after(start, min(i, rule.bits))
  } by {
    cycles.tail_ends(rule, start, max(i, rule.bits))
  }
}
