// Arithmetic on counts of any size, for callers who know that there's an answer.

import big { Nat }

internal fn one() -> Nat {
  claim result.value() == 1

  Nat.from_u64(1)
}

internal fn to_int(count: Nat) -> Int {
  proved require count.value() <= Int.max_value()
  claim result == count.value()

  Int(count.to_u64() else panic("the count is small"))
}

internal fn is_less(a: Nat, b: Nat) -> Bool {
  claim result == (a.value() < b.value())

  a.compare(b) < 0
}

internal fn smaller(a: Nat, b: Nat) -> Nat {
  claim result.value() == min(a.value(), b.value())

  if is_less(a, b) { a } else { b }
}

internal fn larger(a: Nat, b: Nat) -> Nat {
  claim result.value() == max(a.value(), b.value())

  if is_less(a, b) { b } else { a }
}

internal fn difference(a: Nat, b: Nat) -> Nat {
  proved require a.value() >= b.value()
  claim result.value() == a.value() - b.value()

  a.checked_sub(b) else panic("the difference is negative")
}

internal fn divide(a: Nat, b: Nat) -> big.NatDivision {
  proved require b.value() > 0
  claim result.quotient.value() == a.value() / b.value()
  claim result.remainder.value() == a.value() % b.value()

  a.div_rem(b) else panic("the divisor is 0")
}

// Returns how many times `step` has to be taken from `number` to bring it below `bound`.
internal fn steps_to_get_below(number: Nat, bound: Nat, step: Nat) -> Nat {
  proved require step.value() > 0
  claim gets_below(number.value(), bound.value(), step.value(), result.value())

  excess = number.checked_sub(bound) else return Nat.zero()
  divide(excess, step).quotient.add(one())
}

// Whether this many steps are enough, and one fewer isn't.
internal spec fn gets_below(number: Int, bound: Int, step: Int, steps: Int) -> Bool {
  number - steps * step < bound and (steps == 0 or number - steps * step + step >= bound)
}
