// Arithmetic on counts of any size, for callers who know that there's an answer.

import big { Nat }

internal fn one() -> Nat { Nat.from_u64(1) }

internal fn to_int(count: Nat) -> Int { Int(count.to_u64() else panic("the count is small")) }

internal fn is_less(a: Nat, b: Nat) -> Bool { a.compare(b) < 0 }

internal fn smaller(a: Nat, b: Nat) -> Nat {
  if is_less(a, b) { a } else { b }
}

internal fn larger(a: Nat, b: Nat) -> Nat {
  if is_less(a, b) { b } else { a }
}

internal fn difference(a: Nat, b: Nat) -> Nat {
  a.checked_sub(b) else panic("the difference is negative")
}

internal fn divide(a: Nat, b: Nat) -> big.NatDivision {
  a.div_rem(b) else panic("the divisor is 0")
}

// Returns how many times `step` has to be taken from `number` to bring it below `bound`.
internal fn steps_to_get_below(number: Nat, bound: Nat, step: Nat) -> Nat {
  excess = number.checked_sub(bound) else return Nat.zero()
  divide(excess, step).quotient.add(one())
}
