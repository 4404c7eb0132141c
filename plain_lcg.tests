// A slow and obvious congruential generator, which shares no code with the package.

import big { Nat }
import ./numbers { minus, nat, two_to_the }

pub data PlainLcg { multiplier: Nat, increment: Nat, bits: Size }

pub fn PlainLcg.step(self, state: Nat) -> Nat {
  state.mul(@multiplier).add(@increment).low_bits(@bits)
}

// After n steps, x has become a^n x + c (a^n - 1) / (a - 1). That reaches distances that single
// steps can't.
pub fn PlainLcg.by_formula(self, state: Nat, steps: Nat) -> Nat {
  if steps.is_zero() { return state }
  if @multiplier.is_zero() { return @increment }
  if @multiplier == nat(1) { return state.add(steps.mul(@increment)).low_bits(@bits) }

  divisor = minus(@multiplier, nat(1))
  modulus = two_to_the(@bits).mul(divisor)
  power = big.pow_mod(@multiplier, steps, modulus) else panic("the modulus is 0")
  series = minus(power.add(modulus), nat(1)).div_rem(divisor) else panic("the divisor is 0")
  power.mul(state).add(series.quotient.mul(@increment)).low_bits(@bits)
}

// The fewest steps between two states, for an odd multiplier. The low bits go round a cycle of
// their own, and one more bit at most doubles it, so each bit leaves only two counts to try.
pub fn PlainLcg.search(self, start: Nat, end: Nat) -> Nat? {
  var steps = nat(0), period = nat(1)
  for bits in 1..=@bits {
    low = PlainLcg { ..self, bits }
    steps = try [steps, steps.add(period)].first_where(count => {
      low.by_formula(start, count).low_bits(bits) == end.low_bits(bits)
    })

    if low.by_formula(start, period) != start.low_bits(bits) { period = period.shl(1) }
  }

  steps
}

// A generator that's small enough to try every state of.
pub data TinyLcg { multiplier: u64, increment: u64, bits: Size }

pub fn every_tiny_lcg(most_bits: Size) -> List<TinyLcg> {
  var all = List<TinyLcg>()
  for bits in 1..=most_bits {
    for multiplier in 0..1 << bits {
      for increment in 0..1 << bits {
        all.push(TinyLcg { multiplier: u64(multiplier), increment: u64(increment), bits })
      }
    }
  }

  all
}

pub fn TinyLcg.states(self) -> List<u64> { List.filled_by(1 << @bits, state => u64(state)) }

// Returns the first `length` states, beginning with `start`.
pub fn TinyLcg.walk(self, start: u64, length: Size) -> List<u64> {
  var path = List<u64>(), state = start
  for _ in 0..length {
    path.push(state)
    state = (state * @multiplier + @increment) % (u64(1) << @bits)
  }

  path
}
