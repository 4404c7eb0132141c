// The congruential generators that the tests try, and short ways to make them and their plans.

import ./lcg { Lcg }
import ./numbers { nat }
import ./plain_lcg { TinyLcg }
import ./plan { Plan }
import ./u256 { U256 }

// The generator inside PCG32, whose one cycle has every state.
pub fn pcg() -> Lcg<u64> {
  Lcg<u64>.new(6364136223846793005, 1442695040888963407, bits: 64)
}

// From 0, this runs 0, 1, 6, 15, 12, 13, 2, 11, 8, 9, 14, 7, 4, 5, 10, 3, and then 0 again.
pub fn small() -> Lcg<u64> { Lcg<u64>.new(5, 1, bits: 4) }

// Its step can't be inverted, and every state runs down to 0.
pub fn doubling() -> Lcg<u64> { Lcg<u64>.new(2, 0, bits: 8) }

pub fn randu() -> Lcg<u64> { Lcg<u64>.new(65539, 0, bits: 31) }

pub fn particle_code() -> Lcg<u64> { Lcg<u64>.new(19073486328125, 0, bits: 48) }

// Its one cycle is the longest that the package allows.
pub fn widest() -> Lcg<U256> { Lcg.new(U256.from_u64(5), U256.from_u64(1), bits: 256) }

// The package's generator for the same recipe as a plain one.
pub fn lcg_of(tiny: TinyLcg) -> Lcg<u64> { Lcg.new(tiny.multiplier, tiny.increment, tiny.bits) }

pub fn plan_of(
  generator: Lcg<u64>,
  seed: u64,
  workers: Int,
  stride: Int,
  length: Int,
) -> Plan<u64> {
  Plan.new(generator, seed, nat(workers), nat(stride), nat(length))
}
