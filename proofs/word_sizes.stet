// Has `stet prove` cover every call of an Lcg and a Plan, for each of the three sizes of word.
//
// A generic function is proved only for the types that something calls it with. With no caller, the
// prover assumes that a word's arithmetic ends, so an endless loop in a U256 would get past every
// `claim terminates`. Nothing runs this file. Add each new generic call of the package to it.

import big { Integer, Nat }
import u128 { U128 }
import ../lcg { Lcg }
import ../plan { Plan }
import ../streams { Stream }
import ../u256 { U256 }
import ../word { Word }

pub fn cover_64_bits(inputs: Inputs<u64>) { make_every_call(inputs) }

pub fn cover_128_bits(inputs: Inputs<U128>) { make_every_call(inputs) }

pub fn cover_256_bits(inputs: Inputs<U256>) { make_every_call(inputs) }

// Each call's own claims are proved for all its arguments, so only the types matter here.
pub data Inputs<W: Word> { word: W, int: Int, count: Nat, steps: Integer, length: u64 }

fn make_every_call<W: Word>(inputs: Inputs<W>) {
  Inputs { word, int, count, steps, length } = inputs

  generator = Lcg.new(word, word, int)
  _ = generator.is_invertible()
  _ = generator.step(word)
  _ = generator.jump(word, int)
  _ = generator.jump_far(word, steps)
  _ = generator.distance(word, word)
  _ = generator.period(word)

  stream = Stream.new(word, length)
  _ = generator.compare_streams(stream, stream)
  _ = generator.check_streams([stream])

  plan = Plan.new(generator, word, count, count, count)
  _ = plan.stream(count)
  _ = plan.batch(count, count, count)
  _ = plan.trace(word)
}
