// Shift-and-xor generators of the size that's in real use, with 19,968 bits of state.

import random
import ./plain_xorshift { Recipe }
import ./shifts { Operation }
import ./xorshift { Xorshift }

const words = 624
const fresh = words
const odd = words + 1

// MT19937 twists the top bit of word 0 and the other bits of word 1.
const spliced: List<Operation> = [
  :set(fresh, :word(0)),
  :xor(fresh, :word(1)),
  :set(fresh, :right(fresh, 31)),
  :set(fresh, :left(fresh, 31)),
  :xor(fresh, :word(1)),
]

// Twists the value that `choose` leaves in `fresh` into a new last word, and moves the others down.
fn twist(choose: [Operation]) -> List<Operation> {
  var operations = copy choose
  operations += [
    :set(odd, :left(fresh, 31)),
    :set(fresh, :right(fresh, 1)),
    :xor(fresh, :word(397)),
  ]
  for bit in 0..32 {
    if (0x9908_b0df >> bit) & 1 == 1 { operations.push(:xor(fresh, :right(odd, 31 - bit))) }
  }

  for word in 0..words { operations.push(:set(word, :word(word + 1))) }
  operations
}

fn seeded(seed: u32) -> List<u64> {
  var state = List<u64>(), word = seed
  for at in 1..=words {
    state.push(word)
    word = (word ^ (word >> 30)) *% 1812433253 +% u32(at)
  }

  state
}

// The number that was drawn by the step that led to this state.
fn last_draw(state: [u64]) -> u64 {
  var draw = state[words - 1]
  draw ^= draw >> 11
  draw ^= (draw << 7) & 0x9d2c_5680
  draw ^= (draw << 15) & 0xefc6_0000
  draw ^ (draw >> 18)
}

test "the Mersenne Twister jumps to the draws that others get by stepping" {
  set_time_limit(120s)
  twister = Xorshift.new(32, words, twist(spliced), scratch_words: 2)
  start = seeded(5489)

  // The C++ standard gives the first of these, and CPython drew the second.
  expect last_draw(twister.jump(start, 10_000)) == 4123659995
  expect last_draw(twister.jump(start, 1_000_000_000)) == 2191510099

  // A step forgets the low 31 bits of word 0.
  expect twister.jump(start, -1) fails :not_invertible
}

test "a twister that forgets nothing jumps to where it steps, and back" {
  set_time_limit(120s)
  operations = twist([:set(fresh, :word(0))])
  recipe = Recipe { word_bits: 32, words, scratch_words: 2, operations }
  generator = Xorshift.new(32, words, operations, scratch_words: 2)
  var rng = random.new(1)
  start = recipe.random_state(edit rng)
  expect generator.step(start) == recipe.step(start)

  // This is more than twice the state's bits, so that the squares need reducing.
  steps = 50_001
  var state = copy start
  for _ in 0..steps { state = generator.step(state) }
  expect generator.jump(start, steps) == state
  expect generator.jump(state, -steps) == start
}
