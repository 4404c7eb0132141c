// A program that uses the package. A simulation went wrong after a trillion draws, and its author
// wants to see why.

import big { Nat }
import jumpahead { Lcg, Stream, Verdict, Xorshift }

const trillion = 1_000_000_000_000

fn describe(verdict: Verdict) -> Text {
  match verdict {
    :separate => "separate"
    :overlapping(at) => "state {at.first} of the first is state {at.second} of the second"
  }
}

fn investigate_pcg() {
  pcg = Lcg<u64>.new(multiplier: 6364136223846793005, increment: 1442695040888963407, bits: 64)
  seed: u64 = 42

  at_the_bug = pcg.jump(seed, trillion)
  Console.print("PCG after a trillion draws: {at_the_bug}")
  Console.print("Three draws before that: {pcg.jump(at_the_bug, -3)}")

  // A second worker's seed looks unrelated to the first's.
  other_seed: u64 = 14221423350638679266
  if pcg.distance(seed, other_seed) is some(steps) {
    Console.print("The second worker starts {steps} draws after the first")
  }

  for length in [u64(1_000_000_000), trillion] {
    verdict = pcg.compare_streams(Stream.new(seed, length), Stream.new(other_seed, length))
    Console.print("With {length} states each: {describe(verdict)}")
  }
}

fn space_out_xoshiro() {
  // Words 0 to 3 are the state, and word 4 is t.
  xoshiro = Xorshift.new(
    word_bits: 64,
    words: 4,
    operations: [
      :set(4, :left(1, 17)),  // t = s[1] << 17
      :xor(2, :word(0)),      // s[2] ^= s[0]
      :xor(3, :word(1)),
      :xor(1, :word(2)),
      :xor(0, :word(3)),
      :xor(2, :word(4)),
      :set(3, :rotated_left(3, 45)),
    ],
    scratch_words: 1,
  )

  spacing = Nat.from_u64(1).shl(128).to_integer()
  far_ahead = xoshiro.jump_far([1, 2, 3, 4], spacing)
  Console.print("xoshiro256 after 2^128 draws: {far_ahead.map(word => word.hex(16)).join(" ")}")
  Console.print("And back again: {xoshiro.jump_far(far_ahead, spacing.neg())}")
}

fn try_to_go_back() {
  lossy = Lcg<u64>.new(multiplier: 6, increment: 1, bits: 32)
  earlier = lossy.jump(7, -1) catch refusal {
    Console.print("With an even multiplier: {refusal}")
    return
  }

  Console.print("With an even multiplier: {earlier}")
}

fn main() {
  investigate_pcg()
  space_out_xoshiro()
  try_to_go_back()
}
