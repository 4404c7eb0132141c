// Why a congruential generator's tables and jumps are right.

part of lcg

proof fn fits_if_unmasked<W: Word>(word: W, mask: W, bits: Int) {
  require 0 <= bits <= W.width, mask.number() == pow2(bits) - 1
  claim (word.masked(mask) == word) == (word.number() < pow2(bits))

  prove word.masked(mask).is_same(word) == (word.number() < pow2(bits))
}
