// Finds the characteristic polynomial of a shift-and-xor step, seen as a matrix of bits.
//
// It follows a one-bit state until the next state is an exclusive-or of some that it has seen, and
// that relation is a factor of the polynomial. A full-period generator needs only one such chain.
// For any other, it starts more chains until the states that it has seen span them all.

import big { Nat }
import ./polynomial { xor_into }
import ./shifts { Step }

// Returns the polynomial's limbs. Its degree is the number of bits in a state.
internal fn polynomial_of(step: Step) -> List<u64> {
  // A row is a state, and then a polynomial that records which of the chain's states it's the sum
  // of. Row i's lowest bit is i, and it's empty until such a state turns up.
  var rows = List.filled(step.words * step.word_bits, List<u64>())

  // Each chain's record starts from the product of the factors so far, and so multiplies it.
  var product = Nat.from_u64(1)
  for start in 0..rows.size {
    if not rows[start].is_empty() { continue }
    var registers = step.registers()
    registers[start / step.word_bits] = u64(1) << (start % step.word_bits)

    loop {
      var row = copy registers[..step.words]
      row.extend(product.limbs)
      lowest_bit = eliminate(edit row, rows, step) else {
        product = Nat.from_limbs(row[step.words..])
        break
      }

      rows[lowest_bit] = row
      step.run(edit registers)
      product = product.shl(1)
    }

    // Later chains treat this one's states as zero.
    for edit row in rows { row.truncate(step.words) }
  }

  product.limbs
}

// Adds rows to this one until its state's lowest bit has no row, and returns that bit. Returns none
// if nothing is left of the state.
simd fn eliminate(edit row: [u64], rows: [List<u64>], step: Step) -> Int? {
  for word in 0..step.words {
    while row[word] != 0 {
      lowest_bit = word * step.word_bits + row[word].trailing_zeros()
      other = rows[lowest_bit]
      if other.is_empty() { return lowest_bit }
      xor_into(edit row[..other.size], other)
    }
  }

  none
}
