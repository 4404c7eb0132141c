// Finds the characteristic polynomial of a shift-and-xor step, seen as a matrix of bits.
//
// It follows a one-bit state until the next state is an exclusive-or of some that it has seen, and
// that relation is a factor of the polynomial. A full-period generator needs only one such chain.
// For any other, it starts more chains until the states that it has seen span them all.

part proofs/characteristic

import big { Nat, limbs_value }
import ./polynomial { xor_into }
import ./proofs/bits { packed }
import ./proofs/chains { Row, is_chain, is_settled, is_triangular, leads, sweep }
import ./proofs/inverses { keeps_constant, will_keep_constant }
import ./proofs/limbwise
import ./proofs/linear { annihilates, state_bits }
import ./proofs/twos as factors { twos }
import ./shift_recipe { ShiftRecipe, are_narrow }
import ./shifts { Step }

// Returns the polynomial's limbs. Its degree is the number of bits in a state.
internal fn polynomial_of(step: Step) -> List<u64> {
  spec recipe = step.recipe
  claim annihilates(recipe, limbs_value(result))

  // The polynomial 0 sends every state to 0 too, but nothing can be reduced by a constant.
  claim limbs_value(result) >= 2
  claim if recipe.is_one_to_one() { limbs_value(result) % 2 == 1 }
  claim terminates
  claim never panics

  // A row is a state that's packed into limbs, and then a polynomial that records which of the
  // chain's states it's the sum of. Row i's lowest bit is i, and it's empty until such a state
  // turns up.
  var rows = List.filled(step.words * step.word_bits, List<u64>())
  proof {
    chains.starts_settled(recipe, table_of(recipe, rows))
    inverses.starts_with_constant(recipe, table_of(recipe, rows))
  }

  // Each chain's record starts from the product of the factors so far, and so multiplies it.
  var product = Nat.from_u64(1)
  for start in 0..rows.size {
    // The product so far sends every row's state to 0.
    invariant are_rows(recipe, rows) and is_settled(recipe, table_of(recipe, rows), product.value())
    invariant every done in 0..start { rows[done].size > 0 }
    invariant product.value() > 0 and every row in rows { row.size <= state_limbs(recipe) }

    if rows[start].is_empty() { product = follow_chain(edit rows, start, product, step) }
  }

  proof {
    chains.full_table_annihilates(recipe, table_of(recipe, rows), product.value())
    one_does_not_annihilate(recipe)
  }

  product.limbs
}

// Adds a row for each new state in the chain that begins with this bit, and returns the next
// product.
fn follow_chain(edit rows: [List<u64>], start: Size, take earlier_product: Nat, step: Step) -> Nat {
  spec recipe = step.recipe
  proved require are_rows(recipe, rows) and start < rows.size and rows[start].size == 0
  proved require is_settled(recipe, table_of(recipe, rows), earlier_product.value())
  proved require keeps_constant(recipe, table_of(recipe, rows), earlier_product.value())
  proved require earlier_product.value() > 0
    and every row in rows { row.size <= state_limbs(recipe) }
  claim result.value() > 0 and every row in rows { row.size <= state_limbs(recipe) }
  claim are_rows(recipe, rows) and is_settled(recipe, table_of(recipe, rows), result.value())
  claim keeps_constant(recipe, table_of(recipe, rows), result.value())
  claim every at in 0..rows.size {
    if at == start or (old rows)[at].size > 0 { rows[at].size > 0 }
  }

  claim terminates
  claim never panics

  state_size = rows.size.ceil_div(64)
  var registers = step.registers(), product = earlier_product
  registers[start / step.word_bits] = u64(1) << (start % step.word_bits)
  spec var earlier = table_of(recipe, rows)
  spec var head = Row { state: pow2(start), record: product.value() }
  proof {
    one_bit_state(recipe, registers, start)
    factors.twos_of_power(start, rows.size)
    chains.chain_starts(recipe, table_of(recipe, rows), head)
    inverses.chain_starts(recipe, table_of(recipe, rows), head, start)
  }

  loop {
    spec table = table_of(recipe, rows)

    invariant head
      == Row { state: packed(registers[..recipe.words], recipe.word_bits), record: product.value() }

    // proofs/chains.stet says what ties each row's record to its state.
    invariant are_rows(recipe, rows) and is_chain(recipe, table, head)
    invariant leads(head, table)
      and every row in rows { row.size <= state_size + product.limbs.size }
    invariant will_keep_constant(recipe, earlier, table, pow2(start), head)
    invariant every at in 0..rows.size {
      if (old rows)[at].size > 0 { rows[at].size > 0 }
    }

    invariant rows[start].size > 0 or twos(head.state, rows.size) == start
    decreases rows.count(row => row.size == 0)

    spec before = rows
    var row = pack(registers[..step.words], step.word_bits)
    spec state = row
    row.extend(product.limbs)
    proof {
      linear.unpacks(recipe, registers[..recipe.words])
      joins_row(recipe, row, state, product.limbs)
    }

    found = eliminate(edit row, rows, step)
    proof if rows[start].size == 0 { chains.sweep_keeps(table, head, 0, found else rows.size) }
    lowest_bit = found else {
      // Later chains treat this one's states as zero.
      for edit stored in rows { stored.truncate(state_size) }

      proof {
        chains.chain_ends(recipe, table, head)
        chains.sweep_keeps_length(table, head, table.size)
        inverses.chain_ends(recipe, earlier, table, pow2(start), head)
        records_are_dropped(recipe, before, rows)
      }

      return Nat.from_limbs(row[state_size..])
    }

    rows[lowest_bit] = row
    proof {
      row_is_stored(recipe, before, rows[lowest_bit], lowest_bit, rows)
      chains.chain_grows(recipe, table, head, lowest_bit)
      inverses.chain_grows(recipe, earlier, table, pow2(start), head, lowest_bit)
      linear.advance_of_packed(recipe, registers[..recipe.words])
    }

    step.run(edit registers)
    spec lower_product = product
    product = product.shl(1)
    proof larger_has_no_fewer_limbs(lower_product, product)
    spec earlier = table
    spec head = head.next(recipe)
  }
}

// Lays the words' bits end to end, so that narrow words take no more room than wide ones.
fn pack(words: [u64], word_bits: Int) -> List<u64> {
  proved require 1 <= word_bits <= 64 and are_narrow(words, word_bits)
  claim result.size == (word_bits * words.size).ceil_div(64)
  claim limbs_value(result) == packed(words, word_bits)
  claim never panics

  var limbs = List<u64>(), pending: u64 = 0, pending_bits = 0
  for at, word in words {
    invariant 0 <= pending_bits < 64 and pending < pow2(pending_bits)
    invariant 64 * limbs.size + pending_bits == word_bits * at
    invariant limbs_value(limbs) + pow2(64 * limbs.size) * pending == packed(words[..at], word_bits)

    proof word_is_joined(words, word_bits, at, limbs, pending, pending_bits)
    joined = i128(pending) + (i128(word) << pending_bits)
    pending_bits += word_bits
    if pending_bits >= 64 {
      proof limb_is_filled(limbs, joined, pending_bits)
      limbs.push(u64.wrap(joined))
      pending = u64(joined >> 64)
      pending_bits -= 64
    } else {
      pending = u64(joined)
    }
  }

  proof limbwise.value_grows(limbs, pending)
  if pending_bits > 0 { limbs.push(pending) }
  limbs
}

// Adds rows to this one until its state's lowest bit has no row, and returns that bit. Returns none
// if nothing is left of the state.
simd fn eliminate(edit row: [u64], rows: [List<u64>], step: Step) -> Int? {
  spec recipe = step.recipe
  spec table = table_of(recipe, rows)
  spec given = row_of(recipe, old row)
  proved require are_rows(recipe, rows) and is_row(recipe, row)
  proved require every other in rows { other.size <= row.size }
  claim match result {
    some(bit) => 0 <= bit < rows.size
      and rows[bit].size == 0
      and twos(row_of(recipe, row).state, rows.size) == bit
    none => row_of(recipe, row).state == 0
  }

  claim is_row(recipe, row) and row_of(recipe, row) == sweep(table, given, result else rows.size)
  claim terminates
  claim never panics

  spec var swept = 0
  for limb in 0..rows.size.ceil_div(64) {
    invariant is_swept(recipe, table, given, row, swept)
      and every lower in 0..limb { row[lower] == 0 }

    while row[limb] != 0 {
      invariant is_swept(recipe, table, given, row, swept)
        and every lower in 0..limb { row[lower] == 0 }
      decreases rows.size - swept

      lowest_bit = 64 * limb + row[limb].trailing_zeros()
      proof {
        lowest_bit_of_row(recipe, row, limb)
        chains.sweep_skips(table, given, swept, lowest_bit)
      }

      other = rows[lowest_bit]
      if other.is_empty() { return lowest_bit }

      spec before = row
      xor_into(edit row[..other.size], other)
      spec swept = lowest_bit + 1
      proof {
        rows_add(recipe, before, other, row)
        chains.sweep_clears(table, given, lowest_bit)
        lower_limbs_are_zero(recipe, row, limb)
      }
    }
  }

  proof {
    nothing_is_left(recipe, row)
    chains.sweep_skips(table, given, swept, rows.size)
  }

  none
}
