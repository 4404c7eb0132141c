// Why following chains of states finds a polynomial that sends every state to 0.
//
// Say that a chain begins at e, when the product so far is Q. Each of its rows has a state
// v = G(T) e, apart from states that Q already sends to 0, and the record R = G Q. So any two rows
// *agree*: R1(T) v2 = R2(T) v1. Sums of rows agree too, and one whose state is 0 has a record that
// sends every other row's state to 0.

import ../shift_recipe { ShiftRecipe }
import ./bits { is_set, xor }
import ./linear { advance, annihilates, applied, fits, state_bits }
import ./twos as factors { twos }

// A missing row is all 0.
pub spec data Row { state: Int, record: Int } where state >= 0 and record >= 0

pub spec fn Row.plus(self, other: Row) -> Row {
  Row { state: xor(@state, other.state), record: xor(@record, other.record) }
}

// Whether each row that's there has its own index as its state's lowest bit.
pub spec fn is_triangular(table: [Row]) -> Bool {
  every at, row in table {
    row.state < pow2(table.size)
      and if row.state == 0 { row.record == 0 } else { twos(row.state, table.size) == at }
  }
}

// Goes through the lowest `count` bits, and adds the table's row for each one that's set.
pub spec fn sweep(table: [Row], row: Row, count: Int) -> Row {
  require count <= table.size

  if count <= 0 { return row }
  swept = sweep(table, row, count - 1)
  if is_set(swept.state, count - 1) { swept.plus(table[count - 1]) } else { swept }
}

pub proof fn twos_of_xor(a: Int, b: Int, most: Int) {
  require a >= 0, b >= 0
  decreases most
  claim if twos(a, most) != twos(b, most) {
    twos(xor(a, b), most) == min(twos(a, most), twos(b, most))
  }

  claim if twos(a, most) == twos(b, most) < most { twos(xor(a, b), most) > twos(a, most) }

  if most > 0 and a % 2 == 0 and b % 2 == 0 { twos_of_xor(a / 2, b / 2, most - 1) }
}

pub proof fn lowest_bit_is_set(number: Int, most: Int, bit: Int) {
  require number >= 0, 0 <= bit <= twos(number, most), bit < most
  decreases bit
  claim is_set(number, bit) == (bit == twos(number, most))

  if bit > 0 { lowest_bit_is_set(number / 2, most - 1, bit - 1) }
}

pub proof fn sweep_fits(table: [Row], row: Row, count: Int) {
  require is_triangular(table), count <= table.size, row.state < pow2(table.size)
  decreases count
  claim sweep(table, row, count).state < pow2(table.size)

  if count > 0 {
    sweep_fits(table, row, count - 1)
    bits.xor_fits(sweep(table, row, count - 1).state, table[count - 1].state, table.size)
  }
}

// Nothing happens at bits that aren't set.
pub proof fn sweep_skips(table: [Row], row: Row, from: Int, to: Int) {
  require 0 <= from <= to <= table.size, to <= twos(sweep(table, row, from).state, table.size)
  decreases to
  claim sweep(table, row, to) == sweep(table, row, from)

  if from < to {
    sweep_skips(table, row, from, to - 1)
    lowest_bit_is_set(sweep(table, row, from).state, table.size, to - 1)
  }
}

// Adding the row for the lowest bit clears that bit.
pub proof fn sweep_clears(table: [Row], row: Row, bit: Int) {
  require is_triangular(table), 0 <= bit < table.size, table[bit].state != 0

  spec swept = sweep(table, row, bit)

  require twos(swept.state, table.size) == bit

  claim sweep(table, row, bit + 1) == swept.plus(table[bit])
  claim twos(sweep(table, row, bit + 1).state, table.size) > bit

  lowest_bit_is_set(swept.state, table.size, bit)
  twos_of_xor(swept.state, table[bit].state, table.size)
}

// A lowest bit that has no row stays where it is.
pub proof fn sweep_keeps(table: [Row], row: Row, from: Int, to: Int) {
  require is_triangular(table), 0 <= from <= to <= table.size

  spec bit = twos(sweep(table, row, from).state, table.size)

  require bit < table.size, table[bit].state == 0
  decreases to

  claim twos(sweep(table, row, to).state, table.size) == bit

  if from < to {
    sweep_keeps(table, row, from, to - 1)
    swept = sweep(table, row, to - 1)
    if to - 1 <= bit { lowest_bit_is_set(swept.state, table.size, to - 1) }
    twos_of_xor(swept.state, table[to - 1].state, table.size)
  }
}

// One more than a polynomial's degree, or 0 if it's 0.
pub spec fn length(polynomial: Int) -> Int {
  decreases polynomial
  claim result >= 0, (result == 0) == (polynomial <= 0)

  if polynomial <= 0 { 0 } else { 1 + length(polynomial / 2) }
}

// Whether this row's record has a higher term than any in the table.
pub spec fn leads(row: Row, table: [Row]) -> Bool {
  row.record > 0 and every other in table { length(other.record) < length(row.record) }
}

proof fn xor_keeps_length(a: Int, b: Int) {
  require a >= 0, b >= 0, length(b) < length(a)
  decreases a
  claim length(xor(a, b)) == length(a)

  if b > 0 { xor_keeps_length(a / 2, b / 2) }
}

// Nothing can cancel that term, which is why a chain's product is never 0.
pub proof fn sweep_keeps_length(table: [Row], row: Row, count: Int) {
  require leads(row, table), count <= table.size
  decreases count
  claim length(sweep(table, row, count).record) == length(row.record)

  if count > 0 {
    sweep_keeps_length(table, row, count - 1)
    xor_keeps_length(sweep(table, row, count - 1).record, table[count - 1].record)
  }
}

spec fn agree(recipe: ShiftRecipe, a: Row, b: Row) -> Bool {
  applied(recipe, a.record, b.state) == applied(recipe, b.record, a.state)
}

spec fn all_agree(recipe: ShiftRecipe, table: [Row], row: Row) -> Bool {
  every other in table { agree(recipe, other, row) }
}

proof fn sweep_agrees(recipe: ShiftRecipe, table: [Row], row: Row, count: Int, other: Row) {
  require count <= table.size, all_agree(recipe, table, other), agree(recipe, row, other)
  decreases count
  claim agree(recipe, sweep(table, row, count), other)

  if count > 0 {
    sweep_agrees(recipe, table, row, count - 1, other)
    (swept, added) = (sweep(table, row, count - 1), table[count - 1])
    linear.applied_adds(recipe, swept.record, added.record, other.state)
    linear.applied_is_linear(recipe, other.record, swept.state, added.state)
  }
}

// Between chains, the product sends each row's state to 0.
pub spec fn is_settled(recipe: ShiftRecipe, table: [Row], product: Int) -> Bool {
  opaque
  product >= 0
    and every row in table { row.record == 0 and applied(recipe, product, row.state) == 0 }
}

// Within a chain, the rows agree with each other and with its latest state, `head`.
pub spec fn is_chain(recipe: ShiftRecipe, table: [Row], head: Row) -> Bool {
  opaque
  all_agree(recipe, table, head) and every row in table { all_agree(recipe, table, row) }
}

pub proof fn starts_settled(recipe: ShiftRecipe, table: [Row]) {
  require every row in table { row.state == 0 and row.record == 0 }
  claim is_settled(recipe, table, 1), is_triangular(table)

  linear.applied_is_linear(recipe, 1, 0, 0)
}

pub proof fn chain_starts(recipe: ShiftRecipe, table: [Row], head: Row) {
  require is_settled(recipe, table, head.record), head.record > 0
  claim is_chain(recipe, table, head), leads(head, table)
}

pub spec fn Row.next(self, recipe: ShiftRecipe) -> Row {
  Row { state: advance(recipe, @state), record: 2 * @record }
}

proof fn swept_head_agrees(recipe: ShiftRecipe, table: [Row], head: Row, count: Int) {
  require is_chain(recipe, table, head), count <= table.size

  spec swept = sweep(table, head, count)
  claim all_agree(recipe, table, swept), agree(recipe, swept, head)

  sweep_agrees(recipe, table, head, count, head)
}

pub proof fn chain_grows(recipe: ShiftRecipe, table: [Row], head: Row, bit: Int) {
  require is_chain(recipe, table, head), leads(head, table), 0 <= bit < table.size

  spec grown = table.with_item_at(bit, sweep(table, head, bit))
  claim is_chain(recipe, grown, head.next(recipe)), leads(head.next(recipe), grown)

  sweep_keeps_length(table, head, bit)
  swept_head_agrees(recipe, table, head, bit)
  prove every at in 0..grown.size { agree(recipe, grown[at], head.next(recipe)) } by {
    linear.applied_commutes(recipe, grown[at].record, head.state)
  }
}

pub spec fn without_records(table: [Row]) -> [Row] {
  claim result.size == table.size
  claim every at in 0..table.size { result[at] == Row { state: table[at].state, record: 0 } }

  table.map(row => Row { state: row.state, record: 0 })
}

pub proof fn chain_ends(recipe: ShiftRecipe, table: [Row], head: Row) {
  spec last = sweep(table, head, table.size)

  require is_chain(recipe, table, head), is_triangular(table), last.state == 0

  claim is_settled(recipe, without_records(table), last.record),
    is_triangular(without_records(table))

  swept_head_agrees(recipe, table, head, table.size)
  prove every at in 0..table.size { applied(recipe, last.record, table[at].state) == 0 } by {
    linear.applied_is_linear(recipe, table[at].record, 0, 0)
  }
}

proof fn full_table_clears(table: [Row], row: Row, count: Int) {
  require is_triangular(table), 0 <= count <= table.size, every other in table { other.state != 0 }
  decreases count
  claim twos(sweep(table, row, count).state, table.size) >= count

  if count > 0 {
    full_table_clears(table, row, count - 1)
    if twos(sweep(table, row, count - 1).state, table.size) == count - 1 {
      sweep_clears(table, row, count - 1)
    }
  }
}

proof fn sweep_is_unseen(recipe: ShiftRecipe, table: [Row], product: Int, row: Row, count: Int) {
  require is_settled(recipe, table, product), count <= table.size
  decreases count
  claim applied(recipe, product, sweep(table, row, count).state)
    == applied(recipe, product, row.state)

  if count > 0 {
    sweep_is_unseen(recipe, table, product, row, count - 1)
    linear.applied_is_linear(
      recipe,
      product,
      sweep(table, row, count - 1).state,
      table[count - 1].state,
    )
  }
}

// Once every bit has a row, every state is a sum of rows.
pub proof fn full_table_annihilates(recipe: ShiftRecipe, table: [Row], product: Int) {
  require table.size == state_bits(recipe),
    is_triangular(table),
    is_settled(recipe, table, product),
    product >= 0
  require every row in table { row.state != 0 }
  claim annihilates(recipe, product)

  linear.applied_is_linear(recipe, product, 0, 0)
  prove every state in 0..pow2(table.size) { applied(recipe, product, state) == 0 } by {
    row = Row { state, record: 0 }
    full_table_clears(table, row, table.size)
    sweep_fits(table, row, table.size)
    factors.twos_of_small(sweep(table, row, table.size).state, table.size)
    sweep_is_unseen(recipe, table, product, row, table.size)
  }
}
