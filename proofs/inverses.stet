// Why the polynomial's constant term is 1 exactly when the step is one-to-one.
//
// If it's 1, dividing by x undoes a step. For the other way, take a chain that begins at e. Each of
// its rows, with e added if its record has a constant term, is one step after a sum of earlier
// rows. So if the last record had none, the chain's last state would be one step after such a sum.
// But it's one step after a state that was new, and a one-to-one step can't reach it from both.

import ../shift_recipe { ShiftRecipe, Words }
import ./bits { is_set, packed, xor }
import ./chains { Row, is_triangular, sweep, without_records }
import ./linear { advance, applied, digits, fits, state_bits }
import ./powers { divides_out }
import ./remainders { Divisor }
import ./twos as factors { twos }

pub proof fn constant_term_inverts(recipe: ShiftRecipe, divisor: Divisor) {
  require divides_out(recipe, divisor), divisor.lower_terms % 2 == 1
  claim recipe.is_one_to_one()

  prove every a: Words {
    every b: Words { not recipe.collide(a.list, b.list) }
  } by {
    steps_back(recipe, divisor, a.list)
  }
}

proof fn steps_back(recipe: ShiftRecipe, divisor: Divisor, state: [u64]) {
  require divides_out(recipe, divisor), divisor.lower_terms % 2 == 1, recipe.is_state(state)

  spec earlier =
    applied(recipe, divisor.over_x(1), packed(recipe.after(state, 1), recipe.word_bits))
  claim digits(earlier, recipe.word_bits, recipe.words) == state

  number = packed(state, recipe.word_bits)
  linear.unpacks(recipe, state)
  linear.advance_of_zero(recipe)
  linear.applied_commutes(recipe, divisor.over_x(1), number)
  powers.over_x_steps_back(recipe, divisor, 1, number)
}

proof fn advance_is_one_to_one(recipe: ShiftRecipe, a: Int, b: Int) {
  require recipe.is_one_to_one(),
    fits(recipe, a),
    fits(recipe, b),
    advance(recipe, a) == advance(recipe, b)
  claim a == b

  (left, right) =
    (digits(a, recipe.word_bits, recipe.words), digits(b, recipe.word_bits, recipe.words))
  linear.step_keeps_state(recipe, left)
  linear.step_keeps_state(recipe, right)
  linear.unpacks(recipe, recipe.after(left, 1))
  linear.unpacks(recipe, recipe.after(right, 1))
  bits.packed_from_digits(left, recipe.word_bits, a)
  bits.packed_from_digits(left, recipe.word_bits, b)
}

spec fn leftover(table: [Row], state: Int) -> Int {
  require state >= 0

  sweep(table, Row { state, record: 0 }, table.size).state
}

// Whether the state is a sum of the table's rows.
spec fn spans(table: [Row], state: Int) -> Bool {
  opaque

  claim not result or 0 <= state < pow2(table.size)

  0 <= state < pow2(table.size) and leftover(table, state) == 0
}

// Whether the second table has every row of the first.
spec fn extends(table: [Row], larger: [Row]) -> Bool {
  is_triangular(larger)
    and table.size == larger.size
    and every at, row in table { row.state == 0 or row.state == larger[at].state }
}

proof fn sweep_is_linear(table: [Row], a: Row, b: Row, sum: Row, count: Int) {
  require count <= table.size, sum.state == xor(a.state, b.state)
  decreases count
  claim sweep(table, sum, count).state
    == xor(sweep(table, a, count).state, sweep(table, b, count).state)

  if count > 0 {
    sweep_is_linear(table, a, b, sum, count - 1)
    (left, right) = (sweep(table, a, count - 1).state, sweep(table, b, count - 1).state)
    added = table[count - 1].state
    bits.above_of_xor(left, right, count - 1)
    bits.xor_regroups(
      left,
      right,
      if is_set(left, count - 1) { added } else { 0 },
      if is_set(right, count - 1) { added } else { 0 },
    )
  }
}

proof fn spans_zero(table: [Row]) {
  claim spans(table, 0), leftover(table, 0) == 0

  blank = Row { state: 0, record: 0 }
  sweep_is_linear(table, blank, blank, blank, table.size)
}

proof fn spans_sum(table: [Row], a: Int, b: Int) {
  require spans(table, a), spans(table, b)
  claim spans(table, xor(a, b))

  bits.xor_fits(a, b, table.size)
  sweep_is_linear(
    table,
    Row { state: a, record: 0 },
    Row { state: b, record: 0 },
    Row { state: xor(a, b), record: 0 },
    table.size,
  )
}

proof fn spans_row(table: [Row], at: Int) {
  require is_triangular(table), 0 <= at < table.size
  claim spans(table, table[at].state)

  row = Row { state: table[at].state, record: 0 }
  spans_zero(table)
  if row.state != 0 {
    chains.sweep_skips(table, row, 0, at)
    chains.sweep_clears(table, row, at)
    chains.sweep_skips(table, row, at + 1, table.size)
  }
}

proof fn spans_what_sweep_adds(table: [Row], larger: [Row], row: Row, count: Int) {
  require extends(table, larger), count <= table.size
  decreases count
  claim spans(larger, xor(row.state, sweep(table, row, count).state))

  spans_zero(larger)
  if count > 0 {
    (swept, added) = (sweep(table, row, count - 1).state, table[count - 1].state)
    spans_what_sweep_adds(table, larger, row, count - 1)
    spans_row(larger, count - 1)
    spans_sum(larger, xor(row.state, swept), added)
    bits.xor_associates(row.state, swept, added)
  }
}

// Finds a sum of the table's rows, below `limit`, that steps to this state. It's -1 if there's
// none.
spec fn source(recipe: ShiftRecipe, table: [Row], state: Int, limit: Int) -> Int {
  decreases limit
  claim result == -1 or (spans(table, result) and advance(recipe, result) == state)

  if limit <= 0 { return -1 }
  if spans(table, limit - 1) and advance(recipe, limit - 1) == state { return limit - 1 }
  source(recipe, table, state, limit - 1)
}

spec fn source_of(recipe: ShiftRecipe, table: [Row], state: Int) -> Int {
  source(recipe, table, state, pow2(table.size))
}

spec fn has_source(recipe: ShiftRecipe, table: [Row], state: Int) -> Bool {
  source_of(recipe, table, state) >= 0
}

proof fn source_is_found(recipe: ShiftRecipe, table: [Row], from: Int, limit: Int) {
  require spans(table, from), from < limit
  decreases limit
  claim source(recipe, table, advance(recipe, from), limit) >= 0

  if from < limit - 1 { source_is_found(recipe, table, from, limit - 1) }
}

proof fn zero_has_source(recipe: ShiftRecipe, table: [Row]) {
  claim has_source(recipe, table, 0)

  spans_zero(table)
  linear.advance_of_zero(recipe)
  source_is_found(recipe, table, 0, pow2(table.size))
}

proof fn sum_has_source(recipe: ShiftRecipe, table: [Row], a: Int, b: Int) {
  require a >= 0, b >= 0, has_source(recipe, table, a), has_source(recipe, table, b)
  claim has_source(recipe, table, xor(a, b))

  (from_a, from_b) = (source_of(recipe, table, a), source_of(recipe, table, b))
  spans_sum(table, from_a, from_b)
  linear.advance_is_linear(recipe, from_a, from_b)
  source_is_found(recipe, table, xor(from_a, from_b), pow2(table.size))
}

proof fn keeps_source(recipe: ShiftRecipe, table: [Row], larger: [Row], state: Int) {
  require extends(table, larger), has_source(recipe, table, state)
  claim has_source(recipe, larger, state)

  from = source_of(recipe, table, state)
  spans_what_sweep_adds(table, larger, Row { state: from, record: 0 }, table.size)
  source_is_found(recipe, larger, from, pow2(larger.size))
}

// The row's state, with the chain's first state added if the record has a constant term.
spec fn offset(row: Row, first: Int) -> Int {
  require first >= 0
  claim result >= 0

  xor(row.state, if row.record % 2 == 1 { first } else { 0 })
}

spec fn have_sources(recipe: ShiftRecipe, earlier: [Row], table: [Row], first: Int) -> Bool {
  first >= 0 and every row in table { has_source(recipe, earlier, offset(row, first)) }
}

proof fn what_sweep_adds_has_source(
  recipe: ShiftRecipe,
  earlier: [Row],
  table: [Row],
  first: Int,
  row: Row,
  count: Int,
) {
  require first >= 0, have_sources(recipe, earlier, table, first), count <= table.size
  decreases count
  claim has_source(
    recipe,
    earlier,
    xor(offset(row, first), offset(sweep(table, row, count), first)),
  )

  zero_has_source(recipe, earlier)
  if count > 0 {
    (swept, added) = (sweep(table, row, count - 1), table[count - 1])
    what_sweep_adds_has_source(recipe, earlier, table, first, row, count - 1)
    offsets_add(swept, added, first)
    sum_has_source(
      recipe,
      earlier,
      xor(offset(row, first), offset(swept, first)),
      offset(added, first),
    )
    bits.xor_associates(offset(row, first), offset(swept, first), offset(added, first))
  }
}

proof fn offsets_add(a: Row, b: Row, first: Int) {
  require first >= 0
  claim offset(a.plus(b), first) == xor(offset(a, first), offset(b, first))

  bits.xor_regroups(
    a.state,
    b.state,
    if a.record % 2 == 1 { first } else { 0 },
    if b.record % 2 == 1 { first } else { 0 },
  )
}

// Between chains, a one-to-one step leaves the product a constant term.
pub spec fn keeps_constant(recipe: ShiftRecipe, table: [Row], product: Int) -> Bool {
  opaque
  not recipe.is_one_to_one()
    or (product % 2 == 1
      and every row in table { row.record == 0 and has_source(recipe, table, row.state) })
}

// The same within a chain. `earlier` is the table without its latest row.
pub spec fn will_keep_constant(
  recipe: ShiftRecipe,
  earlier: [Row],
  table: [Row],
  first: Int,
  head: Row,
) -> Bool {
  opaque
  if not recipe.is_one_to_one() { return true }
  first >= 0
    and fits(recipe, head.state)
    and extends(earlier, table)
    and have_sources(recipe, earlier, table, first)
    and has_source(recipe, table, offset(head, first))
    and if head.record % 2 == 1 {
      not spans(table, head.state)
    } else {
      not has_source(recipe, earlier, head.state)
    }
}

pub proof fn starts_with_constant(recipe: ShiftRecipe, table: [Row]) {
  require every row in table { row.state == 0 and row.record == 0 }
  claim keeps_constant(recipe, table, 1)

  zero_has_source(recipe, table)
}

proof fn record_is_ignored(table: [Row], row: Row) {
  claim sweep(table, row, table.size).state == leftover(table, row.state)

  spans_zero(table)
  sweep_is_linear(
    table,
    Row { state: row.state, record: 0 },
    Row { state: 0, record: 0 },
    row,
    table.size,
  )
}

proof fn new_state_is_unspanned(table: [Row], head: Row, from: Int) {
  require is_triangular(table), 0 <= from <= table.size

  spec bit = twos(sweep(table, head, from).state, table.size)

  require bit < table.size, table[bit].state == 0

  claim not spans(table, head.state)

  chains.sweep_keeps(table, head, from, table.size)
  record_is_ignored(table, head)
}

pub proof fn chain_starts(recipe: ShiftRecipe, table: [Row], head: Row, start: Int) {
  require table.size == state_bits(recipe),
    is_triangular(table),
    keeps_constant(recipe, table, head.record)
  require 0 <= start < table.size, table[start].state == 0, head.state == pow2(start)
  claim will_keep_constant(recipe, table, table, head.state, head)

  pow2_grows(start + 1, table.size)
  factors.twos_of_power(start, table.size)
  new_state_is_unspanned(table, head, 0)
}

pub proof fn chain_grows(
  recipe: ShiftRecipe,
  earlier: [Row],
  table: [Row],
  first: Int,
  head: Row,
  bit: Int,
) {
  require table.size == state_bits(recipe), 0 <= bit < table.size, table[bit].state == 0

  spec row = sweep(table, head, bit)
  spec grown = table.with_item_at(bit, row)

  require is_triangular(table), is_triangular(grown), twos(row.state, table.size) == bit
  require will_keep_constant(recipe, earlier, table, first, head)

  claim will_keep_constant(recipe, table, grown, first, head.next(recipe))

  if not recipe.is_one_to_one() { return }

  // The old rows keep their sources, and the new one is a sum of those and the head.
  prove every at in 0..table.size { has_source(recipe, table, offset(table[at], first)) } by {
    keeps_source(recipe, earlier, table, offset(table[at], first))
  }

  what_sweep_adds_has_source(recipe, table, table, first, head, bit)
  sum_has_source(recipe, table, offset(head, first), xor(offset(head, first), offset(row, first)))
  bits.xor_cancels(offset(head, first), offset(row, first))

  // The next head's only source is this one, which takes the new row to make.
  next = advance(recipe, head.state)
  linear.advance_fits(recipe, head.state)
  spans_what_sweep_adds(table, grown, head, bit)
  spans_row(grown, bit)
  spans_sum(grown, xor(head.state, row.state), row.state)
  source_is_found(recipe, grown, head.state, pow2(grown.size))
  new_state_is_unspanned(table, head, bit)
  if has_source(recipe, table, next) {
    advance_is_one_to_one(recipe, source_of(recipe, table, next), head.state)
  }
}

pub proof fn chain_ends(recipe: ShiftRecipe, earlier: [Row], table: [Row], first: Int, head: Row) {
  spec last = sweep(table, head, table.size)
  spec settled = without_records(table)

  require table.size == state_bits(recipe), is_triangular(settled), last.state == 0
  require will_keep_constant(recipe, earlier, table, first, head)

  claim keeps_constant(recipe, settled, last.record)

  if not recipe.is_one_to_one() { return }

  record_is_ignored(table, head)
  unfold spans(table, head.state)
  what_sweep_adds_has_source(recipe, earlier, table, first, head, table.size)

  // So the chain's first state has a source, and then so has every row.
  keeps_source(recipe, earlier, table, xor(head.state, first))
  sum_has_source(recipe, table, head.state, xor(head.state, first))
  bits.xor_cancels(head.state, first)
  prove every at in 0..table.size { has_source(recipe, settled, table[at].state) } by {
    keeps_source(recipe, earlier, table, offset(table[at], first))
    bits.xor_cancels(table[at].state, first)
    keeps_source(recipe, table, settled, table[at].state)
  }
}
