// Why a batch's states are its worker's, and no other's.

part of plan

proof fn parts_of_streams_are_apart<W: Word>(
  spacing: Spacing,
  workers: Int,
  a: Int,
  a_done: Int,
  first: Stream<W>,
  b: Int,
  b_done: Int,
  second: Stream<W>,
) {
  spec (a_size, b_size) = (first.length.value(), second.length.value())

  require spacing.has_room(workers), 0 <= a < workers, 0 <= b < workers, a != b
  require a_done >= 0, a_done + a_size <= spacing.length
  require b_done >= 0, b_done + b_size <= spacing.length
  require first.start.number() == spacing.state(a, a_done)
  require second.start.number() == spacing.state(b, b_done)

  claim are_apart(spacing.rule, first, a_size, second)

  (a_start, b_start) = (first.start.number(), second.start.number())
  prove every i in 0..a_size {
    every j in 0..b_size {
      spacing.rule.after(a_start, i) != spacing.rule.after(b_start, j)
    }
  } by {
    stream_is_walk(spacing, a, a_done)
    stream_is_walk(spacing, b, b_done)
    clash_leaves_no_room(spacing, workers, a, a_done + i, b, b_done + j)
  }
}
