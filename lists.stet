// Checks each of many streams against all the others, without comparing them in pairs.

part of lcg

// Lays a stream on the line that spans.stet searches. The cycles are in order of their homes, and
// each has room for twice as many states as the generator has.
fn Lcg.span_of(self, stream: Stream<W>) -> Span {
  home = @home(stream.start)
  offset = @distance_on_cycle(home, stream.start) else panic("the home is on the same cycle")
  period = @period(home) catch _ { panic("the home is a state") }

  start = home.to_big().shl(@bits + 1).add(offset)
  Span { start, end: start.add(smaller(stream.length, period)), start_again: start.add(period) }
}

// Returns the least state of the cycle that this one is on. Steps that are taken in pairs keep some
// of the low bits, and give the rest every value. So it's this state or the next, with the rest 0.
fn Lcg.home(self, state: W) -> W {
  kept = low_mask<W>(@lowest_changed_bit(state, 1))
  (even, odd) = (state.masked(kept), @next(state).masked(kept))
  if is_less(odd.to_big(), even.to_big()) { odd } else { even }
}
