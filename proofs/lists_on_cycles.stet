// Why comparing places on the line is the same as comparing states.

part of lcg

spec fn is_span_of<W: Word>(rule: Recurrence, stream: Stream<W>, span: Span) -> Bool {
  home = homes.home_of(rule, stream.start.number())
  period = pow2(cycles.period_bits(rule, home))
  offset = span.start.value() - home * pow2(rule.bits + 1)
  rule.multiplier % 2 == 1
    and 0 <= offset < period
    and rule.after(home, offset) == stream.start.number()
    and span.end.value() == span.start.value() + min(stream.length.value(), period)
    and span.start_again.value() == span.start.value() + period
}

spec fn period_of(span: Span) -> Int { span.start_again.value() - span.start.value() }

proof fn span_has_period<W: Word>(rule: Recurrence, stream: Stream<W>, span: Span) {
  require is_span_of(rule, stream, span)
  claim period_of(span) == pow2(cycles.period_bits(rule, stream.start.number())) <= pow2(rule.bits)

  home = homes.home_of(rule, stream.start.number())
  homes.same_cycle(rule, home, span.start.value() - home * pow2(rule.bits + 1))
  homes.period_fits(rule, home)
}

// One stream is at another's start exactly where the other has a mark.
proof fn marks_are_starts<W: Word>(
  rule: Recurrence,
  a: Stream<W>,
  a_span: Span,
  b: Stream<W>,
  b_span: Span,
  steps: Int,
) {
  require is_span_of(rule, a, a_span), is_span_of(rule, b, b_span), 0 <= steps < period_of(a_span)

  spec place = a_span.start.value() + steps
  claim (rule.after(a.start.number(), steps) == b.start.number())
    == (place == b_span.start.value() or place == b_span.start_again.value())

  span_has_period(rule, a, a_span)
  span_has_period(rule, b, b_span)
  room = pow2(rule.bits + 1)
  (a_home, b_home) = (homes.home_of(rule, a.start.number()), homes.home_of(rule, b.start.number()))
  if a_home == b_home {
    (a_offset, b_offset) =
      (a_span.start.value() - a_home * room, b_span.start.value() - a_home * room)
    cycles.steps_add(rule, a_home, a_offset, steps)
    cycles.same_place(rule, a_home, a_offset + steps, b_offset)
  } else {
    homes.same_cycle(rule, a.start.number(), steps)
    mul_monotonic(min(a_home, b_home) + 1, max(a_home, b_home), room)
  }
}

// A start that a stream holds has a mark in its span, at the first position that has that state.
proof fn start_is_marked<W: Word>(
  rule: Recurrence,
  a: Stream<W>,
  a_span: Span,
  b: Stream<W>,
  b_span: Span,
  steps: Int,
) {
  require is_span_of(rule, a, a_span), is_span_of(rule, b, b_span), b.length.value() > 0
  require 0 <= steps < a.length.value(), rule.after(a.start.number(), steps) == b.start.number()

  spec place = a_span.start.value() + steps % period_of(a_span)
  claim a_span.holds(place), b_span.starts_at(place), place <= a_span.start.value() + steps

  span_has_period(rule, a, a_span)
  cycles.same_place(rule, a.start.number(), steps, steps % period_of(a_span))
  marks_are_starts(rule, a, a_span, b, b_span, steps % period_of(a_span))
}

// If two walks meet, the longer one has passed through the other's start.
proof fn meeting_goes_back(rule: Recurrence, a: Int, i: Int, b: Int, j: Int) {
  require rule.multiplier % 2 == 1, a >= 0, 0 <= b < pow2(rule.bits), 0 <= j <= i
  require rule.after(a, i) == rule.after(b, j)
  claim rule.after(a, i - j) == b

  cycles.steps_add(rule, a, i - j, j)
  cycles.shared_bits_after(rule, rule.after(a, i - j), b, j)
  twos_of_small(rule.after(a, i - j) - b, rule.bits)
}

spec fn are_spans_of<W: Word>(rule: Recurrence, streams: [Stream<W>], spans: [Span]) -> Bool {
  spans.size == streams.size
    and every number in 0..streams.size { is_span_of(rule, streams[number], spans[number]) }
}

// If no other stream holds this one's start, each that it meets is entered through its own.
proof fn meeting_is_no_sooner<W: Word>(
  rule: Recurrence,
  streams: [Stream<W>],
  spans: [Span],
  finding: Finding,
  number: Int,
  i: Int,
  other: Int,
  j: Int,
) {
  require are_spans_of(rule, streams, spans), 0 <= number < spans.size, 0 <= other < spans.size
  require is_unheld(spans, number, spans.size), is_next_start(spans, spans[number], finding)
  require other != number,
    0 <= i < streams[number].length.value(),
    0 <= j < streams[other].length.value()

  spec a = streams[number]
  spec b = streams[other]
  spec is_shared = rule.after(a.start.number(), i) == rule.after(b.start.number(), j)
  claim if is_shared {
    finding is :overlapping(found)
      and (found.position.value() < i or (found.position.value() == i and found.other <= other))
  }

  if not is_shared { return }
  prove not spans[other].holds_start(spans[number])
  if i <= j {
    meeting_goes_back(rule, b.start.number(), j, a.start.number(), i)
    start_is_marked(rule, b, spans[other], a, spans[number], j - i)
  } else {
    meeting_goes_back(rule, a.start.number(), i, b.start.number(), j)
    start_is_marked(rule, a, spans[number], b, spans[other], i - j)
    marks_are_starts(rule, a, spans[number], b, spans[other], 0)
    marks_are_starts(rule, b, spans[other], a, spans[number], 0)
  }
}

proof fn next_start_is_right<W: Word>(
  rule: Recurrence,
  streams: [Stream<W>],
  spans: [Span],
  number: Int,
  finding: Finding,
) {
  require are_spans_of(rule, streams, spans), 0 <= number < spans.size
  require is_unheld(spans, number, spans.size), is_next_start(spans, spans[number], finding)
  claim finding.is_right(rule, streams, number)

  stream = streams[number]
  count = if finding is :overlapping(found) {
    found.position.value()
  } else {
    stream.length.value()
  }

  prove every other in 0..streams.size {
    every i in 0..count {
      every j in 0..streams[other].length.value() {
        if other != number {
          rule.after(stream.start.number(), i) != rule.after(streams[other].start.number(), j)
        }
      }
    }
  } by {
    meeting_is_no_sooner(rule, streams, spans, finding, number, i, other, j)
  }

  :overlapping(found) = finding else return
  marks_are_starts(rule, stream, spans[number], streams[found.other], spans[found.other], count)
  prove every lower in 0..found.other {
    every j in 0..streams[lower].length.value() {
      if lower != number {
        rule.after(streams[lower].start.number(), j) != rule.after(stream.start.number(), count)
      }
    }
  } by {
    meeting_is_no_sooner(rule, streams, spans, finding, number, count, lower, j)
  }
}

proof fn holder_is_right<W: Word>(
  rule: Recurrence,
  streams: [Stream<W>],
  spans: [Span],
  number: Int,
  finding: Finding,
) {
  require are_spans_of(rule, streams, spans), 0 <= number < spans.size
  require finding is :overlapping(_), is_holder_found(spans, number, spans.size, finding)
  claim finding.is_right(rule, streams, number)

  :overlapping(found) = finding else return
  (stream, holder, steps) = (streams[number], streams[found.other], found.other_position.value())
  marks_are_starts(rule, holder, spans[found.other], stream, spans[number], steps)
  span_has_period(rule, holder, spans[found.other])
  cycles.is_nearest(rule, holder.start.number(), steps)
  prove every lower in 0..found.other {
    every j in 0..streams[lower].length.value() {
      if lower != number {
        rule.after(streams[lower].start.number(), j) != stream.start.number()
      }
    }
  } by {
    if rule.after(streams[lower].start.number(), j) == stream.start.number() {
      start_is_marked(rule, streams[lower], spans[lower], stream, spans[number], j)
    }
  }
}

proof fn line_settles_finding<W: Word>(
  rule: Recurrence,
  streams: [Stream<W>],
  spans: [Span],
  number: Int,
  finding: Finding,
) {
  require are_spans_of(rule, streams, spans), 0 <= number < spans.size
  require is_right_on_line(spans, number, finding)
  claim finding.is_right(rule, streams, number)

  if finding is :overlapping(_) and is_holder_found(spans, number, spans.size, finding) {
    holder_is_right(rule, streams, spans, number, finding)
  } else {
    next_start_is_right(rule, streams, spans, number, finding)
  }
}
