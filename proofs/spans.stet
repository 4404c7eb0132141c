// What the findings on a line of spans mean, and why the search gives them.

part of spans

internal spec fn Span.holds(self, place: Int) -> Bool { @start.value() <= place < @end.value() }

internal spec fn Span.starts_at(self, place: Int) -> Bool {
  @start.value() < @end.value() and (place == @start.value() or place == @start_again.value())
}

internal spec fn Span.holds_start(self, other: Span) -> Bool {
  other.start.value() < other.end.value()
    and (@holds(other.start.value()) or @holds(other.start_again.value()))
}

// Whether none of the first `count` spans holds this stream's start, apart from its own.
internal spec fn is_unheld(spans: [Span], stream: Int, count: Int) -> Bool {
  require 0 <= stream < spans.size, count <= spans.size

  every other in 0..count {
    other == stream or not spans[other].holds_start(spans[stream])
  }
}

// Whether this names the lowest-numbered holder of a stream's start, or else none of the first
// `count` spans is one.
internal spec fn is_holder_found(spans: [Span], stream: Int, count: Int, finding: Finding) -> Bool {
  require 0 <= stream < spans.size, count <= spans.size

  :overlapping(found) = finding else return is_unheld(spans, stream, count)
  if found.other >= spans.size or found.other == stream { return false }
  place = spans[found.other].start.value() + found.other_position.value()
  found.position.value() == 0
    and spans[found.other].holds(place)
    and spans[stream].starts_at(place)
    and is_unheld(spans, stream, found.other)
}

// Whether a start at this place is outside the span, or no earlier than what was found.
internal spec fn is_no_sooner(span: Span, finding: Finding, place: Int, stream: Int) -> Bool {
  position = place - span.start.value()
  if position <= 0 or not span.holds(place) { return true }
  :overlapping(found) = finding else return false
  position > found.position.value()
    or (position == found.position.value() and stream >= found.other)
}

// Whether this names the first start that comes after the span's own, if the span gets that far.
internal spec fn is_next_start(spans: [Span], span: Span, finding: Finding) -> Bool {
  is_first = every other in 0..spans.size {
    if spans[other].start.value() < spans[other].end.value() {
      is_no_sooner(span, finding, spans[other].start.value(), other)
        and is_no_sooner(span, finding, spans[other].start_again.value(), other)
    }
  }

  :overlapping(found) = finding else return is_first
  place = span.start.value() + found.position.value()
  is_first
    and found.position.value() > 0
    and found.other_position.value() == 0
    and found.other < spans.size
    and span.holds(place)
    and spans[found.other].starts_at(place)
}

internal spec fn is_right_on_line(spans: [Span], stream: Int, finding: Finding) -> Bool {
  opaque

  require 0 <= stream < spans.size

  (finding is :overlapping(_) and is_holder_found(spans, stream, spans.size, finding))
    or (is_unheld(spans, stream, spans.size) and is_next_start(spans, spans[stream], finding))
}

spec fn are_holders_found(spans: [Span], count: Int, findings: [Finding]) -> Bool {
  findings.size == spans.size
    and count <= spans.size
    and every stream in 0..spans.size { is_holder_found(spans, stream, count, findings[stream]) }
}

spec fn has_mark(marks: [Mark], place: Int, stream: Int) -> Bool {
  any mark in marks { mark.place.value() == place and mark.stream == stream }
}

// Whether these are the marks of the first `count` spans.
spec fn are_marks(marks: [Mark], spans: [Span], count: Int) -> Bool {
  count <= spans.size
    and (every mark in marks {
      mark.stream < count and spans[mark.stream].starts_at(mark.place.value())
    })
    and every stream in 0..count {
      if spans[stream].start.value() < spans[stream].end.value() {
        has_mark(marks, spans[stream].start.value(), stream)
          and has_mark(marks, spans[stream].start_again.value(), stream)
      }
    }
}

spec fn are_in_order(marks: [Mark]) -> Bool {
  every j in 0..marks.size {
    every i in 0..j {
      marks[i].place.value() < marks[j].place.value()
        or (marks[i].place.value() == marks[j].place.value() and marks[i].stream <= marks[j].stream)
    }
  }
}

spec fn are_links(links: [Int]) -> Bool {
  every i in 0..links.size {
    i <= links[i] < links.size and every skipped in i..links[i] { links[skipped] != skipped }
  }
}

// Whether this mark leaves the holder nothing to do.
spec fn is_seen(mark: Mark, holder: Int, span: Span, findings: [Finding]) -> Bool {
  mark.place.value() < span.start.value()
    or mark.stream == holder
    or (mark.stream < findings.size and findings[mark.stream] is :overlapping(_))
}

proof fn turn_is_over(spans: [Span], marks: [Mark], holder: Int, at: Int, findings: [Finding]) {
  require are_marks(marks, spans, spans.size), are_in_order(marks)
  require 0 <= holder < spans.size, are_holders_found(spans, holder, findings)
  require 0 <= at <= marks.size
  require at == marks.size or marks[at].place.value() >= spans[holder].end.value()
  require every i in 0..at { is_seen(marks[i], holder, spans[holder], findings) }
  claim are_holders_found(spans, holder + 1, findings)
}

spec fn is_next_mark(span: Span, marks: [Mark], finding: Finding) -> Bool {
  is_first = every mark in marks { is_no_sooner(span, finding, mark.place.value(), mark.stream) }
  :overlapping(found) = finding else return is_first
  place = span.start.value() + found.position.value()
  is_first
    and found.position.value() > 0
    and found.other_position.value() == 0
    and span.holds(place)
    and has_mark(marks, place, found.other)
}
