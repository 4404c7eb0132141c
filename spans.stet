// Finds the overlaps among many streams on cycles, once each has been given its place on a line.
//
// Every cycle has a stretch of the line to itself, where it's laid out twice in a row, so that a
// stream which wraps round is still one span. One stream can only enter another through its start.
// So a stream's earliest shared state is its own start, if another stream holds that, and otherwise
// the next start that it comes to.

part proofs/spans

import big { Nat }
import ./counts { difference, is_less }
import ./list_findings { Finding, Overlap }

// A stream holds the places from `start` up to `end`, which is at most a period further on. Its
// first state is also at `start_again`, in the cycle's second round.
internal data Span { start: Nat, end: Nat, start_again: Nat }

// A place where the first state of a stream is.
type Mark { place: Nat, stream: Size }

internal fn check_spans(spans: [Span]) -> List<Finding> {
  claim result.size == spans.size
  claim every stream in 0..spans.size { is_right_on_line(spans, stream, result[stream]) }

  marks = marks_in_order(spans)
  var findings = held_starts(spans, marks)
  for stream, span in spans {
    invariant every done in 0..stream { is_right_on_line(spans, done, findings[done]) }

    if findings[stream] is :separate { findings[stream] = next_start(span, marks) }
  }

  findings
}

// An empty stream has no marks.
fn marks_in_order(spans: [Span]) -> List<Mark> {
  claim are_marks(result, spans, spans.size), are_in_order(result)

  var marks = List<Mark>()
  for stream, span in spans {
    invariant are_marks(marks, spans, stream)

    if not is_less(span.start, span.end) { continue }
    marks.push(Mark { place: span.start, stream })
    marks.push(Mark { place: span.start_again, stream })
  }

  marks.sort_with(comes_before)
  marks
}

fn comes_before(a: Mark, b: Mark) -> Bool {
  order = a.place.compare(b.place)
  order < 0 or (order == 0 and a.stream < b.stream)
}

// Finds the lowest-numbered other stream that holds each stream's start. The streams take turns,
// and each closes the marks that it holds, so that later ones don't spend time on them.
fn held_starts(spans: [Span], marks: [Mark]) -> List<Finding> {
  proved require are_marks(marks, spans, spans.size), are_in_order(marks)
  claim are_holders_found(spans, spans.size, result)

  var findings = List.filled(spans.size, Finding.separate)
  var links = List.filled_by(marks.size + 1, at => at)
  for holder, span in spans {
    invariant are_holders_found(spans, holder, findings)
    invariant links.size == marks.size + 1 and are_links(links)
    invariant every i in 0..marks.size {
      links[i] == i or findings[marks[i].stream] is :overlapping(_)
    }

    var at = first_open(edit links, marks.partition_point(mark => is_less(mark.place, span.start)))
    while at < marks.size and is_less(marks[at].place, span.end) {
      invariant are_holders_found(spans, holder, findings)
      invariant 0 <= at <= marks.size and links.size == marks.size + 1 and are_links(links)
      invariant every i in 0..marks.size {
        links[i] == i or findings[marks[i].stream] is :overlapping(_)
      }

      invariant at == marks.size or span.start.value() <= marks[at].place.value()
      invariant every i in 0..at { is_seen(marks[i], holder, span, findings) }
      decreases marks.size - at

      mark = marks[at]
      if mark.stream != holder {
        links[at] = at + 1
        if findings[mark.stream] is :separate {
          other_position = difference(mark.place, span.start)
          findings[mark.stream] =
            :overlapping(Overlap { position: Nat.zero(), other: holder, other_position })
        }
      }

      at = first_open(edit links, at + 1)
    }

    proof turn_is_over(spans, marks, holder, at, findings)
  }

  findings
}

// An open mark links to itself, and a closed one to a later mark, with none that's open in between.
// Each search halves the path that it follows, which keeps the total time near linear.
fn first_open(edit links: [Int], from: Int) -> Int {
  proved require 0 <= from < links.size, are_links(links)
  claim are_links(links), from <= result < links.size
  claim every i in 0..links.size { (links[i] == i) == ((old links)[i] == i) }
  claim every i in from..result { links[i] != i }

  var at = from
  while links[at] != at {
    decreases links.size - at

    links[at] = links[links[at]]
    at = links[at]
  }

  at
}

// The finding for a stream whose start no other holds. The only others that hold the next start
// are then those that begin there, and the lowest-numbered has the first mark.
fn next_start(span: Span, marks: [Mark]) -> Finding {
  proved require are_in_order(marks)
  claim is_next_mark(span, marks, result)

  at = marks.partition_point(mark => not is_less(span.start, mark.place))
  next = marks.get(at) else return :separate
  if not is_less(next.place, span.end) { return :separate }

  position = difference(next.place, span.start)
  :overlapping(Overlap { position, other: next.stream, other_position: Nat.zero() })
}
