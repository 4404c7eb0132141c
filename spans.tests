import ./numbers { nat }
import ./plain_lists { plain_findings }

// A stream on one of two cycles, whose states count up from 0 and from 100.
data Run { is_on_second: Bool, start: u8, length: u8 }

fn expect_plain_findings(runs: [Run], period: Int) {
  var spans = List<Span>(), streams = List<List<u64>>()
  for run in runs {
    base = if run.is_on_second { 100 } else { 0 }
    (offset, length) = (Int(run.start) % period, Int(run.length) % (period + 1))
    start = base + offset
    spans.push(Span {
      start: nat(start),
      end: nat(start + length),
      start_again: nat(start + period),
    })

    streams.push(List.filled_by(length, steps => u64(base + (offset + steps) % period)))
  }

  expect check_spans(spans) == plain_findings(streams)
}

test "every three spans of a short cycle overlap as their states say" {
  runs =
    List.filled_by(20, at => Run { is_on_second: false, start: u8(at % 4), length: u8(at / 4) })
  for a in runs {
    for b in runs {
      for c in runs { expect_plain_findings([a, b, c], period: 4) }
    }
  }
}

test "any number of spans on two cycles overlap as their states say" (runs: List<Run>) {
  for period in [1, 2, 7, 50] { expect_plain_findings(runs, period) }
}
