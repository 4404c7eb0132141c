// A slow and obvious check of a list of streams, given every state of each.

import ./list_findings { Finding, Overlap }
import ./numbers { nat }

pub fn overlap(position: Int, other: Size, other_position: Int) -> Finding {
  :overlapping(Overlap { position: nat(position), other, other_position: nat(other_position) })
}

pub fn plain_findings(streams: [List<u64>]) -> List<Finding> {
  List.filled_by(streams.size, number => plain_finding(streams, number))
}

fn plain_finding(streams: [List<u64>], number: Int) -> Finding {
  for position, state in streams[number] {
    for other, states in streams {
      if other != number and states.find(state) is some(found) {
        return overlap(position, other, found)
      }
    }
  }

  :separate
}
