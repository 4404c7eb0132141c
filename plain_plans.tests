// A slow and obvious plan, which lays out every state of each worker's stream by single steps.

import ./numbers { nat }
import ./plain_lcg { TinyLcg }
import ./plan { Origin }

pub fn origin(worker: Int, position: Int) -> Origin {
  Origin { worker: nat(worker), position: nat(position) }
}

// Adds workers until one would share a state, and returns the states of those before it.
pub fn plain_streams(tiny: TinyLcg, seed: u64, stride: Size, length: Size) -> List<List<u64>> {
  var streams = List<List<u64>>(), used = Set<u64>(), start = seed
  loop {
    states = tiny.walk(start, length)
    if states.any(state => used.has(state)) { return streams }
    used.extend(states)
    streams.push(states)
    start = tiny.walk(start, stride + 1)[stride]
  }
}

pub fn plain_origin(streams: [List<u64>], state: u64) -> Origin? {
  for worker, states in streams {
    if states.find(state) is some(position) { return origin(worker, position) }
  }

  none
}
