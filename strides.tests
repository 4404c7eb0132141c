import ./numbers { minus, nat, two_to_the }

fn plain_first_holder(place: Int, stride: Int, length: Int, period: Int) -> Nat? {
  for worker in 0..period {
    if (place - worker * stride).floor_mod(period) < length { return nat(worker) }
  }

  none
}

test "on every short cycle, the first holder is the one that a search finds" {
  for period in 1..=17 {
    for place in 0..=period + 1 {
      for stride in 0..=2 * period {
        for length in 0..=period + 1 {
          expect first_holder(nat(place), nat(stride), nat(length), nat(period))
            == plain_first_holder(place, stride, length, period)
        }
      }
    }
  }
}

test "on longer cycles, the first holder is the one that a search finds" (
  place: u16,
  stride: u16,
  length: u8,
  last_place: u16,
) {
  period = Int(last_place) + 1
  expect first_holder(nat(place), nat(stride), nat(length), nat(period))
    == plain_first_holder(place, stride, length, period)
}

test "a holder that's very far off is found at once" {
  period = two_to_the(256)
  last = minus(period, nat(1))
  expect first_holder(last, nat(1), nat(1), period) == last
  expect first_holder(nat(1), last, nat(1), period) == last
  expect first_holder(last, nat(2), nat(1), period) is none
}

test "neighboring Fibonacci numbers take the most rounds, and still give the answer" {
  var stride = nat(1), period = nat(2)
  while period.bit_length() < 256 { (stride, period) = (period, stride.add(period)) }

  worker = period.shr(1)
  expect first_holder(worker.mul(stride), stride, nat(1), period) == worker
}
