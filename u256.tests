import ./numbers { minus, nat, two_to_the }

test "a U256 holds every number below 2^256, and no other" {
  largest = U256 { limbs: [u64.max_value(); 4] }
  expect U256.from_nat(nat(0)) == U256.from_u64(0)
  expect U256.from_nat(two_to_the(65)) == U256 { limbs: [0, 2, 0, 0] }
  expect U256.from_nat(minus(two_to_the(256), nat(1))) == largest
  expect U256.from_nat(two_to_the(256)) is none
}

test "a U256 comes back from a Nat unchanged" (number: U256) {
  expect U256.from_nat(number.to_nat()) == number
}

expect "{U256 { limbs: [5, 1, 0, 0] }}" == "18446744073709551621"
