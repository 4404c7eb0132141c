import system { FakeLog, FakeStdout }

// The states were worked out separately: PCG's by the closed formula, and xoshiro's by its authors'
// jump function.
test "the demo finds the overlap behind the bug" {
  var stdout = FakeStdout.new()
  code = with Console = edit stdout, Log = FakeLog.new() { main() }
  expect code == 0
  expect stdout.out.utf8_lossy().lines() == [
    "PCG after a trillion draws: 1621903161643487274",
    "Three draws before that: 5016102554277719085",
    "The second worker starts 999999999000 draws after the first",
    "With 1000000000 states each: separate",
    "With 1000000000000 states each: state 999999999000 of the first is state 0 of the second",
    "xoshiro256 after 2^128 draws: 8c7a153956b5f3d1 701f1a713401d85e 6527f66a65469085 8386b786c4408050",
    "And back again: [1, 2, 3, 4]",
    "With an even multiplier: the step can't be inverted, so the generator can't jump backward",
  ]
}
