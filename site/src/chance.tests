// The expected figures were worked out separately, from the binomial formula with log-gamma.
import ./examples { voters }

expect margin_of_error(1000).to_fixed(1) == "3.1"
expect risk_of_falling_short(voters.groups[2], 16_000).to_fixed(6) == "0.487723"
expect reserve(voters.groups, 16_000) == 2467

test "two groups that tie both add to the reserve" {
  var groups = copy voters.groups
  groups[2].target = 60
  expect reserve(groups, 8000) == 1912
}

test "the reserve at the extremes" {
  lone = Group { id: 0, name: "", target: 1, frequency: 0.01 }
  expect reserve([lone], 10_000) == 19_956
  expect reserve([Group { ..lone, frequency: 100 }], 1) == 0

  // By the normal approximation, this is 1.645 standard deviations, or about 5.2 million.
  expect reserve([Group { ..lone, target: 100_000 }], 1_000_000_000) / 100_000 == 52
}
