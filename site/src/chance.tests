// The expected figures were worked out separately, from the binomial formula with log-gamma.
import ./examples { voters }
import ./model { Draft }

expect margin_of_error(1000).to_fixed(1) == "3.1"
expect risk_of_falling_short(voters.groups[2], 16_000).to_fixed(6) == "0.487723"
expect extra_people(voters.groups, 16_000) == 2467

test "the reserve has its people, and their cost at the rate for screening" {
  expect quote.price(voters) is some(priced)
    and reserve(voters, priced) == Reserve { people: 2467, cost: 986.80 }
}

test "two groups that tie both add to the reserve" {
  var groups = copy voters.groups
  groups[2].target = 60
  expect extra_people(groups, 8000) == 1912
}

test "the reserve at the extremes" {
  lone = Group { id: 0, name: "", target: 1, frequency: 0.01 }
  expect extra_people([lone], 10_000) == 19_956
  expect extra_people([Group { ..lone, frequency: 100 }], 1) == 0

  // By the normal approximation, this is 1.645 standard deviations, or about 5.2 million.
  expect extra_people([Group { ..lone, target: 100_000 }], 1_000_000_000) / 100_000 == 52
}

// Adds up the binomial distribution from zero, in logarithms, and leaves no term out.
fn plain_risk(group: Group, people: Int) -> F64 {
  if group.frequency == 100 {
    return if people < group.target { 1.0 } else { 0.0 }
  }

  share = F64(group.frequency.units) / 10_000.0
  var risk = 0.0, log_chance = F64(people) * (1.0 - share).ln()
  for found in 0..group.target {
    risk += log_chance.exp()
    log_chance += (F64(people - found) / F64(found + 1) * share / (1.0 - share)).ln()
  }

  risk
}

// How far `plain_risk` may drift over 100,000 terms.
const rounding = 1e-6

test "the reserve is the least that brings the risk down to 5%" (draft: Draft) {
  set_time_limit(120s)
  study = draft.study()
  pool = model.pool(study)
  extra = extra_people(study.groups, pool)
  expect extra >= 0
  expect study.groups.sum(group => plain_risk(group, pool + extra)) <= 0.05 + rounding
  expect extra == 0
    or study.groups.sum(group => plain_risk(group, pool + extra - 1)) > 0.05 - rounding
}
