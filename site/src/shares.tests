import ./examples { voters }
import ./helpers { plain_survey }
import ./model { Draft }

// README.md works these out.
expect of_groups(voters) == [230, 422, 4398, 1190]

test "a group that fills along with the sample pays only for its own respondents" {
  study = plain_survey(1000, [
    Group { id: 0, name: "Women", target: 100, frequency: 50 },
    Group { id: 1, name: "Renters", target: 200, frequency: 20 },
    Group { id: 2, name: "Nurses", target: 20, frequency: 1 },
  ])
  expect of_groups(study) == [40, 80, 408]
}

test "groups that tie split the further people equally, and the later ones have the odd cents" {
  // Each needs 1,000 people. The 800 after the first 200 cost $320.00.
  study = plain_survey(200, [
    Group { id: 2, name: "", target: 10, frequency: 1 },
    Group { id: 0, name: "", target: 10, frequency: 1 },
    Group { id: 1, name: "", target: 50, frequency: 5 },
  ])
  expect of_groups(study) == [110.66, 110.67, 126.67]
}

test "a client doesn't pay for another's group getting rarer still" {
  var study = copy voters
  study.groups[2].frequency = 0.01
  expect of_groups(study) == [230, 422, 477_998, 1190]
}

// Rounding down moves under a cent from each of up to 11 groups, spread over those that are left.
// That's under 1 + 1/2 + … + 1/11 cents for any one, which is 3.02.
test "each share is the exact one but for odd cents, and none are lost or added" (draft: Draft) {
  study = draft.study()
  shares = of_groups(study)
  general = study.rates.screening * study.unreserved()
  expect shares.size == study.groups.size
  expect shares.sum() + general == study.rates.screening * model.pool(study)
  for i, group in study.groups {
    exact = model.screening_in_parts(study, group)
    excess = shares[i].units * model.parts_of_a_cent - exact
    expect -model.parts_of_a_cent < excess and excess * 100 < model.parts_of_a_cent * 302
    expect shares[i] <= study.rates.screening * model.search(group)
  }
}
