import ./examples { voters }
import ./study { Percent }

fn tried(study: Study, target: Headcount) -> WhatIf {
  what_if(study, lever(study) else panic("there's a lever"), target) else panic("it has a price")
}

fn targets(study: Study) -> List<Int> { study.groups.map(group => Int(group.target)) }

test "the suggestion stops where the next group takes over" {
  expect lever(voters) == Lever { group: voters.groups[2], floor: 8000, suggested: 60 }

  // 8,000 fewer are screened at $0.40, and 60 rewards fall from $2.40 to $1.20.
  expect tried(voters, 60).saving == 3272
  expect targets(tried(voters, 60).study) == [200, 180, 60, 100]
}

test "going further saves only rewards" {
  expect tried(voters, 50).quote.screened == 8000
  expect tried(voters, 50).saving == 3284
}

test "groups that tie come down together, and no further than helps" {
  tied = tried(voters, 60).study
  expect lever(tied) == Lever { group: tied.groups[3], floor: 4000, suggested: 50 }
  expect targets(tried(tied, 80).study) == [200, 180, 48, 80]
  expect targets(tried(tied, 10).study) == [200, 180, 30, 10]
}

test "a target of one can't be relaxed" {
  lone = Group { id: 0, name: "Astronauts", target: 1, frequency: 0.01 }
  expect lever(Study { responses: 1000, groups: [lone] }) is none
}

test "the suggestion stops where a tied group is down to one response" {
  few = Group { id: 0, name: "Few", target: 2, frequency: 0.5 }
  more = Group { id: 1, name: "More", target: 4, frequency: 1 }
  expect lever(Study { responses: 100, groups: [few, more] })
    == Lever { group: more, floor: 200, suggested: 2 }
}

test "relaxing can cost more, if the general sample has the longer interview" {
  var study = copy voters
  study.rates.screening = 0
  study.blocks[3].audience = :only([:general])
  expect tried(study, 60).saving == -72
}

// Small numbers make ties and near ties common.
type Small = Int where 1 <= it <= 12

test "the suggestion shrinks the pool, and one response more would shrink it less" (
  a: (Small, Small),
  b: (Small, Small),
  c: (Small, Small),
) {
  var study = Study { responses: 100 }
  for id, (target, units) in [a, b, c] {
    study.groups.push(Group { id, name: "", target, frequency: Percent.units(units * 25) })
  }

  found = lever(study) else return
  best = tried(study, found.suggested)
  expect best.study.groups[found.group.id].target == found.suggested
  expect found.suggested < found.group.target
  expect best.quote.screened < tried(study, found.suggested + 1).quote.screened
}
