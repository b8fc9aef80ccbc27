import ./model { Draft }

const nurses = Group { id: 0, name: "Nurses", target: 100, frequency: 2 }
const pilots = Group { id: 1, name: "Pilots", target: 10, frequency: 0.3 }

test "a part of a person is rounded up" {
  expect people_to_fill(nurses) == 5000
  expect people_to_fill(pilots) == 3334
}

test "the bottleneck needs the most people, and may not be the rarest" {
  both = Study { responses: 1000, groups: [pilots, nurses] }
  expect pool(both) == 5000
  expect bottlenecks(both) == [nurses]
}

test "groups that tie are all bottlenecks" {
  more_pilots = Group { ..pilots, target: 15 }
  expect bottlenecks(Study { responses: 1000, groups: [nurses, more_pilots] })
    == [nurses, more_pilots]
}

test "there's no bottleneck if the responses alone need as many people" {
  responses = each(5000, 8000)
  large = Study { responses, groups: [nurses, pilots] }
  expect pool(large) == responses
  expect bottlenecks(large).is_empty()
}

test "no pool fills a group that nobody is in" {
  expect pool(Study { responses: 1000, groups: [nurses, Group { ..pilots, frequency: 0 }] }) is none
}

expect pool(Study { responses: 1000 }) == 1000
expect people_to_fill(Group { ..nurses, target: 100_000, frequency: 0.01 }) == 1_000_000_000

test "the headline's figures agree with a plain model" (draft: Draft) {
  study = draft.study()
  searches = study.groups.map(model.search)
  people = model.pool(study)
  next_longest = max(study.responses, searches.filter(search => search < people).max() else 0)
  expect screened_for_bottlenecks_alone(study) == people - next_longest
  expect separate_searches(study) == searches.sum()
}

test "groups that tie share the stretch that's screened for them alone" {
  tied = Study { responses: 1000, groups: [nurses, Group { ..pilots, target: 15 }] }
  expect screened_for_bottlenecks_alone(tied) == 4000
}
