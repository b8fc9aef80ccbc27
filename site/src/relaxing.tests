import ./examples { voters }
import ./helpers { targets }
import ./model { Draft }
import ./study { Percent }

fn tried(study: Study, target: Headcount) -> WhatIf {
  what_if(study, lever(study) else panic("there's a lever"), target) else panic("it has a price")
}

test "the suggestion stops where the next group takes over" {
  expect lever(voters) == Lever { group: voters.groups[2], floor: 8000, suggested: 60 }

  // 8,000 fewer are screened at $0.40, and 60 rewards fall from $2.40 to $1.20.
  expect tried(voters, 60).saving == 3272
  expect targets(tried(voters, 60).study) == [200, 180, 60, 100]
}

test "the suggestion has its lever and what that gives, but only in a study with a price" {
  expect suggestion(voters) is some(found)
    and found.lever == lever(voters)
    and found.outcome == tried(voters, 60)
  overbooked = Study { ..voters, responses: 599 }
  expect lever(overbooked) is not none and suggestion(overbooked) is none
}

test "going further saves only rewards" {
  expect tried(voters, 50).quote.screened == 8000
  expect tried(voters, 50).saving == 3284
}

test "groups that tie come down together, and no further than helps" {
  tied = tried(voters, 60).study
  expect lever(tied) == Lever { group: tied.groups[3], floor: 4000, suggested: 50 }
  expect targets(tried(tied, 80).study) == [200, 180, 48, 80]
  expect targets(tried(tied, 10).study) == [200, 180, 30, 10]
}

test "a target of one can't be relaxed" {
  lone = Group { id: 0, name: "Astronauts", target: 1, frequency: 0.01 }
  expect lever(Study { responses: 1000, groups: [lone] }) is none
}

test "the suggestion stops where a tied group is down to one response" {
  few = Group { id: 0, name: "Few", target: 2, frequency: 0.5 }
  more = Group { id: 1, name: "More", target: 4, frequency: 1 }
  expect lever(Study { responses: 100, groups: [few, more] })
    == Lever { group: more, floor: 200, suggested: 2 }
}

test "relaxing can cost more, if the general sample has the longer interview" {
  var study = copy voters
  study.rates.screening = 0
  study.blocks[3].audience = :only([:general])
  expect tried(study, 60).saving == -72
}

// The pool, found by approaching one stranger after another. It shares no code with `screening`.
fn counted_pool(study: Study) -> Int {
  var people = Int(study.responses)
  while study.groups.any(group => is_short(group, people)) { people += 1 }
  people
}

fn is_short(group: Group, people: Int) -> Bool {
  people * group.frequency.units / 10_000 < group.target
}

// Each group is given as its target, and its frequency in hundredths of a percent.
fn study_of(responses: Headcount, groups: [(Int, Int)]) -> Study {
  var study = Study { responses }
  for id, (target, units) in groups {
    study.groups.push(Group { id, name: "", target, frequency: Percent.units(units) })
  }

  study
}

type Outcome = no_bottleneck | cannot_shrink | one_relaxed | several_relaxed

// Checks the lever against counted pools, and returns which kind of study this was.
fn check_lever(study: Study) -> Outcome {
  now = counted_pool(study)
  slowest = study.groups.filter(group => now > study.responses and is_short(group, now - 1))
  var least = copy study
  for group in slowest {
    edit lowered = least.groups[group.id]
    while not model.is_too_low(group, lowered.target - 1) { lowered.target -= 1 }
  }

  smallest = counted_pool(least)
  if smallest == now {
    expect lever(study) is none
    return if slowest.is_empty() { :no_bottleneck } else { :cannot_shrink }
  }

  found = lever(study) else panic("the pool can shrink, so there's a lever")
  best = tried(study, found.suggested)
  expect slowest.has(found.group)
  expect found.floor == smallest and best.quote.screened == smallest
  expect counted_pool(best.study) == smallest
  expect best.study.groups[found.group.id].target == found.suggested
  expect found.suggested < found.group.target
  expect best.quote.screened < tried(study, found.suggested + 1).quote.screened

  // No target that's asked for, even one that the slider doesn't offer, cuts a group too far.
  for target in 1..=found.group.target {
    relaxed = relax(study, found, target)
    expect study.groups.all(group => not model.is_too_low(group, relaxed.groups[group.id].target))
  }

  // With no blocks, everyone has the same reward, so only screening is saved.
  expect best.saving == study.rates.screening * (now - smallest)
  for group in slowest {
    var one_more = copy best.study
    one_more.groups[group.id].target += 1
    expect counted_pool(one_more) > smallest
  }

  if slowest.size == 1 { :one_relaxed } else { :several_relaxed }
}

// Small numbers make ties and near ties common.
type Small = Int where 1 <= it <= 12

test "the suggestion reaches the smallest pool, and one response more wouldn't" (
  a: (Small, Small),
  b: (Small, Small),
  c: (Small, Small),
) {
  _ = check_lever(study_of(100, [a, b, c].map(((target, units)) => (Int(target), units * 25))))
}

test "the same holds with least targets, whether they're below, at or above the targets" {
  var seen = Set<Outcome>()
  for a in 1..=5 {
    for b in 1..=9 {
      for rival in [3, 4] {
        var study = study_of(20, [(4, 500), (8, 1000), (rival, 600)])
        (study.groups[0].least_target, study.groups[1].least_target) = (a, b)
        seen.add(check_lever(study))
        expect lowering.held_bottlenecks(study).size == [a >= 4, b >= 8].count(is_held => is_held)
      }
    }
  }

  expect seen == Set.of([Outcome.cannot_shrink, :several_relaxed])
}

test "every small pair of groups is relaxed as far as helps, or rightly left alone" {
  var groups = List<(Int, Int)>()
  for target in 1..=4 {
    for units in [1000, 2000, 3000, 3333, 9999, 10_000] { groups.push((target, units)) }
  }

  var seen = Set<Outcome>()
  for a in groups {
    for b in groups { seen.add(check_lever(study_of(a.0 + b.0, [a, b]))) }
  }

  expect seen.size == Outcome.all.size
}

test "every point on the chart has the saving that a plain model gives" (draft: Draft) {
  study = draft.study()
  now = model.pool(study)
  slowest = study.groups.filter(group => model.search(group) == now)
  found = lever(study) else {
    expect now == study.responses or slowest.any(group => model.is_too_low(group, group.target - 1))
    return
  }

  // Relaxing can cost more only by moving responses to a longer interview.
  may_cost_more =
    slowest.any(group => model.seconds(study, :group(group.id)) < model.seconds(study, :general))
  for target in found.sample_targets() {
    outcome = tried(study, target)
    expect outcome.study.groups.has(Group { ..found.group, target })
    expect outcome.saving.units == model.total_cents(study) - model.total_cents(outcome.study)
    expect outcome.saving >= 0 or may_cost_more
  }
}
