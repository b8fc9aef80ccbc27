import ./examples { voters }
import ./helpers { targets }

test "a bottleneck of one response is at its lowest, but is held only if its least target is entered" {
  (target, least_target, is_at_lowest, is_held): (Headcount, Headcount?, Bool, Bool) = each(
    (1, none, true, false),
    (1, 1, true, true),
    (5, none, false, false),
    (5, 4, false, false),
    (5, 5, true, true),
    (5, 6, true, true),
  )
  rare = Group { id: 0, name: "Astronauts", target, frequency: 0.01, least_target }
  study = Study { responses: 1000, groups: [rare] }
  expect bottlenecks_at_lowest(study).has(rare) == is_at_lowest
  expect held_bottlenecks(study).has(rare) == is_held
}

test "only the chosen groups go to their lowest, and only those that fall are cuts" {
  var study = copy voters
  (study.groups[1].least_target, study.groups[2].least_target) = (180, 80)
  lowered = to_lowest(study, study.groups[1..])
  expect targets(lowered) == [200, 180, 80, 1]
  expect cuts(study, lowered)
    == [Cut { group: study.groups[2], target: 80 }, Cut { group: study.groups[3], target: 1 }]
}
