import ./examples { voters }
import ./model { Draft }
import ./study { Group }

test "each group has its share of the dots, and they end where it's full" {
  crowd = of(voters)
  expect (crowd.people_per_dot, crowd.dots.size) == (20, 800)
  (id, count, end) = each((0, 10, 125), (1, 9, 200), (2, 6, 800), (3, 5, 400))
  expect crowd.dots.count(dot => dot == :group(id)) == count
  expect crowd.dots.find_last_where(dot => dot == :group(id)) == end - 1
}

expect of(Study { responses: each(1, 801, 100_000) }).dots.all(dot => dot == :general)

test "any study can be drawn" (study: Study) { expect 1 <= of(study).dots.size <= max_dots }

test "every group is in the picture, with no more than its share of the dots" (draft: Draft) {
  study = draft.study()
  crowd = of(study)
  has_room = crowd.dots.any(dot => dot is none)
  for group in study.groups {
    shown = crowd.dots.count(dot => dot == :group(group.id))
    share = group.target.ceil_div(crowd.people_per_dot)
    expect if has_room { shown == share } else { 1 <= shown <= share }
  }
}

test "small groups that are rounded up don't crowd the bottleneck out" {
  var study = Study { responses: 9980 }
  for id in 0..3 {
    study.groups.push(Group { id, name: "", target: 40, frequency: 5 })
  }

  study.groups.push(Group { id: 3, name: "", target: 1, frequency: 0.01 })
  expect of(study).dots.last() == some(some(Segment.group(3)))
}
