import ./examples { voters }

test "each group has its share of the dots, and they end where it's full" {
  crowd = of(voters)
  expect (crowd.people_per_dot, crowd.dots.size) == (20, 800)
  (id, count, end) = each((0, 10, 125), (1, 9, 200), (2, 6, 800), (3, 5, 400))
  expect crowd.dots.count(dot => dot == :group(id)) == count
  expect crowd.dots.find_last_where(dot => dot == :group(id)) == end - 1
}

expect of(Study { responses: each(1, 801, 100_000) }).dots.all(dot => dot == :general)

test "any study can be drawn" (study: Study) { expect 1 <= of(study).dots.size <= max_dots }
