import ./examples { blank, voters }
import ./interview

fn edited(take study: Study, changes: [Change]) -> Study {
  for change in changes { apply(edit study, change) }
  study
}

test "a new group doesn't get the blocks of one that was removed" {
  after = edited(voters, [:remove_group(2), :add_group])
  expect after.groups.map(group => group.id) == [0, 1, 3, 2]
  expect interview.length(:group(2), after.blocks) == 240
}

expect edited(voters, [:responses(610), :add_group]).unreserved() == 0
expect edited(blank, List.filled(13, Change.add_group)).groups.size == 12
expect edited(voters, [:group(9, :target(5)), :remove_group(9)]) == voters
expect edited(voters, [:block(0, :toggle(:group(9)))]) == voters
