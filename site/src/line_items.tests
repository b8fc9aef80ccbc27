import ./changes
import ./examples { voters }

fn rows(study: Study) -> List<Text> {
  of(study).map(item => "{item.name}: {item.quantity} at {item.unit_price}")
}

test "a line goes by its group's id, which may not be its place in the list" {
  var study = copy voters
  changes.apply(edit study, :remove_group(0))
  changes.apply(edit study, :add_group)
  changes.apply(edit study, :group(0, :target(600)))

  // The new group takes all that's left, so the general sample has no line.
  expect rows(study) == [
    "Screening, one shared pool: 16000 at 0.40",
    "Rewards: Union members: 180 at 1.80",
    "Rewards: Family farmers: 120 at 2.40",
    "Rewards: Young veterans: 100 at 1.80",
    "Rewards: Group 1: 600 at 1.20",
    "Question setup: 33 at 12.00",
  ]
}

expect of(Study { ..voters, responses: 599 }).is_empty()
