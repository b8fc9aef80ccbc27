const blocks: Blocks = [
  Block { id: 0, name: "Core", questions: 12, kind: :choice },
  Block { id: 1, name: "Shifts", questions: 2, kind: :written, audience: :only([:group(0)]) },
  Block {
    id: 2,
    name: "Travel",
    questions: 3,
    kind: :rating,
    audience: :only([:group(1), :general]),
  },
  Block { id: 3, name: "Unused", questions: 9, kind: :ranking, audience: :only([]) },
]

test "an interview has only the blocks that its segment sees" {
  expect length(:group(0), blocks) == 120 + 120
  expect length(:group(1), blocks) == 120 + 45
  expect length(:group(2), blocks) == 120
  expect length(:general, blocks) == 120 + 45
  expect length(:general, []) == 0
}

test "a reward is rounded up, and is never under the minimum" {
  rates = Rates { hourly_reward: 10, minimum_reward: 0.50 }
  expect reward(360, rates) == 1.00
  expect reward(361, rates) == 1.01
  expect reward(60, rates) == 0.50
}
