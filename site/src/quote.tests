import ./examples { voters }
import ./model { Draft }

test "the voters' study is priced as it is by hand" {
  quote = price(voters) else panic("it can be filled")
  expect (quote.screened, quote.screening) == (16_000, 6400)
  expect quote.rewards.map(line => line.respondents) == [200, 180, 120, 100, 400]
  expect quote.rewards.map(line => line.seconds) == [300, 360, 480, 360, 240]
  expect quote.rewards.map(line => line.amount()) == [300, 324, 288, 180, 480]
  expect (quote.questions, quote.setup) == (33, 396)
  expect quote.total == 8368
}

test "the targets may use every response, but no more" {
  expect price(Study { ..voters, responses: 600 })?.rewards.size == 4
  expect price(Study { ..voters, responses: 599 }) is none
}

test "a block costs its setup, and what it adds to the rewards" {
  expect block_cost(voters, 3) == 192  // $48, and $1.20 for each of 120 farmers.

  // Without "About you", 600 people get $0.45 less, but the other 400 stop at the minimum.
  expect block_cost(voters, 4) == 458
}

test "no study overflows, and no block makes one cheaper" (study: Study) {
  can_fill = study.groups.all(group => group.frequency > 0)
    and study.groups.sum(group => group.target) <= study.responses
  expect price(study)?.total.units == if can_fill { some(model.total_cents(study)) } else { none }
  for position in 0..study.blocks.size {
    expect (block_cost(study, position) is not none) == can_fill
    if block_cost(study, position) is some(cost) { expect cost >= 0 }
  }
}

test "the total and each block's cost agree with a plain model" (draft: Draft) {
  study = draft.study()
  cents = model.total_cents(study)
  expect price(study)?.total.units == cents
  for position, block in study.blocks {
    without = Study { ..study, blocks: study.blocks.filter(other => other.id != block.id) }
    expect block_cost(study, position)?.units == cents - model.total_cents(without)
  }
}
