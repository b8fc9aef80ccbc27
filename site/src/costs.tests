import ./examples { voters }
import ./helpers { plain_survey }
import ./model { Draft }
import ./study { Audience, Group }

// Each row's name, screening, rewards, setup, cost and cost per response, and then the other setup.
fn figures(study: Study) -> List<Text> {
  found = of(study) else return []
  found.rows.map(row => {
    amounts = [row.screening, row.rewards, row.setup, row.total, row.per_response]
    "{study.label_of(row.segment)} {amounts.map(amount => amount.text()).join(" ")}"
  }) + [found.other_setup.text()]
}

const nurses = plain_survey(200, [Group { id: 0, name: "Nurses", target: 200, frequency: 2 }])
const nurses_row = "Nurses 4000.00 240.00 192.00 4432.00 22.16"

test "with no groups, the general sample has the whole cost" {
  expect figures(plain_survey(1000, []))
    == ["General sample 400.00 1200.00 192.00 1792.00 1.79", "0.00"]
}

test "a group that is the whole sample is alone in seeing a block, whoever else it's for" {
  var study = copy nurses
  study.blocks[0].audience =
    each(Audience.everyone, :only([:group(0)]), :only([:general, :group(0)]))
  expect figures(study) == [nurses_row, "0.00"]
}

test "a block that nobody sees is other setup" {
  var study = copy nurses
  audience = each(Audience.only([:general]), :only([]))
  study.blocks.push(Block { id: 1, name: "", questions: 5, kind: :written, audience })
  expect figures(study) == [nurses_row, "60.00"] and quote.price(study)?.total == 4492
}

test "half a cent a response goes up" {
  study = plain_survey(80, [Group { id: 0, name: "Nurses", target: 80, frequency: 9 }])
  expect figures(study) == ["Nurses 355.60 96.00 192.00 643.60 8.05", "0.00"]
}

test "the voters' study costs what it does by hand" {
  expect figures(voters) == [
    "First-time voters 230.00 300.00 72.00 602.00 3.01",
    "Union members 422.00 324.00 0.00 746.00 4.14",
    "Family farmers 4398.00 288.00 48.00 4734.00 39.45",
    "Young veterans 1190.00 180.00 0.00 1370.00 13.70",
    "General sample 160.00 480.00 0.00 640.00 1.60",
    "276.00",
  ]
}

test "any study has costs just when it has a price, and they add up to it" (study: Study) {
  expect of(study).map(found => found.rows.sum(row => row.total) + found.other_setup)
    == quote.price(study)?.total
}

test "each row agrees with a plain model, and the rows add up to the total" (draft: Draft) {
  study = draft.study()
  found = of(study) else panic("it has a price")
  expect found.rows.map(row => (row.segment, Int(row.respondents))) == model.respondents(study)
  for row in found.rows {
    expect row.rewards.units == row.respondents * model.reward_cents(study, row.segment)
    expect row.setup.units == model.own_setup_cents(study, row.segment)
    expect row.total == row.screening + row.rewards + row.setup
    expect row.per_response.units == (2 * row.total.units + row.respondents) / (2 * row.respondents)
  }

  expect found.rows[..study.groups.size].map(row => row.screening) == shares.of_groups(study)
  expect found.rows.sum(row => row.screening) == study.rates.screening * model.pool(study)
  expect (found.rows.sum(row => row.total) + found.other_setup).units == model.total_cents(study)
}
