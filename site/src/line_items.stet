// A quote's lines, as they're shown to the analyst.
import fields
import ./interview
import ./quote
import ./screening { fills_study }
import ./study { Segment, Study, Usd, has_distinct_groups, has_segment }

pub data LineItem { id: Text, name: Text, quantity: Int, unit_price: Usd, amount: Usd }
pub LineItem is fields.Fields

spec fn pays(item: LineItem, study: Study, segment: Segment, respondents: Int) -> Bool {
  item.id == segment.slug()
    and item.quantity == respondents
    and item.unit_price == interview.reward(interview.length(segment, study.blocks), study.rates)
}

pub fn of(study: Study) -> List<LineItem> {
  spec has_price = quote.price(study) is not none
  spec left_over = study.responses - study.groups.sum(group => group.target)

  claim never panics

  // The lines add up to the total, and each one's own arithmetic is right.
  claim if quote.price(study) is some(priced) {
    result.sum(item => item.amount) == priced.total
  } else {
    result.is_empty()
  }

  claim every item in result { item.amount == item.unit_price * item.quantity }

  // The claims below account for every line, so there's no room for a second charge for screening.
  claim if has_price {
    result.size == study.groups.size + if left_over > 0 { 3 } else { 2 }
  }

  claim if result.first() is some(item) {
    item.name == "Screening, one shared pool"
      and fills_study(item.quantity, study)
      and not fills_study(item.quantity - 1, study)
      and item.unit_price == study.rates.screening
  }

  claim if has_price and has_distinct_groups(study) {
    every i, group in study.groups {
      result[i + 1].name == "Rewards: {group.label()}"
        and pays(result[i + 1], study, :group(group.id), group.target)
    }
  }

  claim if has_price and left_over > 0 {
    item = result[study.groups.size + 1]
    item.name == "Rewards: General sample" and pays(item, study, :general, left_over)
  }

  claim if result.last() is some(item) {
    item.name == "Question setup"
      and item.quantity == study.blocks.sum(block => block.questions)
      and item.unit_price == study.rates.setup
  }

  // The page's table tells its rows apart by id.
  claim if has_distinct_groups(study) {
    every i, a in result {
      every j, b in result { i == j or a.id != b.id }
    }
  }

  priced = quote.price(study) else return []
  screening = LineItem {
    id: "screening",
    name: "Screening, one shared pool",
    quantity: priced.screened,
    unit_price: study.rates.screening,
    amount: priced.screening,
  }

  prove every line in priced.rewards { has_segment(study, line.segment) }
  rewards = priced.rewards.map(line => LineItem {
    id: line.segment.slug(),
    name: "Rewards: {study.label_of(line.segment)}",
    quantity: line.respondents,
    unit_price: line.reward,
    amount: line.amount(),
  })

  setup = LineItem {
    id: "setup",
    name: "Question setup",
    quantity: priced.questions,
    unit_price: study.rates.setup,
    amount: priced.setup,
  }

  [screening] + rewards + [setup]
}
