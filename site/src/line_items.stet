// A quote's lines, as they're shown to the analyst.
import fields
import ./quote
import ./study { Study, Usd }

pub data LineItem { id: Text, name: Text, quantity: Int, unit_price: Usd, amount: Usd }
pub LineItem is fields.Fields

pub fn of(study: Study) -> List<LineItem> {
  // The lines add up to the total, and each one's own arithmetic is right.
  claim if quote.price(study) is some(priced) {
    result.sum(item => item.amount) == priced.total
  } else {
    result.is_empty()
  }

  claim every item in result { item.amount == item.unit_price * item.quantity }

  priced = quote.price(study) else return []
  screening = LineItem {
    id: "screening",
    name: "Screening, one shared pool",
    quantity: priced.screened,
    unit_price: study.rates.screening,
    amount: priced.screening,
  }

  rewards = priced.rewards.map(line => LineItem {
    id: line.segment.slug(),
    name: "Rewards: {study.label_of(line.segment)}",
    quantity: line.respondents,
    unit_price: line.reward,
    amount: line.amount(),
  })

  setup = LineItem {
    id: "setup",
    name: "Question setup",
    quantity: priced.questions,
    unit_price: study.rates.setup,
    amount: priced.setup,
  }

  [screening] + rewards + [setup]
}
