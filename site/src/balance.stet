// How a quote stands against its budget.
import ./quote
import ./study { Budget, Study, Usd }

// `left` is negative if the total is over the budget. The reserve isn't counted.
pub data Balance { budget: Budget, left: Usd }

pub fn Balance.is_over(self) -> Bool { @left < 0 }

pub fn of(study: Study) -> Balance? {
  claim never panics
  claim if study.budget is some(budget) and quote.price(study) is some(priced) {
    result is some(found)
      and found.budget == budget
      and priced.total + found.left == budget
      and found.is_over() == (priced.total > budget)
  } else {
    result is none
  }

  budget = try study.budget
  Balance { budget, left: budget - (try quote.price(study)).total }
}
