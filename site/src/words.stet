// How figures and lists are written, and the advice that the page and the CSV give in the same
// words. Where their words differ, each has its own, in views/ and in spreadsheet.stet.
import ./balance { Balance }
import ./chance { Reserve }
import ./fitting { Plan }
import ./lowering
import ./notices { Notice }
import ./quote { RewardLine }
import ./relaxing { Suggestion }
import ./study { Frequency, Group, Study, Usd }

// A sentence with one part that the page stresses. The CSV has it as plain text.
pub data Stressed { before: Text = "", stress: Text, after: Text }

pub fn Stressed.plain(self) -> Text { "{@before}{@stress}{@after}" }

pub const untitled = "Untitled survey"

pub const how_costs_are_worked_out = "A cost is screening, rewards and the setup of blocks that "
  + "nobody else sees. Other blocks are in “Other setup”. The pool is charged once. Each row pays "
  + "to screen its own respondents. Once as many people are screened as there are responses, the "
  + "groups that are still short split the cost of each further person equally, with odd cents "
  + "going to the longer searches. The rows add up to the total."

pub fn money(amount: Usd) -> Text {
  sign = if amount < 0 { "−" } else { "" }
  "{sign}${amount.abs().text().with_commas()}"
}

// Such as "1 in 133". Odds under 1 in 100 have a decimal, so that 8% isn't called 1 in 13.
pub fn odds(frequency: Frequency) -> Text {
  if frequency == 0 { return "nobody" }
  among = 10_000.0 / F64(frequency.units)
  "1 in {among.to_fixed(if among < 100.0 { 1 } else { 0 }).without_trailing_zeros().with_commas()}"
}

pub fn people(count: Int) -> Text { count.with_noun("person", "people") }

pub fn length(seconds: Int) -> Text {
  match (seconds / 60, seconds % 60) {
    (0, rest) => "{rest} s"
    (minutes, 0) => "{minutes} min"
    (minutes, rest) => "{minutes} min {rest} s"
  }
}

pub fn margin(responses: Int) -> Text { "±{chance.margin_of_error(responses).to_fixed(1)}%" }

pub fn saving(amount: Usd) -> Text {
  if amount < 0 { "cost {money(amount.abs())} more" } else { "save {money(amount)}" }
}

fn listed(take items: List<Text>) -> Text {
  last = items.pop() else return ""
  if items.is_empty() { last } else { "{items.join(", ")} and {last}" }
}

pub fn names(groups: [Group]) -> Text { listed(groups.map(group => group.label())) }

// Such as "Farmers from 120 to 60".
pub fn cuts(before: Study, after: Study) -> Text {
  listed(lowering.cuts(before, after).map(cut => {
    "{cut.group.label()} from {cut.group.target.with_commas()} to {cut.target.with_commas()}"
  }))
}

pub fn suggestion(study: Study, suggestion: Suggestion) -> Stressed {
  outcome = suggestion.outcome
  Stressed {
    before: "Relaxing {cuts(study, outcome.study)} would cut the pool to "
      + "{outcome.quote.screened.with_commas()} and ",
    stress: saving(outcome.saving),
    after: ".",
  }
}

// Why there's no suggestion or slider, when these bottlenecks are held.
pub fn no_suggestion(held: [Group]) -> Text {
  "{at_lowest(held)}, so the pool can’t shrink, and there’s no lower target to suggest or try."
}

// Why there's no fit. Unlike `no_suggestion`, it also names a bottleneck whose least target is
// blank, and then has to explain that.
pub fn no_fit(cheapest: Plan) -> Text {
  named = lowering.bottlenecks_at_lowest(cheapest.study)
  var said = "The lowest total of any allowed plan is {money(cheapest.quote.total)}."
  if not named.is_empty() {
    said += " {at_lowest(named)}, so that plan’s pool can’t shrink."
  }

  if named.any(group => not group.is_held()) { said += " A blank least target counts as 1." }
  said
}

// Such as "A least target holds Farmers at 120". It reads the same whether or not they're held.
fn at_lowest(groups: [Group]) -> Text {
  holds = if groups.size == 1 { "A least target holds" } else { "Least targets hold" }
  "{holds} {listed(groups.map(group => "{group.label()} at {group.target.with_commas()}"))}"
}

// Returns none if the pool is large enough as it is.
pub fn reserve(reserve: Reserve) -> Stressed? {
  if reserve.people == 0 { return none }
  Stressed {
    before: "The total assumes average luck. To be {chance.confidence_percent}% sure of filling "
      + "every group, hold ",
    stress: money(reserve.cost),
    after: " in reserve to screen {reserve.people.with_commas()} more.",
  }
}

// What's left of the budget, or how far over it the total is. It starts with that amount.
pub fn standing(balance: Balance, reserve: Reserve) -> Stressed {
  (amount, budget) = (money(balance.left.abs()), money(balance.budget))
  if balance.is_over() {
    return Stressed { stress: "{amount} over", after: " the budget of {budget}." }
  }

  cover = if balance.left < reserve.cost {
    " That wouldn’t cover the reserve of {money(reserve.cost)}."
  } else if reserve.cost > 0 {
    " That covers the reserve."
  } else {
    ""
  }

  Stressed { stress: "{amount} left", after: " of the budget of {budget}.{cover}" }
}

// What a notice says, after its group's name.
pub fn notice(notice: Notice) -> Text {
  expected = notice.expected.with_commas()
  effect = if notice.cost < 0 {
    "save {money(notice.cost.abs())}"
  } else {
    "add {money(notice.cost)} to the total"
  }

  "About {expected} are expected to respond, but only the target of "
    + "{notice.group.target.with_commas()} is priced for this group’s interview. "
    + "Raising just this target to {expected} would {effect}."
}

// The warning that groups must overlap. It starts with `frequencies`, such as "These frequencies".
pub fn overlap(frequencies: Str) -> Text {
  "{frequencies} add up to over 100%, so some people are in several groups. Each person fills only "
    + "one target, so you may have to screen more than this quote says."
}

// The warning for a line of rewards whose respondents see no questions.
pub fn empty_interviews(study: Study, line: RewardLine) -> Text {
  who = if line.segment == :general { "the general sample" } else { study.label_of(line.segment) }
  subject = "The {line.respondents.with_noun("response")} from {who}"
  if line.respondents == 1 {
    "{subject} sees no questions, and is paid {money(line.amount())}."
  } else {
    "{subject} see no questions, and are paid {money(line.amount())} in all."
  }
}

pub fn moved_to_empty(responses: Int) -> Text {
  "In the general sample, {responses.with_noun("response")} would then see no questions."
}

expect money(1234.5) == "$1,234.50" and money(-0.05) == "−$0.05"
expect length(0) == "0 s" and length(120) == "2 min" and length(135) == "2 min 15 s"
expect odds(8) == "1 in 12.5" and odds(0.03) == "1 in 3,333" and odds(0) == "nobody"
