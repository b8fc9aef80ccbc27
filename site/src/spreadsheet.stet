// The whole quote as a CSV file.
import csv
import ./balance
import ./chance { Reserve }
import ./costs
import ./empty_interviews
import ./fitting
import ./line_items
import ./lowering
import ./notices
import ./quote
import ./relaxing
import ./screening
import ./study { Study, Usd }
import ./words

// Excel needs this to read the file as UTF-8.
const byte_order_mark = "\u{feff}"

pub fn of(study: Study) -> Text {
  items = line_items.of(study)
  var sheet = csv.Writer.for_people(',', [:words])
  sheet.write_row(["Item", "Count", "Price (USD)", "Amount (USD)"])
  for item in items {
    sheet.write_row([item.name, "{item.quantity}", item.unit_price.text(), item.amount.text()])
  }

  sheet.write_row(["Total", "", "", items.sum(item => item.amount).text()])

  // Their figures stay out of the columns, where a sum would take them for charges.
  for remark in remarks(study) { sheet.write_row([remark, "", "", ""]) }
  "{byte_order_mark}{sheet.take_text()}"
}

// What the page says about a price, beyond its lines and its total.
fn remarks(study: Study) -> List<Text> {
  priced = quote.price(study) else return []
  reserve = chance.reserve(study, priced)
  heading_rows(study)
    + suggestion_rows(study)
    + reserve_rows(reserve)
    + budget_rows(study, priced.total, reserve)
    + least_target_rows(study)
    + notice_rows(study)
    + warning_rows(study)
    + assumption_rows
    + cost_rows(study)
}

fn heading_rows(study: Study) -> List<Text> {
  [
    "Survey: {if study.title.is_blank() { words.untitled } else { study.title }}",
    "Responses: {study.responses.with_commas()}",
    bottleneck(study),
  ]
}

fn bottleneck(study: Study) -> Text {
  groups = screening.bottlenecks(study)
  match groups.size {
    0 => "No bottleneck: No target adds to the pool."
    1 => "Bottleneck: {words.names(groups)}"
    else => "Tied as the bottleneck: {words.names(groups)}"
  }
}

fn suggestion_rows(study: Study) -> List<Text> {
  if relaxing.suggestion(study) is some(found) {
    said = words.suggestion(study, found).plain()
    return ["Suggestion: {said}{move_warning(study, found.outcome.study)}"]
  }

  held = lowering.held_bottlenecks(study)
  if held.is_empty() { [] } else { ["No suggestion: {words.no_suggestion(held)}"] }
}

fn reserve_rows(reserve: Reserve) -> List<Text> {
  said = words.reserve(reserve) else return []
  ["Reserve: {said.plain()}"]
}

fn budget_rows(study: Study, total: Usd, reserve: Reserve) -> List<Text> {
  found = balance.of(study) else return []
  standing = words.standing(found, reserve).plain()
  var said: List<Text> = ["Budget: {words.money(found.budget)}", "Balance: {standing}"]
  match fitting.of(study) {
    none => {}
    some(:no_fit(cheapest)) => said.push("No fit for this budget: {words.no_fit(cheapest)}")
    some(:fit(plan)) => {
      said.push(
        "Fit for this budget: The pool would be {plan.quote.screened.with_commas()}, the total "
          + "{words.money(plan.quote.total)} and the reserve {words.money(plan.reserve().cost)}. "
          + "That would {words.saving(total - plan.quote.total)}."
          + move_warning(study, plan.study)
      )

      for cut in lowering.cuts(study, plan.study) {
        said.push(
          "Fit for {cut.group.label()}: The target would go from {cut.group.target.with_commas()} "
            + "to {cut.target.with_commas()}, and the margin of error from "
            + "{words.margin(cut.group.target)} to {words.margin(cut.target)}."
        )
      }
    }
  }

  said
}

// The last sentence of a row that offers other targets, if it needs one.
fn move_warning(study: Study, offered: Study) -> Text {
  responses = empty_interviews.after_move(study, offered) else return ""
  " {words.moved_to_empty(responses)}"
}

fn least_target_rows(study: Study) -> List<Text> {
  study.groups.filter_map(group => {
    least = try group.least_target
    some("Least target for {group.label()}: {least.with_commas()}")
  })
}

fn notice_rows(study: Study) -> List<Text> {
  notices.of(study).map(notice => "Notice for {notice.group.label()}: {words.notice(notice)}")
}

fn warning_rows(study: Study) -> List<Text> {
  var said = List<Text>()
  if screening.must_overlap(study) {
    said.push("Warning: {words.overlap("The groups’ frequencies")}")
  }

  for block in study.blocks {
    if quote.is_unseen(study, block) {
      said.push("Warning: Nobody sees the block “{block.label()}”, but you still pay to set it up.")
    }
  }

  for line in empty_interviews.of(study) {
    said.push("Warning: {words.empty_interviews(study, line)}")
  }

  said
}

const assumption_rows: List<Text> = [
  "Assumption: Groups don’t overlap.",
  "Assumption: Everyone who is invited finishes the survey.",
]

fn cost_rows(study: Study) -> List<Text> {
  found = costs.of(study) else return []
  var said = found.rows.map(row => {
    "Cost for {study.label_of(row.segment)}: {words.money(row.screening)} of screening, "
      + "{words.money(row.rewards)} of rewards and {words.money(row.setup)} of setup make "
      + "{words.money(row.total)}, or {words.money(row.per_response)} a response."
  })

  if found.other_setup > 0 { said.push("Other setup: {words.money(found.other_setup)}") }
  said.push("How costs are worked out: {words.how_costs_are_worked_out}")
  said
}
