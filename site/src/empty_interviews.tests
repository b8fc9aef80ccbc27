// Wherever the page or the sheet gives a price or offers lower targets, it has to own up to just
// the empty interviews that the model finds.
import csv
import test_tabs { BrowserTab, css }
import ./fitting
import ./helpers { open_study, text }
import ./model { BlockDraft, Draft, GroupDraft }
import ./relaxing
import ./saving
import ./spreadsheet
import ./study { Rates, Segment, Study, Usd }
import ./words

// Few blocks leave someone without one, and this budget often has a fit.
fn drawn_study(draft: Draft, blocks: Int) -> Study {
  var made = Draft { ..draft, blocks: draft.blocks[..min(blocks, draft.blocks.size)] }.study()
  made.budget = study.Budget.of(Usd.units(model.total_cents(made) - 1))
  made
}

fn warning(study: Study, segment: Segment, count: Int, cents: Int) -> Text {
  who = if segment == :general { "the general sample" } else { study.label_of(segment) }
  paid = words.money(Usd.units(cents))
  if count == 1 {
    return "The 1 response from {who} sees no questions, and is paid {paid}."
  }

  "The {count.with_commas()} responses from {who} see no questions, and are paid {paid} in all."
}

fn expected_warnings(study: Study) -> List<Text> {
  model.empty_interviews(study)
    .map(((segment, count, cents)) => { warning(study, segment, count, cents) })
}

// The number in "In the general sample, 196 responses would then see no questions."
fn number_in(said: Str) -> Int? {
  rest = try said.cut_text("In the general sample, ").1
  rest.cut(' ').0.replace(",", "").to_int()
}

test "the sheet tells of just the empty interviews that it prices or offers" (draft: Draft) {
  for blocks in [0, 1, 2, 40] {
    study = drawn_study(draft, blocks)
    rows = csv.rows(spreadsheet.of(study), ',').map(row => row[0])
    expect rows.filter(row => row.contains(" no questions, "))
      == expected_warnings(study).map(said => "Warning: {said}")

    if relaxing.lever(study) is some(lever) {
      row = rows.first_where(it => it.starts_with("Suggestion: ")) else panic("there's a lever")
      expect number_in(row)
        == model.moved_to_empty(study, relaxing.relax(study, lever, lever.suggested))
    }

    if fitting.of(study) is some(:fit(plan)) {
      row = rows.first_where(it => it.starts_with("Fit for this ")) else panic("there's a fit")
      expect number_in(row) == model.moved_to_empty(study, plan.study)
    }
  }
}

fn open_study_of(tab: BrowserTab) -> Study {
  saving.from_json(tab.stored(:unsent, "study") else "") else panic("the study is saved")
}

// A page is slow to test, so this tries each audience of one block, for two groups that tie.
test "the page tells of just the empty interviews that it prices or offers" with test_tabs {
  set_time_limit(120s)
  group = GroupDraft { target: 100, frequency: 2, least_target: none }
  draft = Draft {
    groups: [group, GroupDraft { ..group, target: 50, frequency: 1 }],
    blocks: [BlockDraft { questions: 16, kind: :rating, picked: u16(each(0..8)) }],
    rates: Rates {},
    unreserved: 30,
    first_id: 9,
  }

  before = drawn_study(draft, 1)
  tab = open_study(before)
  expect tab.texts(css("#quote > .empty-interviews")) == expected_warnings(before)
  for (offer, button) in [
    ("#bottleneck", "Relax the bottleneck"),
    ("#trade-off", "Use this target"),
    ("#fit", "Fit to the budget"),
  ] {
    said = number_in(text(tab, offer))
    tab.click(button)
    after = open_study_of(tab)
    expect said == model.moved_to_empty(before, after)
    expect tab.texts(css("#quote > .empty-interviews")) == expected_warnings(after)
    tab.click("Undo")
  }
}
