import test_tabs { css, open_tab }
import ./examples { voters }
import ./helpers { download_sheet, enter, labeled, plain_survey, womens_survey }
import ./model { Draft }
import ./study { Block, Budget, Group, Headcount, Rates, Usd }

// The first cell of each row below the total.
fn below_total(study: Study) -> List<Text> {
  csv.rows(of(study), ',')[line_items.of(study).size + 2..].map(row => row[0])
}

test "the sheet reads back as the quote's lines, its total, and then no more figures" (
  draft: Draft,
) {
  study = draft.study()
  items = line_items.of(study)
  rows = csv.rows(of(study), ',')
  expect rows.size == items.size + 2 + remarks(study).size
  for i, item in items {
    [name, count, price, amount] = rows[i + 1] else panic("a row has four cells")
    expect name == item.name and count.to_int() == item.quantity
    expect Usd.read(price) == item.unit_price and Usd.read(amount) == item.amount
  }

  expect Usd.read(rows[items.size + 1][3])?.units == model.total_cents(study)
  for row in rows[items.size + 2..] { expect row[1..] == ["", "", ""] }
}

test "a group's name can't move its figures to another cell" {
  var study = copy voters
  name = each("Farmers, retired", `The "undecided"`, "Two\nlines", "=1+1", "Québécois")
  study.groups[0].name = name
  expect csv.rows(of(study), ',')[2] == ["Rewards: {name}", "200", "1.50", "300.00"]
}

test "the women's survey has its title as text, a notice, and no suggestion or reserve" {
  expect below_total(Study { ..womens_survey, title: `=1+1, "draft"` }) == [
    `Survey: =1+1, "draft"`,
    "Responses: 1,000",
    "No bottleneck: No target adds to the pool.",
    "Notice for Women: About 500 are expected to respond, but only the target of 100 is priced for "
      + "this group’s interview. Raising just this target to 500 would add $1,200.00 to the total.",
    "Assumption: Groups don’t overlap.",
    "Assumption: Everyone who is invited finishes the survey.",
    "Cost for Women: $40.00 of screening, $420.00 of rewards and $120.00 of setup make $580.00, or $5.80 a response.",
    "Cost for General sample: $360.00 of screening, $1,080.00 of rewards and $0.00 of setup make $1,440.00, or $1.60 a response.",
    "Other setup: $192.00",
    "How costs are worked out: {words.how_costs_are_worked_out}",
  ]
}

test "with free screening, the total is still the ninth row, and the costs are below it" {
  rows = csv.rows(of(Study { ..voters, rates: Rates { screening: 0 } }), ',')
  expect rows[8] == ["Total", "", "", "1968.00"]
  expect rows[9..].all(row => row[1..] == ["", "", ""])
  expect rows[16..22].map(row => row[0]) == [
    "Cost for First-time voters: $0.00 of screening, $300.00 of rewards and $72.00 of setup make $372.00, or $1.86 a response.",
    "Cost for Union members: $0.00 of screening, $324.00 of rewards and $0.00 of setup make $324.00, or $1.80 a response.",
    "Cost for Family farmers: $0.00 of screening, $288.00 of rewards and $48.00 of setup make $336.00, or $2.80 a response.",
    "Cost for Young veterans: $0.00 of screening, $180.00 of rewards and $0.00 of setup make $180.00, or $1.80 a response.",
    "Cost for General sample: $0.00 of screening, $480.00 of rewards and $0.00 of setup make $480.00, or $1.20 a response.",
    "Other setup: $276.00",
  ]
}

test "the sheet leaves out other setup of $0.00" {
  expect below_total(plain_survey(1000, []))[5..] == [
    "Cost for General sample: $400.00 of screening, $1,200.00 of rewards and $192.00 of setup make $1,792.00, or $1.79 a response.",
    "How costs are worked out: {words.how_costs_are_worked_out}",
  ]
}

expect below_total(Study { ..voters, title: each("", "  ") })[0] == "Survey: Untitled survey"

test "groups that tie are all named, and a bottleneck of one response has no suggestion" {
  var study = copy voters
  study.groups[2].target = 60
  expect below_total(study)[2..4] == [
    "Tied as the bottleneck: Family farmers and Young veterans",
    "Suggestion: Relaxing Family farmers from 60 to 30 and Young veterans from 100 to 50 would cut "
      + "the pool to 4,000 and save $1,666.00.",
  ]

  study.groups[2] = Group { ..study.groups[2], target: 1, frequency: 0.01 }
  expect below_total(study)[2] == "Bottleneck: Family farmers"
  expect below_total(study)[3].starts_with("Reserve: ")
}

test "a budget adds its balance and the fit below the total, and changes no other row" {
  var study = Study { ..voters, budget: 4500 }
  study.groups[1].least_target = 100
  (before, rows) = (csv.rows(of(voters), ','), csv.rows(of(study), ','))
  expect rows[..14] == before[..14] and rows[20..] == before[14..]
  expect rows[14..20].all(row => row[1..] == ["", "", ""])
  expect rows[14..20].map(row => row[0]) == [
    "Budget: $4,500.00",
    "Balance: $3,868.00 over the budget of $4,500.00.",
    "Fit for this budget: The pool would be 6,560, the total $4,496.00 and the reserve $688.00. "
      + "That would save $3,872.00.",
    "Fit for Family farmers: The target would go from 120 to 49, and the margin of error from ±8.9% to ±14.0%.",
    "Fit for Young veterans: The target would go from 100 to 82, and the margin of error from ±9.8% to ±10.8%.",
    "Least target for Union members: 100",
  ]
}

test "the sheet says when what's left wouldn't cover the reserve" {
  expect below_total(Study { ..voters, budget: 9000 })[5..8] == [
    "Budget: $9,000.00",
    "Balance: $632.00 left of the budget of $9,000.00. That wouldn’t cover the reserve of $986.80.",
    "Assumption: Groups don’t overlap.",
  ]
}

test "the sheet says why there's no suggestion or fit, and has least targets without a budget" {
  var study = copy voters
  study.groups[2].least_target = 150
  holds = "A least target holds Family farmers at 120, so"
  expect below_total(study)[3].starts_with("No suggestion: {holds}")
  expect below_total(study)[5] == "Least target for Family farmers: 150"
  expect below_total(Study { ..study, budget: 6000 })[7]
    == "No fit for this budget: The lowest total of any allowed plan is $8,368.00. {holds} that plan’s pool can’t shrink."
}

// It has every kind of row but the budget's, with this name in each one that takes a name.
fn with_every_remark(name: Str) -> Study {
  Study {
    title: name,
    responses: 1000,
    groups: [
      Group { id: 0, name, target: 100, frequency: 100 },
      Group { id: 1, name, target: 100, frequency: 1 },
    ],
    blocks: [
      Block { id: 0, name, questions: 1, kind: :rating, audience: :only([]) },
      Block { id: 1, name: "Seen", questions: 1, kind: :rating, audience: :only([:group(0)]) },
      Block { id: 2, name: "", questions: 1, kind: :rating, audience: :only([]) },
    ],
  }
}

test "the warnings are of frequencies over 100%, each block that nobody sees, and empty interviews" {
  expect below_total(with_every_remark("Pets")).filter(row => row.starts_with("Warning")) == [
    "Warning: The groups’ frequencies add up to over 100%, so some people are in several groups. "
      + "Each person fills only one target, so you may have to screen more than this quote says.",
    "Warning: Nobody sees the block “Pets”, but you still pay to set it up.",
    "Warning: Nobody sees the block “Block 3”, but you still pay to set it up.",
    "Warning: The 100 responses from Pets see no questions, and are paid $100.00 in all.",
    "Warning: The 800 responses from the general sample see no questions, and are paid $800.00 in all.",
  ]
}

test "no title or name runs as a formula, wherever a spreadsheet splits the cells" {
  // Ten rows have the name: two rewards, the title, the bottleneck, the suggestion or why there's
  // none, a notice, a block, an empty interview and two costs. Two more are the least target, and
  // the fit or why there's none.
  (budget, least, named): (Budget?, Headcount?, Int) =
    each((none, none, 10), (3000, 10, 12), (3000, 100, 12))
  for before in ["", " ", "\t", "\r", "a\n", "a,", "a;", `a",`] {
    for sign in ["=", "+", "-", "@"] {
      name = "{before}{sign}SUM(A1)"
      var study = with_every_remark(name)
      (study.budget, study.groups[1].least_target) = (budget, least)
      sheet = of(study)
      for split in [",", ";", "\t", "\n", "\r"] {
        expect not sheet.contains("{split}{sign}SUM") and not sheet.contains("{split}\"{sign}SUM")
      }

      rows = csv.rows(sheet, ',')
      expect rows.count(row => row[0].contains("SUM(A1)")) == named
        and rows.all(row => row.size == 4)
    }
  }
}

test "the spreadsheet has the quote's lines, and then the rest of it" with test_tabs {
  expect download_sheet(open_tab("/")).map(row => row.join(" | ")) == [
    "Item | Count | Price (USD) | Amount (USD)",
    "Screening, one shared pool | 16000 | 0.40 | 6400.00",
    "Rewards: First-time voters | 200 | 1.50 | 300.00",
    "Rewards: Union members | 180 | 1.80 | 324.00",
    "Rewards: Family farmers | 120 | 2.40 | 288.00",
    "Rewards: Young veterans | 100 | 1.80 | 180.00",
    "Rewards: General sample | 400 | 1.20 | 480.00",
    "Question setup | 33 | 12.00 | 396.00",
    "Total |  |  | 8368.00",
    "Survey: Statewide voter priorities |  |  | ",
    "Responses: 1,000 |  |  | ",
    "Bottleneck: Family farmers |  |  | ",
    "Suggestion: Relaxing Family farmers from 120 to 60 would cut the pool to 8,000 and save "
      + "$3,272.00. |  |  | ",
    "Reserve: The total assumes average luck. To be 95% sure of filling every group, hold $986.80 "
      + "in reserve to screen 2,467 more. |  |  | ",
    "Assumption: Groups don’t overlap. |  |  | ",
    "Assumption: Everyone who is invited finishes the survey. |  |  | ",
    "Cost for First-time voters: $230.00 of screening, $300.00 of rewards and $72.00 of setup make "
      + "$602.00, or $3.01 a response. |  |  | ",
    "Cost for Union members: $422.00 of screening, $324.00 of rewards and $0.00 of setup make "
      + "$746.00, or $4.14 a response. |  |  | ",
    "Cost for Family farmers: $4,398.00 of screening, $288.00 of rewards and $48.00 of setup make "
      + "$4,734.00, or $39.45 a response. |  |  | ",
    "Cost for Young veterans: $1,190.00 of screening, $180.00 of rewards and $0.00 of setup make "
      + "$1,370.00, or $13.70 a response. |  |  | ",
    "Cost for General sample: $160.00 of screening, $480.00 of rewards and $0.00 of setup make "
      + "$640.00, or $1.60 a response. |  |  | ",
    "Other setup: $276.00 |  |  | ",
    "How costs are worked out: {words.how_costs_are_worked_out} |  |  | ",
  ]
}

test "the spreadsheet says what the page does, after each of a series of edits" with test_tabs {
  set_time_limit(120s)
  tab = open_tab("/")
  for (field, typed) in [
    ("Target for Family farmers", "60"),       // A tie.
    ("Frequency of First-time voters", "99"),  // A notice, and frequencies over 100%.
    ("Frequency of Union members", "40"),      // A second notice.
    ("Screening", "0"),                        // A reserve that's free.
    ("Total responses", "20,000"),             // No bottleneck or reserve, and four notices.
  ] {
    enter(tab, field, typed)
    sheet = download_sheet(tab)
    expect labeled(sheet, "Suggestion: ") == tab.texts(css("#bottleneck p:has(strong)"))
    expect labeled(sheet, "Reserve: ") == tab.texts(css("#reserve"))
    expect labeled(sheet, "Notice for ") == tab.texts(css(".notice p"))
    expect labeled(sheet, "Warning: ").size == tab.count(css("#overlap"))
  }

  expect tab.count(css(".notice")) == 4
}
