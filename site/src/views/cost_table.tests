import test_tabs { BrowserTab, css, open_tab }
import ../examples { voters }
import ../helpers {
  enter, largest_study, link_to, open_study, paper_width, plain_survey, show_on_paper, table_rows,
  text, total, widest_name,
}
import ../study { Block, Group, Rates, Study }

with test_tabs

fn rows(tab: BrowserTab) -> List<Text> { table_rows(tab, "#costs", 6) }

test "the example's costs are in the groups' order, with how they're worked out" {
  tab = open_tab("/")
  expect text(tab, "#costs th") == "Who | Screening | Rewards | Setup | Cost | Per response"
  expect rows(tab) == [
    "First-time voters | $230.00 | $300.00 | $72.00 | $602.00 | $3.01",
    "Union members | $422.00 | $324.00 | $0.00 | $746.00 | $4.14",
    "Family farmers | $4,398.00 | $288.00 | $48.00 | $4,734.00 | $39.45",
    "Young veterans | $1,190.00 | $180.00 | $0.00 | $1,370.00 | $13.70",
    "General sample | $160.00 | $480.00 | $0.00 | $640.00 | $1.60",
    "Other setup |  |  | $276.00 | $276.00 | ",
  ]
  expect text(tab, "#costs p") == words.how_costs_are_worked_out
}

test "a survey with no groups has one row" {
  expect rows(open_study(plain_survey(1000, [])))
    == ["General sample | $400.00 | $1,200.00 | $192.00 | $1,792.00 | $1.79"]
}

test "an empty general sample has no row, and its block is other setup unless that's free" {
  var study = plain_survey(200, [Group { id: 0, name: "Nurses", target: 200, frequency: 2 }])
  nurses = "Nurses | $4,000.00 | $240.00 | $192.00 | $4,432.00 | $22.16"
  expect rows(open_study(study)) == [nurses]

  study.blocks.push(Block {
    id: 1,
    name: "",
    questions: 5,
    kind: :written,
    audience: :only([:general]),
  })

  tab = open_tab(link_to(study), browser: "second")
  expect rows(tab) == [nurses, "Other setup |  |  | $60.00 | $60.00 | "]
  expect total(tab) == "$4,492.00"
  enter(tab, "Question setup", "0")
  expect rows(tab) == ["Nurses | $4,000.00 | $240.00 | $0.00 | $4,240.00 | $21.20"]
}

test "a fit changes no cost until it's taken" {
  tab = open_study(plain_survey(80, [Group { id: 0, name: "Nurses", target: 80, frequency: 9 }]))
  before: List<Text> = ["Nurses | $355.60 | $96.00 | $192.00 | $643.60 | $8.05"]
  expect rows(tab) == before
  enter(tab, "Budget", "600")
  expect rows(tab) == before

  // The fit is 70 nurses from a pool of 778, and the general sample then shares their block.
  tab.click("Fit to the budget")
  expect total(tab) == "$599.20"
    and rows(tab) == [
      "Nurses | $307.20 | $84.00 | $0.00 | $391.20 | $5.59",
      "General sample | $4.00 | $12.00 | $0.00 | $16.00 | $1.60",
      "Other setup |  |  | $192.00 | $192.00 | ",
    ]
}

test "the slider changes no cost until its target is used" {
  tab = open_tab("/")
  before = rows(tab)
  tab.type("Target to try", "90")
  expect rows(tab) == before
  tab.click("Use this target")
  expect rows(tab)[2] == "Family farmers | $2,786.00 | $216.00 | $48.00 | $3,050.00 | $33.89"
}

const with_free_screening: List<Text> = [
  "First-time voters | $0.00 | $300.00 | $72.00 | $372.00 | $1.86",
  "Union members | $0.00 | $324.00 | $0.00 | $324.00 | $1.80",
  "Family farmers | $0.00 | $288.00 | $48.00 | $336.00 | $2.80",
  "Young veterans | $0.00 | $180.00 | $0.00 | $180.00 | $1.80",
  "General sample | $0.00 | $480.00 | $0.00 | $480.00 | $1.20",
  "Other setup |  |  | $276.00 | $276.00 | ",
]

test "a block becomes other setup when a second group sees it, until Undo" {
  tab = open_tab("/")
  enter(tab, "Screening", "0")
  expect rows(tab) == with_free_screening
  tab.click("Show Farm policy to Young veterans")
  expect rows(tab)[2..] == [
    "Family farmers | $0.00 | $288.00 | $0.00 | $288.00 | $2.40",
    "Young veterans | $0.00 | $300.00 | $0.00 | $300.00 | $3.00",
    with_free_screening[4],
    "Other setup |  |  | $324.00 | $324.00 | ",
  ]
  tab.click("Undo")
  expect rows(tab) == with_free_screening
}

test "a quote with no price has no table" {
  tab = open_tab("/")
  for (field, typed, is_priced) in [
    ("Frequency of Family farmers", "0", false),
    ("Frequency of Family farmers", "0.75", true),
    ("Total responses", "599", false),
  ] {
    enter(tab, field, typed)
    expect tab.is_visible(css("#costs")) == is_priced
    expect tab.is_visible("See what each group costs") == is_priced
  }
}

test "the paper has the costs and how they're worked out, right after the quote" {
  set_time_limit(120s)
  tab = open_study(Study { ..voters, rates: Rates { screening: 0 } })
  show_on_paper(tab)
  expect rows(tab) == with_free_screening and tab.is_visible(words.how_costs_are_worked_out)
  top = tab.bounding_box(css("#costs")).y
  expect tab.bounding_box(css("#bottleneck")).y < top < tab.bounding_box(css("#headline")).y
}

test "on a phone the table is below the quote, and its figures have labels of their own" {
  set_time_limit(120s)
  tab = open_tab("/")
  tab.resize(360, 800)
  quote = tab.bounding_box(css("#quote"))
  expect tab.bounding_box(css("#costs")).y >= quote.y + quote.height
  expect rows(tab)[2]
    == "Family farmers | Screening $4,398.00 | Rewards $288.00 | Setup $48.00 | "
      + "$4,734.00 | Per response $39.45"
  expect rows(tab)[5] == "Other setup |  |  |  | $276.00 | "
}

test "the largest study's costs are right to the cent, and aren't cut off on a phone or on paper" {
  set_time_limit(120s)
  var largest = largest_study()
  for edit group in largest.groups { group.name = widest_name }
  for edit block in largest.blocks { block.audience = :only([:group(0)]) }

  // The first group pays for all but 11 of 999,890,000 people, and 99,989 rewards of $133,333.34.
  tab = open_study(largest)
  expect rows(tab).size == 12
    and rows(tab)[0].ends_with(
      "$999,889,989,000.00 | $13,331,867,333.26 | $8,000,000.00 | $1,013,229,856,333.26 | $10,133,413.24"
    )
  for (width, is_printing) in [(360, false), (paper_width, true)] {
    tab.resize(width, 800)
    tab.set_printing(is_printing)
    for part in ["html", "#costs", "#costs .ledger", "#costs td"] {
      expect not tab.overflows_horizontally(css(part))
    }
  }
}
