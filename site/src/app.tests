import json
import test_tabs { css, open_blank_tab, open_tab }
import ./helpers {
  enter, largest_study, open_study, show_on_paper, table_rows, text, total, widest_name,
}
import ./study { Block, Group, Study }

with test_tabs

// In the examples, each row's id is also its place in the list, which would hide a mix-up.
test "every figure follows its own row, once earlier rows have been removed" {
  tab = open_tab("/")
  tab.click("Remove First-time voters")
  tab.click("Remove Plans to vote")
  enter(tab, "Target for Family farmers", "90")
  enter(tab, "Questions in Farm policy", "2")
  expect table_rows(tab, "#quote", 3) == [
    "Screening, one shared pool | 12,000 × $0.40 | $4,800.00",
    "Rewards: Union members | 180 × $1.80 | $324.00",
    "Rewards: Family farmers | 90 × $1.80 | $162.00",
    "Rewards: Young veterans | 100 × $1.80 | $180.00",
    "Rewards: General sample | 630 × $1.20 | $756.00",
    "Question setup | 25 × $12.00 | $300.00",
  ]

  // Without "Top issues", 370 people get $0.75 less, and the other 630 stop at the minimum.
  expect text(tab, ".cost small") == "adds $523.50 | adds $216.00 | adds $78.00 | adds $400.50"
  expect text(tab, "#bottleneck p")
    == "Relaxing Family farmers from 90 to 60 would cut the pool to 8,000 and save $1,618.00."
  expect text(tab, "#trade-off dd")
    == "12,000 → 8,000 | ±10.3% → ±12.7% | Family farmers and Young veterans"
  tab.click("Relax the bottleneck")
  expect total(tab) == "$4,904.00"
}

test "the keys bring back a removed group, with its blocks" {
  tab = open_tab("/")
  tab.click("Remove Family farmers")
  tab.press("ctrl+z")
  expect total(tab) == "$8,368.00"
  tab.press("ctrl+shift+z")
  expect total(tab) == "$5,024.00"
}

test "the keys take back a new group, and leave earlier typing alone" {
  tab = open_tab("/")
  enter(tab, "Survey title", "Spring poll")
  tab.click("Add a group")
  tab.press("ctrl+z")
  expect tab.value("Survey title") == "Spring poll"
  expect text(tab, "#general") == "600 from groups, 400 from anyone"
}

const one_field_of_each_kind: List<Text> = [
  "Survey title", "Total responses", "Name of group 2", "Target for Union members",
  "Frequency of Union members", "Name of block 1", "Questions in Top issues", "Screening",
  "Budget", "Least target for Union members",
]

// "x" and "" are refused by most fields for numbers, and then change only what the field shows.
test "in any field, the keys go back through its typing and then the steps before it" {
  set_time_limit(120s)
  field = one_field_of_each_kind[each(0..10)]
  tab = open_tab("/")

  // Clearing a field that's already blank isn't typing, so the optional ones start with an entry.
  if tab.value(field) == "" { enter(tab, field, "50") }
  original = tab.value(field)
  for typed in ["7", "x", ""] {
    tab.click("Remove Family farmers")
    tab.type(field, typed)
    for (keys, expected) in [
      ("ctrl+z", "$5,024.00"),
      ("ctrl+z", "$8,368.00"),
      ("ctrl+shift+z", "$5,024.00"),
      ("ctrl+z", "$8,368.00"),
      ("ctrl+y", "$5,024.00"),
      ("ctrl+z", "$8,368.00"),
    ] {
      tab.press(keys)
      expect (tab.value(field), total(tab)) == (original, expected)
    }
  }
}

test "the largest study is priced to the cent, and fits a phone" {
  set_time_limit(120s)
  tab = open_blank_tab()
  tab.store(:local, "study", json.encode(largest_study()))
  tab.visit("/")

  // That's 999,890,000 screened at $1,000, 100,000 rewards of $133,333.34, and 8,000 questions.
  expect total(tab) == "$1,013,231,334,000.00"
  tab.resize(360, 800)
  expect not tab.overflows_horizontally(css("html"))
}

// The timeline is a picture, whose blocks have their whole names in the list above it.
test "nothing is cut off on paper, with the widest entry in every field" {
  set_time_limit(120s)
  name = each(widest_name, "Wide words".repeat(6))
  widest = Study {
    ..largest_study(),
    title: "{name}{name[..20]}",
    groups: [Group { id: 0, name, target: 100_000, frequency: 88.88, least_target: 100_000 }],
    blocks: [Block { id: 0, name, questions: 200, kind: :written, audience: :only([:group(0)]) }],
    budget: 100_000_000,
  }

  tab = open_study(widest)
  expect tab.value("Name of group 1") == name
  show_on_paper(tab)
  expect not tab.overflows_horizontally(css("html"))
  for part in ["input", "select", "button", "span", "th", "td", "p", "h2", "h3", ".panel"] {
    expect not tab.overflows_horizontally(css("main {part}:not(.timeline *, th *)"))
  }
}

test "random use breaks nothing" {
  set_time_limit(120s)
  open_tab("/").run_random_steps(60)
}
