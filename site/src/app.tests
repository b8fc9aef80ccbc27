import json
import test_tabs { css, open_blank_tab, open_tab }
import ./examples { voters }
import ./helpers {
  enter, largest_study, open_study, show_on_paper, table_rows, text, total, widest_name,
}
import ./study { Block, Group, Study }

with test_tabs

test "the first screen has the example's itemized quote" {
  tab = open_tab("/")
  expect table_rows(tab, "#quote", 3) == [
    "Screening, one shared pool | 16,000 × $0.40 | $6,400.00",
    "Rewards: First-time voters | 200 × $1.50 | $300.00",
    "Rewards: Union members | 180 × $1.80 | $324.00",
    "Rewards: Family farmers | 120 × $2.40 | $288.00",
    "Rewards: Young veterans | 100 × $1.80 | $180.00",
    "Rewards: General sample | 400 × $1.20 | $480.00",
    "Question setup | 33 × $12.00 | $396.00",
  ]
  expect tab.texts(css("#total")) == ["$8,368.00"]
  expect tab.texts(css(".running-total")) == ["Quote: $8,368.00"]
  expect tab.texts(css("#average")) == ["1,000 responses, about $8.37 each"]
}

// In the examples, each row's id is also its place in the list, which would hide a mix-up.
test "every figure follows its own row, once earlier rows have been removed" {
  tab = open_tab("/")
  tab.click("Remove First-time voters")
  tab.click("Remove Plans to vote")
  enter(tab, "Target for Family farmers", "90")
  enter(tab, "Questions in Farm policy", "2")
  expect table_rows(tab, "#quote", 3) == [
    "Screening, one shared pool | 12,000 × $0.40 | $4,800.00",
    "Rewards: Union members | 180 × $1.80 | $324.00",
    "Rewards: Family farmers | 90 × $1.80 | $162.00",
    "Rewards: Young veterans | 100 × $1.80 | $180.00",
    "Rewards: General sample | 630 × $1.20 | $756.00",
    "Question setup | 25 × $12.00 | $300.00",
  ]

  // Without "Top issues", 370 people get $0.75 less, and the other 630 stop at the minimum.
  expect text(tab, ".cost small") == "adds $523.50 | adds $216.00 | adds $78.00 | adds $400.50"
  expect text(tab, "#bottleneck p")
    == "Relaxing Family farmers from 90 to 60 would cut the pool to 8,000 and save $1,618.00."
  expect text(tab, "#trade-off dd")
    == "12,000 → 8,000 | ±10.3% → ±12.7% | Family farmers and Young veterans"
  tab.click("Relax the bottleneck")
  expect total(tab) == "$4,904.00"
}

test "a reload keeps the study, even in the middle of typing" {
  tab = open_tab("/")
  tab.type("Survey title", "Spring poll")
  tab.type("Target for Family farmers", "90")
  tab.reload()
  expect total(tab) == "$6,732.00" and tab.value("Survey title") == "Spring poll"
}

// A test can't kill the browser, so this looks in the only area that's written to disk at once.
test "each edit is kept where it outlasts a crash" {
  tab = open_tab("/")
  tab.type("Survey title", "Spring poll")
  expect tab.stored(:unsent, "study") == json.encode(Study { ..voters, title: "Spring poll" })
}

test "a study that an earlier version saved is opened, and later edits win over it" {
  tab = open_blank_tab()
  tab.store(:local, "study", json.encode(Study { ..voters, title: "Spring poll" }))
  tab.visit("/")
  enter(tab, "Target for Family farmers", "90")
  tab.reload()
  expect total(tab) == "$6,732.00" and tab.value("Survey title") == "Spring poll"
}

test "two tabs share the study, and neither can undo the other's work" {
  (first, second) = (open_tab("/"), open_tab("/"))
  enter(first, "Target for Family farmers", "90")
  enter(second, "Question setup", "10")
  expect total(first) == "$6,666.00" and total(second) == "$6,666.00"
  expect first.is_disabled("Undo")
}

test "a field that's being typed in shows another tab's change, and can't put back an older one" {
  (first, second) = (open_tab("/"), open_tab("/"))
  first.type("Target for Family farmers", "90")
  enter(second, "Target for Family farmers", "70")
  expect first.value("Target for Family farmers") == "70"
  first.press("x")
  expect second.value("Target for Family farmers") == "70"
}

test "the page says so if what was saved can't be read" {
  tab = open_tab("/")
  tab.store(each(:unsent, :local), "study", `{"responses":0}`)
  tab.reload()
  expect total(tab) == "$8,368.00" and tab.is_visible(css("#unreadable"))
}

test "a saved study isn't opened if a block's audience has a group that's gone" {
  stray = Block { id: 0, name: "", questions: 5, kind: :choice, audience: :only([:group(0)]) }
  tab = open_tab("/")
  tab.store(each(:unsent, :local), "study", json.encode(Study { responses: 1000, blocks: [stray] }))
  tab.reload()
  expect total(tab) == "$8,368.00" and tab.is_visible(css("#unreadable"))
}

test "a group that one tab adds doesn't get the blocks of one that another tab removed" {
  (first, second) = (open_tab("/"), open_tab("/"))
  first.type("Target for Family farmers", "90")
  second.click("Remove Family farmers")
  first.click("Add a group")
  for tab in [first, second] {
    expect text(tab, ".timeline.tone-2 span") == "Top issues | About you"
    expect total(tab) == "$5,024.00"
  }
}

test "the quote still works if the browser can't save it" {
  tab = open_tab("/")
  tab.set_storage_full(true)
  enter(tab, "Target for Family farmers", "90")
  enter(tab, "Question setup", "10")
  expect total(tab) == "$6,666.00"
}

test "the reserve for bad luck is shown beside the total, and only if luck matters" {
  tab = open_tab("/")
  expect text(tab, "#reserve").ends_with("hold $986.80 in reserve to screen 2,467 more.")
  enter(tab, "Total responses", "20,000")
  expect text(tab, "#reserve") == ""
}

test "the largest study is priced to the cent, and fits a phone" {
  set_time_limit(120s)
  tab = open_blank_tab()
  tab.store(:local, "study", json.encode(largest_study()))
  tab.visit("/")

  // That's 999,890,000 screened at $1,000, 100,000 rewards of $133,333.34, and 8,000 questions.
  expect total(tab) == "$1,013,231,334,000.00"
  tab.resize(360, 800)
  expect not tab.overflows_horizontally(css("html"))
}

test "the largest study's 99,980 plans are all tried, and the cheapest is right to the cent" {
  set_time_limit(120s)
  tab = open_blank_tab()
  tab.store(:local, "study", json.encode(largest_study()))
  tab.visit("/")
  tab.type("Budget", "100,000,000")
  expect text(tab, "#quote .standing b") == "$1,013,131,334,000.00 over"

  // That's 100,000 screened at $1,000, and the same rewards and questions.
  expect text(tab, "#fit p") == "The lowest total of any allowed plan is $13,441,334,000.00."
  tab.resize(360, 800)
  expect not tab.overflows_horizontally(css("html"))
}

// The timeline is a picture, whose blocks have their whole names in the list above it.
test "nothing is cut off on paper, with the widest entry in every field" {
  set_time_limit(120s)
  name = each(widest_name, "Wide words".repeat(6))
  widest = Study {
    ..largest_study(),
    title: "{name}{name[..20]}",
    groups: [Group { id: 0, name, target: 100_000, frequency: 88.88, least_target: 100_000 }],
    blocks: [Block { id: 0, name, questions: 200, kind: :written, audience: :only([:group(0)]) }],
    budget: 100_000_000,
  }

  tab = open_study(widest)
  expect tab.value("Name of group 1") == name
  show_on_paper(tab)
  expect not tab.overflows_horizontally(css("html"))
  for part in ["input", "select", "button", "span", "th", "td", "p", "h2", "h3", ".panel"] {
    expect not tab.overflows_horizontally(css("main {part}:not(.timeline *, th *)"))
  }
}

test "random use breaks nothing" {
  set_time_limit(120s)
  open_tab("/").run_random_steps(60)
}
