import test_tabs { css, open_tab }
import ./helpers { enter, text, total }

with test_tabs

test "the first screen has the example's itemized quote" {
  tab = open_tab("/")
  expect tab.texts(css("#quote td")).chunks(3).map(row => row.join(" | ")) == [
    "Screening, one shared pool | 16,000 × $0.40 | $6,400.00",
    "Rewards: First-time voters | 200 × $1.50 | $300.00",
    "Rewards: Union members | 180 × $1.80 | $324.00",
    "Rewards: Family farmers | 120 × $2.40 | $288.00",
    "Rewards: Young veterans | 100 × $1.80 | $180.00",
    "Rewards: General sample | 400 × $1.20 | $480.00",
    "Question setup | 33 × $12.00 | $396.00",
  ]
  expect tab.texts(css("#total")) == ["$8,368.00"]
  expect tab.texts(css("#average")) == ["1,000 responses, about $8.37 each"]
}

test "a reload keeps the study, even in the middle of typing" {
  tab = open_tab("/")
  tab.type("Survey title", "Spring poll")
  tab.type("Target for Family farmers", "90")
  tab.reload()
  expect total(tab) == "$6,732.00" and tab.value("Survey title") == "Spring poll"
}

test "two tabs share the study, and neither can undo the other's work" {
  (first, second) = (open_tab("/"), open_tab("/"))
  enter(first, "Target for Family farmers", "90")
  enter(second, "Question setup", "10")
  expect total(first) == "$6,666.00" and total(second) == "$6,666.00"
  expect first.is_disabled("Undo")
}

test "the page says so if what was saved can't be read" {
  tab = open_tab("/")
  tab.store(:local, "study", `{"responses":0}`)
  tab.reload()
  expect total(tab) == "$8,368.00" and tab.is_visible(css("#unreadable"))
}

test "the quote still works if the browser can't save it" {
  tab = open_tab("/")
  tab.set_storage_full(true)
  enter(tab, "Target for Family farmers", "90")
  enter(tab, "Question setup", "10")
  expect total(tab) == "$6,666.00"
}

test "the reserve for bad luck is shown beside the total, and only if luck matters" {
  tab = open_tab("/")
  expect text(tab, "#reserve").ends_with("hold $986.80 in reserve to screen 2,467 more.")
  enter(tab, "Total responses", "20,000")
  expect text(tab, "#reserve") == ""
}
