import test_tabs { css, open_tab }
import ../helpers { enter, table_rows, text }

with test_tabs

test "the first screen has the example's itemized quote" {
  tab = open_tab("/")
  expect table_rows(tab, "#quote", 3) == [
    "Screening, one shared pool | 16,000 × $0.40 | $6,400.00",
    "Rewards: First-time voters | 200 × $1.50 | $300.00",
    "Rewards: Union members | 180 × $1.80 | $324.00",
    "Rewards: Family farmers | 120 × $2.40 | $288.00",
    "Rewards: Young veterans | 100 × $1.80 | $180.00",
    "Rewards: General sample | 400 × $1.20 | $480.00",
    "Question setup | 33 × $12.00 | $396.00",
  ]
  expect tab.texts(css("#total")) == ["$8,368.00"]
  expect tab.texts(css(".running-total")) == ["Quote: $8,368.00"]
  expect tab.texts(css("#average")) == ["1,000 responses, about $8.37 each"]
}

test "the reserve for bad luck is shown beside the total, and only if luck matters" {
  tab = open_tab("/")
  expect text(tab, "#reserve").ends_with("hold $986.80 in reserve to screen 2,467 more.")
  enter(tab, "Total responses", "20,000")
  expect text(tab, "#reserve") == ""
}
