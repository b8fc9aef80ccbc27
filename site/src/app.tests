import test_tabs { css, open_tab }

with test_tabs

test "the first screen has the example's itemized quote" {
  tab = open_tab("/")
  expect tab.texts(css("#quote td")).chunks(3).map(row => row.join(" | ")) == [
    "Screening, one shared pool | 16,000 × $0.40 | $6,400.00",
    "Rewards: First-time voters | 200 × $1.50 | $300.00",
    "Rewards: Union members | 180 × $1.80 | $324.00",
    "Rewards: Family farmers | 120 × $2.40 | $288.00",
    "Rewards: Young veterans | 100 × $1.80 | $180.00",
    "Rewards: General sample | 400 × $1.20 | $480.00",
    "Question setup | 33 × $12.00 | $396.00",
  ]
  expect tab.texts(css("#total")) == ["$8,368.00"]
  expect tab.texts(css("#average")) == ["1,000 responses, about $8.37 each"]
}
