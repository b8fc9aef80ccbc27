import test_tabs { open_tab }
import ../helpers { enter, total }

with test_tabs

test "each rate changes its own part of the total" {
  (label, typed, expected) = each(
    ("Screening", "$0.50", "$9,968.00"),
    ("Hourly reward", "36", "$9,940.00"),
    ("Minimum reward", "1.60", "$8,548.00"),
    ("Question setup", "0", "$7,972.00"),
  )
  tab = open_tab("/")
  enter(tab, label, typed)
  expect total(tab) == expected
}
