import test_tabs { open_tab }
import ../helpers { enter, text, total }

with test_tabs

test "relaxing the bottleneck saves what the quote promised" {
  tab = open_tab("/")
  expect text(tab, "#bottleneck h3") == "Family farmers"
  expect text(tab, "#bottleneck p")
    == "Relaxing Family farmers from 120 to 60 would cut the pool to 8,000 and save $3,272.00."
  tab.click("Relax the bottleneck")
  expect total(tab) == "$5,096.00" and tab.value("Target for Family farmers") == "60"

  // $1,600 of screening, $1.20 for each of 30 farmers, and $0.60 for each of 50 veterans.
  expect text(tab, "#bottleneck h3") == "Family farmers and Young veterans"
  expect text(tab, "#bottleneck strong") == "save $1,666.00"
}

test "a double click doesn't take a second suggestion unread" {
  tab = open_tab("/")
  tab.double_click("Relax the bottleneck")
  expect total(tab) == "$5,096.00"
}

test "the quote says when there's nothing to relax" {
  tab = open_tab("/")
  enter(tab, "Target for Family farmers", "1")
  enter(tab, "Frequency of Family farmers", "0.01")
  expect text(tab, "#bottleneck h3") == "Family farmers"
    and not tab.is_visible("Relax the bottleneck")
  enter(tab, "Total responses", "10,000")
  expect text(tab, "#bottleneck h3") == "No bottleneck"
}
