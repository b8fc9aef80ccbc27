import test_tabs { css, open_tab }
import ../helpers { download_sheet, enter, labeled, show_on_paper, text, total }

with test_tabs

test "each group shows how many people fill it, and the bottleneck is marked" {
  tab = open_tab("/")
  expect text(tab, ".need b")
    == "1,000 people | 2,500 people | 4,000 people | 16,000 people | 8,000 people"
  expect text(tab, ".tone-2 .need small") == "1 in 133 qualifies"
  expect text(tab, "#general") == "600 from groups, 400 from anyone"
  expect text(tab, ".groups .tone-2 .badge") == "Bottleneck"
    and tab.count(css(".groups .badge")) == 1
  expect tab.attribute(css(".tone-1 .bar"), "style") == "width: 25%;"
}

test "the bottleneck moves as a frequency is typed" {
  tab = open_tab("/")
  tab.type("Frequency of Young veterans", "0.5")
  expect text(tab, ".groups .tone-3 .badge") == "Bottleneck"
    and tab.count(css(".groups .badge")) == 1
  expect total(tab) == "$9,968.00"
}

test "a group that the pool already fills adds nothing to the price" {
  tab = open_tab("/")
  tab.click("Add a group")
  expect tab.is_focused("Name of group 5")
  enter(tab, "Name of group 5", "Teachers")
  enter(tab, "Target for Teachers", "150")
  enter(tab, "Frequency of Teachers", "1%")
  expect text(tab, ".tone-4 .need b") == "15,000 people"
  expect total(tab) == "$8,368.00"
}

test "a double click removes one group" {
  tab = open_tab("/")
  tab.double_click("Remove Family farmers")
  expect total(tab) == "$5,024.00"
}

test "groups that have to overlap get a warning" {
  tab = open_tab("/")
  enter(tab, "Frequency of Union members", "90")
  expect not tab.is_visible(css("#overlap"))
  enter(tab, "Frequency of Union members", "90.01")
  expect tab.is_visible(css("#overlap")) and total(tab) == "$8,368.00"
  rest = "frequencies add up to over 100%, so some people are in several groups. Each person fills "
    + "only one target, so you may have to screen more than this quote says."
  expect text(tab, "#overlap") == "These {rest}"
  expect labeled(download_sheet(tab), "Warning: ") == ["The groups’ {rest}"]
}

test "the page says when it has no room for another group" {
  tab = open_tab("/")
  for _ in 0..8 { tab.click("Add a group") }
  expect tab.is_disabled("Add a group") and tab.is_visible("A quote can have up to 12 groups.")
}

test "a group's whole name is printed beside its frequency" {
  set_time_limit(120s)
  tab = open_tab("/")
  enter(tab, "Name of group 3", "Spanish-speaking voters in rural counties")
  show_on_paper(tab)
  expect not tab.overflows_horizontally(css(".groups .name > *"))
}
