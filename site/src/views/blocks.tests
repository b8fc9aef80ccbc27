import test_tabs { open_tab }
import ../helpers { enter, text, total }

with test_tabs

test "each block shows its length, its cost and who sees it" {
  tab = open_tab("/")
  expect text(tab, ".cost b") == "2 min 30 s | 1 min | 2 min | 4 min | 1 min 30 s"
  expect text(tab, ".cost small")
    == "adds $600.00 | adds $132.00 | adds $216.00 | adds $192.00 | adds $458.00"
  expect text(tab, ".audience [aria-pressed=true]")
    == "Everyone | First-time voters | Union members | Young veterans | Family farmers | Everyone"
}

test "a new block is paid for only by those who see it" {
  tab = open_tab("/")
  tab.click("Add a block")
  expect tab.is_focused("Name of block 6")
  enter(tab, "Name of block 6", "Service")
  enter(tab, "Questions in Service", "2")
  tab.type("Kind of question in Service", "Written answer (60 s)")

  // Setting it up costs $24, and its two minutes cost $0.60 a person.
  expect total(tab) == "$8,992.00"
  tab.click("Show Service to Young veterans")
  expect total(tab) == "$8,452.00"
  tab.click("Show Service to General sample")
  expect total(tab) == "$8,692.00"
  tab.click("Everyone sees Service")
  expect total(tab) == "$8,992.00"
  tab.click("Remove Service")
  expect total(tab) == "$8,368.00"
}

test "a block that loses its last group says so" {
  tab = open_tab("/")
  expect text(tab, ".audience .warning") == ""
  tab.click(each("Show Farm policy to Family farmers", "Remove Family farmers"))
  expect text(tab, ".audience .warning")
    == "Nobody sees this block, but you still pay to set it up."
}

test "a block for the general sample is flagged once the groups take every response" {
  tab = open_tab("/")
  tab.click("Show Top issues to General sample")
  enter(tab, "Total responses", "601")
  expect text(tab, ".audience .warning") == ""
  enter(tab, "Total responses", "600")
  expect text(tab, ".audience .warning")
    == "Nobody sees this block, but you still pay to set it up."
}

test "the page says when it has no room for another block" {
  set_time_limit(120s)
  tab = open_tab("/")
  for _ in 0..35 { tab.click("Add a block") }
  expect total(tab) == "$19,218.00"
  expect tab.is_disabled("Add a block") and tab.is_visible("A quote can have up to 40 blocks.")
}
