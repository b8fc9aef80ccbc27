import json
import test_tabs { open_tab }
import ../helpers { copied_link, enter, link_with, table_rows, total }
import ../study { Group, Study }

with test_tabs

// Its code is as long as a link's can be.
fn longest_link() -> Text {
  var study = Study {
    responses: 1000,
    groups: [Group { id: 0, name: "", target: 100, frequency: 1 }],
  }

  study.groups[0].name = "x".repeat(48_000 - json.encode(study).size)
  code = saving.to_link_code(study)
  expect code.size == 64_000
  link_with(code)
}

test "a quote that has outgrown a link isn't copied, until Undo makes it fit again" {
  set_time_limit(120s)
  tab = open_tab(longest_link())
  tab.set_clipboard("Her own notes")
  tab.click("Add a group")
  tab.click("Copy link")
  is_clipboard_kept = tab.copied() == "Her own notes"
  expect is_clipboard_kept
  expect tab.is_visible("This quote is too large for a link. Shorten its names, and try again.")
  expect not tab.is_visible("Copied a link to the quote as it is now.")

  tab.click("Undo")
  tab.click("Copy link")
  expect tab.is_visible("Copied a link to the quote as it is now.")
  other = open_tab(copied_link(tab), browser: "other")
  is_same_quote = other.stored(:unsent, "study") == tab.stored(:unsent, "study")
  expect is_same_quote and total(other) == "$5,000.00"
}

test "a link opens in another browser with the budget, the least target and the fit" {
  sender = open_tab("/", browser: "sender")
  enter(sender, "Budget", "4,762.80")
  enter(sender, "Least target for Young veterans", "90")
  sender.click("Copy link")
  tab = open_tab(copied_link(sender))
  expect tab.value("Budget") == "4,762.80" and tab.value("Least target for Young veterans") == "90"
  expect table_rows(tab, "#fit", 3)
    == ["Family farmers | 120 → 54 | ±8.9% → ±13.3%", "Young veterans | 100 → 90 | ±9.8% → ±10.3%"]
}
