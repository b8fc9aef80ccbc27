import test_tabs { css, open_tab }
import ../helpers { enter, open_on_touch_screen, text, total }

with test_tabs

test "all the typing in one field is one step to undo" {
  tab = open_tab("/")
  expect tab.is_disabled("Undo")
  tab.type("Target for Family farmers", "90")
  tab.type("Question setup", "10.00")
  expect total(tab) == "$6,666.00"
  tab.click("Undo")
  expect total(tab) == "$6,732.00" and tab.value("Question setup") == "12.00"
  tab.click("Undo")
  expect total(tab) == "$8,368.00" and tab.is_disabled("Undo")
  tab.click("Redo")
  expect total(tab) == "$6,732.00"
}

test "an entry that's refused isn't a step, and leaves Redo alone" {
  tab = open_tab("/")
  tab.click("Relax the bottleneck")
  tab.click("Undo")
  enter(tab, "Total responses", "12x")
  expect tab.is_disabled("Undo") and not tab.is_disabled("Redo")
}

test "the keys bring back a removed group, with its blocks" {
  tab = open_tab("/")
  tab.click("Remove Family farmers")
  tab.press("ctrl+z")
  expect total(tab) == "$8,368.00"
  tab.press("ctrl+shift+z")
  expect total(tab) == "$5,024.00"
}

test "the keys take back a new group, and leave earlier typing alone" {
  tab = open_tab("/")
  enter(tab, "Survey title", "Spring poll")
  tab.click("Add a group")
  tab.press("ctrl+z")
  expect tab.value("Survey title") == "Spring poll"
  expect text(tab, "#general") == "600 from groups, 400 from anyone"
}

const one_field_of_each_kind: List<Text> = [
  "Survey title", "Total responses", "Name of group 2", "Target for Union members",
  "Frequency of Union members", "Name of block 1", "Questions in Top issues", "Screening",
  "Budget", "Least target for Union members",
]

// "x" and "" are refused by most fields for numbers, and then change only what the field shows.
test "in any field, the keys go back through its typing and then the steps before it" {
  set_time_limit(120s)
  field = one_field_of_each_kind[each(0..10)]
  tab = open_tab("/")

  // Clearing a field that's already blank isn't typing, so the optional ones start with an entry.
  if tab.value(field) == "" { enter(tab, field, "50") }
  original = tab.value(field)
  for typed in ["7", "x", ""] {
    tab.click("Remove Family farmers")
    tab.type(field, typed)
    for (keys, expected) in [
      ("ctrl+z", "$5,024.00"),
      ("ctrl+z", "$8,368.00"),
      ("ctrl+shift+z", "$5,024.00"),
      ("ctrl+z", "$8,368.00"),
      ("ctrl+y", "$5,024.00"),
      ("ctrl+z", "$8,368.00"),
    ] {
      tab.press(keys)
      expect (tab.value(field), total(tab)) == (original, expected)
    }
  }
}

test "on a narrow phone, the total is in one piece inside the bar, and the buttons can be tapped" {
  set_time_limit(120s)
  tab = open_on_touch_screen(each(320, 360))
  for (responses, shown) in [("1,000", "$8,368.00"), ("100,000", "$160,768.00")] {
    enter(tab, "Total responses", responses)
    expect text(tab, ".running-total") == "Quote: {shown}"
    bar = tab.bounding_box(css("header:has(h1)"))
    link = tab.bounding_box(css(".running-total"))
    expect bar.y <= link.y and link.y + link.height <= bar.y + bar.height

    // "Quote:" may have a line of its own, and each digit takes over 8 pixels.
    expect link.height < 40.0 and link.width > 8.0 * F64(shown.size - 1)
    expect not tab.overflows_horizontally(css("html, #quote .ledger"))
  }

  tab.tap("Undo")
  expect total(tab) == "$8,368.00"
  tab.tap("Redo")
  expect total(tab) == "$160,768.00"
  tab.tap("New")
  expect tab.is_visible("A blank survey") and not tab.overflows_horizontally(css("html"))
}
