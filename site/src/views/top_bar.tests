import test_tabs { css }
import ../helpers { enter, open_on_touch_screen, text, total }

with test_tabs

test "on a narrow phone, the total is in one piece inside the bar, and the buttons can be tapped" {
  set_time_limit(120s)
  tab = open_on_touch_screen(each(320, 360))
  for (responses, shown) in [("1,000", "$8,368.00"), ("100,000", "$160,768.00")] {
    enter(tab, "Total responses", responses)
    expect text(tab, ".running-total") == "Quote: {shown}"
    bar = tab.bounding_box(css("header:has(h1)"))
    link = tab.bounding_box(css(".running-total"))
    expect bar.y <= link.y and link.y + link.height <= bar.y + bar.height

    // "Quote:" may have a line of its own, and each digit takes over 8 pixels.
    expect link.height < 40.0 and link.width > 8.0 * F64(shown.size - 1)
    expect not tab.overflows_horizontally(css("html, #quote .ledger"))
  }

  tab.tap("Undo")
  expect total(tab) == "$8,368.00"
  tab.tap("Redo")
  expect total(tab) == "$160,768.00"
  tab.tap("New")
  expect tab.is_visible("A blank survey") and not tab.overflows_horizontally(css("html"))
}
