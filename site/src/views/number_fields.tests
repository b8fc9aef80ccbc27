import test_tabs { css, open_tab }
import ../helpers { enter, open_on_touch_screen, show_on_paper, text, total }

with test_tabs

test "an entry that goes out of range leaves none of itself behind" {
  tab = open_tab("/")
  tab.type("Total responses", "20000")
  expect total(tab) == "$32,768.00"
  tab.type("Total responses", "200000")
  expect total(tab) == "$8,368.00"
  expect text(tab, ".hint") == "Enter a whole number from 1 to 100,000."
  tab.press("tab")
  expect tab.value("Total responses") == "1,000"
  expect tab.has_text(css(".toast"), "Total responses is still 1,000.")
}

test "a half-typed number stays as it's typed, and a blank one isn't taken for zero" {
  tab = open_tab("/")
  tab.type("Frequency of Family farmers", "1.0")
  expect tab.value("Frequency of Family farmers") == "1.0"
  enter(tab, "Frequency of Family farmers", "")
  expect tab.value("Frequency of Family farmers") == "0.75" and total(tab) == "$8,368.00"
}

test "on a touch screen and on its paper, figures show whole in their fields" {
  set_time_limit(120s)
  tab = open_on_touch_screen(each(320, 390, 1024))
  enter(tab, "Frequency of Union members", "12.25")
  enter(tab, "Questions in Top issues", "120")
  expect total(tab) == "$17,938.00"
  enter(tab, "Frequency of Family farmers", "99.99")
  enter(tab, "Target for Young veterans", "100,000")
  enter(tab, "Screening", "1,000.00")
  enter(tab, "Budget", "100,000,000.00")
  for is_printing in [false, true] {
    if is_printing { show_on_paper(tab) }
    expect not tab.overflows_horizontally(css(".field input"))
  }
}
