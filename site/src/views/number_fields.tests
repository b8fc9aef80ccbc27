import test_tabs { css }
import ../helpers { enter, open_on_touch_screen, show_on_paper, total }

with test_tabs

test "on a touch screen and on its paper, figures show whole in their fields" {
  set_time_limit(120s)
  tab = open_on_touch_screen(each(320, 390, 1024))
  enter(tab, "Frequency of Union members", "12.25")
  enter(tab, "Questions in Top issues", "120")
  expect total(tab) == "$17,938.00"
  enter(tab, "Frequency of Family farmers", "99.99")
  enter(tab, "Target for Young veterans", "100,000")
  enter(tab, "Screening", "1,000.00")
  enter(tab, "Budget", "100,000,000.00")
  for is_printing in [false, true] {
    if is_printing { show_on_paper(tab) }
    expect not tab.overflows_horizontally(css(".field input"))
  }
}
