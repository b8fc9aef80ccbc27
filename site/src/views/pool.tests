import test_tabs { css, open_tab }
import ../helpers { enter, text }

with test_tabs

test "the headline says what the bottleneck adds, and the note what one pool saves" {
  tab = open_tab("/")
  expect text(tab, "#headline h2") == "To hear from 1,000 people, you’ll screen 16,000."
  expect text(tab, "#headline p")
    == "You’ll screen the last 8,000 people only to find Family farmers, at a cost of $3,200.00."
  expect text(tab, "#one-pool").ends_with("would take 30,500 people, and $5,800.00 more.")
  enter(tab, "Frequency of Union members", "0")
  expect text(tab, "#headline h2") == "This survey is impossible to fill."
  expect text(tab, "#headline b") == "Union members"
}

test "the crowd follows the study" {
  tab = open_tab("/")
  expect tab.count(css("#crowd circle.tone-2")) == 6
  expect tab.attribute(css("#crowd circle.tone-2:last-child"), "cx") == "795"
  expect tab.attribute(css("#crowd rect.tone-2"), "x") == "400"
  enter(tab, "Frequency of Family farmers", "3")
  expect text(tab, "#crowd + figcaption").starts_with("Each dot is 10 people,")
  expect tab.count(css("#crowd circle.tone-2")) == 12
    and tab.count(css("#crowd circle.tone-3:last-child")) == 1
}
