import test_tabs { open_tab }
import ../helpers { enter, text, total }

with test_tabs

test "a group with zero frequency is impossible to fill, and there's no price" {
  tab = open_tab("/")
  enter(tab, "Frequency of Family farmers", "0")
  expect text(tab, ".obstacle h3") == "Family farmers: impossible to fill"
  expect text(tab, ".tone-2 .need b") == "Impossible to fill"
  expect total(tab) == "" and text(tab, "#bottleneck") == "" and text(tab, ".groups .badge") == ""
  tab.click("Remove this group")
  expect total(tab) == "$5,024.00"
}

test "targets that don't fit can be given room" {
  tab = open_tab("/")
  enter(tab, "Total responses", "599")
  expect text(tab, "#general") == "1 short of the groups’ targets" and total(tab) == ""
  expect text(tab, ".obstacle p").contains("add up to 600, but the whole sample is 599.")
  tab.click("Ask for 600 responses")
  expect total(tab) == "$7,888.00"
}

test "room is offered only up to the most responses, and with no price there's a link but no CSV" {
  tab = open_tab("/")
  enter(tab, "Target for Young veterans", "99,500")
  expect text(tab, "#headline h2") == "The groups outnumber the whole sample."
  expect text(tab, ".obstacle button") == "Ask for 100,000 responses"
  enter(tab, "Target for Young veterans", "100,000")
  expect text(tab, ".obstacle p").contains("add up to 100,500,")
  expect text(tab, ".obstacle button") == ""
  expect tab.is_disabled("Download CSV") and not tab.is_disabled("Copy link")
}

test "every obstacle is reported at once" {
  tab = open_tab("/")
  enter(tab, "Frequency of Union members", "0")
  enter(tab, "Frequency of Family farmers", "0.00")
  enter(tab, "Target for Young veterans", "100,000")
  expect text(tab, ".obstacle h3")
    == "Union members: impossible to fill | Family farmers: impossible to fill | The targets don’t fit"
}
