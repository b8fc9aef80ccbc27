import test_tabs { css, open_tab }
import ../helpers { enter, text, total }

with test_tabs

test "trying a target changes nothing until it's used" {
  tab = open_tab("/")
  expect text(tab, "#saving") == "$3,272.00"
  tab.type("Target to try", "90")
  expect text(tab, "#saving") == "$1,636.00" and text(tab, ".marker") == "$6,732.00"
  expect text(tab, "#trade-off dd") == "16,000 → 12,000 | ±8.9% → ±10.3% | Family farmers"
  expect total(tab) == "$8,368.00"
  tab.double_click("Use this target")
  expect total(tab) == "$6,732.00" and tab.value("Target for Family farmers") == "90"
}

test "the curve has the totals at its ends and at its bend" {
  tab = open_tab("/")
  points = tab.attribute(css(".curve polyline"), "points") else ""

  // These are $5,025.20 at a target of 1, $5,096.00 at 60, and $8,368.00 at 120.
  expect points.starts_with("0.0,52.0 ")
    and points.contains(" 49.6,51.3 ")
    and points.ends_with(" 100.0,20.0")
}

test "past the bend, another group is the bottleneck" {
  tab = open_tab("/")
  tab.type("Target to try", "25")
  expect text(tab, "#trade-off dd") == "16,000 → 8,000 | ±8.9% → ±19.6% | Young veterans"
  tab.type("Target to try", "120")
  expect text(tab, "#saving") == "$0.00" and tab.is_disabled("Use this target")
}

test "the slider starts over when the bottleneck changes" {
  tab = open_tab("/")
  tab.type("Target to try", "110")
  enter(tab, "Target for Family farmers", "60")
  expect tab.value("Target to try") == "50"
  expect text(tab, "#lowered") == "Family farmers from 60 to 30 and Young veterans from 100 to 50"
}

test "the slider never offers more than the present target" {
  tab = open_tab("/")
  expect tab.attribute("Target to try", "max") == "120"
  tab.type("Target to try", "110")

  // The group and its suggestion stay the same, so only the new target can restart the slider.
  enter(tab, "Target for Family farmers", "90")
  expect tab.attribute("Target to try", "max") == "90" and tab.value("Target to try") == "60"
}

test "a lower target that costs more isn't called a saving" {
  tab = open_tab("/")
  enter(tab, "Screening", "0")
  tab.click("Show Farm policy to Family farmers")
  tab.click("Show Farm policy to General sample")
  expect tab.is_visible("It would add") and text(tab, "#saving") == "$72.00"
  expect text(tab, "#bottleneck strong") == "cost $72.00 more"
}

test "when groups tie, the margin of error is the smallest one's" {
  tab = open_tab("/")
  tab.click("Relax the bottleneck")
  expect tab.texts(css("#trade-off dd"))[1] == "±12.7% → ±17.9%"
}

test "the chart sets screening apart from the rest, and its caption gives the bend" {
  tab = open_tab("/")
  points = tab.attribute(css("polygon.others"), "points") else ""

  // Rewards and setup come to $1,825.20 at a target of 1, and $1,968.00 at 120.
  expect points.starts_with("0,100 0.0,82.6 ") and points.ends_with(" 100.0,81.2 100,100")
  expect text(tab, "#trade-off hgroup p").ends_with("Family farmers is down to 60.")
}
