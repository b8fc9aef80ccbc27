import test_tabs { css, open_tab }
import ../helpers { enter, open_study, plain_survey, text, total }
import ../study { Group }

with test_tabs

test "trying a target changes nothing until it's used" {
  tab = open_tab("/")
  expect text(tab, "#saving") == "$3,272.00"
  tab.type("Target to try", "90")
  expect text(tab, "#saving") == "$1,636.00" and text(tab, ".marker") == "$6,732.00"
  expect text(tab, "#trade-off dd") == "16,000 → 12,000 | ±8.9% → ±10.3% | Family farmers"
  expect total(tab) == "$8,368.00"
  tab.double_click("Use this target")
  expect total(tab) == "$6,732.00" and tab.value("Target for Family farmers") == "90"
}

test "the curve has the totals at its ends and at its bend" {
  tab = open_tab("/")
  points = tab.attribute(css(".curve polyline"), "points") else ""

  // These are $5,025.20 at a target of 1, $5,096.00 at 60, and $8,368.00 at 120.
  expect points.starts_with("0.0,52.0 ")
    and points.contains(" 49.6,51.3 ")
    and points.ends_with(" 100.0,20.0")
}

test "past the bend, another group is the bottleneck" {
  tab = open_tab("/")
  tab.type("Target to try", "25")
  expect text(tab, "#trade-off dd") == "16,000 → 8,000 | ±8.9% → ±19.6% | Young veterans"
  tab.type("Target to try", "120")
  expect text(tab, "#saving") == "$0.00" and tab.is_disabled("Use this target")
}

test "the slider starts over when the bottleneck changes" {
  tab = open_tab("/")
  tab.type("Target to try", "110")
  enter(tab, "Target for Family farmers", "60")
  expect tab.value("Target to try") == "50"
  expect text(tab, "#lowered") == "Family farmers from 60 to 30 and Young veterans from 100 to 50"
}

test "the slider never offers more than the present target" {
  tab = open_tab("/")
  expect tab.attribute("Target to try", "max") == "120"
  tab.type("Target to try", "110")

  // The group and its suggestion stay the same, so only the new target can restart the slider.
  enter(tab, "Target for Family farmers", "90")
  expect tab.attribute("Target to try", "max") == "90" and tab.value("Target to try") == "60"
}

test "a lower target that costs more isn't called a saving" {
  tab = open_tab("/")
  enter(tab, "Screening", "0")
  tab.click("Show Farm policy to Family farmers")
  tab.click("Show Farm policy to General sample")
  expect tab.is_visible("It would add") and text(tab, "#saving") == "$72.00"
  expect text(tab, "#bottleneck strong") == "cost $72.00 more"
}

test "when groups tie, the margin of error is the smallest one's" {
  tab = open_tab("/")
  tab.click("Relax the bottleneck")
  expect tab.texts(css("#trade-off dd"))[1] == "±12.7% → ±17.9%"
}

test "the chart sets screening apart from the rest, and its caption gives the bend" {
  tab = open_tab("/")
  points = tab.attribute(css("polygon.others"), "points") else ""

  // Rewards and setup come to $1,825.20 at a target of 1, and $1,968.00 at 120.
  expect points.starts_with("0,100 0.0,82.6 ") and points.ends_with(" 100.0,81.2 100,100")
  expect text(tab, "#trade-off hgroup p").ends_with("Family farmers is down to 60.")
}

test "the suggestion, the slider and the curve stop at a least target" {
  tab = open_tab("/")
  enter(tab, "Least target for Family farmers", "80")
  expect text(tab, "#bottleneck p")
    == "Relaxing Family farmers from 120 to 80 would cut the pool to 10,667 and save $2,181.20."
  expect tab.attribute("Target to try", "min") == "80" and tab.value("Target to try") == "80"
  expect text(tab, ".axis span") == "80 at least | 120 now"

  // That's $6,186.80, at the left edge.
  expect (tab.attribute(css(".curve polyline"), "points") else "").starts_with("0.0,40.9 ")
  tab.click("Use this target")
  expect total(tab) == "$6,186.80" and text(tab, "#trade-off") == ""
}

test "a slider that was below a new least target starts over, though the suggestion is the same" {
  tab = open_tab("/")
  tab.type("Target to try", "25")
  enter(tab, "Least target for Family farmers", "40")
  expect tab.attribute("Target to try", "min") == "40" and tab.value("Target to try") == "60"
  expect text(tab, "#lowered") == "Family farmers from 120 to 60"
}

test "groups that tie each keep their own least target, wherever the slider is" {
  tab = open_study(plain_survey(1000, [
    Group { id: 0, name: "A", target: 100, frequency: 1, least_target: 70 },
    Group { id: 1, name: "B", target: 200, frequency: 2, least_target: 100 },
  ]))
  expect total(tab) == "$5,392.00" and tab.attribute("Target to try", "min") == "100"
  expect text(tab, "#bottleneck p")
    == "Relaxing A from 100 to 70 and B from 200 to 140 would cut "
      + "the pool to 7,000 and save $1,200.00."
  for (b, a) in [(199, 99), (142, 71), (139, 70), (100, 70)] {
    tab.type("Target to try", "{b}")
    expect text(tab, "#lowered") == "A from 100 to {a} and B from 200 to {b}"
  }

  enter(tab, "Least target for A", "100")
  expect text(tab, "#bottleneck p").starts_with("A least target holds A at 100, so")
  enter(tab, "Least target for B", "300")
  expect text(tab, "#bottleneck p").starts_with("Least targets hold A at 100 and B at 200, so")
}
