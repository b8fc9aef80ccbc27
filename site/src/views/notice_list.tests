import test_tabs { css }
import ../helpers {
  enter, largest_study, open_study, paper_width, text, total, widest_name, womens_survey,
}
import ../study { Group, Study }

with test_tabs

const raise_women = "Raise the target to 500 for Women"

test "a notice's button adds what it said, for the same pool, as one step to undo" {
  tab = open_study(womens_survey)
  said = "Women: About 500 are expected to respond, but only the target of 100 is priced for this "
    + "group’s interview. Raising just this target to 500 would add $1,200.00 to the total."
  expect total(tab) == "$2,212.00" and text(tab, "#quote .notice p") == said
  tab.click(raise_women)
  expect total(tab) == "$3,412.00" and tab.value("Target for Women") == "500"
  expect text(tab, "#headline em") == "1,000" and text(tab, ".notice") == ""
  if each(true, false) { tab.click("Undo") } else { tab.press("ctrl+z") }
  expect total(tab) == "$2,212.00" and tab.value("Target for Women") == "100"
  expect text(tab, ".notice p") == said
}

test "a notice's button is a step of its own, even in the middle of typing" {
  tab = open_study(womens_survey)
  tab.type("Target for Women", "200")
  tab.click(raise_women)
  expect tab.value("Target for Women") == "500"
  tab.click("Undo")
  expect tab.value("Target for Women") == "200"
}

test "a notice follows the audiences, and may promise a saving" {
  tab = open_study(womens_survey)
  tab.click("Show Health to General sample")
  expect total(tab) == "$4,912.00" and text(tab, ".notice") == ""
  tab.click("Show Health to Women")
  expect total(tab) == "$4,612.00"
  expect text(tab, ".notice p").ends_with("target to 500 would save $1,200.00.")
  tab.click(raise_women)
  expect total(tab) == "$3,412.00"
}

test "a quote with no price has no notice" {
  tab = open_study(womens_survey)
  tab.click("Add a group")
  enter(tab, "Target for Group 2", "700")
  enter(tab, "Frequency of Group 2", "7")
  expect total(tab) == "$5,812.00"
  expect text(tab, ".notice p").ends_with("target to 300 would add $600.00 to the total.")
  enter(tab, "Target for Group 2", "901")
  expect total(tab) == "" and text(tab, ".notice") == ""
}

// Each group has a notice that expects 80, and would add $3.00 a head. The ids run backward.
fn with_notices(count: Int) -> Study {
  var made = Study { ..womens_survey, groups: [] }
  for i in 0..count {
    made.groups.push(Group { id: count - 1 - i, name: "Zone {i + 1}", target: 10, frequency: 8 })
  }

  made.blocks[1].audience = :only(made.groups.map(group => :group(group.id)))
  made
}

test "notices come in the groups' order, and a double click takes only one" {
  set_time_limit(120s)
  tab = open_study(with_notices(3))
  expect text(tab, ".notice b") == "Zone 1: | Zone 2: | Zone 3:" and total(tab) == "$2,002.00"
  tab.double_click("Raise the target to 80 for Zone 1")
  expect text(tab, ".notice b") == "Zone 2: | Zone 3:" and total(tab) == "$2,212.00"
}

test "a dozen notices leave the total and the bottleneck together above them, and are printed" {
  set_time_limit(120s)
  tab = open_study(with_notices(12))
  for (width, is_printing) in [(1280, false), (360, false), (paper_width, true)] {
    tab.resize(width, 800)
    tab.set_printing(is_printing)
    top = tab.bounding_box(css("#total")).y
    bottleneck = tab.bounding_box(css("#bottleneck"))
    expect top < bottleneck.y < top + 100.0
    expect tab.bounding_box(css(".notice.tone-11")).y >= bottleneck.y + bottleneck.height
    expect tab.texts(css("#quote .notice p")).size == 12
    expect tab.is_visible("Raise the target to 80 for Zone 12") == not is_printing
    expect not tab.overflows_horizontally(css("html"))
  }
}

test "the largest study's notices are right to the cent, and aren't cut off on a phone or on paper" {
  set_time_limit(120s)
  var largest = largest_study()
  largest.rates.minimum_reward = 0
  for edit group in largest.groups {
    group = Group { ..group, name: widest_name, target: 1, frequency: 100 }
  }

  for edit block in largest.blocks { block.audience = :only([:general]) }

  // That's 99,988 rewards of $133,333.34.
  tab = open_study(largest)
  said = tab.texts(css(".notice p"))
  expect said.count(it => it.ends_with("to 99,989 would save $13,331,733,999.92.")) == 12
  for (width, is_printing) in [(360, false), (paper_width, true)] {
    tab.resize(width, 800)
    tab.set_printing(is_printing)
    expect not tab.overflows_horizontally(css(".notice"))
    expect not tab.overflows_horizontally(css("html"))
  }
}
