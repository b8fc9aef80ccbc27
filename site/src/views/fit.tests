import json
import test_tabs { BrowserTab, css, open_blank_tab, open_tab }
import ../examples { voters }
import ../helpers {
  enter, largest_study, open_study, paper_width, plain_survey, renters_survey, table_rows, text,
  total, twelve_rare_groups, widest_name,
}
import ../study { Group, Study }

with test_tabs

const button = "Fit to the budget"

fn cuts(tab: BrowserTab) -> List<Text> { table_rows(tab, "#fit", 3) }

test "the fit shows what it gives up, and its button sets just those targets, as one step" {
  tab = open_tab("/")
  enter(tab, "Least target for Union members", "100")
  tab.type("Budget", "4500")
  before = tab.stored(:unsent, "study") else panic("the study is saved")
  expect text(tab, "#quote .standing") == "$3,868.00 over the budget of $4,500.00. See the fit"
  expect cuts(tab)
    == ["Family farmers | 120 → 49 | ±8.9% → ±14.0%", "Young veterans | 100 → 82 | ±9.8% → ±10.8%"]
  expect text(tab, "#fit dt") == "New pool | New total | New reserve | Saving"
  expect text(tab, "#fit dd") == "6,560 | $4,496.00 | $688.00 | $3,872.00"

  tab.click(button)
  expect total(tab) == "$4,496.00"
    and text(tab, "#fit") == ""
    and text(tab, "#reserve b") == "$688.00"
  expect text(tab, "#quote .standing b") == "$4.00 left"
  expect tab.stored(:unsent, "study")
    == before.replace(`"target":120`, `"target":49`).replace(`"target":100`, `"target":82`)
  if each(true, false) { tab.click("Undo") } else { tab.press("ctrl+z") }
  expect tab.stored(:unsent, "study") == before and tab.is_visible(button)
}

test "a double click on the fit does no more, whatever takes the button's place" {
  set_time_limit(120s)
  tab = open_study(Study { ..voters, budget: 4500 })
  tab.resize(each(1280, 360), 800)
  tab.double_click(button)
  expect total(tab) == "$4,496.00"
  tab.press("ctrl+z")
  expect tab.stored(:unsent, "study") == json.encode(Study { ..voters, budget: 4500 })
}

test "a fit is offered from one cent over, and never without a price" {
  tab = open_tab("/")
  tab.type("Budget", "8,368.00")
  expect text(tab, "#fit") == ""
  tab.type("Budget", "8,367.99")
  expect cuts(tab) == ["Family farmers | 120 → 119 | ±8.9% → ±9.0%"]
  expect text(tab, "#fit dd").starts_with("15,867 | $8,313.60 | ")
  enter(tab, "Frequency of Family farmers", "0")
  expect text(tab, "#fit") == ""
}

test "with no fit, the page gives the lowest total, and names the groups that are in the way" {
  lowest = "The lowest total of any allowed plan is"
  tab = open_tab("/")
  enter(tab, "Budget", "1000")
  expect text(tab, "#fit h3") == "No fit for this budget" and not tab.is_visible(button)
  expect text(tab, "#fit p") == "{lowest} $2,062.60."
    and text(tab, "#quote .standing a") == "No fit: see why"
  enter(tab, "Budget", "4500")
  enter(tab, "Least target for Young veterans", "90")
  expect text(tab, "#fit p")
    == "{lowest} $4,762.80. A least target holds Young veterans at 90, so that plan’s pool can’t shrink."
  enter(tab, "Budget", "6000")
  enter(tab, "Least target for Family farmers", "150")
  expect text(tab, "#fit p")
    .starts_with("{lowest} $8,368.00. A least target holds Family farmers at 120,")
}

test "a bottleneck that's down to one response is named, and the page says why" {
  rare = Group { id: 0, name: "Astronauts", target: 5, frequency: 0.01 }
  tab = open_study(Study { ..plain_survey(1000, [rare]), budget: 100 })
  expect text(tab, "#fit p").ends_with(
    "holds Astronauts at 1, so that plan’s pool can’t shrink. A blank least target counts as 1."
  )
}

test "the fit follows what another tab does, and its button never applies an older one" {
  (first, second) = (open_tab("/"), open_tab("/"))
  first.type("Budget", "4500")
  enter(second, "Least target for Family farmers", "49")
  enter(second, "Budget", "4,762.80")
  first.click(button)
  for tab in [first, second] {
    expect total(tab) == "$4,762.80" and tab.value("Least target for Family farmers") == "49"
  }
}

test "a group that the fit doesn't lower isn't listed" {
  tab = open_study(Study { ..renters_survey(), budget: 3900 })
  expect cuts(tab) == ["Veterans | 40 → 32 | ±15.5% → ±17.3%"]
  expect text(tab, "#fit dd").starts_with("3,200 | $3,896.00 | ")
}

test "twelve cuts aren't cut off on a phone or on paper, or put between the total and the bottleneck" {
  set_time_limit(120s)
  var study = Study { ..twelve_rare_groups(), budget: 1_000_000 }
  study.groups[0].name = widest_name
  study.groups[1].least_target = 400
  tab = open_study(study)
  for (width, is_printing) in [(1280, false), (360, false), (paper_width, true)] {
    tab.resize(width, 800)
    tab.set_printing(is_printing)
    expect cuts(tab).size == 12 and cuts(tab)[11] == "Zone 12 | 8,000 → 2,639 | ±1.1% → ±1.9%"
    expect text(tab, "#fit dd").starts_with("2,199,167 | $999,858.80 | ")
    expect tab.is_visible(button) == not is_printing
    expect tab.is_visible("Budget") and tab.is_visible("Least target for Zone 2")
    expect tab.is_visible("Least target for Zone 3") == not is_printing
    expect text(tab, "#quote .standing b") == "$31,120,192.00 over"
    top = tab.bounding_box(css("#total")).y
    expect top < tab.bounding_box(css("#bottleneck")).y < top + 150.0
    for part in ["html", "#fit", "#fit .ledger", "#fit td", "#budget input"] {
      expect not tab.overflows_horizontally(css(part))
    }
  }
}

test "the paper says why there's no fit, and has no budget's panel if nothing is entered there" {
  set_time_limit(120s)
  tab = open_tab("/")
  tab.set_printing(true)
  expect not tab.is_visible(css("#budget"))
  tab.set_printing(false)
  enter(tab, "Budget", "1000")
  tab.set_printing(true)
  expect tab.is_visible(css("#budget")) and text(tab, "#fit p").ends_with("$2,062.60.")
}

test "the largest study's 99,980 plans are all tried, and the cheapest is right to the cent" {
  set_time_limit(120s)
  tab = open_blank_tab()
  tab.store(:local, "study", json.encode(largest_study()))
  tab.visit("/")
  tab.type("Budget", "100,000,000")
  expect text(tab, "#quote .standing b") == "$1,013,131,334,000.00 over"

  // That's 100,000 screened at $1,000, and the same rewards and questions.
  expect text(tab, "#fit p") == "The lowest total of any allowed plan is $13,441,334,000.00."
  tab.resize(360, 800)
  expect not tab.overflows_horizontally(css("html"))
}
