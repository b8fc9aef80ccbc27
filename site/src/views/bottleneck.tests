import test_tabs { open_tab }
import ../helpers { download_sheet, enter, labeled, text, total }

with test_tabs

test "relaxing the bottleneck saves what the quote promised" {
  tab = open_tab("/")
  expect text(tab, "#bottleneck h3") == "Family farmers"
  expect text(tab, "#bottleneck p")
    == "Relaxing Family farmers from 120 to 60 would cut the pool to 8,000 and save $3,272.00."
  tab.click("Relax the bottleneck")
  expect total(tab) == "$5,096.00" and tab.value("Target for Family farmers") == "60"

  // $1,600 of screening, $1.20 for each of 30 farmers, and $0.60 for each of 50 veterans.
  expect text(tab, "#bottleneck h3") == "Family farmers and Young veterans"
  expect text(tab, "#bottleneck strong") == "save $1,666.00"
}

test "a double click doesn't take a second suggestion unread" {
  tab = open_tab("/")
  tab.double_click("Relax the bottleneck")
  expect total(tab) == "$5,096.00"
}

test "the quote says when there's nothing to relax, and still has its reserve" {
  reserve = "The total assumes average luck. To be 95% sure of filling every group, hold $7,982.40 "
    + "in reserve to screen 19,956 more."
  tab = open_tab("/")
  enter(tab, "Target for Family farmers", "1")
  enter(tab, "Frequency of Family farmers", "0.01")
  expect total(tab) == "$5,825.20" and text(tab, "#trade-off") == ""
  expect text(tab, "#bottleneck h3") == "Family farmers"
    and not tab.is_visible("Relax the bottleneck")
  expect text(tab, "#bottleneck p")
    == "It takes this many people to find even one, so no lower target would shrink the pool."
  var sheet = download_sheet(tab)
  expect labeled(sheet, "Suggestion").is_empty() and labeled(sheet, "No suggestion").is_empty()
  expect text(tab, "#reserve") == reserve and labeled(sheet, "Reserve: ") == [reserve]

  enter(tab, "Total responses", "10,000")
  expect total(tab) == "$16,625.20" and text(tab, "#bottleneck h3") == "No bottleneck"
  expect text(tab, "#bottleneck p")
    == "Everyone who is screened can take the survey, so no target adds to the pool."
  sheet = download_sheet(tab)
  expect labeled(sheet, "No bottleneck: ") == ["No target adds to the pool."]
  expect text(tab, "#reserve") == reserve and labeled(sheet, "Reserve: ") == [reserve]
}

test "a least target that holds the bottleneck leaves no suggestion or slider, and says so" {
  tab = open_tab("/")
  enter(tab, "Least target for Family farmers", each("150", "120"))
  expect total(tab) == "$8,368.00" and tab.value("Target for Family farmers") == "120"
  expect not tab.is_visible("Relax the bottleneck") and text(tab, "#trade-off") == ""
  expect text(tab, "#bottleneck p")
    == "A least target holds Family farmers at 120, so the pool "
      + "can’t shrink, and there’s no lower target to suggest or try."
}
