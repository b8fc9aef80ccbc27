import test_tabs { BrowserTab, css, open_tab }
import ../helpers {
  download_sheet, enter, labeled, open_study, paper_width, plain_survey, text, total,
}
import ../study { Group, Headcount, Segment, Study }

with test_tabs

// Its one block is for this segment alone.
fn nurses_survey(responses: Headcount, nurses: Headcount, audience: Segment) -> Study {
  var made =
    plain_survey(responses, [Group { id: 0, name: "Nurses", target: nurses, frequency: 2 }])
  made.blocks[0].audience = :only([audience])
  made
}

fn warnings(tab: BrowserTab) -> List<Text> { tab.texts(css("#quote > .empty-interviews")) }

fn would_see_none(responses: Int) -> Text {
  "In the general sample, {responses} responses would then see no questions."
}

test "the suggestion, the slider and the fit say how many responses would see no questions" {
  tab = open_study(nurses_survey(200, 200, :group(0)))
  suggestion = "Relaxing Nurses from 200 to 4 would cut the pool to 200 and save $3,959.20."
  expect total(tab) == "$4,432.00" and warnings(tab).is_empty()
  expect text(tab, "#bottleneck p") == "{suggestion} | {would_see_none(196)}"
  expect labeled(download_sheet(tab), "Suggestion: ") == ["{suggestion} {would_see_none(196)}"]

  tab.type("Target to try", "100")
  expect text(tab, "#saving") == "$2,020.00"
  expect text(tab, "#trade-off .empty-interviews") == would_see_none(100)
  tab.type("Target to try", "199")
  expect text(tab, "#trade-off .empty-interviews")
    == "In the general sample, 1 response would then see no questions."
  tab.type("Target to try", "200")
  expect text(tab, "#trade-off .empty-interviews") == ""

  enter(tab, "Budget", "2,000.00")
  expect text(tab, "#fit td").starts_with("Nurses | 200 → 79 | ")
  expect tab.texts(css("#fit dd"))[1] == "$1,987.80"
  expect text(tab, "#fit .empty-interviews") == would_see_none(121)
  expect labeled(download_sheet(tab), "Fit for this budget: ")[0]
    .ends_with("$2,444.20. {would_see_none(121)}")
}

test "once the suggestion is taken, the quote warns until the block is shown to everyone" {
  tab = open_study(nurses_survey(200, 200, :group(0)))
  tab.click("Relax the bottleneck")
  said: List<Text> = [
    "The 196 responses from the general sample see no questions, and are paid $196.00 in all.",
  ]
  expect total(tab) == "$472.80"
    and warnings(tab) == said
    and labeled(download_sheet(tab), "Warning: ") == said
  tab.click("Everyone sees Core")
  expect total(tab) == "$512.00" and warnings(tab).is_empty()
  expect labeled(download_sheet(tab), "Warning: ").is_empty()
}

test "a group that sees no questions has a warning while there's a price" {
  tab = open_study(nurses_survey(1000, 100, :general))
  expect total(tab) == "$3,372.00"
  expect warnings(tab)
    == ["The 100 responses from Nurses see no questions, and are paid $100.00 in all."]
  expect text(tab, "#bottleneck p")
    == "Relaxing Nurses from 100 to 20 would cut the pool to 1,000 and save $1,584.00."
  enter(tab, "Target for Nurses", "1")
  expect warnings(tab) == ["The 1 response from Nurses sees no questions, and is paid $1.00."]
  enter(tab, "Frequency of Nurses", "0")
  expect total(tab) == "" and text(tab, ".empty-interviews") == ""
}

test "unpaid responses have a warning too, and a notice that adds to them doesn't mention it" {
  var study = plain_survey(1000, [Group { id: 0, name: "Women", target: 100, frequency: 50 }])
  study.blocks[0].audience = :only([:general])
  study.rates.minimum_reward = 0
  tab = open_study(study)
  expect total(tab) == "$1,672.00"
  expect warnings(tab)
    == ["The 100 responses from Women see no questions, and are paid $0.00 in all."]
  expect text(tab, ".notice p")
    == "Women: About 500 are expected to respond, but only the target of 100 is priced for this "
      + "group’s interview. Raising just this target to 500 would save $480.00."
  tab.click("Raise the target to 500 for Women")
  expect total(tab) == "$1,192.00" and text(tab, ".notice") == ""
  expect warnings(tab)
    == ["The 500 responses from Women see no questions, and are paid $0.00 in all."]
}

test "the example has no warning, and a blank survey has one until it has a block" {
  tab = open_tab("/")
  expect text(tab, ".empty-interviews") == ""
  tab.click("New")
  tab.click("A blank survey")
  expect warnings(tab) == [
    "The 1,000 responses from the general sample see no questions, and are paid $1,000.00 in all.",
  ]
  tab.click("Add a block")
  expect text(tab, ".empty-interviews") == ""
}

test "a warning is below the total and the bottleneck, and is printed, as the offers' are" {
  set_time_limit(120s)
  tab = open_study(Study { ..nurses_survey(200, 100, :group(0)), budget: 2000 })
  for (width, is_printing) in [(1280, false), (360, false), (paper_width, true)] {
    tab.resize(width, 800)
    tab.set_printing(is_printing)
    bottleneck = tab.bounding_box(css("#bottleneck"))
    expect tab.bounding_box(css("#total")).y < bottleneck.y
    expect tab.bounding_box(css("#quote > .empty-interviews")).y >= bottleneck.y + bottleneck.height
    expect text(tab, "#bottleneck .empty-interviews") == would_see_none(196)
    expect text(tab, "#fit .empty-interviews") == would_see_none(121)
  }
}
