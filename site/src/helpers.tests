import csv
import test_tabs { BrowserTab, css, open_blank_tab, open_tab }
import ./saving
import ./study { Block, Group, Groups, Headcount, Percent, Rates, Study }

// Everyone is paid $1.20 for "Core", and the women $3.00 more for "Health".
pub const womens_survey = Study {
  responses: 1000,
  groups: [Group { id: 0, name: "Women", target: 100, frequency: 50 }],
  blocks: [
    Block { id: 0, name: "Core", questions: 16, kind: :rating },
    Block { id: 1, name: "Health", questions: 10, kind: :written, audience: :only([:group(0)]) },
  ],
}

// A survey with a blank one's rates, in which everyone is paid $1.20 for one block.
pub fn plain_survey(responses: Headcount, take groups: Groups) -> Study {
  Study { responses, groups, blocks: [Block { id: 0, name: "Core", questions: 16, kind: :rating }] }
}

// The general sample has the longer interview, so its smallest plans aren't its cheapest.
pub fn renters_survey() -> Study {
  var made = plain_survey(1000, [
    Group { id: 0, name: "Renters", target: 600, frequency: 20 },
    Group { id: 1, name: "Veterans", target: 40, frequency: 1 },
  ])
  made.blocks.push(Block {
    id: 1,
    name: "More",
    questions: 10,
    kind: :written,
    audience: :only([:general]),
  })

  made
}

// Twelve groups of 8,000, at 0.01% to 0.12%.
pub fn twelve_rare_groups() -> Study {
  plain_survey(100_000, List.filled_by(12, id => Group {
    id,
    name: "Zone {id + 1}",
    target: 8000,
    frequency: Percent.units(id + 1),
  }))
}

// The longest name that a field takes, in the widest letter.
pub const widest_name = "W".repeat(60)

// It has the most responses, groups, blocks and questions, at the highest rates. Every group is as
// rare as can be, and the first has all the responses but one for each of the others. Everyone sees
// every block. A test changes just what matters to it.
pub fn largest_study() -> Study {
  Study {
    responses: 100_000,
    groups: List.filled_by(study.max_groups, id => Group {
      id,
      name: "Left-handed lighthouse keepers of the northern coast, zone {id}",
      target: if id == 0 { 99_989 } else { 1 },
      frequency: 0.01,
    }),
    blocks: List.filled_by(study.max_blocks, id => Block {
      id,
      name: "",
      questions: 200,
      kind: :written,
    }),
    rates: Rates { screening: 1000, hourly_reward: 1000, minimum_reward: 1000, setup: 1000 },
  }
}

pub fn targets(study: Study) -> List<Int> { study.groups.map(group => Int(group.target)) }

// All the text of the elements that match, or "" if there are none.
pub fn text(tab: BrowserTab, selector: Str) -> Text { tab.texts(css(selector)).join(" | ") }

// Each row of the table that's inside what matches, with its cells joined.
pub fn table_rows(tab: BrowserTab, selector: Str, columns: Int) -> List<Text> {
  tab.texts(css("{selector} td")).chunks(columns).map(row => row.join(" | "))
}

pub fn total(tab: BrowserTab) -> Text { text(tab, "#total") }

// Types in a field, and leaves it.
pub fn enter(tab: BrowserTab, label: Str, typed: Str) {
  tab.type(label, typed)
  tab.press("tab")
}

// The prefix is written out, since links that have been sent must go on opening.
pub fn link_with(code: Str) -> Text { "/#study={code}" }

pub fn link_to(study: Study) -> Text { link_with(saving.to_link_code(study)) }

pub fn open_study(study: Study) -> BrowserTab { open_tab(link_to(study)) }

// A4's width in pixels, less its margins.
pub const paper_width = 718

pub fn show_on_paper(tab: BrowserTab) {
  tab.resize(paper_width, 1000)
  tab.set_printing(true)
}

// Opens the example.
pub fn open_on_touch_screen(width: Int) -> BrowserTab {
  tab = open_blank_tab()
  tab.add_touch_screen()
  tab.resize(width, 800)
  tab.visit("/")
  tab
}

pub fn copied_link(tab: BrowserTab) -> Text {
  link = tab.copied() else panic("a link was copied")
  (_, fragment) = link.cut('#')
  "/#{fragment else ""}"
}

// Downloads the CSV as it is now, and returns its rows.
pub fn download_sheet(tab: BrowserTab) -> List<List<Text>> {
  earlier = tab.downloads().size
  tab.click("Download CSV")
  csv.rows(tab.downloads()[earlier].text(), ',')
}

// What follows the label, in each of the sheet's rows that starts with it.
pub fn labeled(sheet: [List<Text>], label: Str) -> List<Text> {
  sheet.filter_map(row => Text(try row[0].strip_prefix(label)))
}
