import json
import test_tabs { css, open_tab }
import ../helpers {
  copied_link, download_sheet, enter, labeled, largest_study, link_with, open_study, show_on_paper,
  total, widest_name,
}
import ../study { Block, Group, Study }
import ../words

with test_tabs

fn link_with_fewer_farmers() -> Text {
  sender = open_tab("/", browser: "sender")
  enter(sender, "Target for Family farmers", "90")
  enter(sender, "Survey title", "Café & “farms” #2")
  sender.click("Copy link")
  copied_link(sender)
}

test "a link opens the same quote in another browser, and only once" {
  tab = open_tab(link_with_fewer_farmers())
  expect total(tab) == "$6,732.00" and tab.value("Survey title") == "Café & “farms” #2"
  enter(tab, "Question setup", "10")
  tab.reload()
  expect total(tab) == "$6,666.00" and not tab.is_visible("Open it")
}

test "a link asks before it replaces someone's own work" {
  set_time_limit(120s)
  (answer, expected) = each(("Open it", "$6,732.00"), ("Keep mine", "$8,302.00"))
  link = link_with_fewer_farmers()
  enter(open_tab("/"), "Question setup", "10")
  tab = open_tab(link)
  tab.click(answer)
  expect total(tab) == expected
}

test "a link that was cut short changes nothing" {
  tab = open_tab(link_with_fewer_farmers().first_bytes(200))
  expect total(tab) == "$8,368.00"
  expect tab.is_visible("That link is damaged, so your quote is unchanged.")
}

// Its code is as long as a link's can be.
fn longest_link() -> Text {
  var study = Study {
    responses: 1000,
    groups: [Group { id: 0, name: "", target: 100, frequency: 1 }],
  }

  study.groups[0].name = "x".repeat(48_000 - json.encode(study).size)
  code = saving.to_link_code(study)
  expect code.size == 64_000
  link_with(code)
}

test "a quote that has outgrown a link isn't copied, until Undo makes it fit again" {
  set_time_limit(120s)
  tab = open_tab(longest_link())
  tab.set_clipboard("Her own notes")
  tab.click("Add a group")
  tab.click("Copy link")
  is_clipboard_kept = tab.copied() == "Her own notes"
  expect is_clipboard_kept
  expect tab.is_visible("This quote is too large for a link. Shorten its names, and try again.")
  expect not tab.is_visible("Copied a link to the quote as it is now.")

  tab.click("Undo")
  tab.click("Copy link")
  expect tab.is_visible("Copied a link to the quote as it is now.")
  other = open_tab(copied_link(tab), browser: "other")
  is_same_quote = other.stored(:unsent, "study") == tab.stored(:unsent, "study")
  expect is_same_quote and total(other) == "$5,000.00"
}

test "the spreadsheet has the quote's lines, and then the rest of it" {
  expect download_sheet(open_tab("/")).map(row => row.join(" | ")) == [
    "Item | Count | Price (USD) | Amount (USD)",
    "Screening, one shared pool | 16000 | 0.40 | 6400.00",
    "Rewards: First-time voters | 200 | 1.50 | 300.00",
    "Rewards: Union members | 180 | 1.80 | 324.00",
    "Rewards: Family farmers | 120 | 2.40 | 288.00",
    "Rewards: Young veterans | 100 | 1.80 | 180.00",
    "Rewards: General sample | 400 | 1.20 | 480.00",
    "Question setup | 33 | 12.00 | 396.00",
    "Total |  |  | 8368.00",
    "Survey: Statewide voter priorities |  |  | ",
    "Responses: 1,000 |  |  | ",
    "Bottleneck: Family farmers |  |  | ",
    "Suggestion: Relaxing Family farmers from 120 to 60 would cut the pool to 8,000 and save "
      + "$3,272.00. |  |  | ",
    "Reserve: The total assumes average luck. To be 95% sure of filling every group, hold $986.80 "
      + "in reserve to screen 2,467 more. |  |  | ",
    "Assumption: Groups don’t overlap. |  |  | ",
    "Assumption: Everyone who is invited finishes the survey. |  |  | ",
    "Cost for First-time voters: $230.00 of screening, $300.00 of rewards and $72.00 of setup make "
      + "$602.00, or $3.01 a response. |  |  | ",
    "Cost for Union members: $422.00 of screening, $324.00 of rewards and $0.00 of setup make "
      + "$746.00, or $4.14 a response. |  |  | ",
    "Cost for Family farmers: $4,398.00 of screening, $288.00 of rewards and $48.00 of setup make "
      + "$4,734.00, or $39.45 a response. |  |  | ",
    "Cost for Young veterans: $1,190.00 of screening, $180.00 of rewards and $0.00 of setup make "
      + "$1,370.00, or $13.70 a response. |  |  | ",
    "Cost for General sample: $160.00 of screening, $480.00 of rewards and $0.00 of setup make "
      + "$640.00, or $1.60 a response. |  |  | ",
    "Other setup: $276.00 |  |  | ",
    "How costs are worked out: {words.how_costs_are_worked_out} |  |  | ",
  ]
}

test "the spreadsheet says what the page does, after each of a series of edits" {
  set_time_limit(120s)
  tab = open_tab("/")
  for (field, typed) in [
    ("Target for Family farmers", "60"),       // A tie.
    ("Frequency of First-time voters", "99"),  // A notice, and frequencies over 100%.
    ("Frequency of Union members", "40"),      // A second notice.
    ("Screening", "0"),                        // A reserve that's free.
    ("Total responses", "20,000"),             // No bottleneck or reserve, and four notices.
  ] {
    enter(tab, field, typed)
    sheet = download_sheet(tab)
    expect labeled(sheet, "Suggestion: ") == tab.texts(css("#bottleneck p:has(strong)"))
    expect labeled(sheet, "Reserve: ") == tab.texts(css("#reserve"))
    expect labeled(sheet, "Notice for ") == tab.texts(css(".notice p"))
    expect labeled(sheet, "Warning: ").size == tab.count(css("#overlap"))
  }

  expect tab.count(css(".notice")) == 4
}

test "a group's whole name is printed beside its frequency" {
  set_time_limit(120s)
  tab = open_tab("/")
  enter(tab, "Name of group 3", "Spanish-speaking voters in rural counties")
  show_on_paper(tab)
  expect not tab.overflows_horizontally(css(".groups .name > *"))
}

// The timeline is a picture, whose blocks have their whole names in the list above it.
test "nothing is cut off on paper, with the widest entry in every field" {
  set_time_limit(120s)
  name = each(widest_name, "Wide words".repeat(6))
  widest = Study {
    ..largest_study(),
    title: "{name}{name[..20]}",
    groups: [Group { id: 0, name, target: 100_000, frequency: 88.88, least_target: 100_000 }],
    blocks: [Block { id: 0, name, questions: 200, kind: :written, audience: :only([:group(0)]) }],
    budget: 100_000_000,
  }

  tab = open_study(widest)
  expect tab.value("Name of group 1") == name
  show_on_paper(tab)
  expect not tab.overflows_horizontally(css("html"))
  for part in ["input", "select", "button", "span", "th", "td", "p", "h2", "h3", ".panel"] {
    expect not tab.overflows_horizontally(css("main {part}:not(.timeline *, th *)"))
  }
}
