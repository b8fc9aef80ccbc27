import json
import test_tabs { css, open_blank_tab, open_tab }
import ./examples { voters }
import ./helpers { enter, text, total }
import ./study { Block }

with test_tabs

test "all the typing in one field is one step to undo" {
  tab = open_tab("/")
  expect tab.is_disabled("Undo")
  tab.type("Target for Family farmers", "90")
  tab.type("Question setup", "10.00")
  expect total(tab) == "$6,666.00"
  tab.click("Undo")
  expect total(tab) == "$6,732.00" and tab.value("Question setup") == "12.00"
  tab.click("Undo")
  expect total(tab) == "$8,368.00" and tab.is_disabled("Undo")
  tab.click("Redo")
  expect total(tab) == "$6,732.00"
}

test "an entry that's refused isn't a step, and leaves Redo alone" {
  tab = open_tab("/")
  tab.click("Relax the bottleneck")
  tab.click("Undo")
  enter(tab, "Total responses", "12x")
  expect tab.is_disabled("Undo") and not tab.is_disabled("Redo")
}

test "a reload keeps the study, even in the middle of typing" {
  tab = open_tab("/")
  tab.type("Survey title", "Spring poll")
  tab.type("Target for Family farmers", "90")
  tab.reload()
  expect total(tab) == "$6,732.00" and tab.value("Survey title") == "Spring poll"
}

// This looks in the only area that's written to disk at once. test/links.mjs kills a real browser.
test "each edit is kept where it outlasts a crash" {
  tab = open_tab("/")
  tab.type("Survey title", "Spring poll")
  expect tab.stored(:unsent, "study") == json.encode(Study { ..voters, title: "Spring poll" })
}

test "a study that an earlier version saved is opened, and later edits win over it" {
  tab = open_blank_tab()
  tab.store(:local, "study", json.encode(Study { ..voters, title: "Spring poll" }))
  tab.visit("/")
  enter(tab, "Target for Family farmers", "90")
  tab.reload()
  expect total(tab) == "$6,732.00" and tab.value("Survey title") == "Spring poll"
}

test "two tabs share the study, and neither can undo the other's work" {
  (first, second) = (open_tab("/"), open_tab("/"))
  enter(first, "Target for Family farmers", "90")
  enter(second, "Question setup", "10")
  expect total(first) == "$6,666.00" and total(second) == "$6,666.00"
  expect first.is_disabled("Undo")
}

test "a field that's being typed in shows another tab's change, and can't put back an older one" {
  (first, second) = (open_tab("/"), open_tab("/"))
  first.type("Target for Family farmers", "90")
  enter(second, "Target for Family farmers", "70")
  expect first.value("Target for Family farmers") == "70"
  first.press("x")
  expect second.value("Target for Family farmers") == "70"
}

test "the page says so if what was saved can't be read" {
  tab = open_tab("/")
  tab.store(each(:unsent, :local), "study", `{"responses":0}`)
  tab.reload()
  expect total(tab) == "$8,368.00" and tab.is_visible(css("#unreadable"))
}

test "a saved study isn't opened if a block's audience has a group that's gone" {
  stray = Block { id: 0, name: "", questions: 5, kind: :choice, audience: :only([:group(0)]) }
  tab = open_tab("/")
  tab.store(each(:unsent, :local), "study", json.encode(Study { responses: 1000, blocks: [stray] }))
  tab.reload()
  expect total(tab) == "$8,368.00" and tab.is_visible(css("#unreadable"))
}

test "a group that one tab adds doesn't get the blocks of one that another tab removed" {
  (first, second) = (open_tab("/"), open_tab("/"))
  first.type("Target for Family farmers", "90")
  second.click("Remove Family farmers")
  first.click("Add a group")
  for tab in [first, second] {
    expect text(tab, ".timeline.tone-2 span") == "Top issues | About you"
    expect total(tab) == "$5,024.00"
  }
}

test "the quote still works if the browser can't save it" {
  tab = open_tab("/")
  tab.set_storage_full(true)
  enter(tab, "Target for Family farmers", "90")
  enter(tab, "Question setup", "10")
  expect total(tab) == "$6,666.00"
}
