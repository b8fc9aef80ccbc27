import json
import test_tabs { BrowserTab, open_tab, wait }
import ./examples { blank, voters }
import ./helpers { copied_link, enter, link_to, text, total, womens_survey }
import ./study { Study }

with test_tabs

const question = "Open the shared quote?"
const her_work = Study { ..voters, responses: 2500 }
const clinics = examples.all[1]

fn holds(tab: BrowserTab, study: Study) -> Bool {
  tab.stored(:unsent, "study") == json.encode(study)
}

test "a blank survey has a price, and starting it can be undone" {
  tab = open_tab("/")
  tab.click("New")
  tab.click("A blank survey")
  expect total(tab) == "$1,400.00" and text(tab, "#bottleneck h3") == "No bottleneck"
  tab.click("Undo")
  expect total(tab) == "$8,368.00"
}

test "picking an example in a second tab doesn't erase the analyst's own quote" {
  first = open_tab("/")
  enter(first, "Target for Family farmers", "90")
  second = open_tab("/")
  second.click("New")
  second.click("Example: Access to rural clinics")
  second.close()
  expect total(first) == "$6,732.00"
}

test "New asks before it replaces someone's own work" {
  (answer, expected, undone) =
    each(("Start it", "$1,400.00", "$6,732.00"), ("Keep mine", "$6,732.00", "$8,368.00"))
  tab = open_tab("/")
  enter(tab, "Target for Family farmers", "90")
  tab.click("New")
  tab.click("A blank survey")
  tab.click(answer)
  expect total(tab) == expected
  tab.click("Undo")
  expect total(tab) == undone
}

test "an untouched blank survey is replaced without a question" {
  tab = open_tab("/")
  for choice in ["A blank survey", "Example: Access to rural clinics"] {
    tab.click("New")
    tab.click(choice)
  }

  expect tab.value("Survey title") == "Access to rural clinics"
}

fn link_with_fewer_farmers() -> Text {
  sender = open_tab("/", browser: "sender")
  enter(sender, "Target for Family farmers", "90")
  enter(sender, "Survey title", "Café & “farms” #2")
  sender.click("Copy link")
  copied_link(sender)
}

test "a link opens the same quote in another browser, and only once" {
  tab = open_tab(link_with_fewer_farmers())
  expect total(tab) == "$6,732.00" and tab.value("Survey title") == "Café & “farms” #2"
  enter(tab, "Question setup", "10")
  tab.reload()
  expect total(tab) == "$6,666.00" and not tab.is_visible("Open it")
}

test "a link asks before it replaces someone's own work" {
  set_time_limit(120s)
  (answer, expected) = each(("Open it", "$6,732.00"), ("Keep mine", "$8,302.00"))
  link = link_with_fewer_farmers()
  enter(open_tab("/"), "Question setup", "10")
  tab = open_tab(link)
  tab.click(answer)
  expect total(tab) == expected
}

test "a link that was cut short changes nothing" {
  tab = open_tab(link_with_fewer_farmers().first_bytes(200))
  expect total(tab) == "$8,368.00"
  expect tab.is_visible("That link is damaged, so your quote is unchanged.")
}

// In the rest, a link is never dropped without a word, whatever else is saved just before or after.

// What a crash took is put back as a write that no tab has made.
test "after a crash, a link ends up open, and asks first if that replaces her work" {
  set_time_limit(120s)
  shared = each(clinics, womens_survey)
  survived: Study? = each(none, blank, shared, Study { ..voters, title: "Older work" })
  (restored, is_work) = each((her_work, true), (voters, false))
  if survived is some(study) { open_tab("/").store(:unsent, "study", json.encode(study)) }
  tab = open_tab(link_to(shared))
  if tab.is_visible(question) { tab.click("Open it") }
  if each(false, true) { tab.type("Survey title", "!") }

  tab.set_frame_rate(1)
  wait(1m)
  tab.store(:unsent, "study", json.encode(restored))
  expect tab.is_visible(question) == is_work
  if is_work {
    expect holds(tab, restored)
    tab.click("Open it")
  }

  expect holds(tab, shared)
  tab.click("Undo")
  expect holds(tab, restored) and not tab.is_visible(question)
}

test "a link asks if another one takes its place with no question" {
  second_link = each(voters, womens_survey)
  first = open_tab(link_to(clinics))
  second = open_tab(link_to(second_link))
  expect first.is_visible(question) and not second.is_visible(question)
  expect holds(first, second_link)
  first.click("Open it")
  expect total(first) == "$6,175.08" and total(second) == "$6,175.08"
  expect not first.is_visible(question) and not second.is_visible(question)
}

type Move = edit_it | start_anew | accept_a_link | open_it_again

test "a link doesn't come back over what she does in another tab" {
  set_time_limit(120s)
  first = open_tab(link_to(womens_survey))
  second = open_tab("/")
  match Move.all[each(0..4)] {
    :edit_it => enter(second, "Total responses", "2,500")
    :start_anew => for label in ["New", "A blank survey", "Start it"] { second.click(label) }
    :accept_a_link => open_tab(link_to(clinics)).click("Open it")
    :open_it_again => second.visit(link_to(womens_survey))
  }

  expect not first.is_visible(question) and not second.is_visible(question)
  expect total(first) == total(second)
}

test "a link that she has undone or declined doesn't come back" {
  first = open_tab(link_to(clinics))
  if each(true, false) {
    first.click("Undo")
    expect total(open_tab(link_to(womens_survey))) == "$2,212.00" and total(first) == "$2,212.00"
  } else {
    first.store(:unsent, "study", json.encode(her_work))
    first.click("Keep mine")
    expect total(first) == "$10,168.00"
    first.store(:unsent, "study", json.encode(blank))
    expect total(first) == "$1,400.00"
  }

  expect not first.is_visible(question)
}

test "a link that's pasted or displaced asks even while New is asking" {
  tab = open_tab(link_to(womens_survey))
  tab.click("New")
  tab.click("A blank survey")
  expect tab.is_visible("Start a new quote?")
  if each(true, false) {
    tab.visit(link_to(clinics))
  } else {
    tab.store(:unsent, "study", json.encode(her_work))
  }

  expect tab.is_visible(question) and not tab.is_visible("Start a new quote?")
}
