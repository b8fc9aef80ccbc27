import test_tabs { open_tab }
import ./changes { Change }
import ./examples
import ./helpers { largest_study, link_with, total }
import ./study { Audience, Block, BlockId, Group, GroupId, Segment }

test "whatever the analyst does, her study reads back" (steps: List<Change>) {
  var study = copy examples.all[each(0, 1)]
  for step in steps { changes.apply(edit study, step) }
  expect from_json(json.encode(study)) == study
  expect from_link_code(to_link_code(study)) == study
}

test "a damaged study is refused" {
  (good, bad) = each(
    (`"id":1,"name":"Union`, `"id":0,"name":"Union`),
    (`"id":4`, `"id":0`),
    (`"id":2,"name":"Family`, `"id":7,"name":"Family`),
    (`0.75`, `-0.75`),
    (`"target":120`, `"target":0`),
    (`"target":120`, `"target":120,"least_target":0`),
    (`"responses":1000`, `"responses":1000,"budget":0`),
    (`"responses":1000`, `"responses":1000,"budget":100000000.01`),
  )
  expect from_json(json.encode(examples.voters).replace(good, bad)) is none
}

test "a link with a name of 100,000 words is refused" {
  var study = copy examples.voters
  study.groups[2].name = "word ".repeat(100_000)
  is_refused = from_link_code(to_link_code(study)) is none
  expect is_refused
}

// The longest that the page's fields can make. JSON needs six bytes for each of these characters.
fn wordiest_study() -> Study {
  name = "\u{1}".repeat(60)
  var made = Study { ..largest_study(), title: "\u{1}".repeat(80), budget: 100_000_000 }
  for edit group in made.groups {
    group = Group { ..group, name, target: 100_000, frequency: 100, least_target: 100_000 }
  }

  audience = Audience.only(made.segments())
  for edit block in made.blocks { block = Block { ..block, name, audience } }
  made
}

// The parts of a study whose types don't limit their size.
type Unbounded = title | group_name(GroupId) | block_name(BlockId) | audience(BlockId)

test "a link opens the wordiest study, but not one with any part blown up" (part: Unbounded) {
  set_time_limit(120s)
  var study = wordiest_study()
  expect from_link_code(to_link_code(study)) == study
  filler = "x".repeat(30_000)
  match part {
    :title => study.title = filler
    :group_name(id) => study.groups[id].name = filler
    :block_name(id) => study.blocks[id].name = filler
    :audience(id) => study.blocks[id].audience = :only(List.filled(3000, Segment.general))
  }

  is_refused = from_link_code(to_link_code(study)) is none
  expect is_refused
}

test "a quote that was saved or linked before there were budgets opens with both blank"
    with test_tabs {
  older = `{"title":"","responses":1000,"groups":[{"id":0,"name":"A","target":100,`
    + `"frequency":1.00}],"blocks":[],"rates":{"screening":0.40,"hourly_reward":18.00,`
    + `"minimum_reward":1.00,"setup":12.00}}`
  tab = open_tab("/")
  if each(true, false) {
    tab.store(:unsent, "study", older)
    tab.reload()
  } else {
    tab.visit(link_with(codec.base64_url(older)))
  }

  expect total(tab) == "$5,000.00"
  expect tab.value("Budget") == "" and tab.value("Least target for A") == ""
}
