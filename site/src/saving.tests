import ./changes { Change }
import ./examples

test "whatever the analyst does, her study reads back" (steps: List<Change>) {
  var study = copy examples.all[each(0, 1)]
  for step in steps { changes.apply(edit study, step) }
  expect from_json(json.encode(study)) == study
  expect from_link_code(to_link_code(study)) == study
}

test "a damaged study is refused" {
  (good, bad) = each(
    (`"id":1,"name":"Union`, `"id":0,"name":"Union`),
    (`"id":4`, `"id":0`),
    (`"id":2,"name":"Family`, `"id":7,"name":"Family`),
    (`0.75`, `-0.75`),
    (`"target":120`, `"target":0`),
  )
  expect from_json(json.encode(examples.voters).replace(good, bad)) is none
}

test "a link with a name of 100,000 words is refused" {
  var study = copy examples.voters
  study.groups[2].name = "word ".repeat(100_000)
  is_refused = from_link_code(to_link_code(study)) is none
  expect is_refused
}
