import ./examples
import ./helpers { womens_survey }
import ./model { Draft }
import ./study { Block }

fn figures(study: Study) -> List<(Text, Int, Usd)> {
  of(study).map(notice => (notice.group.name, Int(notice.expected), notice.cost))
}

fn total(study: Study) -> Usd? { quote.price(study)?.total }

test "500 women are expected, and 400 of them would get $3.00 more" {
  expect total(womens_survey) == 2212
  expect figures(womens_survey) == [("Women", 500, 1200)]
}

test "the expected number is rounded down, and has to be above the target" {
  var study = copy womens_survey
  study.groups[0].frequency = 10.09
  expect of(study).is_empty()
  study.groups[0].frequency = 10.1
  expect figures(study) == [("Women", 101, 3)]
}

test "there's no notice for the same blocks, and a saving for fewer" {
  var study = copy womens_survey
  study.blocks[1].audience = :only([:group(0), :general])
  expect total(study) == 4912 and of(study).is_empty()
  study.blocks[1].audience = :only([:general])
  expect total(study) == 4612 and figures(study) == [("Women", 500, -1200)]
}

test "other blocks get a notice even if they take just as long" {
  var study = copy womens_survey
  study.blocks.push(Block { ..study.blocks[1], id: 2, audience: :only([:general]) })
  expect figures(study) == [("Women", 500, 0)]
}

test "no more are expected than the general sample has room for" {
  var study = copy womens_survey
  study.groups.push(Group { id: 1, name: "Veterans", target: 700, frequency: 7 })
  expect total(study) == 5812 and quote.price(study)?.screened == 10_000
  expect figures(study) == [("Women", 300, 600)]
  study.groups[1].target = 900
  expect total(study) == 6955.20 and of(study).is_empty()
  study.groups[1].target = 901
  expect total(study) is none and of(study).is_empty()
}

test "a study with an impossible group has no notice for the others" {
  var study = copy womens_survey
  study.groups.push(Group { id: 1, name: "Nobody", target: 1, frequency: 0 })
  expect of(study).is_empty()
}

expect of(examples.all[each(0, 1)]).is_empty()

test "the notices agree with a plain model, and each button does what was said" (draft: Draft) {
  study = draft.study()
  expect of(study).map(notice => (notice.group, Int(notice.expected))) == model.notices(study)
  for notice in of(study) {
    var after = copy study
    changes.apply(edit after, notice.change())
    expect total(after)?.units == model.total_cents(study) + notice.cost.units
    expect model.pool(after) == model.pool(study)
    expect of(after).all(other => other.group.id != notice.group.id)
  }
}
