import ./examples { voters }
import ./helpers { plain_survey, renters_survey, targets, twelve_rare_groups }
import ./model { Draft }
import ./study { Block, Percent, Rates, Segment }
import ./words
import ./relaxing

// The fit's targets, pool and total.
fn fit(study: Study, budget: Budget) -> (List<Int>, Int, Usd)? {
  some(:fit(plan)) = of(Study { ..study, budget }) else return none
  (targets(plan.study), plan.quote.screened, plan.quote.total)
}

// The lowest total, and the groups that are named.
fn no_fit(study: Study, budget: Budget) -> (Usd, Text)? {
  some(:no_fit(plan)) = of(Study { ..study, budget }) else return none
  (plan.quote.total, words.names(lowering.bottlenecks_at_lowest(plan.study)))
}

test "only a quote that's over its budget is fitted" {
  expect of(voters) is none and of(Study { ..voters, budget: each(9354.80, 9000, 8368) }) is none
  expect fit(voters, 8367.99) == ([200, 180, 119, 100], 15_867, 8313.60)
  expect fit(voters, 4500) == ([200, 180, 49, 82], 6560, 4496)
}

test "a least target can leave no fit, and is named only if it stops a bottleneck" {
  expect no_fit(voters, 1000) == (2062.60, "")
  var study = copy voters
  study.groups[3].least_target = 90
  expect no_fit(study, each(4500, 4762.79)) == (4762.80, "Young veterans")
  expect fit(study, 4762.80) == ([200, 180, 54, 90], 7200, 4762.80)
  study.groups[0].least_target = 200
  study.groups[2].least_target = 150
  expect no_fit(study, 6000) == (8368, "Family farmers")
  study.groups[2].frequency = 0
  expect of(Study { ..study, budget: 6000 }) is none
}

test "a blank least target counts as 1" {
  rare = Group {
    id: 0,
    name: "Astronauts",
    target: 5,
    frequency: 0.01,
    least_target: each(none, 1),
  }

  expect no_fit(plain_survey(1000, [rare]), 100) == (5392, "Astronauts")
}

test "groups that nearly tie come down together" {
  study = plain_survey(1000, [
    Group { id: 0, name: "A", target: 100, frequency: 1.30 },
    Group { id: 1, name: "B", target: 100, frequency: 1.28 },
  ])
  expect quote.price(study)?.total == 4517.20
  expect relaxing.lever(study) is some(lever)
    and relaxing.what_if(study, lever, lever.suggested)?.saving == 48
  expect fit(study, 4000) == ([84, 83], 6485, 3986)
}

test "the fit is found though smaller plans cost more" {
  study = renters_survey()
  expect quote.price(study)?.total == 4192 and quote.price(planned(1000, study))?.total == 4282
  expect fit(study, 3900) == ([600, 32], 3200, 3896)
  expect no_fit(study, 3800) == (3822, "")
}

test "twelve rare groups are fitted from a pool of 80,000,000" {
  study = twelve_rare_groups()
  expect quote.price(study)?.total == 32_120_192
  expect fit(study, 1_000_000) == (List.filled_by(12, i => 219 + 220 * i), 2_199_167, 999_858.80)
  expect no_fit(study, 1) == (160_192, "")
}

test "of equally cheap plans the largest is taken, so a least target that costs nothing isn't named" {
  var study =
    plain_survey(1000, [Group { id: 0, name: "A", target: 100, frequency: 1, least_target: 50 }])
  study.rates.screening = 0
  expect of(Study { ..study, budget: 1 }) is some(:no_fit(plan)) and plan.people == 10_000
  expect no_fit(study, 1) == (1392, "")
}

// These keep a pool small enough to try every N, and make ties and rises in price common.
type Few = Int where 1 <= it <= 8
data SmallGroup { target: Few, frequency: Few, least: Few?, has_long_interview: Bool }

fn small_study(groups: [SmallGroup], screening_cents: Int) -> Study {
  var made = Study { responses: 24, rates: Rates { screening: Usd.units(screening_cents) } }
  var shown_to: List<Segment> = [:general]
  for id, group in groups {
    made.groups.push(Group {
      id,
      name: "",
      target: group.target,
      frequency: Percent.units([250, 333, 500, 999, 1000, 2000, 2500, 10_000][group.frequency - 1]),
      least_target: group.least.map(least => Headcount(least)),
    })

    if group.has_long_interview { shown_to.push(:group(id)) }
  }

  made.blocks = [
    Block { id: 0, name: "", questions: 10, kind: :written, audience: :only(shown_to) },
    Block { id: 1, name: "", questions: 9, kind: :written, audience: :only([:group(0)]) },
  ]
  made
}

test "at each budget where the answer can change, it's what trying every N gives" (
  a: SmallGroup,
  b: SmallGroup,
  c: SmallGroup,
) {
  set_time_limit(120s)
  for screening_cents in [0, 10, 20, 40] {
    study = small_study([a, b, c], screening_cents)
    plans = model.plan_totals(study)
    cheapest = plans.min_by(((people, cents)) => (cents, -people)) else panic("the study is a plan")
    for budget in Set.of(plans.flat_map(((_, cents)) => [cents - 1, cents])) {
      found = of(Study { ..study, budget: Usd.units(budget) })
      if budget >= model.total_cents(study) {
        expect found is none
      } else if plans.first_where(((_, cents)) => cents <= budget) is some(best) {
        expect found is some(:fit(plan)) and (plan.people, plan.quote.total.units) == best
      } else {
        expect found is some(:no_fit(plan)) and (plan.people, plan.quote.total.units) == cheapest
      }
    }
  }
}

test "in a study of any size, the total of an allowed plan buys that plan or a larger one" (
  draft: Draft,
  part: u16,
) {
  set_time_limit(120s)
  var study = draft.study()
  people = model.pool(study) - (model.pool(study) - study.responses) * Int(part) / 65_535
  wanted = model.plan(study, people) else return
  budget = Budget.of(Usd.units(model.total_cents(wanted))) else return
  study.budget = budget
  if model.total_cents(study) <= budget.units { return }
  some(:fit(plan)) = of(study) else panic("a plan is within the budget")
  expect plan.people >= people and model.plan(study, plan.people) == plan.study
  expect model.total_cents(plan.study) == plan.quote.total.units and plan.quote.total <= budget
}
