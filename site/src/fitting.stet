// Which targets a budget buys, when the present ones cost too much.
import ./balance
import ./chance { Reserve }
import ./lowering { differ_only_in_targets, target_within }
import ./quote { Quote, reward_of }
import ./screening { People }
import ./study { Budget, Group, Headcount, Study, Usd, is_cut_too_far, is_sound }

// The plan for this many people. Its own pool may be smaller.
pub data Plan { people: People, study: Study, quote: Quote }

pub type Outcome = fit(Plan) | no_fit(cheapest: Plan)

// As many as this many people are expected to include, rounded down, up to the present target.
spec fn planned_target(people: Int, group: Group) -> Int {
  min(people * group.frequency.units / 10_000, group.target)
}

spec fn is_allowed(people: Int, study: Study) -> Bool {
  screening.pool(study) is some(now)
    and study.responses <= people <= now
    and every group in study.groups { not is_cut_too_far(group, planned_target(people, group)) }
}

// The study with the targets of the plan for this many people.
fn planned(people: People, study: Study) -> Study {
  claim differ_only_in_targets(study, result)
  claim if is_allowed(people, study) {
    every i, group in study.groups { result.groups[i].target == planned_target(people, group) }
  }

  groups = study.groups.map(group => Group { ..group, target: target_within(people, group) })
  Study { ..study, groups }
}

spec fn total_for(people: People, study: Study) -> Usd {
  quote.price(planned(people, study))?.total else 0
}

// Returns none unless the study has a price, and that's over its budget.
pub fn of(study: Study) -> Outcome? {
  claim never panics
  claim (result is not none) == (balance.of(study) is some(found) and found.is_over())

  // Either plan is an allowed one, and is priced as any quote is.
  claim if result is some(:fit(plan) | :no_fit(plan)) {
    is_allowed(plan.people, study)
      and plan.study == planned(plan.people, study)
      and quote.price(plan.study) == plan.quote
  }

  // A fit is within the budget, and no allowed plan for more people is.
  claim if result is some(:fit(plan)) and study.budget is some(budget) {
    plan.quote.total <= budget and every more: People {
      if is_allowed(more, study) and more > plan.people { total_for(more, study) > budget }
    }
  }

  // With no fit, every allowed plan is over. None is cheaper, or as cheap and for more people.
  claim if result is some(:no_fit(cheapest)) and study.budget is some(budget) {
    cheapest.quote.total > budget and every other: People {
      if is_allowed(other, study) {
        total_for(other, study) >= cheapest.quote.total
          and (other <= cheapest.people or total_for(other, study) > cheapest.quote.total)
      }
    }
  }

  // A fit takes nothing but responses from groups, and never more than the analyst would give up.
  claim if result is some(:fit(plan)) {
    differ_only_in_targets(study, plan.study) and every i, group in study.groups {
      plan.study.groups[i].target <= group.target
        and not is_cut_too_far(group, plan.study.groups[i].target)
    }
  }

  claim if result is some(:fit(plan)) and is_sound(study) { is_sound(plan.study) }

  (budget, now) = (try study.budget, try quote.price(study))
  if now.total <= budget { return none }
  people = search(study, now, budget)
  lowered = planned(people, study)
  priced = quote.price(lowered) else panic("lower targets never take a price away")
  plan = Plan { people, study: lowered, quote: priced }
  if priced.total <= budget { :fit(plan) } else { :no_fit(plan) }
}

pub fn Plan.reserve(self) -> Reserve { chance.reserve(@study, @quote) }

// The search's numbers have ranges, which lets a browser work them out without big integers.
type Units = Int where 1 <= it <= screening.everybody
type ExtraCents = Int where -13_400_000 <= it <= 13_400_000
type Cents = Int where -2_000_000_000_000_000 <= it <= 2_000_000_000_000_000

// `extra` is how much more the group's reward is than the general sample's.
data Term { target: Headcount, frequency: Units, extra: ExtraCents }

fn term_of(study: Study, group: Group) -> Term {
  require group.frequency > 0

  extra = reward_of(study, :group(group.id)) - reward_of(study, :general)
  Term { target: group.target, frequency: group.frequency.units, extra: extra.units }
}

fn Term.target_for(self, people: People) -> Int {
  claim 0 <= result <= @target

  min(people * @frequency / screening.everybody, @target)
}

// The pool of the plan for this many people, and what its groups add to the rewards.
fn try_plan(people: People, responses: Headcount, terms: [Term]) -> (People, Cents) {
  require terms.size <= study.max_groups

  claim never panics
  claim result.1 == terms.sum(term => term.extra * term.target_for(people))
  claim -20_000_000_000_000 <= result.1 <= 20_000_000_000_000
  claim result.0 >= responses and every term in terms {
    result.0 * term.frequency >= term.target_for(people) * 10_000
  }

  claim result.0 == responses or any term in terms {
    (result.0 - 1) * term.frequency < term.target_for(people) * 10_000
  }

  var pool: People = responses, extra: Cents = 0
  for at, term in terms {
    invariant extra == terms[..at].sum(done => done.extra * done.target_for(people))

    target = term.target_for(people)
    pool = max(pool, (target * screening.everybody).ceil_div(term.frequency))
    extra += term.extra * target
  }

  (pool, extra)
}

// Returns how many people the fit is for, or else the cheapest plan. Fewer people can cost more, so
// it has to try every plan. But a plan stays the same down to its own pool, and the next one gives
// up a response, so there are never more of them than there are responses.
fn search(study: Study, now: Quote, budget: Budget) -> People {
  require quote.price(study) == now and now.total > budget

  claim never panics
  claim terminates
  claim is_allowed(result, study)
  claim every other: People {
    if is_allowed(other, study) and other > result {
      total_for(other, study) > budget and total_for(other, study) > total_for(result, study)
    }
  }

  claim total_for(result, study) <= budget or every other: People {
    if is_allowed(other, study) { total_for(other, study) >= total_for(result, study) }
  }

  terms = study.groups.map(group => term_of(study, group))
  fixed: Cents = (reward_of(study, :general) * study.responses + now.setup).units
  fewest = fewest_people(study)
  var people = now.screened, cheapest = now.screened, lowest: Cents = now.total.units
  prove planned(people, study) == study
  loop {
    invariant fewest <= people <= cheapest <= now.screened
    invariant budget.units < lowest and lowest == total_for(cheapest, study).units
    invariant every other: People {
      if people < other <= now.screened {
        total_for(other, study).units >= lowest
          and (other <= cheapest or total_for(other, study).units > lowest)
      }
    }

    decreases people

    (pool, extra) = try_plan(people, study.responses, terms)
    total: Cents = fixed + extra + study.rates.screening.units * pool
    proof the_terms_price_the_plan(study, now, terms, people, pool, extra)
    proof a_plan_is_the_same_down_to_its_pool(study, people, pool)

    // The quick sum is just the total that the plan's own quote would have.
    prove total == total_for(people, study).units
    if total <= budget.units { return people }
    if total < lowest { (cheapest, lowest) = (people, total) }
    if pool <= fewest { return cheapest }
    people = pool - 1
  }
}

// The smallest allowed plan is for this many people.
fn fewest_people(study: Study) -> People {
  claim if screening.pool(study) is some(now) {
    result <= now
      and every people: People { is_allowed(people, study) == (result <= people <= now) }
  }

  lowest = lowering.to_lowest(study, study.groups)

  // A plan is allowed only if its people would fill every group's lowest target.
  prove every people: People {
    if is_allowed(people, study) { screening.fills_study(people, lowest) }
  }

  screening.pool_for_the_possible(lowest)
}

proof fn the_terms_price_the_plan(
  study: Study,
  now: Quote,
  terms: [Term],
  people: People,
  pool: People,
  extra: Cents,
) {
  require quote.price(study) == now and is_allowed(people, study)
  require terms == study.groups.map(group => term_of(study, group))
  require try_plan(people, study.responses, terms) == (pool, extra)
  claim screening.pool(planned(people, study)) == pool
  claim total_for(people, study).units
    == (reward_of(study, :general) * study.responses + now.setup).units
      + extra
      + study.rates.screening.units * pool

  plan = planned(people, study)
  prove every i, term in terms {
    plan.groups[i].target == term.target_for(people)
      and plan.groups[i].frequency.units == term.frequency
  }

  screening.the_least_that_fills_is_the_pool(plan, pool)
  prove plan.unreserved() >= study.unreserved()
  quote.rewards_by_group(plan)
  extras_add_up(plan, plan.groups, terms, people)
}

proof fn extras_add_up(plan: Study, groups: [Group], terms: [Term], people: People) {
  require groups.size == terms.size and every i, group in groups {
    group.target == terms[i].target_for(people)
      and terms[i].extra
        == reward_of(plan, :group(group.id)).units - reward_of(plan, :general).units
  }

  claim terms.sum(term => term.extra * term.target_for(people))
    == groups.sum(group => reward_of(plan, :group(group.id)) * group.target).units
      - reward_of(plan, :general).units * groups.sum(group => group.target)

  if not groups.is_empty() { extras_add_up(plan, groups[1..], terms[1..], people) }
}

proof fn a_plan_is_the_same_down_to_its_pool(study: Study, people: People, pool: People) {
  require is_allowed(people, study) and screening.pool(planned(people, study)) == pool
  claim pool <= people
  claim every other: People {
    if pool <= other <= people { planned(other, study) == planned(people, study) }
  }
}
