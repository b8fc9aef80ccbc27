// What luck may do to a survey. These figures are advice, and aren't part of the price.
import ./quote { Quote }
import ./screening
import ./study { Group, Study, Usd }

pub const confidence_percent = 95

// An outcome that's this much less likely than the likeliest one is left out of a sum.
const negligible = 1e-12

// How many more people to be ready to screen, and what that would cost beyond the total. Where
// screening is free, there can be people and no cost.
pub data Reserve { people: Int, cost: Usd }

// The usual 95% margin of error, in percentage points, for an answer that splits people evenly.
pub fn margin_of_error(responses: Int) -> F64 { 1.96 * 50.0 / F64(responses).sqrt() }

// The chance that this many strangers include fewer of the group than its target. It adds up the
// binomial distribution outward from its peak, which needs few terms and no huge factorials.
fn risk_of_falling_short(group: Group, people: Int) -> F64 {
  if group.frequency == 100 {
    return if people < group.target { 1.0 } else { 0.0 }
  }

  odds = F64(group.frequency.units) / F64(screening.everybody - group.frequency.units)
  peak = people * group.frequency.units / screening.everybody
  var all = 1.0, short = if peak < group.target { 1.0 } else { 0.0 }
  for step in [1, -1] {
    var found = peak, weight = 1.0
    while weight > negligible {
      weight *= if step == 1 {
        F64(people - found) / F64(found + 1) * odds
      } else {
        F64(found) / F64(people - found + 1) / odds
      }

      found += step
      all += weight
      if found < group.target { short += weight }
    }
  }

  short / all
}

// Adding the groups' risks can only overstate the risk that any of them falls short.
fn is_safe(groups: [Group], people: Int) -> Bool {
  100.0 * groups.sum(group => risk_of_falling_short(group, people)) <= F64(100 - confidence_percent)
}

// How many people to be ready to screen beyond the pool, to be confident of filling every group.
fn extra_people(groups: [Group], pool: Int) -> Int {
  require every group in groups { group.frequency > 0 }

  if is_safe(groups, pool) { return 0 }
  var too_few = pool, enough = pool * 2
  while not is_safe(groups, enough) { enough *= 2 }
  while enough - too_few > 1 {
    middle = (too_few + enough) / 2
    if is_safe(groups, middle) { enough = middle } else { too_few = middle }
  }

  enough - pool
}

// `priced` is the study's own quote.
pub fn reserve(study: Study, priced: Quote) -> Reserve {
  people = extra_people(study.groups, priced.screened)
  Reserve { people, cost: study.rates.screening * people }
}
