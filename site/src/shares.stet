// How the cost of the one pool is divided. Every respondent's screening is paid for by their own
// segment. The people after those are split equally among the groups that still need them.
import ./screening
import ./study { Group, Study, Usd }

// No search costs more than the largest pool at the highest rate.
type Cents = Int where 0 <= it <= study.max_responses * screening.everybody * study.max_rate * 100

// Divides searches that all start together, given what each would cost alone. Everyone needs the
// whole of the shortest, so it pays an equal part of its cost, and the others divide what's left.
fn split(searches: [Cents]) -> List<Cents> {
  shortest = searches.min() else return []
  at = searches.find(shortest) else panic("the shortest is one of them")
  share = shortest / searches.size
  var others: List<Cents> = searches.map(cents => cents - share)
  others.remove(at)
  var shares = split(others)
  shares.insert(at, share)
  shares
}

// What it costs to go on looking for the group, after as many people as there are responses.
fn further_search(study: Study, group: Group) -> Cents {
  require group.frequency > 0

  people = screening.people_to_fill(group) else panic("the group can be filled")
  study.rates.screening.units * max(0, people - study.responses)
}

// Returns what each group pays for screening, in the groups' order.
pub fn of_groups(study: Study) -> List<Usd> {
  require screening.pool(study) is not none

  further = split(study.groups.map(group => further_search(study, group)))
  List.filled_by(further.size, i => {
    study.rates.screening * study.groups[i].target + Usd.units(further[i])
  })
}
