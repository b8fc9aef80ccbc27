// How the cost of the one pool is divided. Every respondent's screening is paid for by their own
// segment. The people after those are split equally among the groups that still need them.
import ./screening
import ./study { Group, Study, Usd }

// No search costs more than the largest pool at the highest rate.
type Cents = Int where 0 <= it <= study.max_responses * screening.everybody * study.max_rate * 100

// Divides searches that all start together, given what each would cost alone. Everyone needs the
// whole of the shortest, so it pays an equal part of its cost, and the others divide what's left.
// It goes one call deeper for each group, so 13 deep at most.
fn split(searches: [Cents]) -> List<Cents> {
  claim terminates
  claim never panics except ["deep recursion"]
  claim result.size == searches.size and result.sum() == (searches.max() else 0)
  claim every i, cents in searches { result[i] <= cents }

  shortest = searches.min() else return []
  at = searches.find(shortest) else panic("the shortest is one of them")
  share = shortest / searches.size
  var others: List<Cents> = searches.map(cents => cents - share)
  others.remove(at)
  var shares = split(others)
  shares.insert(at, share)
  shares
}

// What it costs to go on looking for the group, after as many people as there are responses.
fn further_search(study: Study, group: Group) -> Cents {
  require group.frequency > 0

  people = screening.people_to_fill(group) else panic("the group can be filled")
  study.rates.screening.units * max(0, people - study.responses)
}

// Returns what each group pays for screening, in the groups' order.
pub fn of_groups(study: Study) -> List<Usd> {
  require screening.pool(study) is not none and study.unreserved() >= 0

  claim terminates
  claim never panics except ["deep recursion"]
  claim result.size == study.groups.size

  // With the general sample's own respondents, the shares pay for the pool exactly once.
  claim if screening.pool(study) is some(people) {
    result.sum() + study.rates.screening * study.unreserved() == study.rates.screening * people
  }

  // A group pays for its own respondents at least, and never more than for a search of its own.
  claim every i, group in study.groups {
    screening.people_to_fill(group) is some(alone)
      and study.rates.screening * group.target <= result[i] <= study.rates.screening * alone
  }

  // A group that fills along with the sample pays nothing toward the others' searches.
  claim every i, group in study.groups {
    if screening.fills_group(study.responses, group) {
      result[i] == study.rates.screening * group.target
    }
  }

  rate = study.rates.screening
  searches = study.groups.map(group => further_search(study, group))
  further = split(searches)
  shares = List.filled_by(further.size, i => rate * study.groups[i].target + Usd.units(further[i]))

  // The longest further search costs just what the pool has beyond the responses.
  spec people = screening.pool(study) else 0
  prove every i, group in study.groups {
    screening.people_to_fill(group) is some(alone)
      and alone <= people
      and searches[i] == rate.units * max(0, alone - study.responses)
  }

  prove every cents in searches { cents <= rate.units * (people - study.responses) }
  prove people == study.responses
    or any group in study.groups { screening.people_to_fill(group) == people }

  prove study.groups.sum(group => rate.units * group.target) == rate.units * study.reserved()
  shares
}
