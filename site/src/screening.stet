// How many strangers have to be screened. Each one is checked for every group at once, so the
// groups share one pool, and the hardest to find sets its size.
import ./study { Group, Study }

// A frequency's units are hundredths of a percent, so this many of them are everybody.
pub const everybody = 10_000

// The most that a study can need is its largest target at the lowest frequency.
pub type People = Int where 1 <= it <= study.max_responses * everybody

// Whether this many strangers are expected to include the group's whole target.
pub spec fn fills_group(people: Int, group: Group) -> Bool {
  people * group.frequency.units >= group.target * 10_000
}

pub spec fn fills_study(people: Int, study: Study) -> Bool {
  people >= study.responses and every group in study.groups { fills_group(people, group) }
}

// Returns the fewest strangers that fill the group, or none if no number would.
pub fn people_to_fill(group: Group) -> People? {
  claim (result is none) == (group.frequency == 0)
  claim if result is some(people) {
    fills_group(people, group) and not fills_group(people - 1, group) and people >= group.target
  }

  if group.frequency == 0 { return none }
  (group.target * everybody).ceil_div(group.frequency.units)
}

// Returns the fewest strangers that fill the whole study, or none if no number would.
pub fn pool(study: Study) -> People? {
  claim (result is none) == any group in study.groups { group.frequency == 0 }
  claim if result is some(people) {
    fills_study(people, study) and not fills_study(people - 1, study)
  }

  var people: People = study.responses
  for group in study.groups { people = max(people, try people_to_fill(group)) }

  people
}

pub proof fn the_least_that_fills_is_the_pool(study: Study, people: Int) {
  require fills_study(people, study) and not fills_study(people - 1, study)
  claim pool(study) is some(found) and found == people
}

// Returns the groups that would fall short if the pool had one person fewer. Several may tie. There
// are none if the pool is no larger than the number of responses, since no target then adds to it.
pub fn bottlenecks(study: Study) -> List<Group> {
  claim if pool(study) is some(people) and people > study.responses {
    not result.is_empty()
      and result == study.groups.filter(group => not fills_group(people - 1, group))
  } else {
    result.is_empty()
  }

  people = pool(study) else return []
  if people == study.responses { return [] }
  study.groups.filter(group => people_to_fill(group) == people)
}

// Nobody is screened twice: a group that the pool already fills adds no one to it.
pub proof fn an_easier_group_is_screened_for_free(before: Study, after: Study, added: Group) {
  require after.responses == before.responses and after.groups == before.groups + [added]
  claim if pool(before) is some(people) and fills_group(people, added) { pool(after) == people }
}

// The pool that the study would need without its impossible groups.
pub fn pool_for_the_possible(study: Study) -> People {
  claim if pool(study) is some(people) { result == people }
  claim result >= study.responses and every group in study.groups {
    if people_to_fill(group) is some(people) { people <= result }
  }

  max(study.responses, study.groups.filter_map(people_to_fill).max() else 1)
}

// The pool is sized as if nobody were in two groups, which can't be so if they add up to over 100%.
pub fn must_overlap(study: Study) -> Bool {
  study.groups.sum(group => group.frequency.units) > everybody
}

// How many people are screened after everything but the bottlenecks is full.
pub fn screened_for_bottlenecks_alone(study: Study) -> Int {
  claim never panics

  slowest = bottlenecks(study)
  others = Study { ..study, groups: study.groups.filter(group => not slowest.has(group)) }
  pool_for_the_possible(study) - pool_for_the_possible(others)
}

// How many would be screened if each group had a search of its own. This is never charged.
pub fn separate_searches(study: Study) -> Int {
  claim never panics

  study.groups.filter_map(people_to_fill).sum()
}
