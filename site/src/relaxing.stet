// What would be saved by asking less of the bottleneck.
import ./quote { Quote }
import ./screening { People }
import ./study { Group, Headcount, Study, Usd }

// Relaxing the bottleneck can bring the pool down to `floor`, and no lower. `suggested` is the
// highest target that gets it there.
pub data Lever { group: Group, floor: People, suggested: Headcount }

pub data WhatIf { study: Study, quote: Quote, saving: Usd }

// The largest target that this many strangers would fill, up to the group's own and at least 1.
fn target_within(people: People, group: Group) -> Headcount {
  claim result <= group.target
  claim result == 1 or screening.fills_group(people, Group { ..group, target: result })
  claim result == group.target or people * group.frequency.units < (result + 1) * 10_000

  (people * group.frequency.units / screening.everybody).clamp(1, group.target)
}

// The study with just one response from each of its bottlenecks.
fn fully_relaxed(study: Study) -> Study {
  bottlenecks = screening.bottlenecks(study)
  groups = study.groups.map(group => if bottlenecks.has(group) {
    Group { ..group, target: 1 }
  } else {
    group
  })

  Study { ..study, groups }
}

// Returns none if no lower target would shrink the pool. Of several bottlenecks, it takes the one
// with the largest target, which moves the pool in the finest steps.
pub fn lever(study: Study) -> Lever? {
  claim if result is some(found) { screening.bottlenecks(study).has(found.group) }

  bottlenecks = screening.bottlenecks(study)
  if bottlenecks.any(group => group.target == 1) { return none }
  group = try bottlenecks.max_by(group => group.target)
  floor = try screening.pool(fully_relaxed(study))
  Lever { group, floor, suggested: target_within(floor, group) }
}

// Gives the lever's group a lower target. Any group that ties with it comes down too, and no
// further than helps, since the pool would otherwise stay as it is.
pub fn relax(study: Study, lever: Lever, target: Headcount) -> Study {
  // Only the bottlenecks' targets change, and none of them goes up.
  claim result == Study { ..study, groups: result.groups }
    and result.groups.size == study.groups.size
  claim every i, group in study.groups {
    result.groups[i] == Group { ..group, target: result.groups[i].target }
      and result.groups[i].target <= group.target
      and (result.groups[i] == group or screening.bottlenecks(study).has(group))
  }

  bottlenecks = screening.bottlenecks(study)
  people = screening.people_to_fill(Group { ..lever.group, target })
    else panic("a bottleneck can be filled")
  groups = study.groups.map(group => {
    if not bottlenecks.has(group) { return group }
    room = if group.id == lever.group.id { people } else { max(people, lever.floor) }
    Group { ..group, target: target_within(room, group) }
  })

  Study { ..study, groups }
}

pub fn what_if(study: Study, lever: Lever, target: Headcount) -> WhatIf? {
  // The saving that's promised is just what the total falls by if the change is made.
  claim if result is some(found) {
    found.study == relax(study, lever, target)
      and quote.price(found.study) == found.quote
      and quote.price(study) is some(before)
      and before.total - found.quote.total == found.saving
  }

  // Relaxing never takes a study's price away, or makes its pool larger.
  claim if quote.price(study) is some(now) {
    result is some(found) and found.quote.screened <= now.screened
  }

  before = try quote.price(study)
  relaxed = relax(study, lever, target)
  after = try quote.price(relaxed)
  WhatIf { study: relaxed, saving: before.total - after.total, quote: after }
}

// Enough targets to draw the price from, in order. They include both ends, and the bend.
pub fn Lever.sample_targets(self) -> List<Headcount> {
  steps = min(32, @group.target)
  var targets = Set.of([1, Int(@suggested), min(@suggested + 1, @group.target)])
  for step in 1..=steps { targets.add(@group.target * step / steps) }
  targets.keys().sorted().filter_map(target => Headcount.of(target))
}
