// What would be saved by asking less of the bottleneck.
import ./lowering { differ_only_in_targets, target_within }
import ./quote { Quote }
import ./screening { People, fills_group }
import ./study { Group, Headcount, Study, Usd, is_cut_too_far, is_sound }

// Relaxing the bottleneck can bring the pool down to `floor`, and no lower. `suggested` is the
// highest target that gets it there.
pub data Lever { group: Group, floor: People, suggested: Headcount }
  where group.frequency > 0 and group.lowest_target() <= suggested < group.target

pub data WhatIf { study: Study, quote: Quote, saving: Usd }

// `outcome` is what the lever's suggested target would give.
pub data Suggestion { lever: Lever, outcome: WhatIf }

// Whether this many strangers are expected to include `target` of the group, and not one more.
spec fn is_most_found(target: Int, people: Int, group: Group) -> Bool {
  target * 10_000 <= people * group.frequency.units < (target + 1) * 10_000
}

// Whether this many strangers would do, if each bottleneck were down to its lowest target.
spec fn could_do_with(people: Int, study: Study) -> Bool {
  people >= study.responses and every group in study.groups {
    if screening.bottlenecks(study).has(group) {
      people * group.frequency.units >= group.lowest_target() * 10_000
    } else {
      fills_group(people, group)
    }
  }
}

// Returns none if no target that the analyst would accept shrinks the pool. Of several bottlenecks,
// it takes the one with the largest target, which moves the pool in the finest steps.
pub fn lever(study: Study) -> Lever? {
  claim never panics
  claim if result is some(found) { screening.bottlenecks(study).has(found.group) }
  claim (result is not none)
    == (screening.pool(study) is some(now) and could_do_with(now - 1, study))
  claim if result is some(found) {
    could_do_with(found.floor, study)
      and not could_do_with(found.floor - 1, study)
      and is_most_found(found.suggested, found.floor, found.group)
      and every tied in screening.bottlenecks(study) { tied.target <= found.group.target }
  }

  // One held bottleneck is enough to leave no lever.
  claim lowering.held_bottlenecks(study).is_empty() or result is none

  bottlenecks = screening.bottlenecks(study)
  if bottlenecks.any(group => group.is_at_lowest()) { return none }
  group = try bottlenecks.max_by(group => group.target)
  floor = try screening.pool(lowering.to_lowest(study, bottlenecks))
  Lever { group, floor, suggested: target_within(floor, group) }
}

spec fn is_lever_of(study: Study, found: Lever) -> Bool { lever(study) == found }

// Gives the lever's group a lower target. Any group that ties with it comes down too, and no
// further than helps, since the pool would otherwise stay as it is.
pub fn relax(study: Study, lever: Lever, target: Headcount) -> Study {
  // The page offers only the study's own lever, and targets from the lowest to the present one.
  spec is_offered = is_sound(study)
    and is_lever_of(study, lever)
    and lever.group.lowest_target() <= target <= lever.group.target

  // Whatever is asked for, no group is lowered to below its least target.
  claim every i, group in study.groups { not is_cut_too_far(group, result.groups[i].target) }

  // Only the bottlenecks' targets change, and none of them goes up.
  claim differ_only_in_targets(study, result)
  claim every i, group in study.groups {
    result.groups[i].target <= group.target
      and (result.groups[i] == group or screening.bottlenecks(study).has(group))
  }

  claim if is_sound(study) { is_sound(result) }

  // The lever's group gets just the target that was asked for.
  claim if is_offered {
    every i, group in study.groups { group != lever.group or result.groups[i].target == target }
  }

  // The pool is what that target needs, until it reaches the floor.
  claim if is_offered {
    screening.people_to_fill(Group { ..lever.group, target }) is some(needed)
      and screening.pool(result) == max(needed, lever.floor)
  }

  // A group that tied keeps every response that the smaller pool can give it.
  claim if is_offered and screening.pool(result) is some(smaller) {
    every i, group in study.groups {
      if group != lever.group and screening.bottlenecks(study).has(group) {
        is_most_found(result.groups[i].target, smaller, group)
      }
    }
  }

  bottlenecks = screening.bottlenecks(study)
  people = screening.people_to_fill(Group { ..lever.group, target })
    else panic("a bottleneck can be filled")
  groups = study.groups.map(group => {
    if not bottlenecks.has(group) { return group }
    room = if group.id == lever.group.id { people } else { max(people, lever.floor) }
    Group { ..group, target: target_within(room, group) }
  })

  relaxed = Study { ..study, groups }
  spec enough = max(people, lever.floor)
  proof if is_offered {
    prove screening.pool(study) is some(now) and enough <= now
    prove every i, group in study.groups {
      if group.id == lever.group.id {
        relaxed.groups[i] == Group { ..lever.group, target }
      } else if bottlenecks.has(group) {
        is_most_found(relaxed.groups[i].target, enough, group)
      } else {
        relaxed.groups[i] == group and fills_group(lever.floor, group)
      }
    }

    prove every i, group in study.groups { fills_group(enough, relaxed.groups[i]) }

    // One person fewer would be under the floor, or leave the lever's group short.
    prove not screening.fills_study(lever.floor - 1, relaxed)
    prove not screening.fills_study(people - 1, relaxed)
    screening.the_least_that_fills_is_the_pool(relaxed, enough)
  }

  relaxed
}

pub fn what_if(study: Study, lever: Lever, target: Headcount) -> WhatIf? {
  claim never panics

  // The saving that's promised is just what the total falls by if the change is made.
  claim if result is some(found) {
    found.study == relax(study, lever, target)
      and quote.price(found.study) == found.quote
      and quote.price(study) is some(before)
      and before.total - found.quote.total == found.saving
  }

  // Relaxing never takes a study's price away, or makes its pool larger.
  claim if quote.price(study) is some(now) {
    result is some(found) and found.quote.screened <= now.screened
  }

  before = try quote.price(study)
  relaxed = relax(study, lever, target)
  after = try quote.price(relaxed)
  WhatIf { study: relaxed, saving: before.total - after.total, quote: after }
}

// What the page and the CSV both suggest. A study with no price has no suggestion.
pub fn suggestion(study: Study) -> Suggestion? {
  claim never panics
  claim (result is not none) == (quote.price(study) is not none and lever(study) is not none)
  claim if result is some(found) {
    lever(study) == found.lever
      and what_if(study, found.lever, found.lever.suggested) == found.outcome
  }

  found = try lever(study)
  Suggestion { lever: found, outcome: try what_if(study, found, found.suggested) }
}

// The suggestion shrinks the pool, and any higher target would shrink it less.
pub proof fn the_suggestion_gives_up_no_more_than_it_must(
  study: Study,
  found: Lever,
  higher: Headcount,
) {
  require is_sound(study) and lever(study) == found
  claim screening.pool(study) is some(now) and found.floor < now
  claim screening.pool(relax(study, found, found.suggested)) == found.floor
  claim if found.suggested < higher <= found.group.target {
    screening.pool(relax(study, found, higher)) is some(people) and people > found.floor
  }
}

// The analyst never misses a smaller pool that she could have had by typing targets that she'd
// accept. With a lever, no targets for the bottlenecks beat its floor. Without one, none at all
// help.
pub proof fn no_other_targets_do_better(study: Study, other: Study) {
  require differ_only_in_targets(study, other)
  require every i, group in study.groups { not is_cut_too_far(group, other.groups[i].target) }

  spec changes_only_bottlenecks = every i, group in study.groups {
    other.groups[i] == group or screening.bottlenecks(study).has(group)
  }

  claim if lever(study) is some(found) and changes_only_bottlenecks {
    screening.pool(other) is some(people) and people >= found.floor
  }

  claim if lever(study) is none and screening.pool(study) is some(now) {
    screening.pool(other) is some(people) and people >= now
  }
}

// Enough targets to draw the price from, in order. They include both ends, and the bend.
pub fn Lever.sample_targets(self) -> List<Headcount> {
  claim result.has(@group.lowest_target()) and result.has(@suggested) and result.has(@group.target)
  claim every target in result { @group.lowest_target() <= target <= @group.target }
  claim every i in 1..result.size { result[i - 1] <= result[i] }

  lowest = Int(@group.lowest_target())
  steps = min(32, @group.target)
  var targets = Set.of([lowest, Int(@suggested), min(@suggested + 1, @group.target)])
  for step in 1..=steps {
    invariant every target in targets { lowest <= target <= @group.target }
    invariant targets.has(lowest) and targets.has(@suggested)

    targets.add(max(lowest, @group.target * step / steps))
  }

  sorted = targets.keys().sorted()
  prove sorted.has(lowest) and sorted.has(@suggested) and sorted.has(@group.target)
  sorted.filter_map(target => Headcount.of(target))
}
