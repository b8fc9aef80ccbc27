// What the suggestion, the slider and the fit have in common, which is that they lower targets.
//
// A group is *at its lowest* if none of them may lower it. It's *held* if that's by a least target
// that the analyst entered. They differ for a target of 1 with a blank least target, which is at
// its lowest but isn't held.
import fields
import ./screening { People }
import ./study { Group, Headcount, Study, is_cut_too_far }

// A group that's lowered, and its new target.
pub data Cut { group: Group, target: Headcount }
pub Cut is fields.Fields

pub spec fn differ_only_in_targets(a: Study, b: Study) -> Bool {
  b == Study { ..a, groups: b.groups }
    and b.groups.size == a.groups.size
    and every i, group in a.groups { b.groups[i] == Group { ..group, target: b.groups[i].target } }
}

// The groups whose targets are lower afterward. The two studies differ only in their targets.
pub fn cuts(before: Study, after: Study) -> List<Cut> {
  var found = List<Cut>()
  for i, group in before.groups {
    target = after.groups[i].target
    if target < group.target { found.push(Cut { group, target }) }
  }

  found
}

// The largest target that this many strangers would fill, from the group's lowest up to its own.
pub fn target_within(people: People, group: Group) -> Headcount {
  claim group.lowest_target() <= result <= group.target
  claim result == group.lowest_target()
    or screening.fills_group(people, Group { ..group, target: result })
  claim result == group.target or people * group.frequency.units < (result + 1) * 10_000

  (people * group.frequency.units / screening.everybody).clamp(group.lowest_target(), group.target)
}

// The study with each of the chosen groups down to its lowest target.
pub fn to_lowest(study: Study, chosen: [Group]) -> Study {
  groups = study.groups.map(group => if chosen.has(group) {
    Group { ..group, target: group.lowest_target() }
  } else {
    group
  })

  Study { ..study, groups }
}

// Any one of these keeps the pool from shrinking. They're named when there's no fit.
pub fn bottlenecks_at_lowest(study: Study) -> List<Group> {
  claim result
    == screening.bottlenecks(study).filter(group => is_cut_too_far(group, group.target - 1))

  screening.bottlenecks(study).filter(group => group.is_at_lowest())
}

// Only these are named when there's no suggestion.
pub fn held_bottlenecks(study: Study) -> List<Group> {
  screening.bottlenecks(study).filter(group => group.is_held())
}
