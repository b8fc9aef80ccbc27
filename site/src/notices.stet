// A group's members count as the general sample once its target is full. A notice says when more of
// them are expected, and would get another interview than the one that they're priced for.
import ./changes { Change, changed }
import ./interview { sees }
import ./quote { reward_of, rewards_by_group }
import ./screening
import ./study { Group, Headcount, Study, Usd, is_sound }

// Raising the group's target to `expected` would add `cost` to the total, or save if it's negative.
pub data Notice { group: Group, expected: Headcount, cost: Usd }

// What the notice's button does.
pub fn Notice.change(self) -> Change { :group(@group.id, :target(@expected)) }

// The responses times the frequency, rounded down, or as many as the other targets leave room for.
fn expected_number(study: Study, group: Group) -> Int {
  spec room = group.target + study.responses - study.groups.sum(other => other.target)
  claim result <= room and result * 10_000 <= study.responses * group.frequency.units
  claim result == room or (result + 1) * 10_000 > study.responses * group.frequency.units

  by_frequency = study.responses * group.frequency.units / screening.everybody
  min(by_frequency, group.target + study.unreserved())
}

fn needs_notice(study: Study, group: Group) -> Bool {
  spec sees_the_same = every block in study.blocks {
    sees(:group(group.id), block) == sees(:general, block)
  }

  claim result == (expected_number(study, group) > group.target and not sees_the_same)

  expected_number(study, group) > group.target
    and study.blocks.any(block => sees(:group(group.id), block) != sees(:general, block))
}

pub fn of(study: Study) -> List<Notice> {
  claim never panics
  claim if quote.price(study) is none {
    result.is_empty()
  } else {
    result.map(notice => notice.group) == study.groups.filter(group => needs_notice(study, group))
  }

  claim every notice in result { notice.expected == expected_number(study, notice.group) }

  if quote.price(study) is none { return [] }
  study.groups.filter(group => needs_notice(study, group)).map(group => {
    expected = expected_number(study, group)
    difference = reward_of(study, :group(group.id)) - reward_of(study, :general)
    Notice { group, expected, cost: difference * (expected - group.target) }
  })
}

pub proof fn the_button_does_what_the_notice_said(study: Study, notice: Notice) {
  require is_sound(study) and of(study).has(notice)

  spec after = changed(study, notice.change())

  // It sets that one target, and nothing else.
  claim after == Study { ..study, groups: after.groups } and after.groups.size == study.groups.size
  claim every i, group in study.groups {
    after.groups[i]
      == if group == notice.group { Group { ..group, target: notice.expected } } else { group }
  }

  // There's still a price, for the same pool, and the total moves by just what was said.
  claim quote.price(study) is some(before)
    and quote.price(after) is some(now)
    and now.screened == before.screened
    and now.total == before.total + notice.cost

  // The responses that move lose the general sample's reward, and gain the group's.
  at = study.groups.find(notice.group) else return
  moved = notice.expected - notice.group.target
  prove after.groups
    == study.groups.with_item_at(at, Group { ..notice.group, target: notice.expected })
  prove after.unreserved() == study.unreserved() - moved
  prove notice.cost
    == (reward_of(study, :group(notice.group.id)) - reward_of(study, :general)) * moved
  prove after.groups.sum(group => reward_of(study, :group(group.id)) * group.target)
    == study.groups.sum(group => reward_of(study, :group(group.id)) * group.target)
      + reward_of(study, :group(notice.group.id)) * moved
  rewards_by_group(study)
  rewards_by_group(after)
  prove reward_of(after, :general) * after.unreserved()
    == reward_of(study, :general) * study.unreserved() - reward_of(study, :general) * moved
  prove screening.pool(after) == screening.pool(study)
}
