// Every way in which the analyst can change a study.
import ./interview { sees }
import ./quote
import ./study {
  Audience, Block, BlockId, Budget, Frequency, Group, GroupId, Headcount, QuestionCount,
  QuestionKind, Rates, Segment, Study, has_segment, is_sound,
}

pub type GroupChange =
  | name(Text)
  | target(Headcount)
  | frequency(Frequency)
  | least_target(Headcount?)

pub type BlockChange =
  | name(Text)
  | questions(QuestionCount)
  | kind(QuestionKind)
  | show_to_everyone
  | toggle(Segment)

pub type Change =
  | title(Text)
  | responses(Headcount)
  | add_group
  | group(GroupId, GroupChange)
  | remove_group(GroupId)
  | add_block
  | block(BlockId, BlockChange)
  | remove_block(BlockId)
  | rates(Rates)
  | budget(Budget?)

spec fn is_picked(segment: Segment, block: Block) -> Bool {
  block.audience is :only(picked) and picked.has(segment)
}

// A change does nothing if it names a row that has gone, as when another tab has just removed it.
pub fn apply(edit study: Study, change: Change) {
  claim if is_sound(old study) { is_sound(study) }

  // A new group sees only the blocks for everyone, even if it has a removed group's id.
  claim if is_sound(old study) {
    every group in study.groups {
      has_segment(old study, :group(group.id)) or every block in study.blocks {
        sees(:group(group.id), block) == (block.audience == :everyone)
      }
    }
  }

  // Removing a group leaves the others, and what they see, as they were.
  claim if change is :remove_group(id) {
    study.groups == (old study).groups.filter(group => group.id != id)
      and study.blocks.size == (old study).blocks.size
      and every i, block in (old study).blocks {
        study.blocks[i] == Block { ..block, audience: study.blocks[i].audience }
          and every other: Segment {
            other == :group(id) or sees(other, study.blocks[i]) == sees(other, block)
          }
      }
  }

  // Picking a segment changes only that block, and only whether it's picked for that segment.
  claim if is_sound(old study)
      and change is :block(id, :toggle(picked))
      and has_segment(old study, picked) {
    study == Study { ..old study, blocks: study.blocks }
      and study.blocks.size == (old study).blocks.size
      and every i, block in (old study).blocks {
        study.blocks[i] == Block { ..block, audience: study.blocks[i].audience }
          and every segment: Segment {
            has_changed = is_picked(segment, study.blocks[i]) != is_picked(segment, block)
            has_changed == (block.id == id and segment == picked)
          }
      }
  }

  // An edit loses nothing but what it names. Other rows keep their places and all that's in them.
  claim change is :title(_) or study.title == (old study).title
  claim change is :responses(_) or study.responses == (old study).responses
  claim change is :rates(_) or study.rates == (old study).rates
  claim change is :budget(_) or study.budget == (old study).budget
  claim change is :remove_group(_) or every i, group in (old study).groups {
    (change is :group(id, _) and id == group.id) or study.groups.get(i) == group
  }

  claim change is :remove_group(_) | :remove_block(_) or every i, block in (old study).blocks {
    (change is :block(id, _) and id == block.id) or study.blocks.get(i) == block
  }

  claim if change is :remove_block(id) {
    study.blocks == (old study).blocks.filter(block => block.id != id)
  }

  match change {
    :title(title) => study.title = title
    :responses(count) => study.responses = count
    :add_group => add_group(edit study)
    :group(id, part) => if edit study.groups.first_where(it => it.id == id) is some(group) {
      change_group(edit group, part)
    }
    :remove_group(id) => remove_group(edit study, id)
    :add_block => add_block(edit study)
    :block(_, :toggle(segment)) if not study.segments().has(segment) => {}
    :block(id, part) => if edit study.blocks.first_where(it => it.id == id) is some(block) {
      change_block(edit block, part)
    }
    :remove_block(id) => study.blocks.retain(block => block.id != id)
    :rates(rates) => study.rates = rates
    :budget(budget) => study.budget = budget
  }
}

pub spec fn changed(study: Study, change: Change) -> Study {
  var after = copy study
  apply(edit after, change)
  after
}

pub proof fn a_budget_or_a_least_target_changes_no_price(study: Study, change: Change) {
  require change is :budget(_) | :group(_, :least_target(_))

  spec after = changed(study, change)
  claim after.groups.map(group => group.target) == study.groups.map(group => group.target)
  claim quote.price(after) == quote.price(study)
}

fn lowest_unused(ids: [Int]) -> Int {
  claim not ids.has(result)

  var id = 0
  while ids.has(id) { id += 1 }
  id
}

// The new group's target comes out of the general sample, so it's no larger than that if it can be.
fn add_group(edit study: Study) {
  id = GroupId.of(lowest_unused(study.groups.map(group => Int(group.id)))) else return
  study.groups.push(Group { id, name: "", target: study.unreserved().clamp(1, 50), frequency: 5 })
}

fn change_group(edit group: Group, change: GroupChange) {
  match change {
    :name(name) => group.name = name
    :target(target) => group.target = target
    :frequency(frequency) => group.frequency = frequency
    :least_target(least) => group.least_target = least
  }
}

// Its id will be used again, so it has to leave every audience too.
fn remove_group(edit study: Study, id: GroupId) {
  study.groups.retain(group => group.id != id)
  for edit block in study.blocks {
    if edit block.audience is :only(segments) { segments.retain(segment => segment != :group(id)) }
  }
}

fn add_block(edit study: Study) {
  id = BlockId.of(lowest_unused(study.blocks.map(block => Int(block.id)))) else return
  study.blocks.push(Block { id, name: "", questions: 5, kind: :choice })
}

fn change_block(edit block: Block, change: BlockChange) {
  match change {
    :name(name) => block.name = name
    :questions(count) => block.questions = count
    :kind(kind) => block.kind = kind
    :show_to_everyone => block.audience = :everyone
    :toggle(segment) => block.audience = toggled(block.audience, segment)
  }
}

// Picking a segment for a block that everyone sees narrows it to just that one.
fn toggled(take audience: Audience, segment: Segment) -> Audience {
  match take audience {
    :everyone => :only([segment])
    :only(segments) if segments.has(segment) => :only(segments.filter(other => other != segment))
    :only(segments) => :only(segments + [segment])
  }
}
