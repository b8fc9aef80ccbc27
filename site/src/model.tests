// Generated studies that always have a price, and a plain way to work it out. This is written from
// the rules in README.md, and calls none of the code that it checks.
import ./study {
  Audience, Block, Frequency, Group, GroupId, Headcount, QuestionCount, QuestionKind, Rates,
  Segment, Study,
}

pub type Findable = Frequency where it > 0
pub data GroupDraft { target: Headcount, frequency: Findable, least_target: Headcount? }

// Bit i of `picked` is for the group in place i, and the next bit is for the general sample.
pub data BlockDraft { questions: QuestionCount, kind: QuestionKind, picked: u16? }

pub type GroupDrafts = List<GroupDraft> where it.size <= study.max_groups
pub type BlockDrafts = List<BlockDraft> where it.size <= study.max_blocks

pub data Draft {
  groups: GroupDrafts,
  blocks: BlockDrafts,
  rates: Rates,
  unreserved: u16,
  first_id: GroupId,
}

// The ids are out of order, as they are once groups have been removed and added.
pub fn Draft.study(self) -> Study {
  var made = Study { responses: 1, rates: @rates }
  for i, group in @groups {
    made.groups.push(Group {
      id: (@first_id + 5 * i) % study.max_groups,
      name: "Group in place {i}",
      target: min(group.target, study.max_responses / @groups.size),
      frequency: group.frequency,
      least_target: group.least_target,
    })
  }

  made.responses =
    (made.groups.sum(group => group.target) + @unreserved).clamp(1, study.max_responses)
  segments = made.groups.map(group => Segment.group(group.id)) + [Segment.general]
  for id, block in @blocks {
    audience = audience_of(block.picked, segments)
    made.blocks.push(Block { id, name: "", questions: block.questions, kind: block.kind, audience })
  }

  made
}

fn audience_of(picked: u16?, segments: [Segment]) -> Audience {
  bits = picked else return :everyone
  var chosen = List<Segment>()
  for i, segment in segments {
    if (bits >> i) % 2 == 1 { chosen.push(segment) }
  }

  :only(chosen)
}

table seconds_for(kind: QuestionKind) -> Int {
  :yes_no  => 5
  :choice  => 10
  :rating  => 15
  :ranking => 30
  :written => 60
}

pub fn search(group: Group) -> Int {
  (group.target * 10_000 + group.frequency.units - 1) / group.frequency.units
}

pub fn is_too_low(group: Group, target: Int) -> Bool {
  target < group.target and target < (group.least_target else 1)
}

pub fn pool(study: Study) -> Int { max(study.responses, study.groups.map(search).max() else 0) }

pub fn seconds(study: Study, segment: Segment) -> Int {
  var total = 0
  for block in study.blocks {
    if block.audience is :only(picked) and not picked.has(segment) { continue }
    total += block.questions * seconds_for(block.kind)
  }

  total
}

pub fn reward_cents(study: Study, segment: Segment) -> Int {
  earned = (seconds(study, segment) * study.rates.hourly_reward.units + 3599) / 3600
  max(earned, study.rates.minimum_reward.units)
}

pub fn total_cents(study: Study) -> Int {
  var cents = pool(study) * study.rates.screening.units, left = Int(study.responses)
  for group in study.groups {
    cents += group.target * reward_cents(study, :group(group.id))
    left -= group.target
  }

  for block in study.blocks { cents += block.questions * study.rates.setup.units }
  cents + left * reward_cents(study, :general)
}

fn blocks_seen(study: Study, segment: Segment) -> List<Block> {
  study.blocks.filter(block => not (block.audience is :only(picked) and not picked.has(segment)))
}

// Each group that has a notice, with its expected number.
pub fn notices(study: Study) -> List<(Group, Int)> {
  general = study.responses - study.groups.sum(group => group.target)
  var found = List<(Group, Int)>()
  for group in study.groups {
    expected = min(study.responses * group.frequency.units / 10_000, group.target + general)
    is_same = blocks_seen(study, :group(group.id)) == blocks_seen(study, :general)
    if expected > group.target and not is_same { found.push((group, expected)) }
  }

  found
}

// The plan for this many people, or none if it isn't allowed.
pub fn plan(study: Study, people: Int) -> Study? {
  var made = copy study
  for edit group in made.groups {
    target = min(people * group.frequency.units / 10_000, group.target)
    if is_too_low(group, target) { return none }
    group.target = target
  }

  made
}

// Every allowed plan's N and total in cents, from the largest N down.
pub fn plan_totals(study: Study) -> List<(Int, Int)> {
  var found = List<(Int, Int)>()
  for people in reverse study.responses..=pool(study) {
    if plan(study, people) is some(allowed) { found.push((people, total_cents(allowed))) }
  }

  found
}

// Every number of groups from 1 to 12 divides this.
pub const parts_of_a_cent = 27_720

// What a group pays for screening before any rounding, added up one stretch of the pool at a time.
pub fn screening_in_parts(study: Study, group: Group) -> Int {
  var people_in_parts = group.target * parts_of_a_cent, screened = Int(study.responses)
  for end in study.groups.map(search).sorted() {
    if end <= screened or end > search(group) { continue }
    still_short = study.groups.count(other => search(other) > screened)
    people_in_parts += (end - screened) * parts_of_a_cent / still_short
    screened = end
  }

  people_in_parts * study.rates.screening.units
}

// Each segment that has responses, and how many.
pub fn respondents(study: Study) -> List<(Segment, Int)> {
  var found = study.groups.map(group => (Segment.group(group.id), Int(group.target)))
  general = study.responses - study.groups.sum(group => group.target)
  if general > 0 { found.push((:general, general)) }
  found
}

// The setup of the blocks that this segment sees, and no other respondent does.
pub fn own_setup_cents(study: Study, segment: Segment) -> Int {
  var alone = blocks_seen(study, segment)
  for (other, _) in respondents(study) {
    if other == segment { continue }
    theirs = blocks_seen(study, other)
    alone.retain(block => not theirs.has(block))
  }

  alone.sum(block => block.questions * study.rates.setup.units)
}

// Each segment that has responses and sees no block, with how many, and their rewards in cents.
pub fn empty_interviews(study: Study) -> List<(Segment, Int, Int)> {
  respondents(study)
    .filter(((segment, _)) => blocks_seen(study, segment).is_empty())
    .map(((segment, count)) => (segment, count, count * study.rates.minimum_reward.units))
}

// How many would see no block in the general sample, if the change moves responses there.
pub fn moved_to_empty(before: Study, after: Study) -> Int? {
  (was, now) = (before.groups.sum(group => group.target), after.groups.sum(group => group.target))
  if now < was and blocks_seen(after, :general).is_empty() { after.responses - now } else { none }
}
