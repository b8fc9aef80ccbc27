// What the analyst asks for. Everything else on the page is worked out from a Study.
import json { Json }

// These limits are far past any survey that's bought from a panel, and keep every sum exact.
pub const max_responses = 100_000
pub const max_blocks = 40
pub const max_questions = 200
pub const max_rate = 1000
pub const max_budget = 100_000_000

// The page has a color for each of this many groups.
pub const max_groups = 12

pub type Headcount = Int where 1 <= it <= max_responses
pub type Percent = Decimal(2)
pub type Frequency = Percent where 0 <= it <= 100
pub type GroupId = Int where 0 <= it < max_groups
pub type BlockId = Int where 0 <= it < max_blocks
pub type QuestionCount = Int where 1 <= it <= max_questions
pub type Usd = Decimal(2)
pub type Rate = Usd where 0 <= it.units <= max_rate * 100
pub type Budget = Usd where 1 <= it.units <= max_budget * 100

// `target` of the responses have to come from this group, which is `frequency` of the population.
pub data Group {
  key id: GroupId,
  name: Text,
  target: Headcount,
  frequency: Frequency,
  least_target: Headcount? = none,  // The fewest responses that the analyst would accept.
}

// Every respondent is in one segment. The general sample has the responses that no group reserves.
pub type Segment = group(GroupId) | general

pub type Audience = everyone | only(List<Segment>)

pub table QuestionKind | label: Str        | seconds: u8 {
  yes_no               | "Yes or no"       | 5
  choice               | "Multiple choice" | 10
  rating               | "Rating scale"    | 15
  ranking              | "Ranking"         | 30
  written              | "Written answer"  | 60
}

pub data Block {
  key id: BlockId,
  name: Text,
  questions: QuestionCount,
  kind: QuestionKind,
  audience: Audience = :everyone,
}

pub data Rates {
  screening: Rate = 0.40,  // For each person approached.
  hourly_reward: Rate = 18,
  minimum_reward: Rate = 1,
  setup: Rate = 12,  // For each question.
}

pub type Groups = List<Group> where it.size <= max_groups
pub type Blocks = List<Block> where it.size <= max_blocks

pub data Study {
  title: Text = "",
  responses: Headcount,
  groups: Groups = [],
  blocks: Blocks = [],
  rates: Rates = Rates {},
  budget: Budget? = none,
}

pub Study is Json

pub spec fn has_segment(study: Study, segment: Segment) -> Bool {
  if segment is :group(id) {
    any group in study.groups { group.id == id }
  } else {
    true
  }
}

pub spec fn has_distinct_groups(study: Study) -> Bool {
  every i, a in study.groups {
    every j, b in study.groups { i == j or a.id != b.id }
  }
}

// An audience goes by id. If two groups shared one, or a new group got one that an audience still
// named, then a group would be paid for blocks that nobody chose to show it.
pub spec fn is_sound(study: Study) -> Bool {
  has_distinct_blocks = every i, a in study.blocks {
    every j, b in study.blocks { i == j or a.id != b.id }
  }

  audiences_exist = every block in study.blocks {
    if block.audience is :only(chosen) {
      every segment in chosen { has_segment(study, segment) }
    }
  }

  has_distinct_groups(study) and has_distinct_blocks and audiences_exist
}

// Whether going to `target` would lower the group to below the least that the analyst would accept.
pub spec fn is_cut_too_far(group: Group, target: Int) -> Bool {
  target < group.target and target < (group.least_target else 1)
}

// How many of the responses are set aside for groups.
pub fn Study.reserved(self) -> Int { @groups.sum(group => group.target) }

// The size of the general sample. It's negative if the groups reserve more responses than there
// are.
pub fn Study.unreserved(self) -> Int { @responses - @reserved() }

pub fn Group.label(self) -> Text {
  claim @name.is_blank() or result == @name.trim()

  if @name.is_blank() { "Group {@id + 1}" } else { @name.trim() }
}

// How far the page may lower the group's target. A least target never raises it.
pub fn Group.lowest_target(self) -> Headcount {
  claim result == match @least_target {
    none => 1
    some(least) => if least >= @target { @target } else { least }
  }

  min(@least_target else 1, @target)
}

pub fn Group.is_at_lowest(self) -> Bool { @target == @lowest_target() }

// Whether it's at its lowest with a least target that the analyst entered, and not a blank one.
pub fn Group.is_held(self) -> Bool {
  claim result == (@least_target is some(least) and least >= @target)

  @is_at_lowest() and @least_target is not none
}

pub fn Block.label(self) -> Text {
  if @name.is_blank() { "Block {@id + 1}" } else { @name.trim() }
}

pub fn Study.segments(self) -> List<Segment> {
  claim every segment: Segment { result.has(segment) == has_segment(self, segment) }

  @groups.map(group => Segment.group(group.id)) + [Segment.general]
}

pub fn Study.label_of(self, segment: Segment) -> Text {
  require if segment is :group(id) {
    any group in @groups { group.id == id }
  }

  claim never panics
  claim if segment == :general { result == "General sample" }
  claim if has_distinct_groups(self) {
    every group in @groups { segment != :group(group.id) or result == group.label() }
  }

  :group(id) = segment else return "General sample"
  group = @groups.first_where(other => other.id == id) else panic("the group is in the study")
  group.label()
}

// Names the segment in a row's id or a class.
pub fn Segment.slug(self) -> Text {
  match self {
    :group(id) => "{id}"
    :general => "general"
  }
}
