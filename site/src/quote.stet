// The itemized price of a study, or the reasons why it has none.
import fields
import ./interview { Reward, Seconds }
import ./screening { People }
import ./study { Block, Group, Headcount, Segment, Study, Usd }

pub data RewardLine {
  key segment: Segment,
  respondents: Headcount,
  seconds: Seconds,
  reward: Reward,
}

pub RewardLine is fields.Fields

pub fn RewardLine.amount(self) -> Usd { @reward * @respondents }

pub data Quote {
  screened: People,
  screening: Usd,
  rewards: List<RewardLine>,
  questions: Int,
  setup: Usd,
  total: Usd,
}

pub fn impossible_groups(study: Study) -> List<Group> {
  claim never panics
  claim result == study.groups.filter(group => group.frequency == 0)

  study.groups.filter(group => screening.people_to_fill(group) is none)
}

spec fn is_line_for(line: RewardLine, study: Study, segment: Segment, respondents: Int) -> Bool {
  line.segment == segment
    and line.respondents == respondents
    and line.seconds == interview.length(segment, study.blocks)
    and line.reward == interview.reward(line.seconds, study.rates)
}

fn reward_line(study: Study, segment: Segment, respondents: Headcount) -> RewardLine {
  seconds = interview.length(segment, study.blocks)
  RewardLine { segment, respondents, seconds, reward: interview.reward(seconds, study.rates) }
}

// Returns a line for each group, and then one for the general sample if anyone is left for it.
pub fn reward_lines(study: Study) -> List<RewardLine> {
  claim never panics
  claim result.size == study.groups.size + if study.unreserved() > 0 { 1 } else { 0 }
  claim every i, group in study.groups {
    is_line_for(result[i], study, :group(group.id), group.target)
  }

  claim if result.get(study.groups.size) is some(last) {
    is_line_for(last, study, :general, study.unreserved())
  }

  // Every response is paid for once.
  claim if study.unreserved() >= 0 { result.sum(line => line.respondents) == study.responses }

  var lines = study.groups.map(group => reward_line(study, :group(group.id), group.target))
  if study.unreserved() > 0 { lines.push(reward_line(study, :general, study.unreserved())) }
  lines
}

pub fn reward_of(study: Study, segment: Segment) -> Reward {
  interview.reward(interview.length(segment, study.blocks), study.rates)
}

pub proof fn rewards_by_group(study: Study) {
  claim if study.unreserved() >= 0 {
    reward_lines(study).sum(line => line.reward * line.respondents)
      == study.groups.sum(group => reward_of(study, :group(group.id)) * group.target)
        + reward_of(study, :general) * study.unreserved()
  }
}

// Returns none if a group is impossible to fill, or the targets add up to more than the responses.
pub fn price(study: Study) -> Quote? {
  spec has_impossible_group = any group in study.groups { group.frequency == 0 }
  spec is_overbooked = study.groups.sum(group => group.target) > study.responses
  claim never panics
  claim (result is none) == (has_impossible_group or is_overbooked)

  // The smallest pool that fills everything is charged once, however many groups there are.
  claim if result is some(quote) {
    screening.fills_study(quote.screened, study)
      and not screening.fills_study(quote.screened - 1, study)
      and quote.screening == study.rates.screening * quote.screened
  }

  claim if result is some(quote) {
    quote.rewards == reward_lines(study)
      and quote.questions == study.blocks.sum(block => block.questions)
      and quote.setup == study.rates.setup * study.blocks.sum(block => block.questions)
      and quote.total
        == quote.screening + quote.rewards.sum(line => line.reward * line.respondents) + quote.setup
  }

  // No total is negative, or too large to subtract. The largest is about half of this bound.
  claim if result is some(quote) { 0 <= quote.total <= 2_000_000_000_000 }

  if study.unreserved() < 0 { return none }
  screened = try screening.pool(study)
  screening_cost = study.rates.screening * screened
  rewards = reward_lines(study)
  questions = study.blocks.sum(block => block.questions)
  setup = study.rates.setup * questions
  total = screening_cost + rewards.sum(line => line.amount()) + setup
  Quote { screened, screening: screening_cost, rewards, questions, setup, total }
}

// How much less the study would cost without the block at this position.
pub fn block_cost(study: Study, position: Size) -> Usd? {
  require position < study.blocks.size

  claim never panics

  var shorter = copy study
  _ = shorter.blocks.remove(position)
  (try price(study)).total - (try price(shorter)).total
}

// Whether the block would be set up, and then answered by nobody.
pub fn is_unseen(study: Study, block: Block) -> Bool {
  claim result == every line in reward_lines(study) { not interview.sees(line.segment, block) }

  if study.unreserved() > 0 and interview.sees(:general, block) { return false }
  study.groups.all(group => not interview.sees(:group(group.id), block))
}
