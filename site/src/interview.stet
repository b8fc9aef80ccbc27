// How long a respondent's interview takes, and what they're paid for it.
import ./study { Block, Blocks, Rates, Segment, Usd }

pub type Seconds = Int where 0 <= it <= study.max_blocks * study.max_questions * 60

// The longest interview takes under 134 hours.
pub type Reward = Usd where 0 <= it.units <= 134 * study.max_rate * 100

pub fn sees(segment: Segment, block: Block) -> Bool {
  claim result
    == (block.audience == :everyone or (block.audience is :only(picked) and picked.has(segment)))

  match block.audience {
    :everyone => true
    :only(segments) => segments.has(segment)
  }
}

pub fn block_length(block: Block) -> Seconds { block.questions * block.kind.seconds }

pub fn length(segment: Segment, blocks: Blocks) -> Seconds {
  claim result == blocks.sum(block => {
    if block.audience is :only(segments) and not segments.has(segment) {
      0
    } else {
      block.questions * block.kind.seconds
    }
  })

  blocks.sum(block => if sees(segment, block) { block_length(block) } else { 0 })
}

// Pays the hourly rate, rounded up to a cent, or the minimum if that's more.
pub fn reward(seconds: Seconds, rates: Rates) -> Reward {
  // Nobody is underpaid, and a cent less would underpay them.
  claim result >= rates.minimum_reward
    and result.units * 3600 >= rates.hourly_reward.units * seconds
  claim result == rates.minimum_reward
    or (result.units - 1) * 3600 < rates.hourly_reward.units * seconds

  for_time = Usd.units((rates.hourly_reward.units * seconds).ceil_div(3600))
  max(for_time, rates.minimum_reward)
}

pub proof fn a_block_for_others_takes_no_time(
  segment: Segment,
  before: Blocks,
  after: Blocks,
  added: Block,
) {
  require after == before + [added]
  require added.audience is :only(others) and not others.has(segment)
  claim length(segment, after) == length(segment, before)
}
