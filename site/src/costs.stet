// What each segment costs, for clients who share a survey and each pay for their own.
import ./interview { sees }
import ./quote { RewardLine }
import ./shares
import ./study { Block, Headcount, Segment, Study, Usd }

pub data Cost {
  segment: Segment,
  respondents: Headcount,
  screening: Usd,
  rewards: Usd,
  setup: Usd,
  total: Usd,
  per_response: Usd,
}

pub data Costs { rows: List<Cost>, other_setup: Usd }

// Only a segment with respondents has a line, so an empty general sample sees nothing.
fn has_one_viewer(block: Block, lines: [RewardLine]) -> Bool {
  lines.count(line => sees(line.segment, block)) == 1
}

// Returns none if the study has no price.
pub fn of(study: Study) -> Costs? {
  lines = (try quote.price(study)).rewards
  group_shares = shares.of_groups(study)
  rows = List.filled_by(lines.size, i => {
    line = lines[i]
    screening = match line.segment {
      :group(_) => group_shares[i]
      :general => study.rates.screening * line.respondents
    }

    setup = study.rates.setup * study.blocks.sum(block => {
      if sees(line.segment, block) and has_one_viewer(block, lines) { block.questions } else { 0 }
    })

    total = screening + line.amount() + setup
    Cost {
      segment: line.segment,
      respondents: line.respondents,
      screening,
      rewards: line.amount(),
      setup,
      total,
      per_response: total.div(line.respondents, :half_up),
    }
  })

  other_questions =
    study.blocks.sum(block => if has_one_viewer(block, lines) { 0 } else { block.questions })
  Costs { rows, other_setup: study.rates.setup * other_questions }
}
