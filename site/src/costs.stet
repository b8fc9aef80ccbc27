// What each segment costs, for clients who share a survey and each pay for their own.
import ./interview { sees }
import ./quote { RewardLine }
import ./shares
import ./study { Block, Blocks, Headcount, Segment, Study, Usd }

pub data Cost {
  segment: Segment,
  respondents: Headcount,
  screening: Usd,
  rewards: Usd,
  setup: Usd,
  total: Usd,
  per_response: Usd,
}

pub data Costs { rows: List<Cost>, other_setup: Usd }

spec fn is_seen_only_by(position: Int, lines: [RewardLine], block: Block) -> Bool {
  every i, line in lines { sees(line.segment, block) == (i == position) }
}

// Only a segment with respondents has a line, so an empty general sample sees nothing.
fn has_one_viewer(block: Block, lines: [RewardLine]) -> Bool {
  lines.count(line => sees(line.segment, block)) == 1
}

fn own_questions(line: RewardLine, lines: [RewardLine], blocks: Blocks) -> Int {
  blocks.sum(block => {
    if sees(line.segment, block) and has_one_viewer(block, lines) { block.questions } else { 0 }
  })
}

fn other_questions(lines: [RewardLine], blocks: Blocks) -> Int {
  blocks.sum(block => if has_one_viewer(block, lines) { 0 } else { block.questions })
}

proof fn one_viewer_is_alone(position: Int, lines: [RewardLine], block: Block) {
  require 0 <= position < lines.size
  claim is_seen_only_by(position, lines, block)
    == (sees(lines[position].segment, block) and has_one_viewer(block, lines))
}

proof fn each_question_is_set_up_once(lines: [RewardLine], blocks: Blocks) {
  claim lines.sum(line => own_questions(line, lines, blocks)) + other_questions(lines, blocks)
    == blocks.sum(block => block.questions)

  prove every block in blocks {
    lines.sum(line => if sees(line.segment, block) { block.questions } else { 0 })
      == block.questions * lines.count(line => sees(line.segment, block))
  }

  sum_by_rows_or_columns(
    lines,
    blocks,
    (line, block) => {
      if sees(line.segment, block) and has_one_viewer(block, lines) { block.questions } else { 0 }
    },
    line => own_questions(line, lines, blocks),
    block => if has_one_viewer(block, lines) { block.questions } else { 0 },
  )
}

// Returns none if the study has no price.
pub fn of(study: Study) -> Costs? {
  claim never panics except ["deep recursion"]
  claim (result is none) == (quote.price(study) is none)

  // Each line of rewards has a row, with the setup of the blocks that no other line sees.
  claim if result is some(found) and quote.price(study) is some(priced) {
    found.rows.size == priced.rewards.size and every i, line in priced.rewards {
      row = found.rows[i]
      row.segment == line.segment
        and row.respondents == line.respondents
        and row.rewards == line.reward * line.respondents
        and row.setup
          == study.rates.setup * study.blocks.sum(block => {
            if is_seen_only_by(i, priced.rewards, block) { block.questions } else { 0 }
          })
    }
  }

  // A group pays its share of the pool, and the general sample only for its own respondents.
  claim if result is some(found) {
    every i, row in found.rows {
      row.screening == (shares.of_groups(study).get(i) else study.rates.screening * row.respondents)
    }
  }

  // A cost is its three parts, and no part is negative.
  claim if result is some(found) {
    found.other_setup >= 0 and every row in found.rows {
      row.screening >= 0
        and row.rewards >= 0
        and row.setup >= 0
        and row.total == row.screening + row.rewards + row.setup
    }
  }

  // A cost per response is to the nearest cent, and a half goes up.
  claim if result is some(found) {
    every row in found.rows {
      excess = row.per_response.units * row.respondents - row.total.units
      -row.respondents < 2 * excess <= row.respondents
    }
  }

  // The clients are billed for all of the quote, and for none of it twice.
  claim if result is some(found) and quote.price(study) is some(priced) {
    found.rows.sum(row => row.screening) == priced.screening
      and found.rows.sum(row => row.setup) + found.other_setup == priced.setup
      and found.rows.sum(row => row.total) + found.other_setup == priced.total
  }

  lines = (try quote.price(study)).rewards
  group_shares = shares.of_groups(study)
  rows = List.filled_by(lines.size, i => {
    line = lines[i]
    screening = match line.segment {
      :group(_) => group_shares[i]
      :general => study.rates.screening * line.respondents
    }

    setup = study.rates.setup * own_questions(line, lines, study.blocks)
    total = screening + line.amount() + setup
    Cost {
      segment: line.segment,
      respondents: line.respondents,
      screening,
      rewards: line.amount(),
      setup,
      total,
      per_response: total.div(line.respondents, :half_up),
    }
  })

  // Each column adds up to its part of the quote.
  prove every i, line in lines {
    every block in study.blocks {
      is_seen_only_by(i, lines, block)
        == (sees(line.segment, block) and has_one_viewer(block, lines))
    }
  } by {
    one_viewer_is_alone(i, lines, block)
  }

  proof each_question_is_set_up_once(lines, study.blocks)
  prove rows.sum(row => row.setup)
    == lines.sum(line => study.rates.setup * own_questions(line, lines, study.blocks))
  prove rows.sum(row => row.setup)
    == study.rates.setup * lines.sum(line => own_questions(line, lines, study.blocks))
  prove rows.sum(row => row.rewards) == lines.sum(line => line.reward * line.respondents)
  prove rows[..study.groups.size].map(row => row.screening) == group_shares
  prove rows.sum(row => row.screening)
    == group_shares.sum() + study.rates.screening * study.unreserved()
  prove rows.sum(row => row.total)
    == rows.sum(row => row.screening) + rows.sum(row => row.rewards) + rows.sum(row => row.setup)
  Costs { rows, other_setup: study.rates.setup * other_questions(lines, study.blocks) }
}
