// Responses that are paid for, though they see no questions.
import ./interview { sees }
import ./quote { RewardLine }
import ./study { Segment, Study }

spec fn sees_nothing(segment: Segment, study: Study) -> Bool {
  every block in study.blocks { not sees(segment, block) }
}

// The quote's lines of rewards that buy no answers, in their order.
pub fn of(study: Study) -> List<RewardLine> {
  claim never panics
  claim if quote.price(study) is some(priced) {
    result == priced.rewards.filter(line => sees_nothing(line.segment, study))
  } else {
    result.is_empty()
  }

  // Without a warning, nobody is paid for an interview that takes no time.
  claim if quote.price(study) is some(priced) {
    every line in priced.rewards { line.seconds > 0 or result.has(line) }
  }

  priced = quote.price(study) else return []
  priced.rewards.filter(line => not study.blocks.any(block => sees(line.segment, block)))
}

// How many responses the general sample would have, if going from one study to the other moves some
// there, and it sees no questions.
pub fn after_move(before: Study, after: Study) -> Int? {
  spec general = after.responses - after.groups.sum(group => group.target)
  claim never panics
  claim result
    == if general > before.unreserved() and sees_nothing(:general, after) { general } else { none }

  // No offer adds to the empty interviews of the general sample without giving their new number.
  claim if before.unreserved() >= 0 {
    every line in of(after) {
      line.segment != :general
        or line.respondents <= before.unreserved()
        or result == line.respondents
    }
  }

  if after.blocks.any(block => sees(:general, block)) { return none }
  if after.unreserved() > before.unreserved() { after.unreserved() } else { none }
}
