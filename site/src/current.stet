// The study that's open, and what follows from it.
import ./changes { Change }
import ./examples
import ./quote
import ./relaxing
import ./screening
import ./study { Study }

pub var study = examples.voters
pub live priced = quote.price(@study)
pub live bottlenecks = if @priced is none { [] } else { screening.bottlenecks(@study) }
pub live lever = if @priced is none { none } else { relaxing.lever(@study) }

pub live suggestion = if @lever is some(found) {
  relaxing.what_if(@study, found, found.suggested)
} else {
  none
}

pub fn change(change: Change) { changes.apply(edit @study, change) }

pub fn replace(take next: Study) { @study = next }
