// The study that's open, and what follows from it.
import ./changes { Change }
import ./examples
import ./quote
import ./screening

pub var study = examples.voters
pub live priced = quote.price(@study)
pub live bottlenecks = if @priced is none { [] } else { screening.bottlenecks(@study) }

pub fn change(change: Change) { changes.apply(edit @study, change) }
