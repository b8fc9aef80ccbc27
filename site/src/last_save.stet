// Tells why the study has changed from outside this tab. Each tab leaves its mark before it saves,
// and the browser leaves none when it puts back what a crash took.
import page

const storage_key = "last save"
const unasked = " unasked"

var tab_id = page.uuid()
var own_mark = ""

// A rival link took the place of this tab's link, and neither of them had asked a question.
pub type Cause = crash | rival_link | analyst

pub fn mark(is_unasked_link: Bool = false) {
  @own_mark = if is_unasked_link { "{@tab_id}{unasked}" } else { @tab_id }

  // If the browser can't store this, it can't put a study back either.
  _ = Storage.set(:local, storage_key, @own_mark)
}

pub fn cause() -> Cause {
  latest = Storage.get(:local, storage_key) else return :analyst
  if latest == @own_mark { return :crash }
  if latest.ends_with(unasked) and @own_mark.ends_with(unasked) { :rival_link } else { :analyst }
}
