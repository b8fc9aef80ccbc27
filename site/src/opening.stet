// Opens another study in place of the one that the browser keeps, from New or from a link.
//
// Both ask first if that would lose the analyst's own work. A link has one more duty, which is
// never to be dropped without a word. So if its study is then overwritten by something that she
// didn't do, it opens again.
import router
import widgets/dialog
import widgets/toasts
import ./current
import ./examples
import ./last_save
import ./saving
import ./study { Study }

// The last link that was opened in this tab, until the study is changed from outside.
var opened_link: Study? = none

// Whether the open study has work of the analyst's own, which `next` would take the place of.
pub fn would_lose_work(next: Study) -> Bool {
  current.study != next and current.study != examples.blank and not examples.all.has(current.study)
}

fn ask(question: Str, accept: Str) -> Bool {
  await dialog.confirm(
    question,
    detail: "It will replace the one that you’re working on. To keep both, copy a link to yours first.",
    accept: accept,
    decline: "Keep mine",
  )
}

// What New does.
pub action start_from(study: Study) {
  restart if running

  if study == current.study { return }
  if would_lose_work(study) and not await ask("Start a new quote?", "Start it") { return }
  current.replace(study, :analyst)
  toasts.show("Started a new quote. Undo brings back the last one.")
}

task watch_address {
  restart on router.fragment()

  code = router.fragment().strip_prefix(saving.link_prefix) else return
  read = saving.from_link_code(code)

  // If the link stayed in the address, a reload would bring it back over any later work.
  router.replace("/")
  if read is some(linked) {
    open_link(linked)
  } else {
    toasts.show("That link is damaged, so your quote is unchanged.", kind: :error)
  }
}

action open_link(linked: Study, must_ask: Bool = false) {
  restart if running

  @opened_link = none
  asks = would_lose_work(linked) or must_ask
  if asks {
    // The question would be declined unseen if New's were open, or if the dialog had yet to hear of
    // the change of address, which it takes for Back.
    start_from.stop()
    await sleep(0ms)
    if not await ask("Open the shared quote?", "Open it") { return }
  }

  current.replace(linked, if asks { :analyst } else { :unasked_link })
  @opened_link = linked
}

// A link can be overwritten just after it opens, by a study that it couldn't yet see.
task watch_opened_link {
  restart on current.outside_changes

  if @opened_link == current.study { return }
  linked = @opened_link.take() else return
  match cause_of_outside_change() {
    :crash => open_link(linked)
    :rival_link => open_link(linked, must_ask: true)  // Else the two could take turns forever.
    :analyst => {}
  }
}

type Cause = crash | rival_link | analyst

// Every tab leaves a note as it saves, but the browser leaves none when it puts back what a crash
// took. A rival link took the place of this tab's link, and neither of them had asked a question.
fn cause_of_outside_change() -> Cause {
  own = last_save.own_note else return :analyst
  latest = last_save.latest_note() else return :analyst
  if latest == own { return :crash }
  if own.saver == :unasked_link and latest.saver == :unasked_link { :rival_link } else { :analyst }
}
