// The study that's open, and what follows from it.
import storage
import extra/undo { History }
import ./balance
import ./chance
import ./changes { Change }
import ./examples
import ./fitting
import ./last_save { Saver }
import ./quote
import ./relaxing
import ./saving
import ./screening
import ./study { Headcount, Study }

var history = History<Study>.new()

// The study as it was before the typing that's under way, all of which is one step to undo.
var before_typing: Study? = none

// How often another tab, or the browser after a crash, has changed the study.
pub var outside_changes = 0

// Earlier versions of the page kept the study here. It's only read, until the first save.
live saved_by_old_version = storage.slot("study", examples.voters, from_text: saving.from_json)

// This is the area that outlasts a crash of the browser.
live saved = storage.slot(
  "study",
  @saved_by_old_version.value,
  from_text: saving.from_json,
  area: :unsent,
  on.outside_change: hear_outside_change(),
)

live has_typed = @before_typing is some(before) and before != @study

pub live study = @saved.value

pub live is_unreadable =
  @saved.is_unreadable or (@saved.found is none and @saved_by_old_version.is_unreadable)

pub live is_typing = @before_typing is not none
pub live can_undo = @has_typed or @history.can_undo()
pub live can_redo = not @has_typed and @history.can_redo()
pub live priced = quote.price(@study)
pub live standing = balance.of(@study)
pub live budget_outcome = fitting.of(@study)
pub live reserve = @priced.map(priced => chance.reserve(@study, priced))
pub live bottlenecks = if @priced is none { [] } else { screening.bottlenecks(@study) }
pub live suggestion = relaxing.suggestion(@study)
pub live lever = @suggestion?.lever

// Each way of getting a study is proved to keep this. Page tests check that there's no other way.
tested claim saving.has_sound_ids(@study)

// A change is made to the newest saved study, even another tab's. A whole study overwrites that.
type Update = change(Change) | whole(Study)

// Every save comes through here. The note goes first, so it's there when another tab hears.
fn save(take update: Update, saver: Saver = :analyst) {
  last_save.leave_note(saver)
  match take update {
    :change(made) => @saved.change(it => changes.apply(edit it, made))
    :whole(next) => @saved.set(next)
  }
}

// Makes a change that's part of some typing, which `end_step` finishes.
pub fn type_in(change: Change) {
  if @before_typing is none { @before_typing = @study }
  save(:change(change))
}

pub fn end_step() {
  if @before_typing.take() is some(before) and before != @study { @history.record(before) }
}

pub fn change(change: Change) {
  end_step()
  type_in(change)
  end_step()
}

pub fn relax(target: Headcount) {
  if @lever is some(lever) { set_as_step(relaxing.relax(@study, lever, target)) }
}

pub fn fit_to_budget() {
  if @budget_outcome is some(:fit(plan)) { set_as_step(plan.study) }
}

// Opens another study in place of this one. opening.stet decides when, and a claim in app.stet says
// when that's allowed.
pub fn replace(take next: Study, saver: Saver) {
  record_step_to(next)
  save(:whole(next), saver: saver)
}

fn set_as_step(take next: Study) {
  record_step_to(next)
  save(:whole(next))
}

fn record_step_to(next: Study) {
  end_step()
  if next != @study { @history.record(@study) }
}

pub fn step_back() {
  // An entry that changed nothing, such as one that was refused, only has to leave its field.
  has_idle_entry = @is_typing and not @has_typed
  end_step()
  if has_idle_entry { return }
  var earlier = copy @study
  if @history.undo(edit earlier) { save(:whole(earlier)) }
}

pub fn step_forward() {
  end_step()
  var later = copy @study
  if @history.redo(edit later) { save(:whole(later)) }
}

fn hear_outside_change() {
  @outside_changes += 1

  // Undo here would erase the work that has just come.
  @history.clear()
  @before_typing = none
}
