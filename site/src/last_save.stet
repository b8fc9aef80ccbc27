// Keeps a note in the browser of who saved the study last. opening.stet says what it's for.
import page

// What the analyst has agreed to counts as her own save.
pub type Saver = analyst | unasked_link

pub data Note { tab: Text, saver: Saver }

const storage_key = "last save"

var tab_id = page.uuid()

// The last note that this tab left.
pub var own_note: Note? = none

pub fn leave_note(saver: Saver) {
  note = Note { tab: @tab_id, saver }
  @own_note = note

  // If the browser can't store this, it can't put a study back either.
  _ = Storage.set(:local, storage_key, to_text(note))
}

// The last note that any tab left.
pub fn latest_note() -> Note? { from_text(try Storage.get(:local, storage_key)) }

// A tab that's still running an earlier version of the page reads and writes this text too.
fn to_text(note: Note) -> Text {
  match note.saver {
    :analyst => note.tab
    :unasked_link => "{note.tab} unasked"
  }
}

fn from_text(text: Str) -> Note {
  tab = text.strip_suffix(" unasked") else return Note { tab: text, saver: :analyst }
  Note { tab, saver: :unasked_link }
}

expect to_text(Note { tab: "id", saver: :analyst }) == "id"
expect to_text(Note { tab: "id", saver: :unasked_link }) == "id unasked"

test "a note reads back" (saver: Saver) {
  note = Note { tab: "id", saver }
  expect from_text(to_text(note)) == note
}
