// The page's state. The office is saved in the browser, and is shared by all of its tabs.
import locale
import storage
import time { Date }
import extra/undo { History }
import ./files/save { Style }
import ./rules/names { Names }
import ./rules/office { Office }
import ./rules/review
import ./sample/sample

const undo_steps = 30
const storage_key = "office"

var steps = History<Office>.new(max_steps: undo_steps)

// Undoing after another tab has saved would erase that tab's work.
live saved = storage.slot(
  storage_key,
  sample.office(file_style()),
  shows_notice: false,
  on.outside_change: @steps.clear(),
)

// While its own save has failed, the slot doesn't report another tab's. To tell if there has been
// one, this is what was in storage when this tab last had nothing unsaved.
var last_seen: Text? = none

// This tab has unsaved work, and can't save it without erasing another's.
pub var is_overtaken = false

live other_tabs = storage.watch(storage_key, on.outside_change: catch_up())

pub live office = @saved.value
pub live queue = review.queue(@office)
pub live names = Names.of(@office)
pub live is_first_visit = @saved.found is none and not @saved.is_unreadable
pub live is_unreadable = @saved.is_unreadable
pub live is_unsaved = @saved.has_failed
pub live can_undo = @steps.can_undo()
pub live can_redo = @steps.can_redo()

pub fn today() -> Date { locale.local_date(Clock.now()) else time.date(Clock.now()) }

// Every step begins with this, in case the tab hasn't yet heard of another's save.
fn catch_up() {
  text = Storage.get(:local, storage_key)
  @saved.read_again()
  if not @saved.has_failed { @last_seen = text }
  @is_overtaken = text is not none and text != @last_seen
  if @is_overtaken { @steps.clear() }
}

// Makes a change as one step that can be undone. If it's refused, nothing is saved. Nor is it in a
// tab that's overtaken, since the slot's `change` won't write over another tab's save.
pub fn change<R: Owned, E>(make: pure fn(edit Office) -> R fails E) -> R fails E {
  catch_up()
  before = copy @saved.value
  answer = @saved.change(make)
  if not @is_overtaken { @steps.record(before) }
  answer
}

pub fn undo() {
  retrace((edit history, edit current) => history.undo(edit current))
}

pub fn redo() {
  retrace((edit history, edit current) => history.redo(edit current))
}

// `catch_up` forgets the steps once another tab has saved, so this never writes over its work.
fn retrace(step: fn(edit History<Office>, edit Office) -> Bool) {
  catch_up()
  var current = copy @saved.value
  if step(edit @steps, edit current) { @saved.set(current) }
}

pub fn is_portuguese() -> Bool { locale.language().starts_with("pt") }

pub fn file_style() -> Style {
  if is_portuguese() { :brazilian } else { :english }
}

pub fn download(name: Str, csv: Str) {
  Files.download(Files.from_bytes(name, "text/csv", csv.bytes))
}
