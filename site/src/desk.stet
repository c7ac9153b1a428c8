// The page's state. The office is saved in the browser, and is shared by all of its tabs.
import locale
import storage
import time { Date }
import extra/undo { History }
import ./files/save { Style }
import ./rules/names { Names }
import ./rules/office { Office }
import ./rules/review
import ./sample/sample

const undo_steps = 30

var steps = History<Office>.new(max_steps: undo_steps)

// Undoing after another tab has saved would erase that tab's work.
live saved = storage.slot(
  "office",
  sample.office(file_style()),
  shows_notice: false,
  on.outside_change: @steps.clear(),
)

pub live office = @saved.value
pub live queue = review.queue(@office)
pub live names = Names.of(@office)
pub live is_first_visit = @saved.found is none and not @saved.is_unreadable
pub live is_unreadable = @saved.is_unreadable
pub live is_unsaved = @saved.has_failed
pub live can_undo = @steps.can_undo()
pub live can_redo = @steps.can_redo()

pub fn today() -> Date { locale.local_date(Clock.now()) else time.date(Clock.now()) }

// Makes a change as one step that can be undone. If it's refused, nothing is saved.
pub fn change<R: Owned, E>(make: pure fn(edit Office) -> R fails E) -> R fails E {
  @saved.read_again()
  before = copy @saved.value
  answer = @saved.change(make)
  @steps.record(before)
  answer
}

pub fn undo() {
  @saved.read_again()
  var current = copy @saved.value
  if @steps.undo(edit current) { @saved.set(current) }
}

pub fn redo() {
  @saved.read_again()
  var current = copy @saved.value
  if @steps.redo(edit current) { @saved.set(current) }
}

pub fn is_portuguese() -> Bool { locale.language().starts_with("pt") }

pub fn file_style() -> Style {
  if is_portuguese() { :brazilian } else { :english }
}

pub fn download(name: Str, csv: Str) {
  Files.download(Files.from_bytes(name, "text/csv", csv.bytes))
}
