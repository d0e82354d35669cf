// The record that's being worked on, which is saved in the browser at each change.
import storage
import extra/undo
import ./example
import ./rules/entry { Entry }
import ./rules/receipt { receipt_for }
import ./rules/records { Dating, Details, Record }
import ./rules/renaming { Renaming }

const storage_key = "custody-record"

var history = undo.History<Record>.new(max_steps: 200)

// After another tab has saved, an Undo here would erase its work.
live saved =
  storage.slot(storage_key, example.record, area: :unsent, on.outside_change: @history.clear())

pub live record = @saved.value
pub live book = @record.book
pub live details = @record.details()
pub live outcome = receipt_for(@book)

pub live trips =
  (@outcome.intact + @outcome.referred).sorted_by(trip => (trip.tube.size, trip.tube))

pub live has_own_work = not @book.entries.is_empty() and @record != example.record
pub live is_unreadable = @saved.is_unreadable
pub live can_undo = @history.can_undo()
pub live can_redo = @history.can_redo()

// Returns the text that the browser holds, whether or not it can be read as a record.
pub fn stored_text() -> Text? { Storage.get(:unsent, storage_key) }

// Fails as `Logbook.add` and `Logbook.correct` do, or with `records.Outdated`.
pub fn enter(new_entry: Entry, replacing: Entry?, seen: Details) {
  save_form(seen, it => if replacing is some(wrong) {
    it.book.correct(wrong, new_entry)
  } else {
    it.book.add(new_entry)
  })
}

// Returns how many entries changed. Fails as `Logbook.rename` does, or with `records.Outdated`.
pub fn rename(renaming: Renaming, seen: Details) -> Int {
  save_form(seen, it => it.book.rename(renaming))
}

// Fails as `Record.amend` does, or with `records.Outdated`.
pub fn amend(typed: Details, choice: Dating?, seen: Details) {
  save_form(seen, it => it.amend(typed, choice))
}

pub fn remove(unwanted: Entry) {
  undoably(() => @saved.change(it => it.book.remove(unwanted)))
}

// Unlike the others, this saves even if it changes nothing, and so always replaces unreadable text.
pub fn put(next: Record) { undoably(() => @saved.set(next)) }

// `seen` is what the form was opened with, and this fails with `records.Outdated` if that's
// changed.
fn save_form<R: Owned, E>(seen: Details, make_change: pure fn(edit Record) -> R fails E) -> R {
  undoably(() => @saved.change(it => {
    it.check_details(seen)
    make_change(edit it)
  }))
}

// Makes one step for Undo, unless the save fails or leaves the record as it was.
fn undoably<R: Owned, E>(save: fn() -> R fails E) -> R fails E {
  before = copy @record
  answer = save()
  if @record != before { @history.record(before) }
  answer
}

pub fn step_back() {
  var value = copy @record
  if @history.undo(edit value) { @saved.set(value) }
}

pub fn step_forward() {
  var value = copy @record
  if @history.redo(edit value) { @saved.set(value) }
}
