// The record that's being worked on, which is saved in the browser at each change.
import storage
import time
import extra/undo
import ./example
import ./rules/entry { Entry }
import ./rules/logbook { Interval }
import ./rules/receipt { receipt_for }
import ./rules/records { Record }

var history = undo.History<Record>.new(max_steps: 200)

// After another tab has saved, an Undo here would erase its work.
live saved =
  storage.slot("custody-record", example.record, area: :unsent, on.outside_change: @history.clear())

pub live record = @saved.value
pub live book = @record.book
pub live outcome = receipt_for(@book)

pub live trips =
  (@outcome.intact + @outcome.referred).sorted_by(trip => (trip.tube.size, trip.tube))

pub live has_own_work = not @book.entries.is_empty() and @record != example.record
pub live is_unreadable = @saved.is_unreadable
pub live can_undo = @history.can_undo()
pub live can_redo = @history.can_redo()

// Fails with a `logbook.Refusal` if the entry contradicts another, and with `logbook.Gone` if the
// one that it replaces has been corrected or removed since.
pub fn enter(new_entry: Entry, replacing: Entry?) {
  before = copy @record
  @saved.change(it => if replacing is some(wrong) {
    it.book.correct(wrong, new_entry)
  } else {
    it.book.add(new_entry)
  })

  remember(before)
}

pub fn remove(unwanted: Entry) {
  before = copy @record
  @saved.change(it => it.book.remove(unwanted))
  remember(before)
}

pub fn amend(route: Text, date: time.Date, max_gap: Interval) {
  before = copy @record
  @saved.change(it => (it.route, it.date, it.book.max_gap) = (route, date, max_gap))
  remember(before)
}

pub fn put(next: Record) {
  before = copy @record
  @saved.set(next)
  remember(before)
}

fn remember(before: Record) {
  if @record != before { @history.record(before) }
}

pub fn step_back() {
  var value = copy @record
  if @history.undo(edit value) { @saved.set(value) }
}

pub fn step_forward() {
  var value = copy @record
  if @history.redo(edit value) { @saved.set(value) }
}
