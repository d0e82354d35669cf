// All that's kept about one route.
import json { Json }
import time
import ./entry { minutes_a_day }
import ./logbook { Interval, Logbook }

// The entries' times are counted from the start of `date`.
pub data Record { route: Text, date: time.Date, book: Logbook, is_example: Bool = false }
pub Record is Json { is_saved = true }

// What's chosen in Route details, which is also how a courier tells one record from another.
pub data Details { route: Text, date: time.Date, max_gap: Interval }

pub fn Record.details(self) -> Details {
  Details { route: @route, date: @date, max_gap: @book.max_gap }
}

// The record's details aren't those that a form was opened with.
pub data Outdated { now: Details }

pub fn Record.check_details(self, seen: Details) {
  if @details() != seen { fail Outdated { now: @details() } }
}

// The date and time of an entry, as minutes since 1970.
spec fn moment_of(record: Record, position: Size) -> Int {
  record.date.day_number() * minutes_a_day + record.book.entries[position].at
}

pub fn Record.amend(edit self, typed: Details) {
  claim @details() == typed and @book.entries.size == old @book.entries.size

  // No entry's date changes behind the courier's back.
  claim every i in 0..@book.entries.size { moment_of(self, i) == moment_of(old self, i) }

  (@route, @date, @book.max_gap) = (typed.route, typed.date, typed.max_gap)
}
