// All that's kept about one route.
import json { Json }
import time
import ./logbook { Interval, Logbook }

// The entries' times are counted from the start of `date`.
pub data Record { route: Text, date: time.Date, book: Logbook, is_example: Bool = false }
pub Record is Json { is_saved = true }

// What's chosen in Route details, which is also how a courier tells one record from another.
pub data Details { route: Text, date: time.Date, max_gap: Interval }

pub fn Record.details(self) -> Details {
  Details { route: @route, date: @date, max_gap: @book.max_gap }
}

// The record's details aren't those that a form was opened with.
pub data Outdated { now: Details }

pub fn Record.check_details(self, seen: Details) {
  if @details() != seen { fail Outdated { now: @details() } }
}
