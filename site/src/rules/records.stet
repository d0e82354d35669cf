// All that's kept about one route.
import json { Json }
import time
import ./entry { Entry, Name, max_days, minutes_a_day }
import ./logbook { Interval, Logbook, OutOfWeek }
import ./mirrors { fares_alike }
import ./shifts { a_shift_changes_no_journey, is_on_either_receipt }

// The entries' times are counted from the start of `date`.
pub data Record { route: Text, date: time.Date, book: Logbook, is_example: Bool = false }
pub Record is Json { is_saved = true }

// What's chosen in Route details, which is also how a courier tells one record from another.
pub data Details { route: Text, date: time.Date, max_interval: Interval }

pub fn Record.details(self) -> Details {
  Details { route: @route, date: @date, max_interval: @book.max_interval }
}

// The record's details aren't those that a form was opened with.
pub data Outdated { now: Details }

pub fn Record.check_details(self, seen: Details) {
  if @details() != seen { fail Outdated { now: @details() } }
}

// When the first day changes, the entries either keep their dates or move with it.
pub type Dating = keep | move

// The first day was to change, and the courier hasn't said what becomes of the entries.
pub data Undecided {}

pub fn Record.needs_dating(self, first_day: time.Date) -> Bool {
  first_day != @date and not @book.entries.is_empty()
}

// The date and time of an entry, as minutes since 1970.
spec fn moment_of(record: Record, entry: Entry) -> Int {
  record.date.day_number() * minutes_a_day + entry.at
}

spec fn is_in_week(moment: Int, first_day: time.Date) -> Bool {
  0 <= moment - first_day.day_number() * minutes_a_day < max_days * minutes_a_day
}

pub fn Record.amend(edit self, typed: Details, choice: Dating?) {
  claim if fails { identical(self, old self) } else { @details() == typed }
  claim @book.entries.size == old @book.entries.size and @is_example == old @is_example

  // No entry's date changes unless the courier chose that, and then its day of the route stays.
  claim every i, was in old @book.entries {
    now = @book.entries[i]
    now.event == was.event
      and if choice == Dating.move {
        now.at == was.at
      } else {
        moment_of(self, now) == moment_of(old self, was)
      }
  }

  // Of the details, only the minutes allowed between readings can change anything for a tube.
  claim if succeeds and typed.max_interval == old @book.max_interval {
    every tube: Name {
      if is_on_either_receipt(old @book, @book, tube) { fares_alike(old @book, @book, tube) }
    }
  }

  claim (fails Undecided {})
    == (choice is none and typed.date != old @date and old @book.entries.size > 0)
  claim (fails OutOfWeek { .. })
    == (choice == Dating.keep
      and any entry in old @book.entries { not is_in_week(moment_of(old self, entry), typed.date) })

  claim if fails OutOfWeek { entry } {
    @book.entries.has(entry) and not is_in_week(moment_of(self, entry), typed.date)
  }

  if choice is none and @needs_dating(typed.date) { fail Undecided {} }
  days = if choice == Dating.keep { time.days_between(typed.date, @date) } else { 0 }
  spec before = @book
  @book.shift(days * minutes_a_day)
  (@route, @date, @book.max_interval) = (typed.route, typed.date, typed.max_interval)
  prove every tube: Name {
    if @book.max_interval == before.max_interval and is_on_either_receipt(before, @book, tube) {
      fares_alike(before, @book, tube)
    }
  } by {
    a_shift_changes_no_journey(before, @book, days * minutes_a_day, tube)
  }
}
