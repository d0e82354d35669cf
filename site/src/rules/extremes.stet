// The readings that count for a tube, and the coldest and the warmest of them.
import ./climate { evidence_at, surround }
import ./entry { Degrees, Entry, Minute, Name, Reading, Requirement }
import ./logbook { Logbook }
import ./stretches { Stretch, are_true, cover, stretches_miss_no_minute, stretches_stay_within }
import ./whereabouts { of_tube }

pub data Measurement { at: Minute, cooler: Name, degrees: Degrees }
pub data Extremes { coldest: Measurement, warmest: Measurement }

// Returns the entry that records this reading.
pub fn Measurement.entry(self) -> Entry {
  Entry { at: @at, event: :reading(Reading { cooler: @cooler, degrees: @degrees }) }
}

// Whether the reading was taken in that minute or the next, or is one of the two close neighbors
// that speak for it.
pub spec fn bears_on(book: Logbook, reading: Measurement, minute: Int) -> Bool {
  reading.at == minute or reading.at == minute + 1 or any other in book.entries {
    surround(book, reading.cooler, minute, reading.entry(), other)
      or surround(book, reading.cooler, minute, other, reading.entry())
  }
}

// Whether it's a real reading that counts for the tube in some minute from `start` up to `end`.
pub spec fn counts(book: Logbook, reading: Measurement, tube: Name, start: Int, end: Int) -> Bool {
  book.entries.has(reading.entry()) and any minute in start..end {
    of_tube(book, tube, minute).cooler == reading.cooler and bears_on(book, reading, minute)
  }
}

// Whether the reading is no colder and no warmer than those two, and if it equals one of them,
// isn't earlier, nor at the same time in a cooler that's first by name.
pub spec fn is_within(reading: Measurement, found: Extremes) -> Bool {
  found.coldest.degrees <= reading.degrees <= found.warmest.degrees
    and (reading.degrees != found.coldest.degrees or precedes(found.coldest, reading))
    and (reading.degrees != found.warmest.degrees or precedes(found.warmest, reading))
}

spec fn precedes(a: Measurement, b: Measurement) -> Bool {
  a.at < b.at or (a.at == b.at and a.cooler <= b.cooler)
}

spec fn is_in(stretches: [Stretch], cooler: Name, minute: Int) -> Bool {
  any stretch in stretches {
    stretch.state.place.cooler == cooler and stretch.from <= minute < stretch.until
  }
}

spec fn counts_along(book: Logbook, reading: Measurement, stretches: [Stretch]) -> Bool {
  book.entries.has(reading.entry()) and any minute: Int {
    is_in(stretches, reading.cooler, minute) and bears_on(book, reading, minute)
  }
}

pub proof fn stretches_tell_what_counts(
  stretches: [Stretch],
  book: Logbook,
  tube: Name,
  required: Requirement?,
  start: Int,
  end: Int,
) {
  require cover(stretches, start, end) and are_true(stretches, book, tube, required)
  claim every reading: Measurement {
    counts_along(book, reading, stretches) == counts(book, reading, tube, start, end)
  }

  stretches_stay_within(stretches, start, end)
  prove every cooler: Name {
    every minute: Int {
      is_in(stretches, cooler, minute)
        == (start <= minute < end and of_tube(book, tube, minute).cooler == cooler)
    }
  } by {
    if start <= minute < end { stretches_miss_no_minute(stretches, start, end, minute) }
  }
}

// Returns none if no reading counts for a tube that went through these stretches.
pub fn extremes_of(book: Logbook, stretches: [Stretch]) -> Extremes? {
  claim if result is some(found) {
    counts_along(book, found.coldest, stretches) and counts_along(book, found.warmest, stretches)
  }

  claim every reading: Measurement {
    if counts_along(book, reading, stretches) {
      result is some(found) and is_within(reading, found)
    }
  }

  counted = stays_in(stretches).flat_map(stay => readings_during(book, stay))
  prove every reading: Measurement {
    counted.has(reading) == counts_along(book, reading, stretches)
  }

  Extremes {
    coldest: try counted.min_by(it => (it.degrees.units, it.at, it.cooler)),
    warmest: try counted.min_by(it => (-it.degrees.units, it.at, it.cooler)),
  }
}

// An unbroken time in one cooler, which stops short of `until`.
data Stay { cooler: Name, from: Minute, until: Minute } where from < until

spec fn is_staying(stays: [Stay], cooler: Name, minute: Int) -> Bool {
  any stay in stays { stay.cooler == cooler and stay.from <= minute < stay.until }
}

// A long journey has many stretches but few stays, and each of those costs a search of the logbook.
fn stays_in(stretches: [Stretch]) -> List<Stay> {
  claim every cooler: Name {
    every minute: Int {
      is_staying(result, cooler, minute) == is_in(stretches, cooler, minute)
    }
  }

  var stays = List<Stay>()
  for stretch in stretches {
    cooler = stretch.state.place.cooler else continue
    if stays.last() is some(last) and last.cooler == cooler and last.until == stretch.from {
      stays[stays.size - 1].until = stretch.until
    } else {
      stays.push(Stay { cooler, from: stretch.from, until: stretch.until })
    }
  }

  stays
}

// Only the first and the last minute of a stay can have a neighbor that lies outside it.
fn readings_during(book: Logbook, stay: Stay) -> List<Measurement> {
  claim every reading: Measurement {
    result.has(reading)
      == (book.entries.has(reading.entry())
        and reading.cooler == stay.cooler
        and any minute in stay.from..stay.until { bears_on(book, reading, minute) })
  }

  cooler = stay.cooler
  var first = stay.from, last = stay.until
  if evidence_at(book, cooler, stay.from) is :between(before, _) { first = before.at }
  if evidence_at(book, cooler, stay.until - 1) is :between(_, after) { last = after.at }

  // Each reading between those bears on the stay's nearest minute.
  prove every reading: Measurement {
    if book.entries.has(reading.entry())
        and reading.cooler == cooler
        and first <= reading.at <= last {
      bears_on(book, reading, max(stay.from, min(reading.at, stay.until - 1)))
    }
  }

  book.entries.filter_map(entry => if first <= entry.at <= last {
    Measurement { at: entry.at, cooler, degrees: try entry.degrees_in(cooler) }
  } else {
    none
  })
}
