// The readings that count for a tube, and the coldest and the warmest of them.
import ./climate { evidence_at, surround }
import ./entry { Degrees, Entry, Minute, Name, Reading }
import ./logbook { Logbook }
import ./stretches { Stretch }
import ./whereabouts { of_tube }

pub data Measurement { at: Minute, cooler: Name, degrees: Degrees }
pub data Extremes { coldest: Measurement, warmest: Measurement }

// Returns the entry that records this reading.
pub fn Measurement.entry(self) -> Entry {
  Entry { at: @at, event: :reading(Reading { cooler: @cooler, degrees: @degrees }) }
}

// Whether the reading was taken in that minute or the next, or is one of the two close neighbors
// that speak for it.
spec fn bears_on(book: Logbook, reading: Measurement, minute: Int) -> Bool {
  reading.at == minute or reading.at == minute + 1 or any other in book.entries {
    surround(book, reading.cooler, minute, reading.entry(), other)
      or surround(book, reading.cooler, minute, other, reading.entry())
  }
}

// Whether it's a real reading that counts for the tube in some minute from `start` up to `end`.
pub spec fn counts(book: Logbook, reading: Measurement, tube: Name, start: Int, end: Int) -> Bool {
  book.entries.has(reading.entry()) and any minute in start..end {
    of_tube(book, tube, minute).cooler == reading.cooler and bears_on(book, reading, minute)
  }
}

// Returns none if no reading counts for a tube that went through these stretches.
pub fn extremes_of(book: Logbook, stretches: [Stretch]) -> Extremes? {
  counted = stays_in(stretches).flat_map(stay => readings_during(book, stay))
  Extremes {
    coldest: try counted.min_by(it => (it.degrees.units, it.at, it.cooler)),
    warmest: try counted.min_by(it => (-it.degrees.units, it.at, it.cooler)),
  }
}

// An unbroken time in one cooler, which stops short of `until`.
data Stay { cooler: Name, from: Minute, until: Minute } where from < until

// A long journey has many stretches but few stays, and each of those costs a search of the logbook.
fn stays_in(stretches: [Stretch]) -> List<Stay> {
  var stays = List<Stay>()
  for stretch in stretches {
    cooler = stretch.state.place.cooler else continue
    if stays.last() is some(last) and last.cooler == cooler and last.until == stretch.from {
      stays[stays.size - 1].until = stretch.until
    } else {
      stays.push(Stay { cooler, from: stretch.from, until: stretch.until })
    }
  }

  stays
}

// Only the first and the last minute of a stay can have a neighbor that lies outside it.
fn readings_during(book: Logbook, stay: Stay) -> List<Measurement> {
  cooler = stay.cooler
  var first = stay.from, last = stay.until
  if evidence_at(book, cooler, stay.from) is :between(before, _) { first = before.at }
  if evidence_at(book, cooler, stay.until - 1) is :between(_, after) { last = after.at }
  book.entries.filter_map(entry => if first <= entry.at <= last {
    Measurement { at: entry.at, cooler, degrees: try entry.degrees_in(cooler) }
  } else {
    none
  })
}
