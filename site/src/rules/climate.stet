// What the readings show about a cooler's temperature at a given minute.
import ./entry { Degrees, Entry, Minute, Name, Requirement }
import ./logbook { Logbook }

pub type Condition = in_range | warm | too_cold | unknown

pub data Sample { at: Minute, degrees: Degrees }

// A minute lies between two readings that are close enough together, or begins with a reading that
// has no such partner, or has no evidence.
pub type Evidence = between(Sample, Sample) | lone(Sample) | missing

pub fn sample_before(book: Logbook, cooler: Name, minute: Int) -> Sample? {
  last = try book.latest(entry => entry.at <= minute and entry.degrees_in(cooler) is not none)
  Sample { at: last.at, degrees: try last.degrees_in(cooler) }
}

pub fn sample_after(book: Logbook, cooler: Name, minute: Int) -> Sample? {
  next = try book.earliest(entry => entry.at > minute and entry.degrees_in(cooler) is not none)
  Sample { at: next.at, degrees: try next.degrees_in(cooler) }
}

pub fn evidence_at(book: Logbook, cooler: Name, minute: Int) -> Evidence {
  before = sample_before(book, cooler, minute) else return :missing
  if sample_after(book, cooler, minute) is some(after)
      and after.at - before.at <= book.max_interval {
    return :between(before, after)
  }

  if before.at == minute { :lone(before) } else { :missing }
}

// Nobody knows when between two readings the temperature changed, so the worse one stands for all
// of that time. A lone reading can count against a tube, but never for it.
pub fn Evidence.condition(self, required: Requirement) -> Condition {
  match self {
    :between(a, b) if a.degrees > required.high or b.degrees > required.high => :warm
    :between(a, b) if a.degrees < required.low or b.degrees < required.low => :too_cold
    :between(_, _) => :in_range
    :lone(only) if only.degrees > required.high => :warm
    :lone(only) if only.degrees < required.low => :too_cold
    :lone(_) | :missing => :unknown
  }
}

pub spec fn reads_in_range(entry: Entry, cooler: Name, required: Requirement) -> Bool {
  entry.degrees_in(cooler) is some(degrees) and required.low <= degrees <= required.high
}

// Two readings of the cooler lie either side of the minute, close enough together, and they and
// any others between them are in range.
pub spec fn is_vouched_for(
  book: Logbook,
  cooler: Name,
  required: Requirement,
  minute: Int,
) -> Bool {
  any first in book.entries {
    any second in book.entries {
      first.at <= minute < second.at <= first.at + book.max_interval
        and reads_in_range(first, cooler, required)
        and reads_in_range(second, cooler, required)
        and every entry in book.entries {
          if first.at <= entry.at <= second.at and entry.degrees_in(cooler) is not none {
            reads_in_range(entry, cooler, required)
          }
        }
    }
  }
}

spec fn reads_warm(entry: Entry, cooler: Name, required: Requirement) -> Bool {
  entry.degrees_in(cooler) is some(degrees) and degrees > required.high
}

spec fn reads_cold(entry: Entry, cooler: Name, required: Requirement) -> Bool {
  entry.degrees_in(cooler) is some(degrees) and degrees < required.low
}

// Whether these are the cooler's nearest readings either side of the minute, and close enough.
pub spec fn surround(
  book: Logbook,
  cooler: Name,
  minute: Int,
  first: Entry,
  second: Entry,
) -> Bool {
  first.degrees_in(cooler) is not none
    and second.degrees_in(cooler) is not none
    and first.at <= minute < second.at <= first.at + book.max_interval
    and every entry in book.entries {
      if first.at < entry.at < second.at { entry.degrees_in(cooler) is none }
    }
}

spec fn is_lone(book: Logbook, cooler: Name, reading: Entry) -> Bool {
  reading.degrees_in(cooler) is not none and every entry in book.entries {
    if reading.at < entry.at <= reading.at + book.max_interval { entry.degrees_in(cooler) is none }
  }
}

pub fn condition_in(book: Logbook, cooler: Name, required: Requirement, minute: Int) -> Condition {
  // A minute counts as in range exactly when there's evidence that it was.
  claim (result == :in_range) == is_vouched_for(book, cooler, required, minute)

  // Without readings either side, or one at that very minute, it's unknown.
  claim result == :unknown or any first in book.entries {
    (first.at == minute and first.degrees_in(cooler) is not none)
      or any second in book.entries { surround(book, cooler, minute, first, second) }
  }

  // Between two readings, it's warm exactly when one of them is.
  claim every first in book.entries {
    every second in book.entries {
      if surround(book, cooler, minute, first, second) {
        (result == :warm)
          == (reads_warm(first, cooler, required) or reads_warm(second, cooler, required))
      }
    }
  }

  // And it's too cold exactly when one of them is, and neither is warm.
  claim every first in book.entries {
    every second in book.entries {
      if surround(book, cooler, minute, first, second) {
        (result == :too_cold)
          == (result != :warm
            and (reads_cold(first, cooler, required) or reads_cold(second, cooler, required)))
      }
    }
  }

  // A warm reading is never passed over, even if it has no neighbor.
  claim every entry in book.entries {
    if entry.at == minute and reads_warm(entry, cooler, required) { result == :warm }
  }

  // A reading with no close one after it counts against its own minute, but never for it.
  claim every entry in book.entries {
    if entry.at == minute and is_lone(book, cooler, entry) {
      (result == :warm) == reads_warm(entry, cooler, required)
        and (result == :too_cold) == reads_cold(entry, cooler, required)
        and result != :in_range
    }
  }

  evidence_at(book, cooler, minute).condition(required)
}
