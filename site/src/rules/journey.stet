// A tube's journey, from its pickup to the laboratory.
import ./deliveries { LateMove, travels_on }
import ./entry { Custody, Entry, Minute, Name, Requirement, Thing }
import ./extremes { Extremes, Measurement, counts, extremes_of, is_within }
import ./logbook { Logbook }
import ./stretches { State, Stretch, Tally, are_true, cover, is_count_of, states }
import ./unclear { UnclearMove, is_unclear_for, unclear_moves_between }
import ./whereabouts

// `required` is none if there's no pickup slip, and `arrival` is none if there's no delivery.
// `extremes` is none if no reading counts for the tube.
// `strays` are the entries that move the tube itself before its pickup or after its delivery.
pub data Journey {
  key tube: Name,
  required: Requirement?,
  start: Minute,
  end: Minute,
  arrival: Arrival?,
  stretches: List<Stretch>,
  tally: Tally,
  extremes: Extremes?,
  strays: List<Entry>,
  unclear_moves: List<UnclearMove>,
  late_moves: List<LateMove>,
}

// In an unknown minute, a tube may have been colder or warmer than any of its readings.
pub fn Journey.are_extremes_incomplete(self) -> Bool { @tally.unknown > 0 }

pub data Arrival { place: Name, receiver: Name, at: Minute }

pub fn requirement_of(book: Logbook, tube: Name) -> Requirement? {
  claim every entry in book.entries {
    entry.requirement_for(tube) is none or entry.requirement_for(tube) == result
  }

  claim result is none or any entry in book.entries { entry.requirement_for(tube) == result }

  slip = try book.earliest(entry => entry.requirement_for(tube) is not none)
  slip.requirement_for(tube)
}

// A journey starts at the pickup. Without a slip, it starts when the tube is first heard of.
pub fn start_of(book: Logbook, tube: Name) -> Minute {
  claim every entry in book.entries { entry.requirement_for(tube) is none or entry.at == result }
  claim if requirement_of(book, tube) is none {
    every entry in book.entries {
      if entry.spot_for(:tube(tube)) is not none {
        result <= entry.at and any first in book.entries {
          first.spot_for(:tube(tube)) is not none and first.at == result
        }
      }
    }
  }

  if book.earliest(entry => entry.requirement_for(tube) is not none) is some(slip) {
    return slip.at
  }

  book.earliest(entry => entry.spot_for(:tube(tube)) is not none)?.at else 0
}

// Returns the arrival, if the laboratory signed for the tube or its container at this very minute.
pub fn arrival_at(book: Logbook, tube: Name, minute: Minute) -> Arrival? {
  claim (result is not none)
    == (whereabouts.of_tube(book, tube, minute).custody is :delivered(_, _, at) and at == minute)
  claim if result is some(found) {
    found.at == minute
      and whereabouts.of_tube(book, tube, minute).custody
        == Custody.delivered(found.place, found.receiver, minute)
  }

  :delivered(place, receiver, at) = whereabouts.of_tube(book, tube, minute).custody else return none
  if at == minute { Arrival { place, receiver, at } } else { none }
}

pub fn first_arrival(book: Logbook, tube: Name) -> Arrival? {
  claim if result is some(found) {
    start_of(book, tube) <= found.at
      and arrival_at(book, tube, found.at) == found
      and any entry in book.entries { entry.event is :delivery(_) and entry.at == found.at }
  }

  claim every entry in book.entries {
    if entry.event is :delivery(_)
        and entry.at >= start_of(book, tube)
        and arrival_at(book, tube, entry.at) is not none {
      result is some(found) and found.at <= entry.at
    }
  }

  start = start_of(book, tube)
  delivery = try book.earliest(
    entry => entry.event is :delivery(_)
      and entry.at >= start
      and arrival_at(book, tube, entry.at) is not none
  )
  arrival_at(book, tube, delivery.at)
}

// A tube that hasn't arrived is followed up to the last entry of the whole route.
pub fn end_of(book: Logbook, tube: Name) -> Minute {
  claim start_of(book, tube) <= result
  claim if first_arrival(book, tube) is some(arrival) {
    result == arrival.at
  } else {
    every entry in book.entries { entry.at <= result }
  }

  // No minutes are made up after the paperwork has run out.
  claim book.entries.is_empty() or any entry in book.entries { entry.at == result }

  if first_arrival(book, tube) is some(arrival) { return arrival.at }
  book.latest(_ => true)?.at else 0
}

// The tube's state in each minute of its journey.
pub spec fn minutes_of(book: Logbook, tube: Name) -> [State] {
  states(book, tube, requirement_of(book, tube), start_of(book, tube), end_of(book, tube))
}

pub spec fn counts_for(book: Logbook, reading: Measurement, tube: Name) -> Bool {
  counts(book, reading, tube, start_of(book, tube), end_of(book, tube))
}

pub spec fn makes_unclear_move(book: Logbook, tube: Name) -> Bool {
  any entry in book.entries {
    start_of(book, tube) <= entry.at <= end_of(book, tube) and is_unclear_for(book, entry, tube)
  }
}

pub spec fn has_doubtful_delivery(book: Logbook, tube: Name) -> Bool {
  first_arrival(book, tube) is some(arrival)
    and any container: Thing { travels_on(book, container, tube, arrival.at) }
}

pub fn journey_of(book: Logbook, tube: Name) -> Journey {
  claim result.tube == tube and result.required == requirement_of(book, tube)
  claim result.start == start_of(book, tube) and result.end == end_of(book, tube)
  claim result.arrival == first_arrival(book, tube)
  claim cover(result.stretches, result.start, result.end)
  claim are_true(result.stretches, book, tube, result.required)
  claim is_count_of(result.tally, minutes_of(book, tube))

  // The coldest and the warmest are real readings that count, and none that counts is worse.
  claim if result.extremes is some(seen) {
    counts_for(book, seen.coldest, tube) and counts_for(book, seen.warmest, tube)
  }

  claim every reading: Measurement {
    if counts_for(book, reading, tube) {
      result.extremes is some(seen) and is_within(reading, seen)
    }
  }

  claim result.are_extremes_incomplete()
    == minutes_of(book, tube).any(state => state.condition == :unknown)
  claim result.unclear_moves.is_empty() == not makes_unclear_move(book, tube)
  claim result.unclear_moves == unclear_moves_between(book, tube, result.start, result.end)
  claim result.late_moves.is_empty() == not has_doubtful_delivery(book, tube)
  claim if result.arrival is not none {
    result.late_moves == deliveries.late_moves(book, tube, result.end)
  }

  claim result.strays.is_empty() == every entry in book.entries {
    entry.spot_for(:tube(tube)) is none or result.start <= entry.at <= result.end
  }

  claim every entry: Entry {
    result.strays.has(entry)
      == (book.entries.has(entry)
        and entry.spot_for(:tube(tube)) is not none
        and (entry.at < result.start or entry.at > result.end))
  }

  (required, start, end) = (requirement_of(book, tube), start_of(book, tube), end_of(book, tube))
  arrival = first_arrival(book, tube)
  found = stretches.trace(book, tube, required, start, end)
  proof stretches.tally_counts_minutes(found, book, tube, required, start, end)
  proof extremes.stretches_tell_what_counts(found, book, tube, required, start, end)

  Journey {
    tube,
    required,
    start,
    end,
    arrival,
    tally: stretches.tally(found),
    extremes: extremes_of(book, found),
    stretches: found,
    strays: book.entries.filter(
      entry => entry.spot_for(:tube(tube)) is not none and not (start <= entry.at <= end)
    ),
    unclear_moves: unclear_moves_between(book, tube, start, end),
    late_moves: if arrival is none { [] } else { deliveries.late_moves(book, tube, end) },
  }
}
