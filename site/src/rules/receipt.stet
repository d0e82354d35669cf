// Sorts the tubes into those that are intact, and those that the laboratory has to decide about.
import ./entry { Degrees, Name, Thing }
import ./extremes { Measurement }
import ./journey {
  Journey, counts_for, end_of, first_arrival, has_doubtful_delivery, journey_of, makes_unclear_move,
  minutes_of, requirement_of, start_of,
}
import ./logbook { Logbook }
import ./stretches { Tally, is_count_of }
import ./unused { is_traced, is_unused, unused_containers }

pub type Concern =
  | no_slip
  | not_delivered
  | unsigned
  | over_allowance
  | below_limit
  | above_limit
  | stray_entry
  | unclear_move
  | doubtful_delivery

// An unknown minute may have been a warm one, so it uses up the allowance too.
pub fn doubtful_minutes(totals: Tally) -> Int { totals.warm + totals.too_cold + totals.unknown }

// A limit that some reading is beyond, and the reading that's furthest beyond it.
pub data Breach { limit: Degrees, worst: Measurement }

pub fn lower_breach(trip: Journey) -> Breach? {
  (limit, worst) = (try (try trip.required).never_below, try trip.extremes?.coldest)
  if worst.degrees < limit { Breach { limit, worst } } else { none }
}

pub fn upper_breach(trip: Journey) -> Breach? {
  (limit, worst) = (try (try trip.required).never_above, try trip.extremes?.warmest)
  if worst.degrees > limit { Breach { limit, worst } } else { none }
}

pub fn applies(concern: Concern, trip: Journey) -> Bool {
  match concern {
    :no_slip => trip.required is none
    :not_delivered => trip.arrival is none
    :unsigned => trip.tally.unsigned != 0
    :over_allowance =>
      trip.required is some(required) and doubtful_minutes(trip.tally) > required.allowance
    :below_limit => lower_breach(trip) is not none
    :above_limit => upper_breach(trip) is not none
    :stray_entry => not trip.strays.is_empty()
    :unclear_move => not trip.unclear_moves.is_empty()
    :doubtful_delivery => not trip.late_moves.is_empty()
  }
}

pub fn concerns(trip: Journey) -> List<Concern> {
  // The laboratory is always given a reason.
  claim result.is_empty() == is_intact(trip)
  claim every concern: Concern { result.has(concern) == applies(concern, trip) }

  Concern.all.filter(concern => applies(concern, trip))
}

pub fn is_intact(trip: Journey) -> Bool {
  trip.required is some(required)
    and doubtful_minutes(trip.tally) <= required.allowance
    and lower_breach(trip) is none
    and upper_breach(trip) is none
    and trip.arrival is not none
    and trip.tally.unsigned == 0
    and trip.strays.is_empty()
    and trip.unclear_moves.is_empty()
    and trip.late_moves.is_empty()
}

spec fn goes_below_limit(book: Logbook, tube: Name) -> Bool {
  requirement_of(book, tube) is some(required)
    and required.never_below is some(limit)
    and any reading: Measurement { counts_for(book, reading, tube) and reading.degrees < limit }
}

spec fn goes_above_limit(book: Logbook, tube: Name) -> Bool {
  requirement_of(book, tube) is some(required)
    and required.never_above is some(limit)
    and any reading: Measurement { counts_for(book, reading, tube) and reading.degrees > limit }
}

// What a laboratory takes "intact" to mean, said of the logbook's entries and single minutes.
spec fn deserves_trust(book: Logbook, tube: Name) -> Bool {
  required = requirement_of(book, tube) else return false
  minutes = minutes_of(book, tube)
  first_arrival(book, tube) is not none
    and minutes.all(state => state.place.custody is :signed(_, _))
    and minutes.count(state => state.condition != :in_range) <= required.allowance
    and not goes_below_limit(book, tube)
    and not goes_above_limit(book, tube)
    and every entry in book.entries {
      entry.spot_for(:tube(tube)) is none or start_of(book, tube) <= entry.at <= end_of(book, tube)
    }
    and not makes_unclear_move(book, tube)
    and not has_doubtful_delivery(book, tube)
}

// What each reason tells the laboratory, said in the same terms.
spec fn is_true_of(concern: Concern, book: Logbook, tube: Name) -> Bool {
  minutes = minutes_of(book, tube)
  match concern {
    :no_slip => every entry in book.entries { entry.requirement_for(tube) is none }
    :not_delivered => first_arrival(book, tube) is none
    :unsigned => not minutes.all(state => state.place.custody is :signed(_, _))
    :over_allowance => requirement_of(book, tube) is some(required)
      and minutes.count(state => state.condition != :in_range) > required.allowance
    :below_limit => goes_below_limit(book, tube)
    :above_limit => goes_above_limit(book, tube)
    :stray_entry => any entry in book.entries {
      entry.spot_for(:tube(tube)) is not none
        and (entry.at < start_of(book, tube) or entry.at > end_of(book, tube))
    }
    :unclear_move => makes_unclear_move(book, tube)
    :doubtful_delivery => has_doubtful_delivery(book, tube)
  }
}

// The laboratory gets every reason that applies to a tube, once each, and no other.
pub proof fn reasons_are_exact(book: Logbook, tube: Name, concern: Concern) {
  claim concerns(journey_of(book, tube)).count_of(concern) == Int(is_true_of(concern, book, tube))

  spec trip = journey_of(book, tube)
  spec minutes = minutes_of(book, tube)
  prove doubtful_minutes(trip.tally) == minutes.count(state => state.condition != :in_range)
  prove (trip.tally.unsigned == 0) == minutes.all(state => state.place.custody is :signed(_, _))
  breaches_are_exact(book, tube)
  prove applies(concern, trip) == is_true_of(concern, book, tube)
}

// A reason names the slip's own limit and the tube's worst reading, which is beyond it.
pub proof fn breaches_are_exact(book: Logbook, tube: Name) {
  spec trip = journey_of(book, tube)
  claim (lower_breach(trip) is not none) == goes_below_limit(book, tube)
  claim (upper_breach(trip) is not none) == goes_above_limit(book, tube)
  claim if lower_breach(trip) is some(breach) {
    requirement_of(book, tube)?.never_below == breach.limit
      and trip.extremes?.coldest == breach.worst
  }

  claim if upper_breach(trip) is some(breach) {
    requirement_of(book, tube)?.never_above == breach.limit
      and trip.extremes?.warmest == breach.worst
  }
}

pub spec fn is_mentioned(book: Logbook, thing: Thing) -> Bool {
  any entry in book.entries { entry.spot_for(thing) is not none }
}

// Returns each tube once, with shorter numbers first, so that 9 comes before 10.
pub fn tubes_in(book: Logbook) -> List<Name> {
  claim every tube: Name {
    result.count_of(tube) == Int(is_mentioned(book, :tube(tube)))
  }

  var things = List<Thing>()
  for i, entry in book.entries {
    invariant every tube: Name {
      things.has(:tube(tube))
        == any seen in book.entries[..i] { seen.spot_for(:tube(tube)) is not none }
    }

    things.extend(entry.things())
  }

  var tubes = List<Name>()
  for i, thing in things {
    invariant every tube: Name { tubes.count_of(tube) == Int(things[..i].has(:tube(tube))) }

    if thing is :tube(tube) and not tubes.has(tube) { tubes.push(tube) }
  }

  tubes.sort_by(tube => (tube.size, tube))
  tubes
}

// `unused` has the bags and coolers that never hold a tube, which change no verdict.
pub data Receipt { intact: List<Journey>, referred: List<Journey>, unused: List<Thing> = [] }

pub fn receipt_for(book: Logbook) -> Receipt {
  // Every tube is on the receipt exactly once, in the part where it belongs.
  claim every tube: Name {
    result.intact.count(trip => trip.tube == tube)
        + result.referred.count(trip => trip.tube == tube)
      == Int(is_mentioned(book, :tube(tube)))
  }

  claim every trip in result.intact { deserves_trust(book, trip.tube) }
  claim every trip in result.referred { not deserves_trust(book, trip.tube) }
  claim every trip in result.intact + result.referred {
    is_count_of(trip.tally, minutes_of(book, trip.tube))
  }

  // So all that's proved of a journey holds of those on the receipt.
  claim every trip in result.intact + result.referred { trip == journey_of(book, trip.tube) }

  // The laboratory is warned of every container that no tube is in during its journey, and no
  // other.
  claim every thing: Thing {
    result.unused.has(thing) == is_unused(book, thing, result.intact + result.referred)
  }

  var receipt = Receipt { intact: [], referred: [] }
  tubes = tubes_in(book)
  for i, tube in tubes {
    invariant every name: Name {
      receipt.intact.count(trip => trip.tube == name)
          + receipt.referred.count(trip => trip.tube == name)
        == tubes[..i].count_of(name)
    }

    trip = journey_of(book, tube)
    spec minutes = minutes_of(book, tube)
    prove doubtful_minutes(trip.tally) == minutes.count(state => state.condition != :in_range)
    prove (trip.tally.unsigned == 0) == minutes.all(state => state.place.custody is :signed(_, _))
    proof breaches_are_exact(book, tube)
    prove is_intact(trip) == deserves_trust(book, tube)
    if is_intact(trip) { receipt.intact.push(trip) } else { receipt.referred.push(trip) }
  }

  prove every trip in receipt.intact + receipt.referred { is_traced(book, trip) }
  receipt.unused = unused_containers(book, receipt.intact + receipt.referred)
  receipt
}
