// Proofs that putting every entry the same number of minutes later changes nothing for any tube,
// which is all that a new first day can do to a logbook. Nothing here runs.
import ./climate { Sample, sample_after, sample_before }
import ./deliveries { is_reused, travels_on }
import ./entry { Custody, Entry, Minute, Name, Requirement, Spot, Thing, max_days, minutes_a_day }
import ./extremes { Measurement, bears_on }
import ./journey {
  counts_for, end_of, first_arrival, has_doubtful_delivery, journey_of, makes_unclear_move,
  minutes_of, requirement_of, start_of,
}
import ./logbook { Logbook, is_shifted }
import ./moves { moves, outermost, place_of }
import ./receipt { Concern, applies, is_intact, is_mentioned }
import ./stretches { same_counts, state_at }
import ./unclear { comes_out_unclearly, is_stale, is_unclear_for, was_delivered }
import ./whereabouts { arrives, holds, of_tube, spot_at }

// Whether the tube is on both receipts or neither, with the same figures, verdict and kinds of
// reason.
pub spec fn fares_alike(before: Logbook, after: Logbook, tube: Name) -> Bool {
  (was, now) = (journey_of(before, tube), journey_of(after, tube))
  if not is_mentioned(before, :tube(tube)) { return not is_mentioned(after, :tube(tube)) }
  is_mentioned(after, :tube(tube))
    and now.tally == was.tally
    and now.extremes?.coldest.degrees == was.extremes?.coldest.degrees
    and now.extremes?.warmest.degrees == was.extremes?.warmest.degrees
    and is_intact(now) == is_intact(was)
    and every concern: Concern { applies(concern, now) == applies(concern, was) }
}

pub proof fn a_shift_changes_no_journey(before: Logbook, after: Logbook, lag: Int, tube: Name) {
  require is_shifted(before, after, lag) and after.max_interval == before.max_interval
  claim fares_alike(before, after, tube)

  prove are_apart(before, after, lag) and are_apart(after, before, -lag)

  prove is_mentioned(after, :tube(tube)) == is_mentioned(before, :tube(tube))

  if is_mentioned(before, :tube(tube)) {
    same_moves(before, after, lag, :tube(tube))
    same_moves(after, before, -lag, :tube(tube))
    spec was = journey_of(before, tube)
    spec now = journey_of(after, tube)
    same_span(before, after, lag, tube)
    same_tally(before, after, lag, tube)
    no_milder_extremes(before, after, lag, tube)
    no_milder_extremes(after, before, -lag, tube)
    no_fewer_doubts(before, after, lag, tube)
    no_fewer_doubts(after, before, -lag, tube)
    prove now.extremes?.coldest.degrees == was.extremes?.coldest.degrees
    prove now.extremes?.warmest.degrees == was.extremes?.warmest.degrees
    prove now.strays.is_empty() == was.strays.is_empty()
    prove now.unclear_moves.is_empty() == was.unclear_moves.is_empty()
    prove now.late_moves.is_empty() == was.late_moves.is_empty()
    prove every concern: Concern { applies(concern, now) == applies(concern, was) }
  }
}

const week = max_days * minutes_a_day

type Lag = Int where -week < it < week

// A route's minute, or the one before its first.
type When = Int where -1 <= it < week

spec fn are_twins(a: Entry, b: Entry, lag: Int) -> Bool {
  b.at == a.at + lag and b.event == a.event
}

spec fn has_twins(a: Logbook, b: Logbook, lag: Int) -> Bool {
  every entry in a.entries {
    any twin in b.entries { are_twins(entry, twin, lag) }
  }
}

spec fn are_apart(a: Logbook, b: Logbook, lag: Int) -> Bool {
  a.max_interval == b.max_interval and has_twins(a, b, lag) and has_twins(b, a, -lag)
}

// Only a delivery's custody has a time in it.
spec fn is_same_custody(a: Custody, b: Custody, lag: Int) -> Bool {
  :delivered(place, person, at) = a else return b == a
  b is :delivered(there, receiver, later)
    and there == place
    and receiver == person
    and later == at + lag
}

spec fn is_same_spot(a: Spot?, b: Spot?, lag: Int) -> Bool {
  some(:out(custody)) = a else return b == a
  b is some(:out(other)) and is_same_custody(custody, other, lag)
}

proof fn same_moves(a: Logbook, b: Logbook, lag: Lag, thing: Thing) {
  require are_apart(a, b, lag)
  claim every entry in a.entries {
    any twin in b.entries {
      are_twins(entry, twin, lag)
        and moves(twin, thing) == moves(entry, thing)
        and is_same_spot(entry.spot_for(thing), twin.spot_for(thing), lag)
    }
  }
}

proof fn same_spot(a: Logbook, b: Logbook, lag: Lag, thing: Thing, minute: When) {
  require are_apart(a, b, lag)
  claim is_same_spot(spot_at(a, thing, minute), spot_at(b, thing, minute + lag), lag)

  same_moves(a, b, lag, thing)
}

proof fn same_place(a: Logbook, b: Logbook, lag: Lag, thing: Thing, minute: When) {
  spec was = place_of(a, thing, minute)
  spec now = place_of(b, thing, minute + lag)

  require are_apart(a, b, lag)

  claim now.bag == was.bag and now.cooler == was.cooler
  claim is_same_custody(was.custody, now.custody, lag)
  claim arrives(b, thing, minute + lag) == arrives(a, thing, minute)

  same_spot(a, b, lag, thing, minute)
  if was.bag is some(bag) { same_spot(a, b, lag, :bag(bag), minute) }
  if was.cooler is some(cooler) { same_spot(a, b, lag, :cooler(cooler), minute) }
}

spec fn is_same_sample(a: Sample?, b: Sample?, lag: Int) -> Bool {
  was = a else return b is none
  b is some(now) and now.at == was.at + lag and now.degrees == was.degrees
}

proof fn same_samples(a: Logbook, b: Logbook, lag: Lag, cooler: Name, minute: When) {
  require are_apart(a, b, lag)
  claim is_same_sample(
    sample_before(a, cooler, minute),
    sample_before(b, cooler, minute + lag),
    lag,
  )
  claim is_same_sample(sample_after(a, cooler, minute), sample_after(b, cooler, minute + lag), lag)
}

proof fn arrives_no_later(a: Logbook, b: Logbook, lag: Lag, tube: Name) {
  require are_apart(a, b, lag) and start_of(b, tube) == start_of(a, tube) + lag
  claim if first_arrival(a, tube) is some(was) {
    first_arrival(b, tube) is some(now) and now.at <= was.at + lag
  }

  if first_arrival(a, tube) is some(was) {
    same_place(a, b, lag, :tube(tube), was.at)
    prove any twin in b.entries { twin.event is :delivery(_) and twin.at == was.at + lag }
  }
}

proof fn same_span(a: Logbook, b: Logbook, lag: Lag, tube: Name) {
  require are_apart(a, b, lag) and is_mentioned(a, :tube(tube))
  claim requirement_of(b, tube) == requirement_of(a, tube)
  claim start_of(b, tube) == start_of(a, tube) + lag and end_of(b, tube) == end_of(a, tube) + lag
  claim (first_arrival(b, tube) is none) == (first_arrival(a, tube) is none)

  same_moves(a, b, lag, :tube(tube))
  arrives_no_later(a, b, lag, tube)
  arrives_no_later(b, a, -lag, tube)
}

proof fn same_state(
  a: Logbook,
  b: Logbook,
  lag: Lag,
  tube: Name,
  required: Requirement?,
  minute: When,
) {
  spec was = state_at(a, tube, required, minute)
  spec now = state_at(b, tube, required, minute + lag)

  require are_apart(a, b, lag)

  claim now.condition == was.condition and now.place.is_signed_for() == was.place.is_signed_for()

  same_place(a, b, lag, :tube(tube), minute)
  if was.place.cooler is some(cooler) { same_samples(a, b, lag, cooler, minute) }
}

proof fn same_tally(a: Logbook, b: Logbook, lag: Lag, tube: Name) {
  require are_apart(a, b, lag) and is_mentioned(a, :tube(tube))
  claim journey_of(a, tube).tally == journey_of(b, tube).tally

  same_span(a, b, lag, tube)
  spec was = minutes_of(a, tube)
  spec now = minutes_of(b, tube)
  prove every i in 0..was.size {
    now[i].condition == was[i].condition
      and now[i].place.is_signed_for() == was[i].place.is_signed_for()
  } by {
    same_state(a, b, lag, tube, requirement_of(a, tube), start_of(a, tube) + i)
  }

  same_counts(was, now, journey_of(a, tube).tally)
}

proof fn twin_bears_on(
  a: Logbook,
  b: Logbook,
  lag: Lag,
  reading: Measurement,
  twin: Measurement,
  minute: When,
) {
  require are_apart(a, b, lag) and are_twins(reading.entry(), twin.entry(), lag)
  require a.entries.has(reading.entry()) and bears_on(a, reading, minute)
  claim bears_on(b, twin, minute + lag)

  prove b.entries.has(twin.entry())

  same_samples(a, b, lag, reading.cooler, minute)
}

proof fn twin_counts(a: Logbook, b: Logbook, lag: Lag, tube: Name, reading: Measurement) {
  require are_apart(a, b, lag) and is_mentioned(a, :tube(tube)) and counts_for(a, reading, tube)
  claim any twin: Measurement {
    counts_for(b, twin, tube) and twin.degrees == reading.degrees
  }

  same_span(a, b, lag, tube)
  prove any entry in b.entries { are_twins(reading.entry(), entry, lag) }
  spec twin = Measurement { ..reading, at: reading.at + lag }
  prove every minute in start_of(a, tube)..end_of(a, tube) {
    if of_tube(a, tube, minute).cooler == reading.cooler and bears_on(a, reading, minute) {
      counts_for(b, twin, tube)
    }
  } by {
    if of_tube(a, tube, minute).cooler == reading.cooler and bears_on(a, reading, minute) {
      same_place(a, b, lag, :tube(tube), minute)
      twin_bears_on(a, b, lag, reading, twin, minute)
    }
  }
}

proof fn no_milder_extremes(a: Logbook, b: Logbook, lag: Lag, tube: Name) {
  require are_apart(a, b, lag) and is_mentioned(a, :tube(tube))
  claim if journey_of(a, tube).extremes is some(was) {
    journey_of(b, tube).extremes is some(now)
      and now.coldest.degrees <= was.coldest.degrees
      and now.warmest.degrees >= was.warmest.degrees
  }

  if journey_of(a, tube).extremes is some(was) {
    twin_counts(a, b, lag, tube, was.coldest)
    twin_counts(a, b, lag, tube, was.warmest)
  }
}

proof fn twin_was_delivered(a: Logbook, b: Logbook, lag: Lag, thing: Thing, minute: When) {
  require are_apart(a, b, lag) and was_delivered(a, thing, minute)
  claim was_delivered(b, thing, minute + lag)

  prove every entry in a.entries {
    arrives(b, thing, entry.at + lag) == arrives(a, thing, entry.at)
  } by {
    same_place(a, b, lag, thing, entry.at)
  }
}

proof fn twin_comes_out_unclearly(
  a: Logbook,
  b: Logbook,
  lag: Lag,
  entry: Entry,
  twin: Entry,
  thing: Thing,
) {
  require are_apart(a, b, lag)
    and are_twins(entry, twin, lag)
    and comes_out_unclearly(a, entry, thing)
  claim comes_out_unclearly(b, twin, thing)

  same_place(a, b, lag, thing, entry.at - 1)
  prove every other: Thing {
    holds(b, other, thing, twin.at - 1) == holds(a, other, thing, entry.at - 1)
  }

  if was_delivered(b, thing, twin.at) { twin_was_delivered(b, a, -lag, thing, twin.at) }
}

proof fn twin_is_stale(a: Logbook, b: Logbook, lag: Lag, thing: Thing, minute: When) {
  require are_apart(a, b, lag) and is_stale(a, thing, minute)
  claim is_stale(b, thing, minute + lag)

  same_place(a, b, lag, thing, minute)
  twin_was_delivered(a, b, lag, thing, minute)
}

proof fn twin_is_unclear_for(
  a: Logbook,
  b: Logbook,
  lag: Lag,
  entry: Entry,
  twin: Entry,
  tube: Name,
) {
  require are_apart(a, b, lag) and are_twins(entry, twin, lag) and is_unclear_for(a, entry, tube)
  claim is_unclear_for(b, twin, tube)

  same_place(a, b, lag, :tube(tube), entry.at)
  if comes_out_unclearly(a, entry, :tube(tube)) {
    twin_comes_out_unclearly(a, b, lag, entry, twin, :tube(tube))
  } else if of_tube(a, tube, entry.at).bag is some(bag)
      and comes_out_unclearly(a, entry, :bag(bag)) {
    twin_comes_out_unclearly(a, b, lag, entry, twin, :bag(bag))
  } else if entry.spot_for(:tube(tube)) is some(:in_bag(filled)) {
    twin_is_stale(a, b, lag, :bag(filled), entry.at)
  }
}

proof fn twin_travels_on(
  a: Logbook,
  b: Logbook,
  lag: Lag,
  container: Thing,
  tube: Name,
  minute: When,
) {
  require are_apart(a, b, lag) and travels_on(a, container, tube, minute)
  claim travels_on(b, container, tube, minute + lag)

  same_place(a, b, lag, :tube(tube), minute)
  same_place(a, b, lag, outermost(tube, of_tube(a, tube, minute)), minute - 1)
  same_place(a, b, lag, container, minute)
  prove not is_reused(b, container, minute + lag)
  same_moves(a, b, lag, container)
}

proof fn no_fewer_doubts(a: Logbook, b: Logbook, lag: Lag, tube: Name) {
  require are_apart(a, b, lag) and is_mentioned(a, :tube(tube))
  claim if makes_unclear_move(a, tube) { makes_unclear_move(b, tube) }
  claim if has_doubtful_delivery(a, tube) { has_doubtful_delivery(b, tube) }

  same_span(a, b, lag, tube)
  prove every entry in a.entries {
    every twin in b.entries {
      if are_twins(entry, twin, lag) and is_unclear_for(a, entry, tube) {
        is_unclear_for(b, twin, tube)
      }
    }
  } by {
    twin_is_unclear_for(a, b, lag, entry, twin, tube)
  }

  if first_arrival(a, tube) is some(arrival) {
    prove every container: Thing {
      if travels_on(a, container, tube, arrival.at) {
        travels_on(b, container, tube, arrival.at + lag)
      }
    } by {
      twin_travels_on(a, b, lag, container, tube, arrival.at)
    }
  }
}
