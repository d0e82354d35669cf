// Proofs that compare two logbooks. Nothing here runs.
import ./climate { Condition, condition_in, surround }
import ./entry { Entry, Minute, Name, Requirement }
import ./extremes { Measurement, bears_on, counts, is_within }
import ./journey {
  arrival_at, counts_for, end_of, first_arrival, journey_of, minutes_of, requirement_of, start_of,
}
import ./logbook { Logbook }
import ./mirrors { Mirror, a_mirror_changes_no_journey, fares_alike, same_span }
import ./receipt { doubtful_minutes, is_intact, is_mentioned }
import ./stretches { State, state_at, states }
import ./whereabouts { have_same_moves, same_moves_same_place }

// The order in which entries are typed changes no minute of any journey, no coldest or warmest
// reading, no verdict, and none of the kinds of reason that are given for it.
pub proof fn order_is_irrelevant(a: Logbook, b: Logbook, tube: Name) {
  require is_permutation(a.entries, b.entries) and a.max_interval == b.max_interval
  claim requirement_of(a, tube) == requirement_of(b, tube)
  claim start_of(a, tube) == start_of(b, tube) and end_of(a, tube) == end_of(b, tube)
  claim first_arrival(a, tube) == first_arrival(b, tube)
  claim minutes_of(a, tube) == minutes_of(b, tube)
  claim journey_of(a, tube).extremes == journey_of(b, tube).extremes
  claim fares_alike(a, b, tube)

  // The same entries mirror each other with no name swapped and no lag.
  spec mirror = Mirror { swapped: none, lag: 0 }
  prove every entry: Entry { a.entries.has(entry) == b.entries.has(entry) }

  a_mirror_changes_no_journey(mirror, a, b, tube)
  same_span(mirror, a, b, tube)

  same_past_same_states(a, b, tube, requirement_of(a, tube), start_of(a, tube), end_of(a, tube))
  same_past_same_readings(a, b, tube, start_of(a, tube), end_of(a, tube))
  same_readings_same_extremes(a, b, tube)
}

// Ties are settled by time and then by name, so the same readings have the same extremes.
proof fn same_readings_same_extremes(a: Logbook, b: Logbook, tube: Name) {
  require every reading: Measurement {
    counts_for(a, reading, tube) == counts_for(b, reading, tube)
  }

  claim journey_of(a, tube).extremes == journey_of(b, tube).extremes

  if journey_of(a, tube).extremes is some(x) and journey_of(b, tube).extremes is some(y) {
    prove is_within(x.coldest, y) and is_within(x.warmest, y)
    prove is_within(y.coldest, x) and is_within(y.warmest, x)
  }
}

// The tube's state in each minute of its journey before this one.
spec fn minutes_before(book: Logbook, tube: Name, minute: Minute) -> [State] {
  start = start_of(book, tube)
  states(book, tube, requirement_of(book, tube), start, max(start, min(minute, end_of(book, tube))))
}

spec fn adds_repacking(before: Logbook, after: Logbook, repack: Entry) -> Bool {
  repack.event is :repack(_)
    and after.entries == before.entries + [repack]
    and after.max_interval == before.max_interval
}

// Whenever and wherever anything is repacked, a tube keeps every warm, too cold, unknown and
// unsigned minute that it had by then.
pub proof fn repacking_keeps_the_past(before: Logbook, after: Logbook, repack: Entry, tube: Name) {
  require adds_repacking(before, after, repack) and is_mentioned(before, :tube(tube))

  spec so_far = minutes_before(before, tube, repack.at)
  spec all = minutes_of(after, tube)
  claim so_far.size <= all.size and all[..so_far.size] == so_far
  claim every kind: Condition {
    all.count(state => state.condition == kind) >= so_far.count(state => state.condition == kind)
  }

  claim all.count(state => not state.place.is_signed_for())
    >= so_far.count(state => not state.place.is_signed_for())

  spec start = start_of(before, tube)
  spec by_then = max(start, min(repack.at, end_of(before, tube)))
  spec required = requirement_of(before, tube)
  if start < by_then {
    prove requirement_of(after, tube) == required
    prove start_of(after, tube) == start
    prove every minute: Minute {
      if minute < repack.at {
        arrival_at(before, tube, minute) == arrival_at(after, tube, minute)
      }
    } by {
      same_moves_same_place(before, minute, after, minute, tube)
    }

    // The repacking can't bring the delivery to before itself, so those minutes are all still
    // there.
    prove by_then <= end_of(after, tube)
    same_past_same_states(before, after, tube, required, start, by_then)
    range_list_join(start, by_then, end_of(after, tube))
    prove all == so_far + states(after, tube, required, by_then, end_of(after, tube))
  }
}

// A tube that has used up its allowance, or gone unsigned, can't be made intact by repacking it.
pub proof fn repacking_rescues_no_tube(before: Logbook, after: Logbook, repack: Entry, tube: Name) {
  require adds_repacking(before, after, repack)

  spec so_far = minutes_before(before, tube, repack.at)
  claim if is_intact(journey_of(after, tube)) {
    requirement_of(before, tube) is some(required)
      and so_far.count(state => state.condition != :in_range) <= required.allowance
      and so_far.all(state => state.place.is_signed_for())
  }

  prove requirement_of(after, tube) == requirement_of(before, tube)
  if requirement_of(before, tube) is not none {
    repacking_keeps_the_past(before, after, repack, tube)
    spec all = minutes_of(after, tube)
    prove all == so_far + all[so_far.size..]
    prove doubtful_minutes(journey_of(after, tube).tally)
      == all.count(state => state.condition != :in_range)
    prove (journey_of(after, tube).tally.unsigned == 0)
      == all.all(state => state.place.is_signed_for())
  }
}

// Nor does it clear a reading that counted for an earlier minute, so it can't make a tube intact
// that had gone beyond a limit by then.
pub proof fn repacking_clears_no_reading(
  before: Logbook,
  after: Logbook,
  repack: Entry,
  tube: Name,
  reading: Measurement,
) {
  spec start = start_of(before, tube)
  spec by_then = min(repack.at, end_of(before, tube))

  require adds_repacking(before, after, repack) and is_mentioned(before, :tube(tube))
  require counts(before, reading, tube, start, by_then)

  claim counts_for(after, reading, tube)
  claim if is_intact(journey_of(after, tube)) {
    requirement_of(before, tube) is some(required)
      and (required.never_below else reading.degrees)
        <= reading.degrees
        <= (required.never_above else reading.degrees)
  }

  repacking_keeps_the_past(before, after, repack, tube)
  prove requirement_of(after, tube) == requirement_of(before, tube)
  same_past_same_readings(before, after, tube, start, by_then)
}

// Asking for closer readings can only take minutes out of range, and never put one in.
pub proof fn a_shorter_interval_vouches_for_no_more(
  strict: Logbook,
  lax: Logbook,
  cooler: Name,
  required: Requirement,
  minute: Minute,
) {
  require strict.entries == lax.entries and strict.max_interval <= lax.max_interval
  claim if condition_in(strict, cooler, required, minute) == :in_range {
    condition_in(lax, cooler, required, minute) == :in_range
  }
}

spec fn have_same_readings(a: Logbook, b: Logbook) -> Bool {
  a.max_interval == b.max_interval and every entry: Entry {
    if entry.event is :reading(_) { a.entries.has(entry) == b.entries.has(entry) }
  }
}

// This and the lemmas below stay parallel to `same_state` and `twin_counts` in mirrors.stet. A
// repacking leaves only the past alike, which no mirror describes, and order needs the very same
// minutes and readings, where a mirror gives only their twins.
proof fn same_past_same_states(
  a: Logbook,
  b: Logbook,
  tube: Name,
  required: Requirement?,
  start: Minute,
  end: Minute,
) {
  require have_same_readings(a, b)
  require every minute in start..end { have_same_moves(a, minute, b, minute) }
  claim states(a, tube, required, start, end) == states(b, tube, required, start, end)

  prove every minute in start..end {
    state_at(a, tube, required, minute) == state_at(b, tube, required, minute)
  } by {
    same_moves_same_place(a, minute, b, minute, tube)
    if whereabouts.of_tube(a, tube, minute).cooler is some(cooler) {
      same_readings_same_evidence(a, b, cooler, minute)
    }
  }
}

proof fn same_past_same_readings(a: Logbook, b: Logbook, tube: Name, start: Minute, end: Minute) {
  require have_same_readings(a, b)
  require every minute in start..end { have_same_moves(a, minute, b, minute) }
  claim every reading: Measurement {
    counts(a, reading, tube, start, end) == counts(b, reading, tube, start, end)
  }

  prove every minute in start..end {
    whereabouts.of_tube(a, tube, minute) == whereabouts.of_tube(b, tube, minute)
  } by {
    same_moves_same_place(a, minute, b, minute, tube)
  }

  prove every reading: Measurement {
    every minute: Int { bears_on(a, reading, minute) == bears_on(b, reading, minute) }
  } by {
    same_readings_same_bearing(a, b, reading, minute)
  }
}

proof fn same_readings_same_bearing(a: Logbook, b: Logbook, reading: Measurement, minute: Int) {
  require have_same_readings(a, b)
  claim bears_on(a, reading, minute) == bears_on(b, reading, minute)

  prove every first: Entry {
    every second: Entry {
      surround(a, reading.cooler, minute, first, second)
        == surround(b, reading.cooler, minute, first, second)
    }
  }
}

proof fn same_readings_same_evidence(a: Logbook, b: Logbook, cooler: Name, minute: Int) {
  require have_same_readings(a, b)
  claim climate.evidence_at(a, cooler, minute) == climate.evidence_at(b, cooler, minute)
}
