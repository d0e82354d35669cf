// Proofs that compare two logbooks. Nothing here runs.
import ./climate
import ./entry { Entry, Minute, Name, Requirement }
import ./journey { arrival_at, end_of, first_arrival, minutes_of, requirement_of, start_of }
import ./logbook { Logbook }
import ./stretches { state_at, states }
import ./whereabouts { have_same_moves, same_moves_same_place }

// The order in which entries are typed changes no minute of any journey.
pub proof fn order_is_irrelevant(a: Logbook, b: Logbook, tube: Name) {
  require is_permutation(a.entries, b.entries) and a.max_gap == b.max_gap
  claim requirement_of(a, tube) == requirement_of(b, tube)
  claim start_of(a, tube) == start_of(b, tube) and end_of(a, tube) == end_of(b, tube)
  claim first_arrival(a, tube) == first_arrival(b, tube)
  claim minutes_of(a, tube) == minutes_of(b, tube)

  prove every entry: Entry { a.entries.has(entry) == b.entries.has(entry) }
  prove requirement_of(a, tube) == requirement_of(b, tube)
  prove start_of(a, tube) == start_of(b, tube)
  prove every minute: Minute { arrival_at(a, tube, minute) == arrival_at(b, tube, minute) } by {
    same_moves_same_place(a, minute, b, minute, tube)
  }

  prove first_arrival(a, tube) == first_arrival(b, tube)
  prove end_of(a, tube) == end_of(b, tube)

  same_past_same_states(a, b, tube, requirement_of(a, tube), start_of(a, tube), end_of(a, tube))
}

// Whenever and wherever anything is repacked, a tube keeps every warm minute that it had by then.
pub proof fn repacking_keeps_warm_time(before: Logbook, after: Logbook, repack: Entry, tube: Name) {
  require after.entries == before.entries + [repack] and after.max_gap == before.max_gap
  require repack.event is :repack(_) and requirement_of(before, tube) is not none

  spec start = start_of(before, tube)
  spec by_then = max(start, min(repack.at, end_of(before, tube)))
  spec so_far = states(before, tube, requirement_of(before, tube), start, by_then)
  claim minutes_of(after, tube).count(state => state.condition == :warm)
    >= so_far.count(state => state.condition == :warm)

  spec required = requirement_of(before, tube)
  prove every minute: Minute {
    if minute < repack.at {
      arrival_at(before, tube, minute) == arrival_at(after, tube, minute)
    }
  } by {
    same_moves_same_place(before, minute, after, minute, tube)
  }

  // The repacking can't bring the delivery to before itself, so those minutes are all still there.
  prove by_then <= end_of(after, tube)
  same_past_same_states(before, after, tube, required, start, by_then)
  range_list_join(start, by_then, end_of(after, tube))
}

spec fn have_same_readings(a: Logbook, b: Logbook) -> Bool {
  a.max_gap == b.max_gap and every entry: Entry {
    if entry.event is :reading(_) { a.entries.has(entry) == b.entries.has(entry) }
  }
}

proof fn same_past_same_states(
  a: Logbook,
  b: Logbook,
  tube: Name,
  required: Requirement?,
  start: Minute,
  end: Minute,
) {
  require have_same_readings(a, b)
  require every minute in start..end { have_same_moves(a, minute, b, minute) }
  claim states(a, tube, required, start, end) == states(b, tube, required, start, end)

  prove every minute in start..end {
    state_at(a, tube, required, minute) == state_at(b, tube, required, minute)
  } by {
    same_moves_same_place(a, minute, b, minute, tube)
    if whereabouts.of_tube(a, tube, minute).cooler is some(cooler) {
      same_readings_same_evidence(a, b, cooler, minute)
    }
  }
}

proof fn same_readings_same_evidence(a: Logbook, b: Logbook, cooler: Name, minute: Int) {
  require have_same_readings(a, b)
  claim climate.evidence_at(a, cooler, minute) == climate.evidence_at(b, cooler, minute)
}
