// Proofs that renaming a container to a name that's not in use changes nothing for any tube. They
// treat it as swapping the two names, which is the same in both directions. Nothing here runs.
import ./climate { evidence_at, sample_after, sample_before }
import ./deliveries { is_reused, travels_on }
import ./entry { Entry, Minute, Name, Requirement, Spot, Thing }
import ./extremes { Measurement, bears_on }
import ./journey {
  arrival_at, counts_for, end_of, first_arrival, has_doubtful_delivery, journey_of,
  makes_unclear_move, minutes_of, requirement_of, start_of,
}
import ./logbook { Logbook, agree }
import ./moves { moves, outermost, place_of }
import ./receipt { Concern, concerns, is_intact, is_mentioned }
import ./renaming { Renaming, mentions }
import ./stretches { same_counts, state_at }
import ./unclear { comes_out_unclearly, is_stale, is_unclear_for, was_delivered }
import ./whereabouts { Whereabouts, arrives, holds, of_tube, spot_at }

// Whether `Logbook.rename` could have made `after` of `before`, which didn't have the new name.
spec fn takes_free_name(before: Logbook, after: Logbook, renaming: Renaming) -> Bool {
  before.entries.all(entry => not mentions(entry, renaming.outcome()))
    and after.max_interval == before.max_interval
    and after.entries.size == before.entries.size
    and every i, entry in before.entries { renaming.turns(entry, after.entries[i]) }
}

// Which of two equal readings is named can change, since that goes by the coolers' names.
pub proof fn a_free_name_changes_no_journey(
  before: Logbook,
  after: Logbook,
  renaming: Renaming,
  tube: Name,
) {
  spec was = journey_of(before, tube)
  spec now = journey_of(after, tube)

  require takes_free_name(before, after, renaming)

  claim is_mentioned(after, :tube(tube)) == is_mentioned(before, :tube(tube))
  claim now.required == was.required and now.arrival == was.arrival
  claim now.start == was.start and now.end == was.end and now.tally == was.tally
  claim now.extremes?.coldest.degrees == was.extremes?.coldest.degrees
  claim now.extremes?.warmest.degrees == was.extremes?.warmest.degrees
  claim is_intact(now) == is_intact(was)
  claim every concern: Concern { concerns(now).has(concern) == concerns(was).has(concern) }

  renaming_mirrors(before, after, renaming)
  same_span(renaming, before, after, tube)
  same_tally(renaming, before, after, tube)
  no_milder_extremes(renaming, before, after, tube)
  no_milder_extremes(renaming, after, before, tube)
  no_fewer_doubts(renaming, before, after, tube)
  no_fewer_doubts(renaming, after, before, tube)
  same_moves(renaming, before, after, :tube(tube))
  same_moves(renaming, after, before, :tube(tube))
  prove now.strays.is_empty() == was.strays.is_empty()
  prove now.unclear_moves.is_empty() == was.unclear_moves.is_empty()
  prove now.late_moves.is_empty() == was.late_moves.is_empty()
}

// Nor can it set two entries at odds.
pub proof fn a_free_name_makes_no_clash(
  renaming: Renaming,
  a: Entry,
  b: Entry,
  c: Entry,
  d: Entry,
) {
  require renaming.turns(a, c) and renaming.turns(b, d)
  require not mentions(a, renaming.outcome()) and not mentions(b, renaming.outcome())
  require a != b and agree(a, b)
  claim c != d and agree(c, d)

  renaming_makes_twins(renaming, a, c)
  renaming_makes_twins(renaming, b, d)
}

spec fn swap(was: Name, now: Name, name: Name) -> Name {
  if name == was { now } else if name == now { was } else { name }
}

spec fn swap_bag(renaming: Renaming, name: Name) -> Name {
  if renaming.container is :bag(was) { swap(was, renaming.name, name) } else { name }
}

spec fn swap_cooler(renaming: Renaming, name: Name) -> Name {
  if renaming.container is :cooler(was) { swap(was, renaming.name, name) } else { name }
}

spec fn swap_thing(renaming: Renaming, thing: Thing) -> Thing {
  match thing {
    :tube(_) => thing
    :bag(name) => :bag(swap_bag(renaming, name))
    :cooler(name) => :cooler(swap_cooler(renaming, name))
  }
}

spec fn swap_spot(renaming: Renaming, spot: Spot?) -> Spot? {
  match spot {
    some(:in_bag(name)) => Spot.in_bag(swap_bag(renaming, name))
    some(:in_cooler(name)) => Spot.in_cooler(swap_cooler(renaming, name))
    else => spot
  }
}

spec fn swap_place(renaming: Renaming, place: Whereabouts) -> Whereabouts {
  Whereabouts {
    bag: place.bag.map(name => swap_bag(renaming, name)),
    cooler: place.cooler.map(name => swap_cooler(renaming, name)),
    custody: place.custody,
  }
}

// Whether the two entries say the same, but for that swap.
spec fn are_twins(renaming: Renaming, a: Entry, b: Entry) -> Bool {
  is_same_kind = match (a.event, b.event) {
    (:pickup(x), :pickup(y)) => (x.cooler is none) == (y.cooler is none)
    (:repack(_), :repack(_)) | (:handover(_), :handover(_)) => true
    (:delivery(_), :delivery(_)) | (:reading(_), :reading(_)) => true
    _ => false
  }

  a.at == b.at
    and is_same_kind
    and every tube: Name { b.requirement_for(tube) == a.requirement_for(tube) }
    and every cooler: Name {
      b.degrees_in(swap_cooler(renaming, cooler)) == a.degrees_in(cooler)
    }
    and every thing: Thing {
      b.spot_for(swap_thing(renaming, thing)) == swap_spot(renaming, a.spot_for(thing))
    }
}

proof fn renaming_makes_twins(renaming: Renaming, a: Entry, b: Entry) {
  require renaming.turns(a, b) and not mentions(a, renaming.outcome())
  claim are_twins(renaming, a, b) and are_twins(renaming, b, a)
}

spec fn has_twins(renaming: Renaming, a: Logbook, b: Logbook) -> Bool {
  every entry in a.entries {
    any twin in b.entries { are_twins(renaming, entry, twin) }
  }
}

spec fn are_mirrored(renaming: Renaming, a: Logbook, b: Logbook) -> Bool {
  a.max_interval == b.max_interval and has_twins(renaming, a, b) and has_twins(renaming, b, a)
}

proof fn renaming_mirrors(before: Logbook, after: Logbook, renaming: Renaming) {
  require takes_free_name(before, after, renaming)
  claim are_mirrored(renaming, before, after) and are_mirrored(renaming, after, before)

  prove every i in 0..before.entries.size {
    are_twins(renaming, before.entries[i], after.entries[i])
      and are_twins(renaming, after.entries[i], before.entries[i])
  } by {
    renaming_makes_twins(renaming, before.entries[i], after.entries[i])
  }
}

proof fn same_spot(renaming: Renaming, a: Logbook, b: Logbook, thing: Thing, minute: Int) {
  require are_mirrored(renaming, a, b)
  claim spot_at(b, swap_thing(renaming, thing), minute)
    == swap_spot(renaming, spot_at(a, thing, minute))
}

proof fn same_place(renaming: Renaming, a: Logbook, b: Logbook, thing: Thing, minute: Int) {
  require are_mirrored(renaming, a, b)
  claim place_of(b, swap_thing(renaming, thing), minute)
    == swap_place(renaming, place_of(a, thing, minute))

  same_spot(renaming, a, b, thing, minute)
  spec found = place_of(a, thing, minute)
  if found.bag is some(bag) { same_spot(renaming, a, b, :bag(bag), minute) }
  if found.cooler is some(cooler) { same_spot(renaming, a, b, :cooler(cooler), minute) }
}

proof fn same_evidence(renaming: Renaming, a: Logbook, b: Logbook, cooler: Name, minute: Int) {
  require are_mirrored(renaming, a, b)
  claim evidence_at(b, swap_cooler(renaming, cooler), minute) == evidence_at(a, cooler, minute)

  prove sample_before(b, swap_cooler(renaming, cooler), minute) == sample_before(a, cooler, minute)
  prove sample_after(b, swap_cooler(renaming, cooler), minute) == sample_after(a, cooler, minute)
}

proof fn same_span(renaming: Renaming, a: Logbook, b: Logbook, tube: Name) {
  require are_mirrored(renaming, a, b)
  claim requirement_of(a, tube) == requirement_of(b, tube)
  claim start_of(a, tube) == start_of(b, tube) and end_of(a, tube) == end_of(b, tube)
  claim first_arrival(a, tube) == first_arrival(b, tube)

  prove requirement_of(a, tube) == requirement_of(b, tube)
  prove start_of(a, tube) == start_of(b, tube)
  prove every minute: Minute { arrival_at(a, tube, minute) == arrival_at(b, tube, minute) } by {
    same_place(renaming, a, b, :tube(tube), minute)
  }

  prove first_arrival(a, tube) == first_arrival(b, tube)
}

proof fn same_state(
  renaming: Renaming,
  a: Logbook,
  b: Logbook,
  tube: Name,
  required: Requirement?,
  minute: Int,
) {
  spec was = state_at(a, tube, required, minute)
  spec now = state_at(b, tube, required, minute)

  require are_mirrored(renaming, a, b)

  claim now.condition == was.condition and now.place.custody == was.place.custody

  same_place(renaming, a, b, :tube(tube), minute)
  if was.place.cooler is some(cooler) { same_evidence(renaming, a, b, cooler, minute) }
}

proof fn same_tally(renaming: Renaming, a: Logbook, b: Logbook, tube: Name) {
  require are_mirrored(renaming, a, b)
  claim journey_of(a, tube).tally == journey_of(b, tube).tally

  same_span(renaming, a, b, tube)
  spec was = minutes_of(a, tube)
  spec now = minutes_of(b, tube)
  prove every i in 0..was.size {
    now[i].condition == was[i].condition and now[i].place.custody == was[i].place.custody
  } by {
    same_state(renaming, a, b, tube, requirement_of(a, tube), start_of(a, tube) + i)
  }

  same_counts(was, now, journey_of(a, tube).tally)
}

spec fn swap_reading(renaming: Renaming, reading: Measurement) -> Measurement {
  Measurement { ..reading, cooler: swap_cooler(renaming, reading.cooler) }
}

proof fn twin_bears_on(
  renaming: Renaming,
  a: Logbook,
  b: Logbook,
  reading: Measurement,
  minute: Int,
) {
  spec twin = swap_reading(renaming, reading)

  require are_mirrored(renaming, a, b)
  require a.entries.has(reading.entry()) and bears_on(a, reading, minute)

  claim b.entries.has(twin.entry()) and bears_on(b, twin, minute)

  prove b.entries.has(twin.entry())
  same_evidence(renaming, a, b, reading.cooler, minute)
}

proof fn twin_counts(renaming: Renaming, a: Logbook, b: Logbook, tube: Name, reading: Measurement) {
  require are_mirrored(renaming, a, b) and counts_for(a, reading, tube)
  claim counts_for(b, swap_reading(renaming, reading), tube)

  same_span(renaming, a, b, tube)
  spec twin = swap_reading(renaming, reading)
  prove every minute in start_of(a, tube)..end_of(a, tube) {
    if of_tube(a, tube, minute).cooler == reading.cooler and bears_on(a, reading, minute) {
      of_tube(b, tube, minute).cooler == twin.cooler
        and b.entries.has(twin.entry())
        and bears_on(b, twin, minute)
    }
  } by {
    same_place(renaming, a, b, :tube(tube), minute)
    twin_bears_on(renaming, a, b, reading, minute)
  }
}

proof fn no_milder_extremes(renaming: Renaming, a: Logbook, b: Logbook, tube: Name) {
  require are_mirrored(renaming, a, b)
  claim if journey_of(a, tube).extremes is some(was) {
    journey_of(b, tube).extremes is some(now)
      and now.coldest.degrees <= was.coldest.degrees
      and now.warmest.degrees >= was.warmest.degrees
  }

  if journey_of(a, tube).extremes is some(was) {
    twin_counts(renaming, a, b, tube, was.coldest)
    twin_counts(renaming, a, b, tube, was.warmest)
  }
}

proof fn same_holding(renaming: Renaming, a: Logbook, b: Logbook, thing: Thing, minute: Int) {
  spec twin = swap_thing(renaming, thing)

  require are_mirrored(renaming, a, b)

  claim arrives(b, twin, minute) == arrives(a, thing, minute)
  claim every container: Thing {
    holds(b, swap_thing(renaming, container), twin, minute) == holds(a, container, thing, minute)
  }

  same_place(renaming, a, b, thing, minute)
}

proof fn twins_move_alike(renaming: Renaming, a: Entry, b: Entry, thing: Thing) {
  require are_twins(renaming, a, b)
  claim moves(b, swap_thing(renaming, thing)) == moves(a, thing)
}

proof fn same_moves(renaming: Renaming, a: Logbook, b: Logbook, thing: Thing) {
  spec swapped = swap_thing(renaming, thing)

  require are_mirrored(renaming, a, b)

  claim every entry in a.entries {
    any twin in b.entries {
      twin.at == entry.at
        and moves(twin, swapped) == moves(entry, thing)
        and (twin.spot_for(swapped) is none) == (entry.spot_for(thing) is none)
    }
  }
}

proof fn twin_was_delivered(renaming: Renaming, a: Logbook, b: Logbook, thing: Thing, minute: Int) {
  require are_mirrored(renaming, a, b) and was_delivered(a, thing, minute)
  claim was_delivered(b, swap_thing(renaming, thing), minute)

  prove every at: Minute {
    arrives(b, swap_thing(renaming, thing), at) == arrives(a, thing, at)
  } by {
    same_holding(renaming, a, b, thing, at)
  }

  prove swap_thing(renaming, swap_thing(renaming, thing)) == thing

  same_moves(renaming, b, a, swap_thing(renaming, thing))
}

// Whether it's a handover that names a container that the thing was in the minute before.
spec fn names_holder(book: Logbook, entry: Entry, thing: Thing) -> Bool {
  entry.event is :handover(given)
    and any other in given.things { holds(book, other, thing, entry.at - 1) }
}

proof fn twin_names_holder(
  renaming: Renaming,
  a: Logbook,
  b: Logbook,
  entry: Entry,
  twin: Entry,
  thing: Thing,
) {
  require are_mirrored(renaming, a, b) and are_twins(renaming, entry, twin)
  claim names_holder(b, twin, swap_thing(renaming, thing)) == names_holder(a, entry, thing)

  same_place(renaming, a, b, thing, entry.at - 1)
  spec place = place_of(a, thing, entry.at - 1)
  if place.bag is some(bag) { twins_move_alike(renaming, entry, twin, :bag(bag)) }
  if place.cooler is some(cooler) { twins_move_alike(renaming, entry, twin, :cooler(cooler)) }
}

proof fn twin_comes_out_unclearly(
  renaming: Renaming,
  a: Logbook,
  b: Logbook,
  entry: Entry,
  twin: Entry,
  thing: Thing,
) {
  require are_mirrored(renaming, a, b) and are_twins(renaming, entry, twin)
  require comes_out_unclearly(a, entry, thing)
  claim comes_out_unclearly(b, twin, swap_thing(renaming, thing))

  spec swapped = swap_thing(renaming, thing)
  twins_move_alike(renaming, entry, twin, thing)
  same_place(renaming, a, b, thing, entry.at - 1)
  twin_names_holder(renaming, a, b, entry, twin, thing)
  prove swap_thing(renaming, swapped) == thing
  prove every witness in b.entries {
    every original in a.entries {
      if are_twins(renaming, witness, original) {
        moves(original, thing) == moves(witness, swapped)
          and names_holder(a, original, thing) == names_holder(b, witness, swapped)
      }
    }
  } by {
    twins_move_alike(renaming, witness, original, swapped)
    twin_names_holder(renaming, b, a, witness, original, swapped)
  }

  if was_delivered(b, swapped, entry.at) { twin_was_delivered(renaming, b, a, swapped, entry.at) }
}

proof fn twin_is_stale(renaming: Renaming, a: Logbook, b: Logbook, thing: Thing, minute: Int) {
  require are_mirrored(renaming, a, b) and is_stale(a, thing, minute)
  claim is_stale(b, swap_thing(renaming, thing), minute)

  same_place(renaming, a, b, thing, minute)
  twin_was_delivered(renaming, a, b, thing, minute)
  same_moves(renaming, b, a, swap_thing(renaming, thing))
}

proof fn twin_travels_on(
  renaming: Renaming,
  a: Logbook,
  b: Logbook,
  container: Thing,
  tube: Name,
  minute: Minute,
) {
  require are_mirrored(renaming, a, b) and travels_on(a, container, tube, minute)
  claim travels_on(b, swap_thing(renaming, container), tube, minute)

  spec swapped = swap_thing(renaming, container)
  same_place(renaming, a, b, :tube(tube), minute)
  same_holding(renaming, a, b, outermost(tube, of_tube(a, tube, minute)), minute - 1)
  same_holding(renaming, a, b, container, minute)
  prove not is_reused(b, swapped, minute)
  same_moves(renaming, a, b, container)
}

proof fn no_fewer_doubts(renaming: Renaming, a: Logbook, b: Logbook, tube: Name) {
  require are_mirrored(renaming, a, b)
  claim if makes_unclear_move(a, tube) { makes_unclear_move(b, tube) }
  claim if has_doubtful_delivery(a, tube) { has_doubtful_delivery(b, tube) }

  same_span(renaming, a, b, tube)
  prove every entry in a.entries {
    every twin in b.entries {
      if are_twins(renaming, entry, twin) and is_unclear_for(a, entry, tube) {
        is_unclear_for(b, twin, tube)
      }
    }
  } by {
    same_place(renaming, a, b, :tube(tube), entry.at)
    if comes_out_unclearly(a, entry, :tube(tube)) {
      twin_comes_out_unclearly(renaming, a, b, entry, twin, :tube(tube))
    } else if of_tube(a, tube, entry.at).bag is some(bag) {
      if comes_out_unclearly(a, entry, :bag(bag)) {
        twin_comes_out_unclearly(renaming, a, b, entry, twin, :bag(bag))
      } else {
        twin_is_stale(renaming, a, b, :bag(bag), entry.at)
      }
    }
  }

  if first_arrival(a, tube) is some(arrival) {
    prove every container: Thing {
      if travels_on(a, container, tube, arrival.at) {
        travels_on(b, swap_thing(renaming, container), tube, arrival.at)
      }
    } by {
      twin_travels_on(renaming, a, b, container, tube, arrival.at)
    }
  }
}
