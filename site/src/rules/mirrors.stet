// The one proof behind three rules: neither a free name (free_names.stet), nor a new first day
// (shifts.stet), nor the order of typing (laws.stet) changes how a tube fares. Each of those files
// shows that its two logbooks mirror each other, and the rest is here, so a new kind of doubt needs
// steps only in this file, starting from `no_fewer_doubts`. Nothing here runs.
import ./climate { Sample, sample_after, sample_before }
import ./deliveries { is_reused, travels_on }
import ./entry { Custody, Entry, Minute, Name, Requirement, Spot, Thing, max_days, minutes_a_day }
import ./extremes { Measurement, bears_on }
import ./journey {
  counts_for, end_of, first_arrival, has_doubtful_delivery, journey_of, makes_unclear_move,
  minutes_of, requirement_of, start_of,
}
import ./logbook { Logbook }
import ./moves { moves, outermost, place_of }
import ./receipt { Concern, applies, is_intact, is_mentioned }
import ./renaming { Renaming }
import ./stretches { same_counts, state_at }
import ./unclear { comes_out_unclearly, is_stale, is_unclear_for, was_delivered }
import ./whereabouts { arrives, holds, of_tube, spot_at }

// Whether the tube is on both receipts or neither, with the same figures, verdict and kinds of
// reason.
pub spec fn fares_alike(before: Logbook, after: Logbook, tube: Name) -> Bool {
  (was, now) = (journey_of(before, tube), journey_of(after, tube))
  is_mentioned(after, :tube(tube)) == is_mentioned(before, :tube(tube))
    and now.required == was.required
    and now.tally == was.tally
    and now.extremes?.coldest.degrees == was.extremes?.coldest.degrees
    and now.extremes?.warmest.degrees == was.extremes?.warmest.degrees
    and is_intact(now) == is_intact(was)
    and every concern: Concern { applies(concern, now) == applies(concern, was) }
}

const week = max_days * minutes_a_day

pub type Lag = Int where -week < it < week

// A route's minute, or the one before its first.
type When = Int where -1 <= it < week

// How a second logbook may differ from a first, besides in order. A renaming's old and new names
// change places, and every entry is `lag` minutes later.
pub data Mirror { swapped: Renaming?, lag: Lag }

// A swap is the same in both directions.
pub spec fn Mirror.back(self) -> Mirror { Mirror { swapped: @swapped, lag: -@lag } }

spec fn swap(was: Name, now: Name, name: Name) -> Name {
  if name == was { now } else if name == now { was } else { name }
}

spec fn Mirror.bag(self, name: Name) -> Name {
  if @swapped is some(it) and it.container is :bag(was) { swap(was, it.name, name) } else { name }
}

spec fn Mirror.cooler(self, name: Name) -> Name {
  if @swapped is some(it) and it.container is :cooler(was) {
    swap(was, it.name, name)
  } else {
    name
  }
}

spec fn Mirror.thing(self, thing: Thing) -> Thing {
  match thing {
    :tube(_) => thing
    :bag(name) => :bag(@bag(name))
    :cooler(name) => :cooler(@cooler(name))
  }
}

// Only a delivery's custody has a time in it.
spec fn is_same_custody(mirror: Mirror, a: Custody, b: Custody) -> Bool {
  :delivered(place, person, at) = a else return b == a
  b is :delivered(there, receiver, later)
    and there == place
    and receiver == person
    and later == at + mirror.lag
}

spec fn is_same_spot(mirror: Mirror, a: Spot?, b: Spot?) -> Bool {
  match a {
    some(:in_bag(name)) => b == Spot.in_bag(mirror.bag(name))
    some(:in_cooler(name)) => b == Spot.in_cooler(mirror.cooler(name))
    some(:out(custody)) => b is some(:out(other)) and is_same_custody(mirror, custody, other)
    none => b is none
  }
}

// Whether the two entries say the same, but for the mirror's names and times.
pub spec fn are_twins(mirror: Mirror, a: Entry, b: Entry) -> Bool {
  is_same_kind = match (a.event, b.event) {
    (:pickup(x), :pickup(y)) => (x.cooler is none) == (y.cooler is none)
    (:repack(_), :repack(_)) | (:handover(_), :handover(_)) => true
    (:delivery(_), :delivery(_)) | (:reading(_), :reading(_)) => true
    _ => false
  }

  b.at == a.at + mirror.lag
    and is_same_kind
    and every tube: Name { b.requirement_for(tube) == a.requirement_for(tube) }
    and every cooler: Name { b.degrees_in(mirror.cooler(cooler)) == a.degrees_in(cooler) }
    and every thing: Thing {
      is_same_spot(mirror, a.spot_for(thing), b.spot_for(mirror.thing(thing)))
    }
}

spec fn has_twins(mirror: Mirror, a: Logbook, b: Logbook) -> Bool {
  every entry in a.entries {
    any twin in b.entries { are_twins(mirror, entry, twin) }
  }
}

pub spec fn are_mirrored(mirror: Mirror, a: Logbook, b: Logbook) -> Bool {
  a.max_interval == b.max_interval and has_twins(mirror, a, b) and has_twins(mirror.back(), b, a)
}

// A tube that no entry moves is taken to start at midnight, and a lag doesn't put that any later.
pub spec fn starts_in_step(mirror: Mirror, book: Logbook, tube: Name) -> Bool {
  mirror.lag == 0 or is_mentioned(book, :tube(tube))
}

pub proof fn a_mirror_changes_no_journey(mirror: Mirror, a: Logbook, b: Logbook, tube: Name) {
  require are_mirrored(mirror, a, b) and starts_in_step(mirror, a, tube)
  claim fares_alike(a, b, tube)

  spec was = journey_of(a, tube)
  spec now = journey_of(b, tube)
  prove are_mirrored(mirror.back(), b, a)
  same_moves(mirror, a, b, :tube(tube))
  same_moves(mirror.back(), b, a, :tube(tube))
  prove is_mentioned(b, :tube(tube)) == is_mentioned(a, :tube(tube))
  same_span(mirror, a, b, tube)
  same_tally(mirror, a, b, tube)
  no_milder_extremes(mirror, a, b, tube)
  no_milder_extremes(mirror.back(), b, a, tube)
  no_fewer_doubts(mirror, a, b, tube)
  no_fewer_doubts(mirror.back(), b, a, tube)
  prove now.extremes?.coldest.degrees == was.extremes?.coldest.degrees
  prove now.extremes?.warmest.degrees == was.extremes?.warmest.degrees
  prove now.strays.is_empty() == was.strays.is_empty()
  prove now.unclear_moves.is_empty() == was.unclear_moves.is_empty()
  prove now.late_moves.is_empty() == was.late_moves.is_empty()
  prove every concern: Concern { applies(concern, now) == applies(concern, was) }
}

proof fn twins_move_alike(mirror: Mirror, a: Entry, b: Entry, thing: Thing) {
  require are_twins(mirror, a, b)
  claim moves(b, mirror.thing(thing)) == moves(a, thing)
}

proof fn same_moves(mirror: Mirror, a: Logbook, b: Logbook, thing: Thing) {
  require are_mirrored(mirror, a, b)
  claim every entry in a.entries {
    any twin in b.entries {
      twin.at == entry.at + mirror.lag
        and moves(twin, mirror.thing(thing)) == moves(entry, thing)
        and is_same_spot(mirror, entry.spot_for(thing), twin.spot_for(mirror.thing(thing)))
    }
  }
}

proof fn same_spot(mirror: Mirror, a: Logbook, b: Logbook, thing: Thing, minute: When) {
  require are_mirrored(mirror, a, b)
  claim is_same_spot(
    mirror,
    spot_at(a, thing, minute),
    spot_at(b, mirror.thing(thing), minute + mirror.lag),
  )

  same_moves(mirror, a, b, thing)
  same_moves(mirror.back(), b, a, mirror.thing(thing))
}

proof fn same_place(mirror: Mirror, a: Logbook, b: Logbook, thing: Thing, minute: When) {
  spec was = place_of(a, thing, minute)
  spec now = place_of(b, mirror.thing(thing), minute + mirror.lag)

  require are_mirrored(mirror, a, b)

  claim now.bag == was.bag.map(name => mirror.bag(name))
  claim now.cooler == was.cooler.map(name => mirror.cooler(name))
  claim is_same_custody(mirror, was.custody, now.custody)

  same_spot(mirror, a, b, thing, minute)
  if was.bag is some(bag) { same_spot(mirror, a, b, :bag(bag), minute) }
  if was.cooler is some(cooler) { same_spot(mirror, a, b, :cooler(cooler), minute) }
}

proof fn same_holding(mirror: Mirror, a: Logbook, b: Logbook, thing: Thing, minute: When) {
  spec twin = mirror.thing(thing)

  require are_mirrored(mirror, a, b)

  claim arrives(b, twin, minute + mirror.lag) == arrives(a, thing, minute)
  claim every container: Thing {
    holds(b, mirror.thing(container), twin, minute + mirror.lag)
      == holds(a, container, thing, minute)
  }

  same_place(mirror, a, b, thing, minute)
}

spec fn is_same_sample(mirror: Mirror, a: Sample?, b: Sample?) -> Bool {
  was = a else return b is none
  b is some(now) and now.at == was.at + mirror.lag and now.degrees == was.degrees
}

proof fn same_samples(mirror: Mirror, a: Logbook, b: Logbook, cooler: Name, minute: When) {
  spec twin = mirror.cooler(cooler)
  spec later = minute + mirror.lag

  require are_mirrored(mirror, a, b)

  claim is_same_sample(mirror, sample_before(a, cooler, minute), sample_before(b, twin, later))
  claim is_same_sample(mirror, sample_after(a, cooler, minute), sample_after(b, twin, later))

  prove mirror.back().cooler(twin) == cooler
}

proof fn arrives_no_later(mirror: Mirror, a: Logbook, b: Logbook, tube: Name) {
  require are_mirrored(mirror, a, b) and start_of(b, tube) == start_of(a, tube) + mirror.lag
  claim if first_arrival(a, tube) is some(was) {
    first_arrival(b, tube) is some(now) and now.at <= was.at + mirror.lag
  }

  if first_arrival(a, tube) is some(was) {
    same_place(mirror, a, b, :tube(tube), was.at)
    prove any twin in b.entries {
      twin.event is :delivery(_) and twin.at == was.at + mirror.lag
    }
  }
}

pub proof fn same_span(mirror: Mirror, a: Logbook, b: Logbook, tube: Name) {
  require are_mirrored(mirror, a, b) and starts_in_step(mirror, a, tube)
  claim requirement_of(b, tube) == requirement_of(a, tube)
  claim start_of(b, tube) == start_of(a, tube) + mirror.lag
  claim end_of(b, tube) == end_of(a, tube) + mirror.lag
  claim (first_arrival(b, tube) is none) == (first_arrival(a, tube) is none)
  claim if mirror.lag == 0 { first_arrival(b, tube) == first_arrival(a, tube) }

  same_moves(mirror, a, b, :tube(tube))
  same_moves(mirror.back(), b, a, :tube(tube))
  prove requirement_of(b, tube) == requirement_of(a, tube)
  prove start_of(b, tube) == start_of(a, tube) + mirror.lag
  arrives_no_later(mirror, a, b, tube)
  arrives_no_later(mirror.back(), b, a, tube)
  same_place(mirror, a, b, :tube(tube), end_of(a, tube))
}

proof fn same_state(
  mirror: Mirror,
  a: Logbook,
  b: Logbook,
  tube: Name,
  required: Requirement?,
  minute: When,
) {
  spec was = state_at(a, tube, required, minute)
  spec now = state_at(b, tube, required, minute + mirror.lag)

  require are_mirrored(mirror, a, b)

  claim now.condition == was.condition and now.place.is_signed_for() == was.place.is_signed_for()

  same_place(mirror, a, b, :tube(tube), minute)
  if was.place.cooler is some(cooler) { same_samples(mirror, a, b, cooler, minute) }
}

proof fn same_tally(mirror: Mirror, a: Logbook, b: Logbook, tube: Name) {
  require are_mirrored(mirror, a, b) and starts_in_step(mirror, a, tube)
  claim journey_of(a, tube).tally == journey_of(b, tube).tally

  same_span(mirror, a, b, tube)
  spec was = minutes_of(a, tube)
  spec now = minutes_of(b, tube)
  prove every i in 0..was.size {
    now[i].condition == was[i].condition
      and now[i].place.is_signed_for() == was[i].place.is_signed_for()
  } by {
    same_state(mirror, a, b, tube, requirement_of(a, tube), start_of(a, tube) + i)
  }

  same_counts(was, now, journey_of(a, tube).tally)
}

spec fn is_same_reading(mirror: Mirror, a: Measurement, b: Measurement) -> Bool {
  b.at == a.at + mirror.lag and b.cooler == mirror.cooler(a.cooler) and b.degrees == a.degrees
}

proof fn twin_bears_on(
  mirror: Mirror,
  a: Logbook,
  b: Logbook,
  reading: Measurement,
  twin: Measurement,
  minute: When,
) {
  require are_mirrored(mirror, a, b) and is_same_reading(mirror, reading, twin)
  require a.entries.has(reading.entry()) and bears_on(a, reading, minute)
  claim b.entries.has(twin.entry()) and bears_on(b, twin, minute + mirror.lag)

  prove b.entries.has(twin.entry())

  same_samples(mirror, a, b, reading.cooler, minute)
}

proof fn twin_counts(mirror: Mirror, a: Logbook, b: Logbook, tube: Name, reading: Measurement) {
  require are_mirrored(mirror, a, b)
    and starts_in_step(mirror, a, tube)
    and counts_for(a, reading, tube)
  claim any twin: Measurement {
    counts_for(b, twin, tube) and twin.degrees == reading.degrees
  }

  same_span(mirror, a, b, tube)
  spec twin = Measurement {
    ..reading,
    at: reading.at + mirror.lag,
    cooler: mirror.cooler(reading.cooler),
  }

  prove every minute in start_of(a, tube)..end_of(a, tube) {
    if of_tube(a, tube, minute).cooler == reading.cooler and bears_on(a, reading, minute) {
      counts_for(b, twin, tube)
    }
  } by {
    same_place(mirror, a, b, :tube(tube), minute)
    twin_bears_on(mirror, a, b, reading, twin, minute)
  }
}

proof fn no_milder_extremes(mirror: Mirror, a: Logbook, b: Logbook, tube: Name) {
  require are_mirrored(mirror, a, b) and starts_in_step(mirror, a, tube)
  claim if journey_of(a, tube).extremes is some(was) {
    journey_of(b, tube).extremes is some(now)
      and now.coldest.degrees <= was.coldest.degrees
      and now.warmest.degrees >= was.warmest.degrees
  }

  if journey_of(a, tube).extremes is some(was) {
    twin_counts(mirror, a, b, tube, was.coldest)
    twin_counts(mirror, a, b, tube, was.warmest)
  }
}

proof fn twin_was_delivered(mirror: Mirror, a: Logbook, b: Logbook, thing: Thing, minute: When) {
  require are_mirrored(mirror, a, b) and was_delivered(a, thing, minute)
  claim was_delivered(b, mirror.thing(thing), minute + mirror.lag)

  prove every entry in a.entries {
    arrives(b, mirror.thing(thing), entry.at + mirror.lag) == arrives(a, thing, entry.at)
  } by {
    same_holding(mirror, a, b, thing, entry.at)
  }

  prove mirror.back().thing(mirror.thing(thing)) == thing

  same_moves(mirror.back(), b, a, mirror.thing(thing))
}

// Whether it's a handover that names a container that the thing was in the minute before.
spec fn names_holder(book: Logbook, entry: Entry, thing: Thing) -> Bool {
  entry.event is :handover(given)
    and any other in given.things { holds(book, other, thing, entry.at - 1) }
}

proof fn twin_names_holder(
  mirror: Mirror,
  a: Logbook,
  b: Logbook,
  entry: Entry,
  twin: Entry,
  thing: Thing,
) {
  require are_mirrored(mirror, a, b) and are_twins(mirror, entry, twin)
  claim names_holder(b, twin, mirror.thing(thing)) == names_holder(a, entry, thing)

  same_place(mirror, a, b, thing, entry.at - 1)
  spec place = place_of(a, thing, entry.at - 1)
  if place.bag is some(bag) { twins_move_alike(mirror, entry, twin, :bag(bag)) }
  if place.cooler is some(cooler) { twins_move_alike(mirror, entry, twin, :cooler(cooler)) }
}

proof fn twin_comes_out_unclearly(
  mirror: Mirror,
  a: Logbook,
  b: Logbook,
  entry: Entry,
  twin: Entry,
  thing: Thing,
) {
  require are_mirrored(mirror, a, b) and are_twins(mirror, entry, twin)
  require comes_out_unclearly(a, entry, thing)
  claim comes_out_unclearly(b, twin, mirror.thing(thing))

  spec swapped = mirror.thing(thing)
  spec back = mirror.back()
  prove are_mirrored(back, b, a)
  twins_move_alike(mirror, entry, twin, thing)
  same_place(mirror, a, b, thing, entry.at - 1)
  twin_names_holder(mirror, a, b, entry, twin, thing)
  prove back.thing(swapped) == thing
  prove every witness in b.entries {
    every original in a.entries {
      if are_twins(back, witness, original) {
        moves(original, thing) == moves(witness, swapped)
          and names_holder(a, original, thing) == names_holder(b, witness, swapped)
      }
    }
  } by {
    twins_move_alike(back, witness, original, swapped)
    twin_names_holder(back, b, a, witness, original, swapped)
  }

  if was_delivered(b, swapped, twin.at) { twin_was_delivered(back, b, a, swapped, twin.at) }
}

proof fn twin_is_stale(mirror: Mirror, a: Logbook, b: Logbook, thing: Thing, minute: When) {
  require are_mirrored(mirror, a, b) and is_stale(a, thing, minute)
  claim is_stale(b, mirror.thing(thing), minute + mirror.lag)

  same_place(mirror, a, b, thing, minute)
  twin_was_delivered(mirror, a, b, thing, minute)
  same_moves(mirror.back(), b, a, mirror.thing(thing))
}

proof fn twin_is_unclear_for(
  mirror: Mirror,
  a: Logbook,
  b: Logbook,
  entry: Entry,
  twin: Entry,
  tube: Name,
) {
  require are_mirrored(mirror, a, b)
    and are_twins(mirror, entry, twin)
    and is_unclear_for(a, entry, tube)
  claim is_unclear_for(b, twin, tube)

  same_place(mirror, a, b, :tube(tube), entry.at)
  if comes_out_unclearly(a, entry, :tube(tube)) {
    twin_comes_out_unclearly(mirror, a, b, entry, twin, :tube(tube))
  } else if of_tube(a, tube, entry.at).bag is some(bag)
      and comes_out_unclearly(a, entry, :bag(bag)) {
    twin_comes_out_unclearly(mirror, a, b, entry, twin, :bag(bag))
  } else if entry.spot_for(:tube(tube)) is some(:in_bag(filled)) {
    twin_is_stale(mirror, a, b, :bag(filled), entry.at)
  }
}

proof fn twin_travels_on(
  mirror: Mirror,
  a: Logbook,
  b: Logbook,
  container: Thing,
  tube: Name,
  minute: Minute,
) {
  require are_mirrored(mirror, a, b) and travels_on(a, container, tube, minute)
  claim travels_on(b, mirror.thing(container), tube, minute + mirror.lag)

  same_place(mirror, a, b, :tube(tube), minute)
  same_holding(mirror, a, b, outermost(tube, of_tube(a, tube, minute)), minute - 1)
  same_holding(mirror, a, b, container, minute)
  prove not is_reused(b, mirror.thing(container), minute + mirror.lag)
  same_moves(mirror, a, b, container)
}

proof fn no_fewer_doubts(mirror: Mirror, a: Logbook, b: Logbook, tube: Name) {
  require are_mirrored(mirror, a, b) and starts_in_step(mirror, a, tube)
  claim if makes_unclear_move(a, tube) { makes_unclear_move(b, tube) }
  claim if has_doubtful_delivery(a, tube) { has_doubtful_delivery(b, tube) }

  same_span(mirror, a, b, tube)
  prove every entry in a.entries {
    every twin in b.entries {
      if are_twins(mirror, entry, twin) and is_unclear_for(a, entry, tube) {
        is_unclear_for(b, twin, tube)
      }
    }
  } by {
    twin_is_unclear_for(mirror, a, b, entry, twin, tube)
  }

  if first_arrival(a, tube) is some(arrival) {
    prove every container: Thing {
      if travels_on(a, container, tube, arrival.at) {
        travels_on(b, mirror.thing(container), tube, arrival.at + mirror.lag)
      }
    } by {
      twin_travels_on(mirror, a, b, container, tube, arrival.at)
    }
  }
}
