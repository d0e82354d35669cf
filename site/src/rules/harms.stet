// Proofs that neither doubtful paperwork nor a generous allowance can get a spoiled tube past the
// laboratory. Nothing here runs.
import ./climate { evidence_at, surround }
import ./deliveries { is_reused, travels_on }
import ./entry { Degrees, Entry, Minute, Name, Spot, Thing }
import ./extremes { Measurement }
import ./journey {
  arrival_at, counts_for, end_of, journey_of, makes_unclear_move, minutes_of, requirement_of,
  start_of,
}
import ./logbook { Logbook }
import ./moves { moves }
import ./receipt { is_intact }
import ./stretches { state_at }
import ./unclear { comes_out_unclearly, is_stale, is_unclear_for, was_delivered }
import ./whereabouts { arrives, holds, of_tube, spot_at }

// Whether an entry moves the thing in a way that can't be squared with its staying in the cooler. A
// slip never does, since it may be about another bag of the same name.
spec fn is_taken_out(book: Logbook, thing: Thing, cooler: Name, minute: Minute) -> Bool {
  any entry in book.entries {
    entry.at == minute and moves(entry, thing) and match entry.event {
      :repack(_) => true
      :handover(given) => not given.things.has(:cooler(cooler))
      else => false
    }
  }
}

// An intact tube stops sharing its cooler's warm and unsigned minutes only when some entry says
// that it came out.
pub proof fn no_intact_tube_slips_out(book: Logbook, tube: Name, minute: Minute, cooler: Name) {
  spec was = of_tube(book, tube, minute - 1)

  require start_of(book, tube) < minute < end_of(book, tube)
  require was.cooler == cooler and of_tube(book, tube, minute).cooler != cooler

  claim if is_intact(journey_of(book, tube)) {
    is_taken_out(book, :tube(tube), cooler, minute)
      or (was.bag is some(bag) and is_taken_out(book, :bag(bag), cooler, minute))
  }

  // What moved is the tube itself, or else its bag.
  spec is_moved = any entry in book.entries { entry.at == minute and moves(entry, :tube(tube)) }
  spec thing = if not is_moved and was.bag is some(bag) { Thing.bag(bag) } else { Thing.tube(tube) }
  if is_intact(journey_of(book, tube)) {
    // The rest follows from this: any entry that takes an intact tube out does so clearly.
    prove not makes_unclear_move(book, tube)
    prove is_moved or spot_at(book, :tube(tube), minute) == spot_at(book, :tube(tube), minute - 1)
    prove spot_at(book, thing, minute) != spot_at(book, thing, minute - 1) or is_moved
    prove any entry in book.entries { entry.at == minute and moves(entry, thing) }
    prove every entry in book.entries {
      if entry.at == minute and moves(entry, thing) {
        is_taken_out(book, thing, cooler, minute) or was_delivered(book, thing, minute)
      }
    } by {
      if entry.at == minute and moves(entry, thing) {
        a_clear_move_is_plain(book, tube, entry, thing, cooler)
      }
    }

    a_tube_on_its_way_is_undelivered(book, tube, minute)
    if was.bag is some(bag) { its_bag_is_undelivered(book, tube, bag, minute - 1) }
  }
}

proof fn a_clear_move_is_plain(
  book: Logbook,
  tube: Name,
  entry: Entry,
  thing: Thing,
  cooler: Name,
) {
  require book.entries.has(entry) and moves(entry, thing) and not is_unclear_for(book, entry, tube)
  require start_of(book, tube) < entry.at < end_of(book, tube)
  require thing == Thing.tube(tube)
    or (thing is :bag(_) and holds(book, thing, :tube(tube), entry.at))
  require holds(book, :cooler(cooler), thing, entry.at - 1)
  require not holds(book, :cooler(cooler), thing, entry.at)
  claim is_taken_out(book, thing, cooler, entry.at) or was_delivered(book, thing, entry.at)

  prove spot_at(book, thing, entry.at) == entry.spot_for(thing)
  prove if entry.event is :delivery(_) { arrival_at(book, tube, entry.at) is not none }
  prove entry.event is not :delivery(_)
  prove entry.event is not :pickup(_) or thing is :bag(_)
  prove not comes_out_unclearly(book, entry, thing)
}

proof fn a_tube_on_its_way_is_undelivered(book: Logbook, tube: Name, minute: Minute) {
  require requirement_of(book, tube) is not none
    and start_of(book, tube) < minute < end_of(book, tube)
  claim not was_delivered(book, :tube(tube), minute)
}

// A bag's delivery would have ended the journey of a tube that was in it by then, and made the move
// of one that was put in afterward unclear.
proof fn its_bag_is_undelivered(book: Logbook, tube: Name, bag: Name, minute: Minute) {
  require is_intact(journey_of(book, tube)) and start_of(book, tube) <= minute < end_of(book, tube)
  require of_tube(book, tube, minute).bag == bag and of_tube(book, tube, minute).cooler is not none
  claim not was_delivered(book, :bag(bag), minute + 1)

  if book.latest(entry => entry.at <= minute and moves(entry, :tube(tube))) is some(put) {
    prove put.spot_for(:tube(tube)) == Spot.in_bag(bag)
    prove start_of(book, tube) <= put.at and not is_unclear_for(book, put, tube)
    prove every delivery in book.entries {
      not (delivery.event is :delivery(_)
        and put.at <= delivery.at <= minute
        and arrives(book, :bag(bag), delivery.at))
    } by {
      if put.at <= delivery.at <= minute and arrives(book, :bag(bag), delivery.at) {
        prove spot_at(book, :tube(tube), delivery.at) == Spot.in_bag(bag)
        prove arrival_at(book, tube, delivery.at) is not none
      }
    }

    if was_delivered(book, :bag(bag), minute + 1) {
      prove every entry in book.entries {
        not (put.at <= entry.at <= minute and moves(entry, :bag(bag)))
      }

      prove put.event is :repack(_)
      prove spot_at(book, :bag(bag), put.at) == spot_at(book, :bag(bag), minute)

      // So that repacking was an unclear move, which no intact tube makes.
      prove is_stale(book, :bag(bag), put.at)
    }
  }
}

// An intact tube gets a cooler's readings only if an entry put it or its bag in that cooler, and
// the laboratory hasn't received the cooler since, when it may have been emptied.
pub proof fn no_intact_tube_has_a_stale_cooler(
  book: Logbook,
  tube: Name,
  minute: Minute,
  cooler: Name,
) {
  spec place = of_tube(book, tube, minute)
  spec packed = if place.bag is some(bag) { Thing.bag(bag) } else { Thing.tube(tube) }

  require start_of(book, tube) <= minute < end_of(book, tube) and place.cooler == cooler

  claim if is_intact(journey_of(book, tube)) {
    any packing in book.entries {
      packing.at <= minute
        and packing.spot_for(packed) == Spot.in_cooler(cooler)
        and every entry in book.entries {
          not (packing.at <= entry.at <= minute
            and entry.event is :delivery(_)
            and moves(entry, :cooler(cooler)))
        }
    }
  }

  if is_intact(journey_of(book, tube)) {
    if place.bag is some(bag) { its_bag_is_undelivered(book, tube, bag, minute) }

    prove spot_at(book, packed, minute) == Spot.in_cooler(cooler)
    if book.latest(entry => entry.at <= minute and moves(entry, packed)) is some(packing) {
      prove packing.spot_for(packed) == Spot.in_cooler(cooler)
      prove every entry in book.entries {
        not (packing.at <= entry.at <= minute
          and entry.event is :delivery(_)
          and moves(entry, :cooler(cooler)))
      } by {
        if packing.at <= entry.at <= minute
            and entry.event is :delivery(_)
            and moves(entry, :cooler(cooler)) {
          delivered_with_its_cooler(book, packed, cooler, entry, minute)
        }
      }
    }
  }
}

proof fn delivered_with_its_cooler(
  book: Logbook,
  thing: Thing,
  cooler: Name,
  delivery: Entry,
  minute: Minute,
) {
  require book.entries.has(delivery) and delivery.event is :delivery(_)
  require moves(delivery, :cooler(cooler)) and delivery.at <= minute
  require spot_at(book, thing, minute) == Spot.in_cooler(cooler)
  require every entry in book.entries {
    not (delivery.at < entry.at <= minute and moves(entry, thing))
  }

  claim was_delivered(book, thing, minute + 1)

  prove spot_at(book, thing, delivery.at) == Spot.in_cooler(cooler)
  prove spot_at(book, :cooler(cooler), delivery.at) == delivery.spot_for(:cooler(cooler))
  prove arrives(book, thing, delivery.at)
}

// No later entry shows an intact tube anywhere but where it was delivered, or in other hands,
// unless its bag or cooler is filled again.
pub proof fn an_intact_tube_stays_delivered(book: Logbook, tube: Name, minute: Minute) {
  spec end = end_of(book, tube)

  require end <= minute and is_intact(journey_of(book, tube))

  claim of_tube(book, tube, minute) == of_tube(book, tube, end) or any container: Thing {
    holds(book, container, :tube(tube), end) and is_reused(book, container, end)
  }

  if not any container: Thing {
    holds(book, container, :tube(tube), end) and is_reused(book, container, end)
  } {
    prove arrives(book, :tube(tube), end)

    // The tube stays where it was put, and so does each container round it.
    prove spot_at(book, :tube(tube), minute) == spot_at(book, :tube(tube), end)
    prove every container: Thing {
      if holds(book, container, :tube(tube), end) {
        spot_at(book, container, minute) == spot_at(book, container, end)
      }
    } by {
      if holds(book, container, :tube(tube), end) {
        prove arrives(book, container, end)
        prove not travels_on(book, container, tube, end)
        prove every entry in book.entries { entry.at <= end or not moves(entry, container) }
      }
    }
  }
}

// No thermometer ever showed an intact tube's cooler beyond the limits on its slip, while the tube
// was in it or just as it left.
pub proof fn no_intact_tube_was_seen_to_spoil(
  book: Logbook,
  tube: Name,
  slip: Entry,
  reading: Measurement,
  minute: Minute,
) {
  require book.entries.has(slip) and book.entries.has(reading.entry())
  require start_of(book, tube) <= minute < end_of(book, tube) and minute <= reading.at <= minute + 1
  require of_tube(book, tube, minute).cooler == reading.cooler

  claim if is_intact(journey_of(book, tube)) and slip.requirement_for(tube) is some(required) {
    not (required.never_below is some(lowest) and reading.degrees < lowest)
      and not (required.never_above is some(highest) and reading.degrees > highest)
  }

  prove counts_for(book, reading, tube)
}

// The coldest and the warmest never look better than the minutes. A warm minute shows in the
// warmest and a too cold one in the coldest, and a tube with no readings has only unknown minutes.
pub proof fn the_extremes_hide_no_minute(book: Logbook, tube: Name, minute: Minute) {
  spec trip = journey_of(book, tube)
  spec condition = state_at(book, tube, trip.required, minute).condition

  require trip.start <= minute < trip.end

  claim condition == :unknown
    or (trip.extremes is some(seen)
      and trip.required is some(required)
      and (condition != :warm or seen.warmest.degrees > required.high)
      and (condition != :too_cold or seen.coldest.degrees < required.low))
  claim if condition == :unknown { trip.are_extremes_incomplete() }

  prove minutes_of(book, tube)[minute - trip.start].condition == condition
  if of_tube(book, tube, minute).cooler is some(cooler) {
    match evidence_at(book, cooler, minute) {
      :between(before, after) => {
        spec first = Measurement { at: before.at, cooler, degrees: before.degrees }
        spec second = Measurement { at: after.at, cooler, degrees: after.degrees }
        prove book.entries.has(first.entry()) and book.entries.has(second.entry())
        prove surround(book, cooler, minute, first.entry(), second.entry())
        prove counts_for(book, first, tube) and counts_for(book, second, tube)
      }
      :lone(only) => {
        prove counts_for(book, Measurement { at: only.at, cooler, degrees: only.degrees }, tube)
      }
      :missing => {}
    }
  }
}
