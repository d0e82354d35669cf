// Proofs of what each kind of entry moves, which every other proof starts from. Nothing here runs.
import ./entry { Entry, Minute, Name, Spot, Thing }
import ./journey { first_arrival, start_of }
import ./logbook { Logbook }
import ./whereabouts { Whereabouts, of_bag, of_tube, spot_at }

// Whether the entry puts the thing somewhere, even if that's where it was already.
pub spec fn moves(entry: Entry, thing: Thing) -> Bool {
  match (entry.event, thing) {
    (:pickup(slip), :tube(tube)) => slip.tubes.has(tube)
    (:pickup(slip), :bag(bag)) => slip.bag == bag
    (:pickup(slip), :cooler(cooler)) => slip.cooler == cooler
    (:repack(repack), :tube(tube)) => repack.tubes.has(tube)
    (:repack(repack), :bag(bag)) =>
      repack.bags.has(bag) or (repack.bag == bag and repack.cooler is not none)
    (:repack(_), :cooler(_)) => false
    (:handover(given), _) => given.things.has(thing)
    (:delivery(given), _) => given.things.has(thing)
    (:reading(_), _) => false
  }
}

pub proof fn moves_only_what_it_names(entry: Entry, thing: Thing) {
  claim (entry.spot_for(thing) is not none) == moves(entry, thing)
}

pub spec fn place_of(book: Logbook, thing: Thing, minute: Int) -> Whereabouts {
  match thing {
    :tube(tube) => of_tube(book, tube, minute)
    :bag(bag) => of_bag(book, bag, minute)
    :cooler(_) => Whereabouts {
      custody: if spot_at(book, thing, minute) is some(:out(custody)) {
        custody
      } else {
        :unrecorded
      },
    }
  }
}

// A slip's tubes are in just the containers that it names, and its courier has signed for them all.
// So a slip that names a bag and no cooler takes that bag out of any cooler.
pub proof fn a_pickup_packs_and_signs(book: Logbook, entry: Entry, thing: Thing) {
  require book.entries.has(entry) and moves(entry, thing)
  claim if entry.event is :pickup(slip) {
    place_of(book, thing, entry.at) == Whereabouts {
      bag: if thing is :tube(_) { slip.bag } else { none },
      cooler: if thing is :cooler(_) { none } else { slip.cooler },
      custody: :signed(slip.place, slip.courier),
    }
  }

  prove every moved: Thing {
    if moves(entry, moved) { spot_at(book, moved, entry.at) == entry.spot_for(moved) }
  }
}

// A bag that's filled stays where it was, unless the repacking names a cooler for it.
pub proof fn a_repacking_packs(book: Logbook, entry: Entry, thing: Thing) {
  require book.entries.has(entry) and moves(entry, thing)

  spec found = place_of(book, thing, entry.at)
  claim if entry.event is :repack(repack) {
    found.bag == (if thing is :tube(_) { repack.bag } else { none })
      and (repack.cooler is none or found.cooler == repack.cooler)
  }
}

// Whatever these name is taken out of its container, even if they name that container too.
pub proof fn a_handover_or_delivery_takes_out(book: Logbook, entry: Entry, thing: Thing) {
  require book.entries.has(entry) and moves(entry, thing)

  spec found = place_of(book, thing, entry.at)
  claim if entry.event is :handover(given) {
    found == Whereabouts {
      custody: if given.signer is some(person) {
        :signed(given.place, person)
      } else {
        :left(given.place)
      },
    }
  }

  claim if entry.event is :delivery(given) {
    found == Whereabouts { custody: :delivered(given.place, given.receiver, entry.at) }
  }
}

// A tube stays as it is through a minute in which no entry moves it, its bag or its cooler.
pub proof fn nothing_moves_by_itself(book: Logbook, tube: Name, minute: Minute) {
  spec was = of_tube(book, tube, minute - 1)

  require every entry in book.entries {
    entry.at != minute
      or not any thing: Thing { moves(entry, thing) and is_or_holds(thing, tube, was) }
  }

  claim of_tube(book, tube, minute) == was
}

spec fn is_or_holds(thing: Thing, tube: Name, place: Whereabouts) -> Bool {
  match thing {
    :tube(name) => name == tube
    :bag(name) => place.bag == name
    :cooler(name) => place.cooler == name
  }
}

// Nobody is held to have signed for a tube unless, by then, they had signed a slip or a handover
// for it or for what it's in.
pub proof fn no_signature_is_invented(book: Logbook, tube: Name, minute: Minute) {
  spec found = of_tube(book, tube, minute)
  claim found.is_signed_for() == (found.custody is :signed(_, _))
  claim if found.custody is :signed(_, person) {
    any entry in book.entries {
      entry.at <= minute and is_signed_by(entry, person) and moves(entry, outermost(tube, found))
    }
  }
}

pub spec fn outermost(tube: Name, place: Whereabouts) -> Thing {
  if place.cooler is some(cooler) { return :cooler(cooler) }
  if place.bag is some(bag) { :bag(bag) } else { :tube(tube) }
}

spec fn is_signed_by(entry: Entry, person: Name) -> Bool {
  match entry.event {
    :pickup(slip) => slip.courier == person
    :handover(given) => given.signer == person
    else => false
  }
}

// A tube has arrived only if a delivery names it, or what it was in, and that delivery gives the
// receipt its place, its receiver and its time.
pub proof fn no_arrival_is_invented(book: Logbook, tube: Name) {
  claim if first_arrival(book, tube) is some(arrival) {
    any entry in book.entries {
      entry.event is :delivery(given)
        and (given.place, given.receiver, entry.at) == (arrival.place, arrival.receiver, arrival.at)
        and given.things.has(outermost(tube, of_tube(book, tube, entry.at)))
    }
  }

  if first_arrival(book, tube) is some(arrival) {
    spec carrier = outermost(tube, of_tube(book, tube, arrival.at))
    spec received = Spot.out(:delivered(arrival.place, arrival.receiver, arrival.at))
    prove any entry in book.entries { entry.spot_for(carrier) == received }
  }
}

// A journey goes on past no delivery of the tube, or of what it was in.
pub proof fn no_delivery_is_missed(book: Logbook, tube: Name, entry: Entry) {
  require book.entries.has(entry) and start_of(book, tube) <= entry.at
  require entry.event is :delivery(given)
    and given.things.has(outermost(tube, of_tube(book, tube, entry.at)))
  claim first_arrival(book, tube) is some(arrival) and arrival.at <= entry.at
}
