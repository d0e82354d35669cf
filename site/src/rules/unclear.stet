// Unclear moves, whose paperwork can be read in two ways. They change no place and no minute, only
// the verdict. The rule comes first, and then the code, where `compute_x` is proved to equal the
// rule's `x`.
import ./entry { Entry, Name, Thing }
import ./logbook { Logbook }
import ./moves { moves, place_of }
import ./whereabouts { arrives, compute_arrives, holds, of_thing, spot_at }

// The entry took `bag`, or else the tube itself, out of those containers. If it's a repacking, it
// put the tube into `bag`, which may have come out of them since it was delivered.
pub data UnclearMove { entry: Entry, bag: Name?, out_of: List<Thing> }

// Whether the entry takes the thing out of a container, though its writer may not have meant to.
pub spec fn comes_out_unclearly(book: Logbook, entry: Entry, thing: Thing) -> Bool {
  before = entry.at - 1
  is_ambiguous = moves(entry, thing) and match entry.event {
    :pickup(slip) =>
      thing is :bag(_) and place_of(book, thing, before).cooler is some(was) and slip.cooler != was
    :handover(given) => any other in given.things { holds(book, other, thing, before) }
    else => false
  }

  is_ambiguous and not is_confirmed(book, entry, thing) and not was_delivered(book, thing, entry.at)
}

// Whether a handover or a repacking in the same minute shows that the entry's move was meant.
pub spec fn is_confirmed(book: Logbook, entry: Entry, thing: Thing) -> Bool {
  any witness in book.entries {
    witness.at == entry.at and moves(witness, thing) and match witness.event {
      :handover(given) => every other in given.things {
        not holds(book, other, thing, entry.at - 1)
      }
      :repack(_) => witness.spot_for(thing) == entry.spot_for(thing)
      else => false
    }
  }
}

// Whether the thing was delivered before that minute, and hasn't been put anywhere since.
pub spec fn was_delivered(book: Logbook, thing: Thing, minute: Int) -> Bool {
  any delivery in book.entries {
    delivery.event is :delivery(_)
      and delivery.at < minute
      and arrives(book, thing, delivery.at)
      and every other in book.entries {
        not (delivery.at < other.at < minute and moves(other, thing))
      }
  }
}

// Whether the thing is still in the cooler that it was delivered in, for all that the entries say.
pub spec fn is_stale(book: Logbook, thing: Thing, minute: Int) -> Bool {
  place_of(book, thing, minute).cooler is not none
    and was_delivered(book, thing, minute)
    and every entry in book.entries { entry.at != minute or not moves(entry, thing) }
}

// A tube makes a bag's move if it's in the bag afterward, as a slip's new tubes are.
pub spec fn is_unclear_for(book: Logbook, entry: Entry, tube: Name) -> Bool {
  comes_out_unclearly(book, entry, :tube(tube))
    or (place_of(book, :tube(tube), entry.at).bag is some(bag)
      and comes_out_unclearly(book, entry, :bag(bag)))
    or (entry.event is :repack(_)
      and entry.spot_for(:tube(tube)) is some(:in_bag(filled))
      and is_stale(book, :bag(filled), entry.at))
}

pub fn unclear_move(book: Logbook, entry: Entry, tube: Name) -> UnclearMove? {
  claim if book.entries.has(entry) { (result is not none) == is_unclear_for(book, entry, tube) }
  claim if result is some(found) {
    found.entry == entry and found.bag == place_of(book, :tube(tube), entry.at).bag
  }

  claim every container: Thing {
    if result is some(found) {
      moved = if found.bag is some(bag) { Thing.bag(bag) } else { Thing.tube(tube) }
      found.out_of.has(container) == holds(book, container, moved, entry.at - 1)
    }
  }

  if not could_be_unclear(entry, tube) { return none }
  bag: Name? = if spot_at(book, :tube(tube), entry.at) is some(:in_bag(name)) { name } else { none }
  thing = if bag is some(name) { Thing.bag(name) } else { Thing.tube(tube) }
  is_doubtful = if entry.event is :repack(_) {
    compute_is_stale(book, thing, entry.at)
  } else {
    compute_comes_out_unclearly(book, entry, thing)
  }

  if not is_doubtful { return none }
  UnclearMove { entry, bag, out_of: of_thing(book, thing, entry.at - 1).containers() }
}

// Most entries are ruled out here, with no search of the logbook.
fn could_be_unclear(entry: Entry, tube: Name) -> Bool {
  match entry.event {
    :pickup(slip) => slip.bag is not none
    :repack(repack) => repack.bag is not none and repack.cooler is none and repack.tubes.has(tube)
    :handover(given) => given.things.any(thing => thing is not :cooler(_))
    else => false
  }
}

fn compute_comes_out_unclearly(book: Logbook, entry: Entry, thing: Thing) -> Bool {
  claim if book.entries.has(entry)
      and (entry.event is :handover(_) or (entry.event is :pickup(_) and thing is :bag(_))) {
    result == comes_out_unclearly(book, entry, thing)
  }

  spot = entry.spot_for(thing) else return false
  out_of = of_thing(book, thing, entry.at - 1).containers()
  prove every container: Thing {
    out_of.has(container) == holds(book, container, thing, entry.at - 1)
  }

  if out_of.is_empty() or (spot is :in_cooler(cooler) and out_of.has(:cooler(cooler))) {
    return false
  }

  if book.entries.any(other => other.at == entry.at and confirms(other, thing, out_of)) {
    return false
  }

  prove holds(book, out_of[0], thing, entry.at - 1)
  prove if book.entries.has(entry) { not confirms(entry, thing, out_of) }
  not compute_was_delivered(book, thing, entry.at)
}

// Whether the entry leaves no doubt that the thing came out of those containers.
fn confirms(entry: Entry, thing: Thing, containers: [Thing]) -> Bool {
  entry.spot_for(thing) is not none and match entry.event {
    :handover(given) => not containers.any(container => given.things.has(container))
    :repack(_) => true
    else => false
  }
}

fn compute_is_stale(book: Logbook, thing: Thing, minute: Int) -> Bool {
  claim result == is_stale(book, thing, minute)

  of_thing(book, thing, minute).cooler is not none
    and not book.entries.any(entry => entry.at == minute and entry.spot_for(thing) is not none)
    and compute_was_delivered(book, thing, minute)
}

fn compute_was_delivered(book: Logbook, thing: Thing, minute: Int) -> Bool {
  claim result == was_delivered(book, thing, minute)

  put = book.latest(entry => entry.at < minute and entry.spot_for(thing) is not none)
    else return false
  book.entries.any(
    entry => entry.event is :delivery(_)
      and put.at <= entry.at < minute
      and compute_arrives(book, thing, entry.at)
  )
}
