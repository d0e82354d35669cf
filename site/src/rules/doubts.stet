// Paperwork that can be read in two ways. It changes no move and no minute, only the verdict.
import ./entry { Entry, Minute, Name, Spot, Thing }
import ./logbook { Logbook }
import ./moves { moves, outermost, place_of }
import ./whereabouts { of_thing, of_tube, spot_at }

// The entry took `bag`, or else the tube itself, out of those containers. If it's a repacking, it
// put the tube into `bag`, which may have come out of them since it was delivered.
pub data UnclearMove { entry: Entry, bag: Name?, out_of: List<Thing> }

// A bag or cooler that a tube was delivered in, and when it was first moved after that.
pub data LateMove { container: Thing, at: Minute }

// Whether the thing is inside the container at that minute, even with a bag between them.
pub spec fn holds(book: Logbook, container: Thing, thing: Thing, minute: Int) -> Bool {
  match container {
    :tube(_) => false
    :bag(bag) => place_of(book, thing, minute).bag == bag
    :cooler(cooler) => place_of(book, thing, minute).cooler == cooler
  }
}

// Whether the laboratory signs for the thing, or for what it's in, at that very minute.
pub spec fn arrives(book: Logbook, thing: Thing, minute: Int) -> Bool {
  place_of(book, thing, minute).custody is :delivered(_, _, at) and at == minute
}

// Whether the entry takes the thing out of a container, though its writer may not have meant to.
pub spec fn is_unclear(book: Logbook, entry: Entry, thing: Thing) -> Bool {
  before = entry.at - 1
  is_ambiguous = moves(entry, thing) and match entry.event {
    :pickup(slip) =>
      thing is :bag(_) and place_of(book, thing, before).cooler is some(was) and slip.cooler != was
    :handover(given) => any other in given.things { holds(book, other, thing, before) }
    else => false
  }

  is_ambiguous and not is_confirmed(book, entry, thing) and not was_delivered(book, thing, entry.at)
}

// Whether a handover or a repacking in the same minute shows that the entry's move was meant.
pub spec fn is_confirmed(book: Logbook, entry: Entry, thing: Thing) -> Bool {
  any witness in book.entries {
    witness.at == entry.at and moves(witness, thing) and match witness.event {
      :handover(given) => every other in given.things {
        not holds(book, other, thing, entry.at - 1)
      }
      :repack(_) => witness.spot_for(thing) == entry.spot_for(thing)
      else => false
    }
  }
}

// Whether the thing was delivered before that minute, and hasn't been put anywhere since.
pub spec fn was_delivered(book: Logbook, thing: Thing, minute: Int) -> Bool {
  any delivery in book.entries {
    delivery.event is :delivery(_)
      and delivery.at < minute
      and arrives(book, thing, delivery.at)
      and every other in book.entries {
        not (delivery.at < other.at < minute and moves(other, thing))
      }
  }
}

// Whether the thing is still in the cooler that it was delivered in, for all that the entries say.
pub spec fn is_stale(book: Logbook, thing: Thing, minute: Int) -> Bool {
  place_of(book, thing, minute).cooler is not none
    and was_delivered(book, thing, minute)
    and every entry in book.entries { entry.at != minute or not moves(entry, thing) }
}

// A tube makes a bag's move if it's in the bag afterward, as a slip's new tubes are.
pub spec fn moves_unclearly(book: Logbook, entry: Entry, tube: Name) -> Bool {
  is_unclear(book, entry, :tube(tube))
    or (place_of(book, :tube(tube), entry.at).bag is some(bag)
      and is_unclear(book, entry, :bag(bag)))
    or (entry.event is :repack(_)
      and entry.spot_for(:tube(tube)) is some(:in_bag(filled))
      and is_stale(book, :bag(filled), entry.at))
}

pub fn unclear_move(book: Logbook, entry: Entry, tube: Name) -> UnclearMove? {
  claim if book.entries.has(entry) { (result is not none) == moves_unclearly(book, entry, tube) }
  claim if result is some(found) {
    found.entry == entry and found.bag == place_of(book, :tube(tube), entry.at).bag
  }

  claim every container: Thing {
    if result is some(found) {
      moved = if found.bag is some(bag) { Thing.bag(bag) } else { Thing.tube(tube) }
      found.out_of.has(container) == holds(book, container, moved, entry.at - 1)
    }
  }

  if not could_be_unclear(entry, tube) { return none }
  bag: Name? = if spot_at(book, :tube(tube), entry.at) is some(:in_bag(name)) { name } else { none }
  thing = if bag is some(name) { Thing.bag(name) } else { Thing.tube(tube) }
  is_doubtful = if entry.event is :repack(_) {
    is_still_as_delivered(book, thing, entry.at)
  } else {
    comes_out_unclearly(book, entry, thing)
  }

  if not is_doubtful { return none }
  UnclearMove { entry, bag, out_of: of_thing(book, thing, entry.at - 1).containers() }
}

// Most entries are ruled out here, with no search of the logbook.
fn could_be_unclear(entry: Entry, tube: Name) -> Bool {
  match entry.event {
    :pickup(slip) => slip.bag is not none
    :repack(repack) => repack.bag is not none and repack.cooler is none and repack.tubes.has(tube)
    :handover(given) => given.things.any(thing => thing is not :cooler(_))
    else => false
  }
}

fn comes_out_unclearly(book: Logbook, entry: Entry, thing: Thing) -> Bool {
  claim if book.entries.has(entry)
      and (entry.event is :handover(_) or (entry.event is :pickup(_) and thing is :bag(_))) {
    result == is_unclear(book, entry, thing)
  }

  spot = entry.spot_for(thing) else return false
  out_of = of_thing(book, thing, entry.at - 1).containers()
  prove every container: Thing {
    out_of.has(container) == holds(book, container, thing, entry.at - 1)
  }

  if out_of.is_empty() or (spot is :in_cooler(cooler) and out_of.has(:cooler(cooler))) {
    return false
  }

  if book.entries.any(other => other.at == entry.at and confirms(other, thing, out_of)) {
    return false
  }

  prove holds(book, out_of[0], thing, entry.at - 1)
  prove if book.entries.has(entry) { not confirms(entry, thing, out_of) }
  not was_left_from_a_delivery(book, thing, entry.at)
}

// Whether the entry leaves no doubt that the thing came out of those containers.
fn confirms(entry: Entry, thing: Thing, containers: [Thing]) -> Bool {
  entry.spot_for(thing) is not none and match entry.event {
    :handover(given) => not containers.any(container => given.things.has(container))
    :repack(_) => true
    else => false
  }
}

fn is_still_as_delivered(book: Logbook, thing: Thing, minute: Int) -> Bool {
  claim result == is_stale(book, thing, minute)

  of_thing(book, thing, minute).cooler is not none
    and not book.entries.any(entry => entry.at == minute and entry.spot_for(thing) is not none)
    and was_left_from_a_delivery(book, thing, minute)
}

fn was_left_from_a_delivery(book: Logbook, thing: Thing, minute: Int) -> Bool {
  claim result == was_delivered(book, thing, minute)

  put = book.latest(entry => entry.at < minute and entry.spot_for(thing) is not none)
    else return false
  book.entries.any(
    entry => entry.event is :delivery(_)
      and put.at <= entry.at < minute
      and is_received(book, thing, entry.at)
  )
}

fn is_received(book: Logbook, thing: Thing, minute: Int) -> Bool {
  claim result == arrives(book, thing, minute)

  of_thing(book, thing, minute).custody is :delivered(_, _, at) and at == minute
}

// Whether a tube that's delivered at this minute had come in that container. A delivery takes out
// whatever it names, so what held that is found a minute earlier.
spec fn comes_in(book: Logbook, container: Thing, tube: Name, minute: Int) -> Bool {
  named = outermost(tube, place_of(book, :tube(tube), minute))
  holds(book, container, :tube(tube), minute) or holds(book, container, named, minute - 1)
}

pub spec fn is_reused(book: Logbook, container: Thing, minute: Int) -> Bool {
  any entry in book.entries {
    entry.at > minute and any thing: Thing { puts_into(entry, thing, container) }
  }
}

spec fn puts_into(entry: Entry, thing: Thing, container: Thing) -> Bool {
  match container {
    :tube(_) => false
    :bag(bag) => entry.spot_for(thing) == Spot.in_bag(bag)
    :cooler(cooler) => entry.spot_for(thing) == Spot.in_cooler(cooler)
  }
}

// Whether the container is delivered at that minute, and then moves again without being reused.
spec fn goes_on(book: Logbook, container: Thing, minute: Int) -> Bool {
  arrives(book, container, minute)
    and not is_reused(book, container, minute)
    and any entry in book.entries { entry.at > minute and moves(entry, container) }
}

// Whether the container goes on traveling with the tube, which was delivered at that minute.
pub spec fn travels_on(book: Logbook, container: Thing, tube: Name, minute: Int) -> Bool {
  comes_in(book, container, tube, minute) and goes_on(book, container, minute)
}

// Returns what casts doubt on a tube's delivery at that minute, with its bag before its cooler.
pub fn late_moves(book: Logbook, tube: Name, minute: Minute) -> List<LateMove> {
  claim result.is_empty() == not any container: Thing { travels_on(book, container, tube, minute) }
  claim every move: LateMove {
    result.has(move)
      == (travels_on(book, move.container, tube, minute) and is_next_move(book, move, minute))
  }

  place = of_tube(book, tube, minute)
  containers = place.containers() + of_thing(book, place.carrier(tube), minute - 1).containers()
  prove every container: Thing {
    containers.has(container) == comes_in(book, container, tube, minute)
  }

  containers.filter_map(container => late_move(book, container, minute))
}

spec fn is_next_move(book: Logbook, move: LateMove, minute: Int) -> Bool {
  minute < move.at
    and any entry in book.entries { entry.at == move.at and moves(entry, move.container) }
    and every entry in book.entries {
      not (minute < entry.at < move.at and moves(entry, move.container))
    }
}

fn late_move(book: Logbook, container: Thing, minute: Minute) -> LateMove? {
  claim (result is not none) == goes_on(book, container, minute)
  claim every move: LateMove {
    (result == move)
      == (move.container == container
        and goes_on(book, container, minute)
        and is_next_move(book, move, minute))
  }

  next = try book.earliest(entry => entry.at > minute and entry.spot_for(container) is not none)
  if book.entries.any(entry => entry.at > minute and fills(entry, container)) { return none }
  if is_received(book, container, minute) { LateMove { container, at: next.at } } else { none }
}

fn fills(entry: Entry, container: Thing) -> Bool {
  claim result == any thing: Thing { puts_into(entry, thing, container) }

  (tube, other_bag, bag, cooler): (Name?, Name?, Name?, Name?) = match entry.event {
    :pickup(slip) => (slip.tubes.first(), none, slip.bag, slip.cooler)
    :repack(repack) => (repack.tubes.first(), repack.bags.first(), repack.bag, repack.cooler)
    else => return false
  }

  prove if tube is some(name) {
    moves(entry, :tube(name)) and entry.spot_for(:tube(name)) is not none
  }

  prove if other_bag is some(name) { entry.spot_for(:bag(name)) is not none }
  prove if bag is some(name) and cooler is some(outer) {
    puts_into(entry, :bag(name), :cooler(outer))
  }

  match container {
    :tube(_) => false
    :bag(name) => bag == name and tube is not none
    :cooler(name) =>
      cooler == name and (tube is not none or other_bag is not none or bag is not none)
  }
}
