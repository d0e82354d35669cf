// Paperwork that can be read in two ways. It changes no move and no minute, only the verdict.
import ./entry { Entry, Minute, Name, Spot, Thing }
import ./logbook { Logbook }
import ./moves { moves, outermost, place_of }
import ./whereabouts { of_thing, of_tube, spot_at }

// The entry took `bag`, or else the tube itself, out of those containers.
pub data UnclearMove { entry: Entry, bag: Name?, out_of: List<Thing> }

// A bag or cooler that a tube was delivered in, and when it was first moved after that.
pub data LateMove { container: Thing, at: Minute }

// Whether the thing is inside the container at that minute, even with a bag between them.
pub spec fn holds(book: Logbook, container: Thing, thing: Thing, minute: Int) -> Bool {
  match container {
    :tube(_) => false
    :bag(bag) => place_of(book, thing, minute).bag == bag
    :cooler(cooler) => place_of(book, thing, minute).cooler == cooler
  }
}

// Whether the laboratory signs for the thing, or for what it's in, at that very minute.
pub spec fn arrives(book: Logbook, thing: Thing, minute: Int) -> Bool {
  place_of(book, thing, minute).custody is :delivered(_, _, at) and at == minute
}

// Whether the entry takes the thing out of a container, though its writer may not have meant to.
spec fn is_unclear(book: Logbook, entry: Entry, thing: Thing) -> Bool {
  before = entry.at - 1
  is_ambiguous = moves(entry, thing) and match entry.event {
    :pickup(slip) =>
      thing is :bag(_) and slip.cooler is none and place_of(book, thing, before).cooler is not none
    :handover(given) => any other in given.things { holds(book, other, thing, before) }
    else => false
  }

  is_confirmed = any witness in book.entries {
    witness.at == entry.at
      and witness.event is :handover(given)
      and given.things.has(thing)
      and every other in given.things { not holds(book, other, thing, before) }
  }

  was_delivered = any delivery in book.entries {
    delivery.event is :delivery(_)
      and delivery.at <= before
      and arrives(book, thing, delivery.at)
      and every other in book.entries {
        not (delivery.at < other.at <= before and moves(other, thing))
      }
  }

  is_ambiguous and not is_confirmed and not was_delivered
}

// A tube makes a bag's move if it's in the bag afterward, as a slip's new tubes are.
pub spec fn moves_unclearly(book: Logbook, entry: Entry, tube: Name) -> Bool {
  is_unclear(book, entry, :tube(tube))
    or (place_of(book, :tube(tube), entry.at).bag is some(bag)
      and is_unclear(book, entry, :bag(bag)))
}

pub fn unclear_move(book: Logbook, entry: Entry, tube: Name) -> UnclearMove? {
  claim if book.entries.has(entry) { (result is not none) == moves_unclearly(book, entry, tube) }
  claim if result is some(found) {
    found.entry == entry and found.bag == place_of(book, :tube(tube), entry.at).bag
  }

  claim every container: Thing {
    if result is some(found) {
      moved = if found.bag is some(bag) { Thing.bag(bag) } else { Thing.tube(tube) }
      found.out_of.has(container) == holds(book, container, moved, entry.at - 1)
    }
  }

  if not could_be_unclear(entry) { return none }
  bag: Name? = if spot_at(book, :tube(tube), entry.at) is some(:in_bag(name)) { name } else { none }
  thing = if bag is some(name) { Thing.bag(name) } else { Thing.tube(tube) }
  if entry.spot_for(thing) is none { return none }

  out_of = of_thing(book, thing, entry.at - 1).containers()
  if out_of.is_empty() { return none }
  if book.entries.any(other => other.at == entry.at and names_alone(other, thing, out_of)) {
    return none
  }

  if was_left_from_a_delivery(book, thing, entry.at) { return none }
  UnclearMove { entry, bag, out_of }
}

// Most entries are ruled out here, with no search of the logbook.
fn could_be_unclear(entry: Entry) -> Bool {
  match entry.event {
    :pickup(slip) => slip.bag is not none and slip.cooler is none
    :handover(given) => given.things.any(thing => thing is not :cooler(_))
    else => false
  }
}

fn names_alone(entry: Entry, thing: Thing, containers: [Thing]) -> Bool {
  entry.event is :handover(given)
    and given.things.has(thing)
    and not containers.any(container => given.things.has(container))
}

// Whether the thing was delivered before that minute, and hasn't been put anywhere since.
fn was_left_from_a_delivery(book: Logbook, thing: Thing, minute: Int) -> Bool {
  put = book.latest(entry => entry.at < minute and entry.spot_for(thing) is not none)
    else return false
  book.entries.any(
    entry => entry.event is :delivery(_)
      and put.at <= entry.at < minute
      and is_received(book, thing, entry.at)
  )
}

fn is_received(book: Logbook, thing: Thing, minute: Int) -> Bool {
  of_thing(book, thing, minute).custody is :delivered(_, _, at) and at == minute
}

// Whether a tube that's delivered at this minute came in that container. A delivery takes out
// whatever it names, so a container that was received along with it is found a minute earlier.
pub spec fn arrives_in(book: Logbook, container: Thing, tube: Name, minute: Int) -> Bool {
  named = outermost(tube, place_of(book, :tube(tube), minute))
  arrives(book, container, minute)
    and (holds(book, container, :tube(tube), minute) or holds(book, container, named, minute - 1))
}

pub spec fn is_reused(book: Logbook, container: Thing, minute: Int) -> Bool {
  any entry in book.entries {
    entry.at > minute and any thing: Thing {
      match container {
        :tube(_) => false
        :bag(bag) => entry.spot_for(thing) == Spot.in_bag(bag)
        :cooler(cooler) => entry.spot_for(thing) == Spot.in_cooler(cooler)
      }
    }
  }
}

// Whether the container goes on traveling with the tube, which was delivered at that minute.
pub spec fn travels_on(book: Logbook, container: Thing, tube: Name, minute: Int) -> Bool {
  arrives_in(book, container, tube, minute)
    and not is_reused(book, container, minute)
    and any entry in book.entries { entry.at > minute and moves(entry, container) }
}

// Returns what casts doubt on a tube's delivery at that minute, with its bag before its cooler.
pub fn late_moves(book: Logbook, tube: Name, minute: Minute) -> List<LateMove> {
  claim result.is_empty() == not any container: Thing { travels_on(book, container, tube, minute) }
  claim every move: LateMove {
    result.has(move)
      == (travels_on(book, move.container, tube, minute) and is_next_move(book, move, minute))
  }

  place = of_tube(book, tube, minute)
  containers = place.containers() + of_thing(book, place.carrier(tube), minute - 1).containers()
  containers.filter_map(container => late_move(book, container, minute))
}

spec fn is_next_move(book: Logbook, move: LateMove, minute: Int) -> Bool {
  minute < move.at
    and any entry in book.entries { entry.at == move.at and moves(entry, move.container) }
    and every entry in book.entries {
      not (minute < entry.at < move.at and moves(entry, move.container))
    }
}

fn late_move(book: Logbook, container: Thing, minute: Minute) -> LateMove? {
  next = try book.earliest(entry => entry.at > minute and entry.spot_for(container) is not none)
  if book.entries.any(entry => entry.at > minute and fills(entry, container)) { return none }
  if is_received(book, container, minute) { LateMove { container, at: next.at } } else { none }
}

fn fills(entry: Entry, container: Thing) -> Bool {
  (has_tubes, has_bags, bag, cooler) = match entry.event {
    :pickup(slip) => (not slip.tubes.is_empty(), false, slip.bag, slip.cooler)
    :repack(it) => (not it.tubes.is_empty(), not it.bags.is_empty(), it.bag, it.cooler)
    else => return false
  }

  match container {
    :tube(_) => false
    :bag(name) => bag == name and has_tubes
    :cooler(name) => cooler == name and (has_tubes or has_bags or bag is not none)
  }
}
