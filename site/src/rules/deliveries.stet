// Deliveries in doubt, where a container moves again after a tube was delivered in it. That changes
// no move and no minute, only the verdict. The rule comes first, and then the code.
import ./entry { Entry, Minute, Name, Spot, Thing }
import ./logbook { Logbook }
import ./moves { moves, outermost, place_of }
import ./whereabouts { arrives, compute_arrives, holds, of_thing, of_tube }

// A bag or cooler that a tube was delivered in, and when it was first moved after that.
pub data LateMove { container: Thing, at: Minute }

// Whether a tube that's delivered at this minute had come in that container. A delivery takes out
// whatever it names, so what held that is found a minute earlier.
spec fn comes_in(book: Logbook, container: Thing, tube: Name, minute: Int) -> Bool {
  named = outermost(tube, place_of(book, :tube(tube), minute))
  holds(book, container, :tube(tube), minute) or holds(book, container, named, minute - 1)
}

pub spec fn is_reused(book: Logbook, container: Thing, minute: Int) -> Bool {
  any entry in book.entries { entry.at > minute and fills(entry, container) }
}

spec fn fills(entry: Entry, container: Thing) -> Bool {
  any thing: Thing { puts_into(entry, thing, container) }
}

spec fn puts_into(entry: Entry, thing: Thing, container: Thing) -> Bool {
  match container {
    :tube(_) => false
    :bag(bag) => entry.spot_for(thing) == Spot.in_bag(bag)
    :cooler(cooler) => entry.spot_for(thing) == Spot.in_cooler(cooler)
  }
}

// Whether the container is delivered at that minute, and then moves again without being reused.
spec fn goes_on(book: Logbook, container: Thing, minute: Int) -> Bool {
  arrives(book, container, minute)
    and not is_reused(book, container, minute)
    and any entry in book.entries { entry.at > minute and moves(entry, container) }
}

// Whether the container goes on traveling with the tube, which was delivered at that minute.
pub spec fn travels_on(book: Logbook, container: Thing, tube: Name, minute: Int) -> Bool {
  comes_in(book, container, tube, minute) and goes_on(book, container, minute)
}

spec fn is_next_move(book: Logbook, move: LateMove, minute: Int) -> Bool {
  minute < move.at
    and any entry in book.entries { entry.at == move.at and moves(entry, move.container) }
    and every entry in book.entries {
      not (minute < entry.at < move.at and moves(entry, move.container))
    }
}

// Returns what casts doubt on a tube's delivery at that minute, with its bag before its cooler.
pub fn late_moves(book: Logbook, tube: Name, minute: Minute) -> List<LateMove> {
  claim result.is_empty() == not any container: Thing { travels_on(book, container, tube, minute) }
  claim every move: LateMove {
    result.has(move)
      == (travels_on(book, move.container, tube, minute) and is_next_move(book, move, minute))
  }

  place = of_tube(book, tube, minute)
  containers = place.containers() + of_thing(book, place.carrier(tube), minute - 1).containers()
  prove every container: Thing {
    containers.has(container) == comes_in(book, container, tube, minute)
  }

  containers.filter_map(container => late_move(book, container, minute))
}

fn late_move(book: Logbook, container: Thing, minute: Minute) -> LateMove? {
  claim (result is not none) == goes_on(book, container, minute)
  claim every move: LateMove {
    (result == move)
      == (move.container == container
        and goes_on(book, container, minute)
        and is_next_move(book, move, minute))
  }

  next = try book.earliest(entry => entry.at > minute and entry.spot_for(container) is not none)
  if book.entries.any(entry => entry.at > minute and compute_fills(entry, container)) {
    return none
  }

  if compute_arrives(book, container, minute) { LateMove { container, at: next.at } } else { none }
}

fn compute_fills(entry: Entry, container: Thing) -> Bool {
  claim result == fills(entry, container)

  (tube, other_bag, bag, cooler): (Name?, Name?, Name?, Name?) = match entry.event {
    :pickup(slip) => (slip.tubes.first(), none, slip.bag, slip.cooler)
    :repack(repack) => (repack.tubes.first(), repack.bags.first(), repack.bag, repack.cooler)
    else => return false
  }

  prove if tube is some(name) {
    moves(entry, :tube(name)) and entry.spot_for(:tube(name)) is not none
  }

  prove if other_bag is some(name) { entry.spot_for(:bag(name)) is not none }
  prove if bag is some(name) and cooler is some(outer) {
    puts_into(entry, :bag(name), :cooler(outer))
  }

  match container {
    :tube(_) => false
    :bag(name) => bag == name and tube is not none
    :cooler(name) =>
      cooler == name and (tube is not none or other_bag is not none or bag is not none)
  }
}
