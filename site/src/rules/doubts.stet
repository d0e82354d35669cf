// Paperwork that can be read in two ways. It changes no move and no minute, only the verdict.
import ./entry { Entry, Name, Thing }
import ./logbook { Logbook }
import ./moves { moves, place_of }

// Whether the thing is inside the container at that minute, even with a bag between them.
pub spec fn holds(book: Logbook, container: Thing, thing: Thing, minute: Int) -> Bool {
  match container {
    :tube(_) => false
    :bag(bag) => place_of(book, thing, minute).bag == bag
    :cooler(cooler) => place_of(book, thing, minute).cooler == cooler
  }
}

// Whether the laboratory signs for the thing, or for what it's in, at that very minute.
pub spec fn arrives(book: Logbook, thing: Thing, minute: Int) -> Bool {
  place_of(book, thing, minute).custody is :delivered(_, _, at) and at == minute
}

// Whether the entry takes the thing out of a container, though its writer may not have meant to.
spec fn is_unclear(book: Logbook, entry: Entry, thing: Thing) -> Bool {
  before = entry.at - 1
  is_ambiguous = moves(entry, thing) and match entry.event {
    :pickup(slip) =>
      thing is :bag(_) and slip.cooler is none and place_of(book, thing, before).cooler is not none
    :handover(given) => any other in given.things { holds(book, other, thing, before) }
    else => false
  }

  is_confirmed = any witness in book.entries {
    witness.at == entry.at
      and witness.event is :handover(given)
      and given.things.has(thing)
      and every other in given.things { not holds(book, other, thing, before) }
  }

  was_delivered = any delivery in book.entries {
    delivery.event is :delivery(_)
      and delivery.at <= before
      and arrives(book, thing, delivery.at)
      and every other in book.entries {
        not (delivery.at < other.at <= before and moves(other, thing))
      }
  }

  is_ambiguous and not is_confirmed and not was_delivered
}

// A tube makes a bag's move if it's in the bag afterward, as a slip's new tubes are.
pub spec fn moves_unclearly(book: Logbook, entry: Entry, tube: Name) -> Bool {
  is_unclear(book, entry, :tube(tube))
    or (place_of(book, :tube(tube), entry.at).bag is some(bag)
      and is_unclear(book, entry, :bag(bag)))
}
