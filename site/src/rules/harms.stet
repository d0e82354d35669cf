// Proofs that doubtful paperwork can't get a tube past the laboratory. Nothing here runs.
import ./doubts { arrives, holds, is_reused }
import ./entry { Entry, Minute, Name, Thing }
import ./journey { end_of, journey_of, start_of }
import ./logbook { Logbook }
import ./moves { moves }
import ./receipt { is_intact }
import ./whereabouts { of_tube }

// Whether the entry moves the thing in a way that can't be squared with its staying in the cooler.
spec fn plainly_takes_out(entry: Entry, thing: Thing, cooler: Name) -> Bool {
  moves(entry, thing) and match entry.event {
    :pickup(slip) => slip.cooler is some(other) and other != cooler
    :repack(_) => true
    :handover(given) => not given.things.has(:cooler(cooler))
    else => false
  }
}

// An intact tube stops sharing its cooler's warm and unsigned minutes only when some entry says
// that it came out, or when its bag was left in that cooler from an earlier delivery.
pub proof fn no_intact_tube_slips_out(book: Logbook, tube: Name, minute: Minute, cooler: Name) {
  spec was = of_tube(book, tube, minute - 1)

  require start_of(book, tube) < minute < end_of(book, tube)
  require was.cooler == cooler and of_tube(book, tube, minute).cooler != cooler

  claim if is_intact(journey_of(book, tube)) {
    any entry in book.entries {
      (entry.at == minute and plainly_takes_out(entry, :tube(tube), cooler))
        or (was.bag is some(bag)
          and ((entry.at == minute and plainly_takes_out(entry, :bag(bag), cooler))
            or (entry.at < minute and arrives(book, :bag(bag), entry.at))))
    }
  }
}

// No later entry shows an intact tube anywhere but where it was delivered, or in other hands,
// unless its bag or cooler is filled again.
pub proof fn an_intact_tube_stays_delivered(book: Logbook, tube: Name, minute: Minute) {
  spec end = end_of(book, tube)

  require end <= minute and is_intact(journey_of(book, tube))

  claim of_tube(book, tube, minute) == of_tube(book, tube, end) or any container: Thing {
    holds(book, container, :tube(tube), end) and is_reused(book, container, end)
  }
}
