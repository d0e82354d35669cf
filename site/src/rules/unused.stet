// Finds the bags and coolers that never hold a tube. One is often a misspelling of one that does.
import ./entry { Thing }
import ./journey { Journey }
import ./logbook { Logbook }
import ./whereabouts { of_tube }

// Returns each once, in the order that the entries first name them.
pub fn unused_containers(book: Logbook, trips: [Journey]) -> List<Thing> {
  used = Set.of(trips.flat_map(trip => containers_on(book, trip)))
  named = Set.of(book.entries.flat_map(entry => entry.things()))
  named.map(thing => thing).filter(thing => thing is not :tube(_) and not used.has(thing))
}

// The stretches stop short of the minute in which the journey ends.
fn containers_on(book: Logbook, trip: Journey) -> List<Thing> {
  trip.stretches.flat_map(stretch => stretch.state.place.containers())
    + of_tube(book, trip.tube, trip.end).containers()
}
