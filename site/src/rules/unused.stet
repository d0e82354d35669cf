// Finds the bags and coolers that never hold a tube. One is often a misspelling of one that does.
import ./entry { Thing }
import ./journey { Journey }
import ./logbook { Logbook }
import ./stretches { Stretch, are_true, cover, stretches_stay_within }
import ./whereabouts { holds, of_tube }

pub spec fn is_unused(book: Logbook, thing: Thing, trips: [Journey]) -> Bool {
  thing is not :tube(_)
    and any entry in book.entries { entry.things().has(thing) }
    and every trip in trips { not carries(book, thing, trip) }
}

spec fn carries(book: Logbook, container: Thing, trip: Journey) -> Bool {
  any minute in trip.start..=trip.end { holds(book, container, :tube(trip.tube), minute) }
}

pub spec fn is_traced(book: Logbook, trip: Journey) -> Bool {
  cover(trip.stretches, trip.start, trip.end)
    and are_true(trip.stretches, book, trip.tube, trip.required)
}

// Returns each once, in the order that the entries first name them.
pub fn unused_containers(book: Logbook, trips: [Journey]) -> List<Thing> {
  claim if every trip in trips { is_traced(book, trip) } {
    every thing: Thing { result.has(thing) == is_unused(book, thing, trips) }
  }

  var used = Set<Thing>()
  for i, trip in trips {
    invariant if every it in trips { is_traced(book, it) } {
      every thing: Thing {
        used.has(thing) == any seen in trips[..i] { carries(book, thing, seen) }
      }
    }

    for container in containers_on(book, trip) { _ = used.add(container) }
  }

  var named = List<Thing>()
  for i, entry in book.entries {
    invariant every thing: Thing {
      named.has(thing) == any seen in book.entries[..i] { seen.things().has(thing) }
    }

    named.extend(entry.things())
  }

  Set.of(named).map(thing => thing).filter(thing => thing is not :tube(_) and not used.has(thing))
}

// The stretches stop short of the minute in which the journey ends.
fn containers_on(book: Logbook, trip: Journey) -> List<Thing> {
  claim if is_traced(book, trip) {
    every thing: Thing { result.has(thing) == carries(book, thing, trip) }
  }

  proof stretches_stay_within(trip.stretches, trip.start, trip.end)
  var found = of_tube(book, trip.tube, trip.end).containers()
  for i, stretch in trip.stretches {
    invariant if is_traced(book, trip) {
      every thing: Thing {
        until = if i < trip.stretches.size { trip.stretches[i].from } else { trip.end }
        found.has(thing)
          == (holds(book, thing, :tube(trip.tube), trip.end)
            or any minute in trip.start..until { holds(book, thing, :tube(trip.tube), minute) })
      }
    }

    prove if is_traced(book, trip) {
      every minute in stretch.from..stretch.until {
        of_tube(book, trip.tube, minute) == stretch.state.place
      }
    }

    prove if is_traced(book, trip) {
      every thing: Thing {
        stretch.state.place.containers().has(thing)
          == holds(book, thing, :tube(trip.tube), stretch.from)
      }
    }

    found.extend(stretch.state.place.containers())
  }

  found
}
