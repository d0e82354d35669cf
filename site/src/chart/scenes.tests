import ../rules/model { accounts_of }
import ../rules/routes { Route, Tick }
import ../rules/receipt { receipt_for, tubes_in }

test "a scene shows each tube in exactly one place" (route: Route, minute: Tick) {
  book = route.book()
  found = receipt_for(book)
  scene = scene_at(book, found.intact + found.referred, minute)

  var shown = scene.waiting + scene.delivered
  for _, coolers in scene.underway {
    for _, bags in coolers {
      for _, vials in bags { shown.append(vials.map(vial => vial.tube)) }
    }
  }

  expect shown.sorted() == tubes_in(book)
}

test "the running warm time never falls, and ends at the receipt's" (route: Route) {
  found = receipt_for(route.book())
  for trip in found.intact + found.referred {
    for minute in 0..trip.end {
      expect 0 <= warm_by(trip, minute + 1) - warm_by(trip, minute) <= 1
    }

    expect warm_by(trip, trip.start) == 0 and warm_by(trip, trip.end) == trip.tally.warm
  }
}

// Returns the boxes that a scene draws round a tube, and the tube itself.
fn find(scene: Scene, tube: Name) -> (Keeper, Name?, Name?, Vial)? {
  for holder, coolers in scene.underway {
    for cooler, bags in coolers {
      for bag, vials in bags {
        if vials.first_where(it => it.tube == tube) is some(vial) {
          return (holder, cooler, bag, vial)
        }
      }
    }
  }

  none
}

test "each scene agrees with acting the route out" (route: Route) {
  book = route.book()
  found = receipt_for(book)
  accounts = accounts_of(book.entries, route.max_interval)
  for minute in 0..=12 {
    scene = scene_at(book, found.intact + found.referred, minute)
    for account in accounts {
      (tube, elapsed) = (account.tube, minute - account.start)
      expect scene.waiting.has(tube) == (elapsed < 0)
      expect scene.delivered.has(tube) == (account.arrival is some(it) and it.at <= minute)
      state = account.minutes.get(elapsed) else continue
      holder: Keeper = match state.place.custody {
        :signed(_, person) => :person(person)
        :left(place) | :delivered(place, _, _) => :left_at(place)
        :unrecorded => :nobody
      }

      warm_so_far = account.minutes[..elapsed].count(it => it.condition == :warm)
      vial = Vial { tube, condition: state.condition, warm_so_far }
      expect find(scene, tube) == (holder, state.place.cooler, state.place.bag, vial)
    }
  }
}
