import ../rules/routes { Route, Tick }
import ../rules/receipt { receipt_for, tubes_in }

test "a scene shows each tube in exactly one place" (route: Route, minute: Tick) {
  book = route.book()
  found = receipt_for(book)
  scene = scene_at(book, found.intact + found.referred, minute)

  var shown = scene.waiting + scene.delivered
  for _, coolers in scene.underway {
    for _, bags in coolers {
      for _, vials in bags { shown.append(vials.map(vial => vial.tube)) }
    }
  }

  expect shown.sorted() == tubes_in(book)
}

test "the running warm time never falls, and ends at the receipt's" (route: Route) {
  found = receipt_for(route.book())
  for trip in found.intact + found.referred {
    for minute in 0..trip.end {
      expect 0 <= warm_by(trip, minute + 1) - warm_by(trip, minute) <= 1
    }

    expect warm_by(trip, trip.start) == 0 and warm_by(trip, trip.end) == trip.tally.warm
  }
}
