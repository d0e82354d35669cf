import ./journey { journey_of }
import ./paperwork { book_of, delivery, handover, move_tube, pickup, reading }

// Tube 1 is in cooler C from minute 100 until it's delivered at 200, unless `others` move it.
fn extremes_with(others: List<Entry>) -> (Entry, Entry)? {
  trip = [pickup(100, ["1"], cooler: "C"), delivery(200, :tube("1"))]
  found = try journey_of(book_of(trip[..] + others), "1").extremes
  (found.coldest.entry(), found.warmest.entry())
}

test "a reading with no neighbor counts from the pickup's minute to the delivery's" {
  inside = reading(each(100, 150, 199, 200), "C", 30)
  expect extremes_with([inside]) == (inside, inside)
  expect extremes_with([reading(99, "C", 30), reading(201, "C", 30), reading(150, "D", 30)]) is none
}

test "a reading outside the journey counts if it's a close neighbor that speaks for a minute" {
  (before, after) = (reading(41, "C", -5), reading(259, "C", 30))
  expect extremes_with([before, reading(101, "C", 4), reading(199, "C", 4), after])
    == (before, after)
}

test "a neighbor doesn't count if it's a minute too far off, or speaks only for other minutes" {
  (first, last) = each((102, 198), (100, 200))
  inside = [reading(first, "C", 4), reading(last, "C", 5)]
  expect extremes_with(inside[..] + [reading(41, "C", -5), reading(259, "C", 30)])
    == (inside[0], inside[1])
}

test "a reading counts just as the tube is taken out, and not while it's away" {
  away = [handover(120, :tube("1"), "Ben"), move_tube(140, "1", cooler: "C")]
  (leaving, back) = (reading(120, "C", 9), reading(140, "C", 3))
  expect extremes_with(away[..] + [leaving, reading(130, "C", each(-20, 30)), back])
    == (back, leaving)
}

test "a reading doesn't count for a tube that goes into its cooler just as that's delivered" {
  late = [move_tube(200, "1", cooler: "C"), reading(200, "C", 30), delivery(200, :cooler("C"))]
  trip = journey_of(book_of(late[..] + [pickup(100, ["1"])]), "1")
  expect trip.arrival is not none and trip.extremes is none
}

test "among equal readings the earliest is named, and then the cooler that's first by name" {
  other = each("B", "D")
  found = extremes_with([
    reading(160, other, 4),
    reading(150, "C", 4),
    reading(150, other, 4),
    move_tube(150, "1", cooler: other),
  ])
  first = reading(150, if other == "B" { "B" } else { "C" }, 4)
  expect found == (first, first)

  early = reading(149, "C", 4)
  expect extremes_with([reading(150, other, 4), early, move_tube(150, "1", cooler: other)])
    == (early, early)
}
