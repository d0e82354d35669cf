import ./entry { Entry, Minute }
import ./paperwork { book_of, delivery, handover, move_tube, pickup, reading }

// Tube 1 spends an hour in cooler C, which is read at the start and the end.
fn concerns_with(others: List<Entry>, allowance: Minute = 0) -> List<Concern> {
  trip = [pickup(10, ["1"], cooler: "C", allowance: allowance), delivery(70, :cooler("C"))]
  readings = [reading(10, "C", 4), reading(70, "C", 4)]
  concerns(journey_of(book_of(trip[..] + readings + others), "1"))
}

test "a tube that's signed for and cold all the way is intact" {
  expect concerns_with([]).is_empty()
}

test "one unsigned minute is enough, whatever the allowance" {
  gap = [handover(20, :cooler("C"), none), handover(21, :cooler("C"), "Ben")]
  expect concerns_with(gap, allowance: 500) == [:unsigned]
}

test "warm, too cold and unknown minutes share the allowance, and may use all of it" {
  warm = [reading(11, "C", 4), reading(12, "C", 9), reading(13, "C", 4)]
  too_cold = [reading(20, "C", 4), reading(21, "C", 0), reading(23, "C", 4)]
  unknown = [handover(30, :tube("1"), "Ben"), move_tube(34, "1", cooler: "C")]
  expect concerns_with(warm[..] + too_cold + unknown, allowance: 2 + 3 + 4).is_empty()
  expect concerns_with(warm[..] + too_cold + unknown, allowance: 8) == [:over_allowance]
}

test "a reading at a limit is within it, and no allowance covers one that's a tenth beyond" {
  (degrees, expected): (Degrees, List<Concern>) =
    each((0, []), (25, []), (-0.1, [:below_limit]), (25.1, [:above_limit]))
  book = book_of([
    pickup(10, ["1"], cooler: "C", allowance: 10000, never_below: 0, never_above: 25),
    pickup(10, ["2"], cooler: "C", allowance: 10000),
    reading(40, "C", degrees),
    delivery(70, :cooler("C")),
  ])
  expect concerns(journey_of(book, "1")) == expected and is_intact(journey_of(book, "2"))
}

test "missing and impossible paperwork goes to the laboratory" {
  expect concerns_with([handover(80, :tube("1"), "Ben")]) == [:stray_entry]
  expect concerns(journey_of(book_of([delivery(5, :tube("1"))]), "1")) == [:no_slip]
  expect concerns(journey_of(book_of([pickup(5, ["1"])]), "1")) == [:not_delivered]
}

test "a tube with several things wrong is given all of those reasons" {
  (early, left) = (handover(5, :tube("1"), "Ben"), handover(20, :tube("1"), none))
  book = book_of([early, pickup(10, ["1"]), left, reading(30, "C", 4)])
  expect concerns(journey_of(book, "1"))
    == [:not_delivered, :unsigned, :over_allowance, :stray_entry]
  expect concerns(journey_of(book_of([left, reading(30, "C", 4)]), "1"))
    == [:no_slip, :not_delivered, :unsigned]
}

test "the receipt lists each tube once, in numerical order" {
  receipt = receipt_for(book_of([
    pickup(0, ["10", "9"], cooler: "C", allowance: 30),
    pickup(0, ["11"], cooler: "C"),
    move_tube(5, "2", cooler: "C"),
    move_tube(6, "9", cooler: "C"),
    delivery(30, :cooler("C")),
  ]))

  expect receipt.intact.map(trip => trip.tube) == ["9", "10"]
  expect receipt.referred.map(trip => trip.tube) == ["2", "11"]
  expect receipt_for(Logbook()) == Receipt { intact: [], referred: [] }
}
