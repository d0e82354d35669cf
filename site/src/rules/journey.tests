import ./paperwork { book_of, delivery, handover, move_bag, move_tube, pickup, reading }

test "a journey ends when the laboratory signs for the cooler that the tube is in" {
  book = book_of([
    delivery(50, :cooler("D")),
    delivery(30, :cooler("C")),
    pickup(10, ["1", "2"], bag: "B", cooler: "C"),
    move_tube(20, "2", cooler: "D"),
    reading(90, "C", 20),
  ])

  expect journey_of(book, "1").arrival == Arrival { place: "Lab", receiver: "Ines", at: 30 }
  expect (journey_of(book, "1").start, journey_of(book, "1").end) == (10, 30)
  expect journey_of(book, "2").end == 50
}

test "a tube that never arrives is followed to the last entry" {
  journey = journey_of(book_of([pickup(10, ["1"]), reading(90, "C", 4)]), "1")
  expect journey.arrival is none and journey.end == 90 and journey.tally.unknown == 80
}

test "a tube that's put in a cooler after its delivery hasn't been delivered" {
  book = book_of([
    pickup(10, ["1"], bag: "B"),
    delivery(20, :cooler("C")),
    move_bag(30, "B", "C"),
    delivery(40, :cooler("D")),
  ])

  expect journey_of(book, "1").arrival is none and journey_of(book, "1").tally.unsigned == 10
}

test "a cooler can go out again, and its first load stays delivered" {
  book = book_of([
    pickup(10, ["1"], cooler: "C"),
    delivery(20, :cooler("C")),
    handover(25, :cooler("C"), none),
    pickup(30, ["2"], cooler: "C"),
    delivery(40, :cooler("C")),
  ])

  expect journey_of(book, "1").end == 20 and journey_of(book, "1").tally.unsigned == 0
  expect journey_of(book, "2").end == 40
}

test "a tube with no slip starts where it's first heard of" {
  journey = journey_of(book_of([delivery(40, :bag("B")), move_tube(25, "1", bag: "B")]), "1")
  expect journey.required is none and (journey.start, journey.end) == (25, 40)
}

test "a tube with no slip starts at the first of the entries that move it" {
  moves = [move_tube(30, "1", bag: "B"), handover(10, :tube("1"), none), delivery(40, :tube("1"))]
  journey = journey_of(book_of(moves), "1")
  expect (journey.start, journey.end, journey.tally.unsigned) == (10, 40, 30)
  expect journey.strays.is_empty()
}

test "entries that move a tube outside its journey are strays" {
  (early, late) = (move_tube(5, "1", bag: "B"), handover(50, :tube("1"), "Ben"))
  book = book_of([early, pickup(10, ["1"]), delivery(40, :tube("1")), late])
  expect journey_of(book, "1").strays == [early, late]
}
