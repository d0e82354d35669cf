import ./paperwork { book_of, chilled, handover, move_bag, pickup, reading }

test "a stretch ends only where something about the tube changes" {
  book = book_of([
    pickup(0, ["1"], bag: "B", cooler: "C"),
    reading(0, "C", 4),
    reading(10, "C", 5),
    pickup(15, ["2"]),
    reading(20, "C", 6),
    reading(30, "C", 9),
    handover(35, :cooler("C"), none),
  ])

  found = trace(book, "1", chilled, 0, 40)
  expect found.map(it => (it.from, it.until, it.state.condition))
    == [(0, 20, :in_range), (20, 31, :warm), (31, 35, :unknown), (35, 40, :unknown)]
  expect tally(found) == Tally { in_range: 20, warm: 11, too_cold: 0, unknown: 9, unsigned: 5 }
}

test "warm minutes add up across coolers" {
  book = book_of([
    pickup(0, ["1"], bag: "B", cooler: "C"),
    move_bag(7, "B", "D"),
    move_bag(20, "B", "C"),
    reading(0, "C", 10),
    reading(30, "C", 10),
    reading(0, "D", 4),
    reading(30, "D", 4),
  ])

  expect tally(trace(book, "1", chilled, 0, 25)).warm == 7 + 5
}

test "with no slip there's no range to be in" {
  book = book_of([pickup(0, ["1"], cooler: "C"), reading(0, "C", 4), reading(30, "C", 4)])
  expect tally(trace(book, "1", none, 0, 30)).unknown == 30
}

test "no time makes no stretches" { expect trace(Logbook(), "1", chilled, 5, 5).is_empty() }
