import ./paperwork { book_of, delivery, handover, move_bag, move_tube, pickup, reading }

// Returns what's wrong with having both entries, which mustn't depend on which came first.
fn clash_of(a: Entry, b: Entry) -> Clash? {
  expect (clash_between(a, b) is none) == (clash_between(b, a) is none)

  var book = book_of([a])
  book.add(b) catch refusal {
    expect book.entries == [a] and refusal.other == a
    return refusal.clash
  }

  none
}

test "a thing can't go to two places in one minute" {
  expect clash_of(move_bag(5, "B", "C"), move_bag(5, "B", "D")) == Clash.two_spots(:bag("B"))
  expect clash_of(move_bag(5, "B", "C"), move_bag(6, "B", "D")) is none
  expect clash_of(pickup(5, ["1"]), move_tube(5, "1", bag: "B")) == Clash.two_spots(:tube("1"))
  expect clash_of(handover(5, :cooler("C"), "Ben"), delivery(5, :cooler("C")))
    == Clash.two_spots(:cooler("C"))
}

test "two slips can fill the same cooler in one minute" {
  expect clash_of(pickup(5, ["1"], cooler: "C"), pickup(5, ["2"], cooler: "C")) is none
}

test "a tube is picked up once, so a second slip can't restart its journey" {
  expect clash_of(pickup(5, ["1", "2"]), pickup(90, ["3", "2"])) == Clash.two_slips("2")
}

test "a cooler has one temperature at a time" {
  expect clash_of(reading(5, "C", 4), reading(5, "C", 9)) == Clash.two_temperatures("C")
  expect clash_of(reading(5, "C", 4), reading(5, "D", 9)) is none
}

test "the same entry can't be typed twice" {
  expect clash_of(move_bag(5, "B", "C"), move_bag(5, "B", "C")) == Clash.repeated
}

test "a correction can contradict the entry that it replaces, but no other" {
  var book = book_of([reading(5, "C", 4), reading(9, "C", 5)])
  book.correct(reading(5, "C", 4), reading(5, "C", 6))
  expect book.entries == [reading(9, "C", 5), reading(5, "C", 6)]
  expect book.correct(reading(5, "C", 6), reading(9, "C", 6)) fails Refusal { .. }
  expect book.entries == [reading(9, "C", 5), reading(5, "C", 6)]
}

test "an entry that has gone can't be corrected" {
  var book = book_of([reading(5, "C", 4)])
  expect book.correct(reading(7, "C", 4), reading(9, "C", 4)) fails Gone {}
  expect book.entries == [reading(5, "C", 4)]
}

test "a saved logbook that contradicts itself isn't read" {
  saved = json.encode(book_of([reading(5, "C", 4), reading(77, "C", 9)]))
  expect json.try_decode<Logbook>(saved) is not none
  expect json.try_decode<Logbook>(saved.replace("77", "5")) is none
}
