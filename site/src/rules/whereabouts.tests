import ./paperwork {
  book_of, delivery, handover, handover_of, move_bag, move_tube, pickup, with_maya,
}

test "a tube follows its bag from cooler to cooler, though the entries are out of order" {
  book = book_of([
    handover(30, :cooler("D"), none),
    move_bag(20, "B", "D"),
    handover(0, :cooler("D"), "Ben"),
    pickup(10, ["1"], bag: "B", cooler: "C"),
  ])

  expect of_tube(book, "1", 9) == Whereabouts {}
  expect of_tube(book, "1", 10) == Whereabouts { bag: "B", cooler: "C", custody: with_maya }
  expect of_tube(book, "1", 19).cooler == "C"
  expect of_tube(book, "1", 20)
    == Whereabouts { bag: "B", cooler: "D", custody: :signed("Depot", "Ben") }
  expect of_tube(book, "1", 29).is_signed_for() and not of_tube(book, "1", 30).is_signed_for()
}

test "a tube that has left a bag no longer follows it" {
  book = book_of([
    pickup(10, ["1", "2"], bag: "B", cooler: "C"),
    move_tube(20, "1", cooler: "C"),
    handover(30, :bag("B"), "Ben"),
  ])

  expect of_tube(book, "1", 30) == Whereabouts { cooler: "C", custody: with_maya }
  expect of_tube(book, "2", 30) == Whereabouts { bag: "B", custody: :signed("Depot", "Ben") }
}

test "nobody has signed for a cooler that no entry accounts for" {
  book = book_of([pickup(10, ["1"], bag: "B"), move_bag(20, "B", "C")])
  expect of_tube(book, "1", 20) == Whereabouts { bag: "B", cooler: "C", custody: :unrecorded }
}

test "the laboratory's signature doesn't cover what goes into a cooler later" {
  book = book_of([delivery(5, :cooler("C")), pickup(10, ["1"]), move_tube(20, "1", cooler: "C")])
  expect not of_tube(book, "1", 20).is_signed_for()
}

// Returns where tube 1 is after this entry. Until then it's in bag B, in cooler C.
fn place_after(next: Entry) -> Whereabouts {
  of_tube(book_of([pickup(10, ["1"], bag: "B", cooler: "C"), next]), "1", next.at)
}

test "a slip that names a bag and no cooler takes that bag out, and a repacking leaves it in" {
  in_cooler = Whereabouts { bag: "B", cooler: "C", custody: with_maya }
  expect place_after(pickup(20, ["2"], bag: "B")) == Whereabouts { bag: "B", custody: with_maya }
  expect place_after(pickup(20, ["2"], bag: "B", cooler: "C")) == in_cooler
  expect place_after(move_tube(20, "2", bag: "B")) == in_cooler
}

test "a handover takes out a bag that it names, even if it names the cooler too" {
  expect place_after(handover_of(20, [:cooler("C"), :bag("B")]))
    == Whereabouts { bag: "B", custody: :signed("Depot", "Ben") }
}
