import ./journey { journey_of }
import ./paperwork { delivery, delivery_of, handover_of, move_bag, move_tube, pickup }
import ./samples { bag_b, book_with, cooler_c, tube_1 }

fn unclear_minutes(others: List<Entry>, tube: Name = "1") -> List<Int> {
  journey_of(book_with(others), tube).unclear_moves.map(move => Int(move.entry.at))
}

test "a tube's own move is unclear if the handover also names its bag, or its bag's cooler" {
  expect unclear_minutes([handover_of(20, [tube_1, each(bag_b, cooler_c)])]) == [20]
  expect unclear_minutes([handover_of(20, [tube_1, :bag("Other"), :cooler("B")])]).is_empty()
}

test "only a handover that names the thing with none of its containers clears a move" {
  both = handover_of(20, [tube_1, cooler_c])
  expect unclear_minutes([both, handover_of(20, [tube_1, :tube("2")])]).is_empty()
  expect unclear_minutes([both, handover_of(20, [tube_1, bag_b])]) == [20, 20]
  expect unclear_minutes([both, handover_of(20, [bag_b])]) == [20]
  expect unclear_minutes([both, handover_of(21, [tube_1])]) == [20]
}

test "a bag's move is made by the tubes that are in it afterward" {
  swap = [
    pickup(20, ["2"], bag: "B"),
    move_tube(20, "1", cooler: "C"),
    move_tube(20, "3", bag: "B"),
  ]
  expect unclear_minutes(swap).is_empty()
  expect unclear_minutes(swap, tube: each("2", "3")) == [20]
}

test "a delivery clears the move of a bag that it held, until the bag is put back" {
  (delivered, blank) = (delivery(20, cooler_c), pickup(40, ["2"], bag: "B"))
  expect unclear_minutes([delivered, blank], tube: "2").is_empty()
  expect unclear_minutes([delivered, move_bag(20, "B", "C"), blank], tube: "2").is_empty()
  expect unclear_minutes([delivered, move_bag(21, "B", "C"), blank], tube: "2") == [40]
  expect unclear_minutes([delivery(20, :cooler("D")), blank], tube: "2") == [40]
  expect unclear_minutes([delivery(40, cooler_c), blank], tube: "2") == [40]
}

test "a slip's move of a bag between coolers is clear only after a delivery, or with a repacking" {
  switch = pickup(40, ["2"], bag: "B", cooler: "D")
  expect unclear_minutes([switch], tube: each("1", "2")) == [40]
  expect unclear_minutes([pickup(40, ["2"], bag: "B", cooler: "C")]).is_empty()
  expect unclear_minutes([switch, handover_of(39, [bag_b])]).is_empty()
  expect unclear_minutes([switch, move_bag(each(39, 40), "B", "D")]).is_empty()
  expect unclear_minutes([switch, move_tube(40, "3", bag: "B", cooler: "D")]).is_empty()
  expect unclear_minutes([switch, each(move_bag(41, "B", "D"), move_tube(40, "3", bag: "B"))])
    == [40]
  expect unclear_minutes([switch, pickup(40, ["3"], bag: "B", cooler: "D")]) == [40, 40]
  expect unclear_minutes([switch, delivery(39, cooler_c)], tube: "2").is_empty()
  expect unclear_minutes([switch, delivery(40, cooler_c)], tube: "2") == [40]
  expect unclear_minutes([switch, delivery(20, cooler_c), move_bag(21, "B", "C")], tube: "2")
    == [40]
}

test "filling a bag that's still where it was delivered is unclear, until an entry moves the bag" {
  refill: List<Entry> = [pickup(30, ["2"]), move_tube(40, "2", bag: "B")]
  (others, expected): (List<Entry>, List<Int>) = each(
    ([], []),
    ([delivery(39, cooler_c)], [40]),
    ([delivery(40, cooler_c)], []),
    ([delivery(20, cooler_c), delivery(40, cooler_c)], [40]),
    ([delivery(20, :cooler("D"))], []),
    ([delivery_of(20, [cooler_c, bag_b])], []),
    ([delivery(20, cooler_c), handover_of(25, [cooler_c])], [40]),
    ([delivery(20, cooler_c), move_bag(20, "B", "C")], [40]),
    ([delivery(20, cooler_c), move_bag(21, "B", "C")], []),
    ([delivery(20, cooler_c), move_bag(41, "B", "C")], [40]),
    ([delivery(20, cooler_c), handover_of(40, [bag_b])], []),
    ([delivery(20, cooler_c), pickup(40, ["3"], bag: "B", cooler: "C")], []),
    ([delivery(20, cooler_c), move_tube(35, "3", bag: "B")], [40]),
  )
  expect unclear_minutes(refill + others, tube: "2") == expected
  expect unclear_minutes(refill + others).is_empty()
}

test "a move after a tube's delivery isn't part of its journey" {
  reuse = [delivery(20, bag_b), move_bag(30, "B", "C"), pickup(40, ["2"], bag: "B")]
  expect unclear_minutes(reuse).is_empty() and unclear_minutes(reuse, tube: "2") == [40]
}
