import ./journey { journey_of }
import ./paperwork { book_of, delivery, handover_of, move_bag, move_tube, pickup }

const tube_1 = Thing.tube("1")
const bag_b = Thing.bag("B")
const cooler_c = Thing.cooler("C")

// Tube 1 starts in bag B, in cooler C.
fn book_with(others: List<Entry>) -> Logbook {
  book_of(others + [pickup(10, ["1"], bag: "B", cooler: "C")])
}

fn unclear_minutes(others: List<Entry>, tube: Name = "1") -> List<Int> {
  journey_of(book_with(others), tube).unclear_moves.map(move => Int(move.entry.at))
}

test "a tube's own move is unclear if the handover also names its bag, or its bag's cooler" {
  expect unclear_minutes([handover_of(20, [tube_1, each(bag_b, cooler_c)])]) == [20]
  expect unclear_minutes([handover_of(20, [tube_1, :bag("Other"), :cooler("B")])]).is_empty()
}

test "only a handover that names the thing with none of its containers clears a move" {
  both = handover_of(20, [tube_1, cooler_c])
  expect unclear_minutes([both, handover_of(20, [tube_1, :tube("2")])]).is_empty()
  expect unclear_minutes([both, handover_of(20, [tube_1, bag_b])]) == [20, 20]
  expect unclear_minutes([both, handover_of(20, [bag_b])]) == [20]
  expect unclear_minutes([both, handover_of(21, [tube_1])]) == [20]
}

test "a bag's move is made by the tubes that are in it afterward" {
  swap = [
    pickup(20, ["2"], bag: "B"),
    move_tube(20, "1", cooler: "C"),
    move_tube(20, "3", bag: "B"),
  ]
  expect unclear_minutes(swap).is_empty()
  expect unclear_minutes(swap, tube: each("2", "3")) == [20]
}

test "a delivery clears the move of a bag that it held, until the bag is put back" {
  (delivered, blank) = (delivery(20, cooler_c), pickup(40, ["2"], bag: "B"))
  expect unclear_minutes([delivered, blank], tube: "2").is_empty()
  expect unclear_minutes([delivered, move_bag(20, "B", "C"), blank], tube: "2").is_empty()
  expect unclear_minutes([delivered, move_bag(21, "B", "C"), blank], tube: "2") == [40]
  expect unclear_minutes([delivery(20, :cooler("D")), blank], tube: "2") == [40]
  expect unclear_minutes([delivery(40, cooler_c), blank], tube: "2") == [40]
}

test "a move after a tube's delivery isn't part of its journey" {
  reuse = [delivery(20, bag_b), move_bag(30, "B", "C"), pickup(40, ["2"], bag: "B")]
  expect unclear_minutes(reuse).is_empty() and unclear_minutes(reuse, tube: "2") == [40]
}
