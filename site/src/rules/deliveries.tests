import ./journey { journey_of }
import ./paperwork { delivery, delivery_of, handover_of, move_bag, move_tube, pickup, reading }
import ./samples { bag_b, book_with, cooler_c, tube_1 }

fn moved_late(others: List<Entry>) -> List<Thing> {
  journey_of(book_with(others), "1").late_moves.map(move => move.container)
}

test "a tube was delivered in just those of its containers that were received with it" {
  (loads, expected): (List<List<Thing>>, List<Thing>) = each(
    ([[cooler_c]], [bag_b, cooler_c]),
    ([[cooler_c, bag_b]], [bag_b, cooler_c]),
    ([[cooler_c], [bag_b]], [bag_b, cooler_c]),
    ([[cooler_c, tube_1]], [bag_b, cooler_c]),
    ([[bag_b, tube_1]], [bag_b]),
    ([[bag_b]], [bag_b]),
    ([[tube_1]], []),
  )
  later = [handover_of(30, [cooler_c]), handover_of(40, [bag_b])]
  expect moved_late(loads.map(things => delivery_of(20, things)) + later) == expected
}

test "a cooler that a tube left in the minute of its delivery may go on" {
  both = delivery_of(20, [cooler_c, :cooler("D")])
  expect moved_late([move_bag(20, "B", "D"), both, handover_of(30, [cooler_c])]).is_empty()
}

test "a repacking or a second delivery casts doubt on a delivery, and a reading doesn't" {
  delivered = delivery(20, cooler_c)
  expect moved_late([delivered, move_bag(21, "B", "D")]) == [bag_b]
  expect moved_late([delivered, delivery(21, cooler_c)]) == [cooler_c]
  expect moved_late([delivered, reading(21, "C", 25)]).is_empty()
}

test "reuse at any time after the delivery excuses just the container that's filled" {
  moved = [delivery(20, cooler_c), handover_of(30, [cooler_c]), handover_of(31, [bag_b])]
  time = each(21, 40)
  expect moved_late(moved[..] + [move_tube(time, "2", cooler: "C")]) == [bag_b]
  expect moved_late(moved[..] + [move_tube(time, "2", bag: "B")]) == [cooler_c]
  expect moved_late(moved[..] + [pickup(time, ["2"], bag: "B", cooler: "C")]).is_empty()
  expect moved_late(moved[..] + [move_tube(20, "2", bag: "B", cooler: "C")]) == [bag_b, cooler_c]
}
