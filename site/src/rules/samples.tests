// Small routes that the tests in several files start from.
import ./entry { Entry, Minute, Name, Thing }
import ./logbook { Logbook }
import ./paperwork { at, book_of, delivery, pickup, reading }

// Tube 1 spends an hour in Bag 1 in Cooler A, and is intact.
pub const plain_route: List<Entry> = [
  pickup(at(8, 0), ["1"], bag: "Bag 1", cooler: "Cooler A"),
  reading(at(8, 0), "Cooler A", 4),
  reading(at(9, 0), "Cooler A", 4),
  delivery(at(9, 0), :cooler("Cooler A")),
]

// The tube is intact only if 40 minutes are allowed between readings, as they usually are.
pub const forty_minutes: List<Entry> = [
  pickup(0, ["1"], cooler: "Box"),
  reading(0, "Box", 4),
  reading(40, "Box", 5),
  delivery(40, :cooler("Box")),
]

pub fn two_hour_slip(
  time: Minute = at(8, 0),
  tubes: List<Name> = ["1", "2"],
  bag: Name = "Bag 1",
  cooler: Name = "Cooler A",
) -> Entry {
  pickup(time, tubes, bag: bag, cooler: cooler, allowance: 30, never_above: 25)
}

// How a sentence gives that slip's requirement.
pub const two_hour_keeping = "Keep at 2 to 8 °C, never above 25 °C, with 30 min allowed."

pub fn end_readings(cooler: Name) -> List<Entry> {
  [reading(at(8, 0), cooler, 4), reading(at(10, 0), cooler, 5)]
}

// Tubes 1 and 2 have no reading between their pickup at 08:00 and their delivery at 10:00.
pub const two_hours: List<Entry> =
  [two_hour_slip(), delivery(at(10, 0), :cooler("Cooler A"))][..] + end_readings("Cooler A")

pub const tube_1 = Thing.tube("1")
pub const bag_b = Thing.bag("B")
pub const cooler_c = Thing.cooler("C")

// Tube 1 starts in bag B, in cooler C.
pub fn book_with(others: List<Entry>) -> Logbook {
  book_of(others + [pickup(10, ["1"], bag: "B", cooler: "C")])
}
