// The route that the page opens with. Its entries are in the order of a pile of paper.
import time
import ./rules/entry { Degrees, Delivery, Entry, Event, Handover, Name, Pickup, Reading }
import ./rules/entry { Repack, Requirement, Thing }
import ./rules/logbook { Logbook }
import ./rules/records { Record }

const chilled = Requirement { low: 2, high: 8, allowance: 30 }
const frozen = Requirement { low: -90, high: -18, allowance: 10 }
const maya = "Maya Okafor"
const ben = "Ben Adler"
const cooler_a = "Cooler A"
const cooler_b = "Cooler B"
const dry_ice = "Dry-ice box"

pub const record: Record = north_loop()

fn north_loop() -> Record {
  var book = Logbook()
  for entry in slips() + moves() + readings() {
    book.add(entry) catch _ { panic("the example's entries agree") }
  }

  date = time.Date { year: 2027, month: 1, day: 7 }
  Record { route: "North loop", date, book, is_example: true }
}

fn slips() -> List<Entry> {
  [
    at(9, 55, slip("Hillcrest Care Home", ["3015", "3016", "3017"], chilled, "Bag 4", none)),
    at(
      8,
      10,
      slip("Riverside Clinic", ["1041", "1042", "1043", "1044"], chilled, "Bag 1", cooler_a),
    ),
    at(10, 20, slip("Oak Lane Pharmacy", ["4102"], chilled, "Bag 5", cooler_b)),
    at(8, 50, slip("Elm Street Surgery", ["2207", "2208"], chilled, "Bag 2", cooler_a)),
    at(8, 50, slip("Elm Street Surgery", ["2210", "2211"], frozen, "Bag 3", dry_ice)),
  ]
}

fn moves() -> List<Entry> {
  all = coolers([cooler_a, cooler_b, dry_ice])
  [
    at(12, 20, :delivery(Delivery {
      things: all,
      place: "Central Laboratory",
      receiver: "Ines Duarte",
    })),
    at(10, 40, at_depot([cooler_a], none)),
    at(7, 45, at_depot([cooler_a, cooler_b, dry_ice], maya)),
    at(10, 0, :repack(Repack { tubes: ["1044"], bag: "Bag 2" })),
    at(9, 35, :repack(Repack { bags: ["Bag 1"], cooler: cooler_b })),
    at(11, 15, at_depot([cooler_a], ben)),
    at(10, 5, :repack(Repack { bags: ["Bag 4"], cooler: cooler_b })),
    at(10, 40, at_depot([cooler_b, dry_ice], ben)),
  ]
}

fn readings() -> List<Entry> {
  log(cooler_a, [(8, 0, 4.1), (8, 40, 5.2), (9, 20, 7.4), (9, 40, 9.6), (10, 5, 10.8)])
    + log(cooler_a, [(10, 30, 7.2), (11, 20, 5.5), (12, 20, 4.9)])
    + log(cooler_b, [(9, 0, 3.6), (9, 50, 4.4), (10, 40, 4.8), (11, 30, 4.3), (12, 20, 4.5)])
    + log(dry_ice, [(8, 30, -74), (9, 30, -72), (11, 0, -66), (11, 40, -65), (12, 20, -63)])
}

fn at(hour: Int, minute: Int, event: Event) -> Entry { Entry { at: hour * 60 + minute, event } }

fn slip(
  place: Name,
  tubes: List<Name>,
  requirement: Requirement,
  bag: Name,
  cooler: Name?,
) -> Event {
  :pickup(Pickup { tubes, requirement, bag, cooler, place, courier: maya })
}

fn at_depot(names: List<Name>, signer: Name?) -> Event {
  :handover(Handover { things: coolers(names), place: "North Depot", signer })
}

fn coolers(names: List<Name>) -> List<Thing> { names.map(name => Thing.cooler(name)) }

fn log(cooler: Name, rows: List<(Int, Int, Degrees)>) -> List<Entry> {
  rows.map(((hour, minute, degrees)) => at(hour, minute, :reading(Reading { cooler, degrees })))
}
