// Short ways to write entries in a test.
import time
import ./entry {
  Custody, Degrees, Delivery, Entry, Handover, Minute, Name, Pickup, Reading, Repack,
}
import ./entry { Requirement, Thing }
import ./logbook { Logbook }
import ./records { Record }

pub const chilled = Requirement { low: 2, high: 8, allowance: 0 }

// The custody that `pickup` gives.
pub const with_maya = Custody.signed("Clinic", "Maya")

pub fn at(hour: Int, minute: Int, day: Int = 1) -> Minute { ((day - 1) * 24 + hour) * 60 + minute }

pub fn pickup(
  at: Minute,
  tubes: List<Name>,
  bag: Name? = none,
  cooler: Name? = none,
  allowance: Minute = 0,
  never_below: Degrees? = none,
  never_above: Degrees? = none,
) -> Entry {
  requirement = Requirement { ..chilled, allowance, never_below, never_above }
  slip = Pickup { tubes, requirement, bag, cooler, place: "Clinic", courier: "Maya" }
  Entry { at, event: :pickup(slip) }
}

pub fn move_tube(at: Minute, tube: Name, bag: Name? = none, cooler: Name? = none) -> Entry {
  Entry { at, event: :repack(Repack { tubes: [tube], bag, cooler }) }
}

pub fn move_bag(at: Minute, bag: Name, cooler: Name) -> Entry {
  Entry { at, event: :repack(Repack { bags: [bag], cooler }) }
}

pub fn handover(at: Minute, thing: Thing, signer: Name?) -> Entry {
  handover_of(at, [thing], signer: signer)
}

pub fn handover_of(
  at: Minute,
  things: List<Thing>,
  signer: Name? = "Ben",
  place: Name = "Depot",
) -> Entry {
  Entry { at, event: :handover(Handover { things, place, signer }) }
}

pub fn delivery(at: Minute, thing: Thing) -> Entry { delivery_of(at, [thing]) }

pub fn delivery_of(at: Minute, things: List<Thing>) -> Entry {
  Entry { at, event: :delivery(Delivery { things, place: "Lab", receiver: "Ines" }) }
}

pub fn reading(at: Minute, cooler: Name, degrees: Degrees) -> Entry {
  Entry { at, event: :reading(Reading { cooler, degrees }) }
}

pub fn book_of(entries: [Entry]) -> Logbook {
  var book = Logbook()
  for entry in entries {
    book.add(entry) catch _ { panic("a test's entries should agree") }
  }

  book
}

pub fn record_of(book: Logbook) -> Record {
  Record { route: "Test", date: time.Date { year: 2027, month: 3, day: 1 }, book }
}
