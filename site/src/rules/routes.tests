// Routes for tests to generate. There are few of everything, so that entries often meet.
import ./entry { Degrees, Delivery, Entry, Event, Handover, Name, Pickup, Reading, Repack }
import ./entry { Requirement, Thing }
import ./logbook { Logbook }
import ./paperwork { delivery, move_bag, move_tube, pickup, reading }
import ./receipt { Concern, concerns, receipt_for }
import ./stretches { Tally }

pub type Label = a | b
pub type Tick = Int where 0 <= it <= 12
pub type Heat = Int where 0 <= it <= 5
pub type ShortInterval = Int where 1 <= it <= 7

// Each of these is at an end of a range below, or just past it.
const heats: [Degrees; 6] = [2, 8, 8.1, 1.9, 9, 9.1]

pub table Range | low: Degrees | high: Degrees {
  chilled       | 2            | 8
  wide          | 1.9          | 9
  exact         | 8            | 8
}

// A limit is at the end of its slip's range, or far enough beyond it to take in another heat.
pub table Margin | below: Degrees | above: Degrees {
  tight          | 0              | 0
  loose          | 0.1            | 1
}

// A tube, a bag and a cooler can all have the same name. No usual entry names tube c.
pub type Tube = a | b | c
pub type Item = tube(Tube) | bag(Label) | cooler(Label)
pub type Tubes = List<Tube> where 1 <= it.size <= 3
pub type Items = List<Item> where 1 <= it.size <= 3

pub type Step =
  | collect(
    Tubes,
    bag: Label?,
    cooler: Label?,
    Range,
    allowance: Tick,
    below: Margin?,
    above: Margin?,
    courier: Label,
  )
  | rebag(Tubes, bag: Label, cooler: Label?)
  | load(Items, bag: Label?, cooler: Label)
  | pass(Items, signer: Label?)
  | deliver(Items, receiver: Label)
  | measure(cooler: Label, Heat)

// Steps seldom fill a bag that has been delivered, so some routes have these entries too.
pub data Reuse { delivered: Tick, filled: Tick }

fn Reuse.entries(self) -> List<Entry> {
  [move_bag(0, "b", "b"), delivery(@delivered, :cooler("b")), move_tube(@filled, "b", bag: "b")]
}

pub data Route { steps: List<(Tick, Step)>, max_interval: ShortInterval, reuse: Reuse? }

// Most random routes would have no pickup and no evidence, so these are added to each one.
const usual_entries: List<Entry> = [
  pickup(1, ["a"], bag: "a", cooler: "a", allowance: 3),
  pickup(2, ["b"], cooler: "a", allowance: 9, never_below: 2, never_above: 9),
  reading(0, "a", 4),
  reading(5, "a", 4),
  reading(10, "a", 4),
  reading(3, "b", 8),
  reading(7, "b", 8),
  delivery(11, :cooler("a")),
]

// These may contradict each other.
pub fn Route.entries(self) -> List<Entry> {
  @steps.map(((at, step)) => Entry { at, event: event_for(step) })
    + usual_entries
    + (@reuse.map(it => it.entries()) else [])
}

// Leaves out the entries that are refused.
pub fn Route.book(self) -> Logbook { book_from(@entries(), @max_interval) }

pub fn book_from(entries: [Entry], max_interval: ShortInterval) -> Logbook {
  var book = Logbook()
  book.max_interval = max_interval
  for entry in entries {
    book.add(entry) catch _ { continue }
  }

  book
}

fn event_for(step: Step) -> Event {
  match step {
    :collect(tubes, bag, cooler, range, allowance, below, above, courier) => :pickup(Pickup {
      tubes: names_of(tubes),
      requirement: Requirement {
        low: range.low,
        high: range.high,
        allowance,
        never_below: below.map(margin => Degrees(range.low - margin.below)),
        never_above: above.map(margin => Degrees(range.high + margin.above)),
      },
      bag: name_of(bag),
      cooler: name_of(cooler),
      place: "Clinic {courier.name}",
      courier: "Courier {courier.name}",
    })
    :rebag(tubes, bag, cooler) =>
      :repack(Repack { tubes: names_of(tubes), bag: name_of(bag), cooler: name_of(cooler) })
    :load(items, bag, cooler) => :repack(Repack {
      tubes: items.filter_map(it => if it is :tube(tube) { some(Name(tube.name)) } else { none }),
      bags: items.filter_map(it => if it is :bag(label) { name_of(label) } else { none }),
      bag: name_of(bag),
      cooler: name_of(cooler),
    })
    :pass(items, signer) =>
      :handover(Handover { things: items.map(thing_for), place: "Depot", signer: name_of(signer) })
    :deliver(items, receiver) => :delivery(Delivery {
      things: items.map(thing_for),
      place: "Lab {receiver.name}",
      receiver: "Receiver {receiver.name}",
    })
    :measure(cooler, heat) => :reading(Reading { cooler: cooler.name, degrees: heats[heat] })
  }
}

fn thing_for(item: Item) -> Thing {
  match item {
    :tube(tube) => :tube(tube.name)
    :bag(label) => :bag(label.name)
    :cooler(label) => :cooler(label.name)
  }
}

fn name_of(label: Label?) -> Name? { Name((try label).name) }
fn names_of(tubes: [Tube]) -> List<Name> { tubes.map(tube => Name(tube.name)) }

// Returns each tube's minutes, coldest and warmest temperatures and kinds of reason.
pub fn figures(book: Logbook) -> List<(Name, Tally, Degrees?, Degrees?, List<Concern>)> {
  found = receipt_for(book)
  (found.intact + found.referred).map(
    trip => (
      trip.tube,
      trip.tally,
      trip.extremes?.coldest.degrees,
      trip.extremes?.warmest.degrees,
      concerns(trip),
    )
  )
}
