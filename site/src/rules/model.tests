// Acts a route out minute by minute, as one might with boxes on a table, and compares the receipt
// with what that shows. It shares only the types of the entries with the code that it checks.
import ./entry { Degrees, Entry, Event, Thing }
import ./logbook { Logbook }
import ./paperwork { delivery, handover, move_bag, move_tube, pickup, reading }
import ./receipt { receipt_for }
import ./stretches { Tally }

// There are few of everything, so that entries often meet.
pub type Label = a | b
pub type Tick = Int where 0 <= it <= 12
pub type Heat = Int where 0 <= it <= 3
pub type Kind = tube | bag | cooler

pub type Step =
  | collect(tube: Label, bag: Label?, cooler: Label?)
  | rebag(tube: Label, bag: Label, cooler: Label?)
  | shift(bag: Label, cooler: Label)
  | pass(Kind, Label, is_signed: Bool)
  | deliver(Kind, Label)
  | measure(cooler: Label, Heat)

const heats: [Degrees; 4] = [2, 8, 8.1, 1.9]
const max_gap = 5

fn thing(kind: Kind, label: Label) -> Thing {
  match kind {
    :tube => :tube(label.name)
    :bag => :bag(label.name)
    :cooler => :cooler(label.name)
  }
}

fn name_of(label: Label?) -> Text? { Text((try label).name) }

fn entry_for(at: Tick, step: Step) -> Entry {
  match step {
    :collect(tube, bag, cooler) =>
      pickup(at, [tube.name], bag: name_of(bag), cooler: name_of(cooler), allowance: 3)
    :rebag(tube, bag, cooler) =>
      move_tube(at, tube.name, bag: name_of(bag), cooler: name_of(cooler))
    :shift(bag, cooler) => move_bag(at, bag.name, cooler.name)
    :pass(kind, label, true) => handover(at, thing(kind, label), "Ben")
    :pass(kind, label, false) => handover(at, thing(kind, label), none)
    :deliver(kind, label) => delivery(at, thing(kind, label))
    :measure(cooler, heat) => reading(at, cooler.name, heats[heat])
  }
}

type Table { inside: Map<Thing, Thing> = Map(), signed: Set<Thing> = Set() }

fn Table.set_down(edit self, it: Thing, is_signed: Bool) {
  _ = @inside.swap_remove(it)
  if is_signed { _ = @signed.add(it) } else { _ = @signed.swap_remove(it) }
}

// Puts each thing in the next, and returns the outermost.
fn Table.nest(edit self, first: Thing, bag: Text?, cooler: Text?) -> Thing {
  var held = first
  for container in [bag.map(it => Thing.bag(it)), cooler.map(it => Thing.cooler(it))] {
    outer = container else continue
    @inside[held] = outer
    held = outer
  }

  held
}

fn Table.act(edit self, event: Event) {
  match event {
    :pickup(slip) => {
      outermost = @nest(:tube(slip.tubes[0]), slip.bag, slip.cooler)
      @set_down(outermost, true)
    }
    :repack(repack) => {
      for tube in repack.tubes { _ = @nest(:tube(tube), repack.bag, repack.cooler) }
      for bag in repack.bags { _ = @nest(:bag(bag), none, repack.cooler) }
    }
    :handover(given) => @set_down(given.things[0], given.signer is not none)
    :delivery(given) => @set_down(given.things[0], false)
    :reading(_) => {}
  }
}

fn Table.outermost(self, it: Thing) -> Thing { @outermost(@inside.get(it) else return it) }

// Returns the temperatures that bear on a minute in a cooler, and whether they surround it.
fn temperatures(entries: [Entry], outermost: Thing, minute: Int) -> (List<Degrees>, Bool) {
  var log = List<(Int, Degrees)>()
  for entry in entries.sorted_by(it => it.at) {
    if entry.event is :reading(it) and outermost == Thing.cooler(it.cooler) {
      log.push((entry.at, it.degrees))
    }
  }

  for i in 1..max(log.size, 1) {
    ((from, first), (to, second)) = (log[i - 1], log[i])
    if from <= minute < to and to - from <= max_gap { return ([first, second], true) }
  }

  (log.filter(it => it.0 == minute).map(it => it.1), false)
}

// Returns the totals of a tube that was picked up at `start`, and whether it arrived.
fn act_out(entries: [Entry], tube: Text, start: Int) -> (Tally, Bool) {
  var table = Table {}
  var totals = Tally { in_range: 0, warm: 0, too_cold: 0, unknown: 0, unsigned: 0 }
  last = entries.map(it => it.at).max() else panic("there's a pickup")
  for minute in 0..=last {
    now = entries.filter(it => it.at == minute)
    for entry in now { table.act(entry.event) }
    if minute < start { continue }

    outermost = table.outermost(:tube(tube))
    if now.any(it => it.event is :delivery(given) and given.things.has(outermost)) {
      return (totals, true)
    }

    if minute == last { break }

    (seen, is_surrounded) = temperatures(entries, outermost, minute)
    if not table.signed.has(outermost) { totals.unsigned += 1 }
    if seen.any(it => it > 8) {
      totals.warm += 1
    } else if seen.any(it => it < 2) {
      totals.too_cold += 1
    } else if is_surrounded {
      totals.in_range += 1
    } else {
      totals.unknown += 1
    }
  }

  (totals, false)
}

fn book_from(entries: [Entry]) -> Logbook {
  var book = Logbook()
  book.max_gap = max_gap
  for entry in entries {
    book.add(entry) catch _ { continue }
  }

  book
}

// Most random routes would have no pickup and no evidence, so each one is added to this.
const backbone: List<Entry> = [
  pickup(1, ["a"], bag: "a", cooler: "a", allowance: 3),
  reading(0, "a", 4),
  reading(5, "a", 4),
  reading(10, "a", 4),
  delivery(11, :cooler("a")),
]

pub fn route_from(steps: [(Tick, Step)]) -> Logbook {
  book_from(steps.map(((at, step)) => entry_for(at, step)) + backbone)
}

test "the receipt agrees with acting the route out" (steps: List<(Tick, Step)>) {
  book = route_from(steps)
  receipt = receipt_for(book)
  for entry in book.entries {
    :pickup(slip) = entry.event else continue
    tube = slip.tubes[0]
    trip = (receipt.intact + receipt.referred).first_where(it => it.tube == tube)
      else panic("it's listed")
    (totals, has_arrived) = act_out(book.entries, tube, entry.at)
    expect trip.tally == totals and (trip.arrival is not none) == has_arrived

    is_sound =
      has_arrived and totals.unsigned == 0 and totals.warm + totals.too_cold + totals.unknown <= 3
    expect receipt.intact.has(trip) == (is_sound and trip.strays.is_empty())
  }
}

test "entries that were accepted are accepted backward too" (steps: List<(Tick, Step)>) {
  book = route_from(steps)
  backward = book_from(book.entries.reversed())
  expect backward.entries.size == book.entries.size
  expect receipt_for(backward).intact == receipt_for(book).intact
  expect receipt_for(backward).referred.map(it => it.stretches)
    == receipt_for(book).referred.map(it => it.stretches)
}
