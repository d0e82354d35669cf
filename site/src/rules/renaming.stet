// Gives a bag or a cooler another name in one entry.
import ./entry { Delivery, Entry, Event, Handover, Name, Pickup, Reading, Repack, Thing }
import ./moves { moves }

pub type Container = Thing where it is not :tube(_)

// If another container of that kind has the `name` already, the two become one.
pub data Renaming { container: Container, name: Name }

// Returns the container under its new name.
pub fn Renaming.outcome(self) -> Thing {
  claim (@container is :bag(_) and result == Thing.bag(@name))
    or (@container is :cooler(_) and result == Thing.cooler(@name))

  if @container is :bag(_) { :bag(@name) } else { :cooler(@name) }
}

pub spec fn mentions(entry: Entry, thing: Thing) -> Bool {
  moves(entry, thing) or match (entry.event, thing) {
    (:repack(repack), :bag(name)) => repack.bag == name
    (:repack(repack), :cooler(name)) => repack.cooler == name
    (:reading(reading), :cooler(name)) => reading.cooler == name
    _ => false
  }
}

pub fn Renaming.changes(self, entry: Entry) -> Bool {
  @outcome() != @container and entry.things().has(@container)
}

// Whether `after` is `before` with the container's new name for its old one, and no other change.
pub spec fn Renaming.turns(self, before: Entry, after: Entry) -> Bool {
  before.at == after.at and match (before.event, after.event) {
    (:pickup(a), :pickup(b)) => b == Pickup { ..a, bag: b.bag, cooler: b.cooler }
      and @turns_bag(a.bag, b.bag)
      and @turns_cooler(a.cooler, b.cooler)
    (:repack(a), :repack(b)) => a.tubes == b.tubes
      and @turns_bag(a.bag, b.bag)
      and @turns_cooler(a.cooler, b.cooler)
      and if @container is :bag(was) {
        is_replaced(a.bags, b.bags, was, @name)
      } else {
        a.bags == b.bags
      }
    (:handover(a), :handover(b)) => (a.place, a.signer) == (b.place, b.signer)
      and is_replaced<Thing>(a.things, b.things, @container, @outcome())
    (:delivery(a), :delivery(b)) => (a.place, a.receiver) == (b.place, b.receiver)
      and is_replaced<Thing>(a.things, b.things, @container, @outcome())
    (:reading(a), :reading(b)) => a.degrees == b.degrees and @turns_cooler(a.cooler, b.cooler)
    _ => false
  }
}

spec fn Renaming.turns_bag(self, before: Name?, after: Name?) -> Bool {
  if @container is :bag(was) and before == was { after == @name } else { after == before }
}

spec fn Renaming.turns_cooler(self, before: Name?, after: Name?) -> Bool {
  if @container is :cooler(was) and before == was { after == @name } else { after == before }
}

// Each item keeps its position, unless the list had both, and then the old one just drops out.
spec fn is_replaced<T: Equal + Copy>(before: [T], after: [T], was: T, now: T) -> Bool {
  if was != now and before.has(was) and before.has(now) {
    return after == before.filter(item => item != was)
  }

  after.size == before.size and every i, item in before {
    after[i] == if item == was { now } else { item }
  }
}

pub fn Renaming.apply(self, entry: Entry) -> Entry {
  claim @turns(entry, result)
  claim (result != entry) == @changes(entry)

  // The old name is nowhere left behind, and nothing else comes into the entry or drops out of it.
  claim every thing: Thing {
    result.things().has(thing)
      == if thing == @outcome() {
        entry.things().has(thing) or entry.things().has(@container)
      } else {
        entry.things().has(thing) and thing != @container
      }
  }

  event: Event = match entry.event {
    :pickup(slip) => :pickup(Pickup {
      ..slip,
      bag: slip.bag.map(name => @bag(name)),
      cooler: slip.cooler.map(name => @cooler(name)),
    })
    :repack(repack) => :repack(Repack {
      ..repack,
      bags: @bags(repack.bags),
      bag: repack.bag.map(name => @bag(name)),
      cooler: repack.cooler.map(name => @cooler(name)),
    })
    :handover(given) => :handover(Handover { ..given, things: @things(given.things) })
    :delivery(given) => :delivery(Delivery { ..given, things: @things(given.things) })
    :reading(reading) => :reading(Reading { ..reading, cooler: @cooler(reading.cooler) })
  }

  Entry { ..entry, event }
}

fn Renaming.bag(self, name: Name) -> Name {
  if @container == Thing.bag(name) { @name } else { name }
}

fn Renaming.cooler(self, name: Name) -> Name {
  if @container == Thing.cooler(name) { @name } else { name }
}

fn Renaming.bags(self, bags: [Name]) -> List<Name> {
  :bag(was) = @container else return bags
  replaced(bags, was, @name)
}

fn Renaming.things(self, things: [Thing]) -> List<Thing> {
  replaced<Thing>(things, @container, @outcome())
}

// A list that has both is left with just the one.
fn replaced<T: Equal + Copy>(items: [T], was: T, now: T) -> List<T> {
  claim is_replaced(items, result, was, now)
  claim (result == items) == (was == now or not items.has(was))
  claim every item: T {
    result.has(item)
      == if item == now {
        items.has(now) or items.has(was)
      } else {
        items.has(item) and item != was
      }
  }

  if was != now and items.has(now) { return items.filter(item => item != was) }
  items.map(item => if item == was { now } else { item })
}
