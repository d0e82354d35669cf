// Gives a bag or a cooler another name in one entry.
import ./entry { Delivery, Entry, Event, Handover, Name, Pickup, Reading, Repack, Thing }

pub type Container = Thing where it is not :tube(_)

// If another container of that kind has the `name` already, the two become one.
pub data Renaming { container: Container, name: Name }

// Returns the container under its new name.
pub fn Renaming.outcome(self) -> Thing {
  if @container is :bag(_) { :bag(@name) } else { :cooler(@name) }
}

pub fn Renaming.changes(self, entry: Entry) -> Bool {
  @outcome() != @container and entry.things().has(@container)
}

pub fn Renaming.apply(self, entry: Entry) -> Entry {
  event: Event = match entry.event {
    :pickup(slip) => :pickup(Pickup {
      ..slip,
      bag: slip.bag.map(name => @bag(name)),
      cooler: slip.cooler.map(name => @cooler(name)),
    })
    :repack(repack) => :repack(Repack {
      ..repack,
      bags: @bags(repack.bags),
      bag: repack.bag.map(name => @bag(name)),
      cooler: repack.cooler.map(name => @cooler(name)),
    })
    :handover(given) => :handover(Handover { ..given, things: @things(given.things) })
    :delivery(given) => :delivery(Delivery { ..given, things: @things(given.things) })
    :reading(reading) => :reading(Reading { ..reading, cooler: @cooler(reading.cooler) })
  }

  Entry { ..entry, event }
}

fn Renaming.bag(self, name: Name) -> Name {
  if @container == Thing.bag(name) { @name } else { name }
}

fn Renaming.cooler(self, name: Name) -> Name {
  if @container == Thing.cooler(name) { @name } else { name }
}

fn Renaming.bags(self, bags: [Name]) -> List<Name> {
  :bag(was) = @container else return bags
  replaced(bags, was, @name)
}

fn Renaming.things(self, things: [Thing]) -> List<Thing> {
  replaced<Thing>(things, @container, @outcome())
}

// A list that has both is left with just the one.
fn replaced<T: Equal + Copy>(items: [T], was: T, now: T) -> List<T> {
  if was != now and items.has(now) { return items.filter(item => item != was) }
  items.map(item => if item == was { now } else { item })
}
