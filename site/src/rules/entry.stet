// The entries that a courier copies from the route's paperwork, and what each one says.
import json { Json }

pub const minutes_a_day = 24 * 60
pub const max_days = 7

// A time, counted from the midnight that begins the route's first day.
pub type Minute = Int where 0 <= it < max_days * minutes_a_day

pub type Tenths = Decimal(1)

// A temperature in Celsius, from liquid nitrogen to boiling water.
pub type Degrees = Tenths where -200 <= it <= 100

// A name can't be blank, or an empty line would pass for a signature.
pub type Name = Text where not it.is_blank(), "can't be blank"

// How a tube has to be kept. `allowance` is how many minutes it may spend outside that range.
// No allowance covers a reading that's beyond `never_below` or `never_above`, which are its limits.
pub data Requirement {
  low: Degrees,
  high: Degrees,
  allowance: Minute,
  never_below: Degrees? = none,
  never_above: Degrees? = none,
} where (never_below else low) <= low <= high <= (never_above else high)

pub type Thing = tube(Name) | bag(Name) | cooler(Name)

// The courier signs for the tubes, and for the bag and the cooler that they go straight into.
pub data Pickup {
  tubes: List<Name>,
  requirement: Requirement,
  bag: Name? = none,
  cooler: Name? = none,
  place: Name,
  courier: Name,
}

// The tubes go into `bag`, or else into `cooler`. That bag and the other `bags` go into `cooler`.
pub data Repack {
  tubes: List<Name> = [],
  bags: List<Name> = [],
  bag: Name? = none,
  cooler: Name? = none,
} where cooler is not none or (bag is not none and bags.is_empty())

// With no `signer`, the things were left at the place and nobody signed for them.
pub data Handover { things: List<Thing>, place: Name, signer: Name? = none }
pub data Delivery { things: List<Thing>, place: Name, receiver: Name }
pub data Reading { cooler: Name, degrees: Degrees }

pub type Event =
  | pickup(Pickup)
  | repack(Repack)
  | handover(Handover)
  | delivery(Delivery)
  | reading(Reading)

pub data Entry { at: Minute, event: Event }
pub Entry is Json

// Who answers for a thing that isn't inside anything, and so for all that's inside it.
pub type Custody =
  | signed(place: Name, person: Name)
  | left(place: Name)
  | delivered(place: Name, person: Name, at: Minute)
  | unrecorded

pub type Spot = in_bag(Name) | in_cooler(Name) | out(Custody)

// Returns where this entry puts a thing, or none if it leaves the thing where it was.
pub fn Entry.spot_for(self, thing: Thing) -> Spot? {
  // A container only goes into a larger kind, so nothing can end up inside itself.
  claim if result is some(:in_bag(_)) { thing is :tube(_) }
  claim if result is some(:in_cooler(_)) { thing is not :cooler(_) }

  match @event {
    :pickup(pickup) => pickup.spot_for(thing)
    :repack(repack) => repack.spot_for(thing)
    :handover(handover) if handover.things.has(thing) => Spot.out(handover.custody())
    :delivery(delivery) if delivery.things.has(thing) =>
      Spot.out(:delivered(delivery.place, delivery.receiver, @at))
    else => none
  }
}

fn Pickup.spot_for(self, thing: Thing) -> Spot? {
  in_hand = Spot.out(:signed(@place, @courier))
  match thing {
    :tube(tube) if @tubes.has(tube) => innermost(@bag, @cooler) else in_hand
    :bag(bag) if @bag == bag => innermost(none, @cooler) else in_hand
    :cooler(cooler) if @cooler == cooler => in_hand
    else => none
  }
}

fn Repack.spot_for(self, thing: Thing) -> Spot? {
  match thing {
    :tube(tube) if @tubes.has(tube) => innermost(@bag, @cooler)
    :bag(bag) if @bag == bag or @bags.has(bag) => innermost(none, @cooler)
    else => none
  }
}

fn innermost(bag: Name?, cooler: Name?) -> Spot? {
  if bag is some(name) { Spot.in_bag(name) } else { Spot.in_cooler(try cooler) }
}

fn Handover.custody(self) -> Custody {
  if @signer is some(person) { :signed(@place, person) } else { :left(@place) }
}

// Returns every tube, bag and cooler that this entry mentions.
pub fn Entry.things(self) -> List<Thing> {
  claim every thing: Thing {
    if @spot_for(thing) is not none { result.has(thing) }
  }

  match @event {
    :pickup(pickup) => listed(pickup.tubes, [], pickup.bag, pickup.cooler)
    :repack(repack) => listed(repack.tubes, repack.bags, repack.bag, repack.cooler)
    :handover(handover) => handover.things
    :delivery(delivery) => delivery.things
    :reading(reading) => [:cooler(reading.cooler)]
  }
}

fn listed(tubes: [Name], bags: [Name], bag: Name?, cooler: Name?) -> List<Thing> {
  var things = tubes.map(name => Thing.tube(name)) + bags.map(name => Thing.bag(name))
  if bag is some(name) { things.push(:bag(name)) }
  if cooler is some(name) { things.push(:cooler(name)) }
  things
}

// Returns what this entry requires of a tube, if it's that tube's pickup slip.
pub fn Entry.requirement_for(self, tube: Name) -> Requirement? {
  claim (result is not none) == (@event is :pickup(slip) and slip.tubes.has(tube))
  claim if result is some(required) { @event is :pickup(slip) and required == slip.requirement }

  if @event is :pickup(pickup) and pickup.tubes.has(tube) { pickup.requirement } else { none }
}

// Returns the temperature, if this entry is a reading of that cooler.
pub fn Entry.degrees_in(self, cooler: Name) -> Degrees? {
  claim every degrees: Degrees {
    (result == degrees) == (@event == Event.reading(Reading { cooler, degrees }))
  }

  if @event is :reading(reading) and reading.cooler == cooler { reading.degrees } else { none }
}
