// Where a thing is at a given minute, and who has signed for it.
import ./entry { Custody, Entry, Name, Spot, Thing }
import ./logbook { Logbook }
import ./moves { place_of }

// The containers round a thing, and the custody of the outermost one.
pub data Whereabouts { bag: Name? = none, cooler: Name? = none, custody: Custody = :unrecorded }

// The laboratory signs only for what's in a cooler when it arrives. So a cooler that was delivered
// earlier vouches for nothing that's put in it afterward.
pub fn Whereabouts.is_signed_for(self) -> Bool { @custody is :signed(_, _) }

// Returns the bag and then the cooler, of those that there are.
pub fn Whereabouts.containers(self) -> List<Thing> {
  var found = List<Thing>()
  if @bag is some(bag) { found.push(:bag(bag)) }
  if @cooler is some(cooler) { found.push(:cooler(cooler)) }
  found
}

// Returns the outermost container, or the tube itself if it's loose.
pub fn Whereabouts.carrier(self, tube: Name) -> Thing {
  if @cooler is some(cooler) { return :cooler(cooler) }
  if @bag is some(bag) { :bag(bag) } else { :tube(tube) }
}

spec fn has_moved(entry: Entry, thing: Thing, minute: Int) -> Bool {
  entry.at <= minute and entry.spot_for(thing) is not none
}

spec fn is_last_move(book: Logbook, entry: Entry, thing: Thing, minute: Int) -> Bool {
  has_moved(entry, thing, minute) and every other in book.entries {
    if has_moved(other, thing, minute) { other.at <= entry.at }
  }
}

// Returns where the latest entry put a thing, or none if no entry has moved it yet.
pub fn spot_at(book: Logbook, thing: Thing, minute: Int) -> Spot? {
  claim (result is none) == every entry in book.entries { not has_moved(entry, thing, minute) }
  claim result is none or any entry in book.entries { is_last_move(book, entry, thing, minute) }

  // A thing is in exactly one place: if several entries tie for the latest, they all say this.
  claim every entry in book.entries {
    if is_last_move(book, entry, thing, minute) { entry.spot_for(thing) == result }
  }

  last_move = try book.latest(entry => entry.at <= minute and entry.spot_for(thing) is not none)
  last_move.spot_for(thing)
}

pub fn of_tube(book: Logbook, tube: Name, minute: Int) -> Whereabouts {
  match spot_at(book, :tube(tube), minute) {
    some(:in_bag(bag)) => Whereabouts { ..of_bag(book, bag, minute), bag }
    some(:in_cooler(cooler)) => inside_cooler(book, cooler, minute)
    spot => Whereabouts { custody: custody_of(spot) }
  }
}

pub fn of_bag(book: Logbook, bag: Name, minute: Int) -> Whereabouts {
  match spot_at(book, :bag(bag), minute) {
    some(:in_cooler(cooler)) => inside_cooler(book, cooler, minute)
    spot => Whereabouts { custody: custody_of(spot) }
  }
}

pub fn of_thing(book: Logbook, thing: Thing, minute: Int) -> Whereabouts {
  match thing {
    :tube(tube) => of_tube(book, tube, minute)
    :bag(bag) => of_bag(book, bag, minute)
    :cooler(_) => Whereabouts { custody: custody_of(spot_at(book, thing, minute)) }
  }
}

fn inside_cooler(book: Logbook, cooler: Name, minute: Int) -> Whereabouts {
  Whereabouts { cooler, custody: custody_of(spot_at(book, :cooler(cooler), minute)) }
}

fn custody_of(spot: Spot?) -> Custody {
  if spot is some(:out(custody)) { custody } else { :unrecorded }
}

// Whether the thing is inside the container at that minute, even with a bag between them.
pub spec fn holds(book: Logbook, container: Thing, thing: Thing, minute: Int) -> Bool {
  match container {
    :tube(_) => false
    :bag(bag) => place_of(book, thing, minute).bag == bag
    :cooler(cooler) => place_of(book, thing, minute).cooler == cooler
  }
}

// Whether the laboratory signs for the thing, or for what it's in, at that very minute.
pub spec fn arrives(book: Logbook, thing: Thing, minute: Int) -> Bool {
  place_of(book, thing, minute).custody is :delivered(_, _, at) and at == minute
}

pub fn compute_arrives(book: Logbook, thing: Thing, minute: Int) -> Bool {
  claim result == arrives(book, thing, minute)

  of_thing(book, thing, minute).custody is :delivered(_, _, at) and at == minute
}

// A tube is wherever its bag is, and that's wherever its cooler is. The outermost has the custody.
pub proof fn moves_with_its_container(book: Logbook, tube: Name, minute: Int) {
  spec found = of_tube(book, tube, minute)
  spec own_spot = spot_at(book, :tube(tube), minute)
  claim every bag: Name { (found.bag == bag) == (own_spot == Spot.in_bag(bag)) }

  spec next_spot = if found.bag is some(bag) { spot_at(book, :bag(bag), minute) } else { own_spot }
  claim every cooler: Name {
    (found.cooler == cooler) == (next_spot == Spot.in_cooler(cooler))
  }

  spec last_spot = if found.cooler is some(cooler) {
    spot_at(book, :cooler(cooler), minute)
  } else {
    next_spot
  }

  claim (last_spot else Spot.out(:unrecorded)) == Spot.out(found.custody)
}

// Whether the same moves have been made by minute `m` in one logbook as by minute `n` in another.
pub spec fn have_same_moves(a: Logbook, m: Int, b: Logbook, n: Int) -> Bool {
  has_moves_of(a, m, b, n) and has_moves_of(b, n, a, m)
}

spec fn has_moves_of(a: Logbook, m: Int, b: Logbook, n: Int) -> Bool {
  every entry in b.entries {
    if entry.at <= n and entry.event is not :reading(_) { entry.at <= m and a.entries.has(entry) }
  }
}

// Nothing else matters, such as the order of the entries, or those that are still to come.
pub proof fn same_moves_same_place(a: Logbook, m: Int, b: Logbook, n: Int, tube: Name) {
  require have_same_moves(a, m, b, n)
  claim of_tube(a, tube, m) == of_tube(b, tube, n)

  prove every thing: Thing { spot_at(a, thing, m) == spot_at(b, thing, n) }
}
