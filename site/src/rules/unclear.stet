// Unclear moves, whose paperwork can be read in two ways. They change no place and no minute, only
// the verdict. The rule comes first, and then the code, where `compute_x` is proved to equal the
// rule's `x`.
import ./entry { Entry, Name, Spot, Thing }
import ./logbook { Logbook }
import ./moves { moves, place_of }
import ./whereabouts { arrives, compute_arrives, holds, of_thing, spot_at }

// The ways in which a move can be unclear.
pub type Situation =
  // A slip names a bag that was in a cooler, and names no cooler.
  | slip_without_cooler(courier: Name, place: Name)
  // A slip puts a bag into this cooler, and it was in another.
  | slip_with_other_cooler(Name)
  // A handover names both a thing and a container that held it.
  | handover_with_holder
  // A repacking fills a bag that's still in the cooler that it was delivered in.
  | repacking_into_stale_bag

// It's unclear where `bag` is after the entry, or with no bag, where the tube itself is. `was_in`
// has the containers that held that the minute before.
pub data UnclearMove { entry: Entry, situation: Situation, bag: Name?, was_in: List<Thing> }

// Whether the entry takes the thing out of a container, though its writer may not have meant to.
pub spec fn comes_out_unclearly(book: Logbook, entry: Entry, thing: Thing) -> Bool {
  before = entry.at - 1
  is_ambiguous = moves(entry, thing) and match entry.event {
    :pickup(slip) =>
      thing is :bag(_) and place_of(book, thing, before).cooler is some(was) and slip.cooler != was
    :handover(given) => any other in given.things { holds(book, other, thing, before) }
    else => false
  }

  is_ambiguous and not is_confirmed(book, entry, thing) and not was_delivered(book, thing, entry.at)
}

// Whether a handover or a repacking in the same minute shows that the entry's move was meant.
pub spec fn is_confirmed(book: Logbook, entry: Entry, thing: Thing) -> Bool {
  any witness in book.entries {
    witness.at == entry.at and moves(witness, thing) and match witness.event {
      :handover(given) => every other in given.things {
        not holds(book, other, thing, entry.at - 1)
      }
      :repack(_) => witness.spot_for(thing) == entry.spot_for(thing)
      else => false
    }
  }
}

// Whether the thing was delivered before that minute, and hasn't been put anywhere since.
pub spec fn was_delivered(book: Logbook, thing: Thing, minute: Int) -> Bool {
  any delivery in book.entries {
    delivery.event is :delivery(_)
      and delivery.at < minute
      and arrives(book, thing, delivery.at)
      and every other in book.entries {
        not (delivery.at < other.at < minute and moves(other, thing))
      }
  }
}

// Whether the thing is still in the cooler that it was delivered in, for all that the entries say.
pub spec fn is_stale(book: Logbook, thing: Thing, minute: Int) -> Bool {
  place_of(book, thing, minute).cooler is not none
    and was_delivered(book, thing, minute)
    and every entry in book.entries { entry.at != minute or not moves(entry, thing) }
}

// Whether the tube makes an unclear move by this entry. A tube makes a bag's move if it's in the
// bag afterward, as a slip's new tubes are.
pub spec fn is_unclear_for(book: Logbook, entry: Entry, tube: Name) -> Bool {
  comes_out_unclearly(book, entry, :tube(tube))
    or (place_of(book, :tube(tube), entry.at).bag is some(bag)
      and comes_out_unclearly(book, entry, :bag(bag)))
    or (entry.event is :repack(_)
      and entry.spot_for(:tube(tube)) is some(:in_bag(filled))
      and is_stale(book, :bag(filled), entry.at))
}

// Whether the entry is the kind of paper that the situation says, with the same names.
spec fn describes(situation: Situation, entry: Entry) -> Bool {
  match (situation, entry.event) {
    (:slip_without_cooler(courier, place), :pickup(slip)) =>
      slip.cooler is none and slip.courier == courier and slip.place == place
    (:slip_with_other_cooler(cooler), :pickup(slip)) => slip.cooler == cooler
    (:handover_with_holder, :handover(_)) | (:repacking_into_stale_bag, :repack(_)) => true
    _ => false
  }
}

// Returns the unclear moves that the tube makes from `start` to `end`, including both.
pub fn unclear_moves_between(book: Logbook, tube: Name, start: Int, end: Int) -> List<UnclearMove> {
  claim result.is_empty() == not any entry in book.entries {
    start <= entry.at <= end and is_unclear_for(book, entry, tube)
  }

  claim every move: UnclearMove {
    result.has(move)
      == (book.entries.has(move.entry)
        and start <= move.entry.at <= end
        and unclear_move(book, move.entry, tube) == move)
  }

  spots = book.entries.filter_map(entry => entry.spot_for(:tube(tube)))
  book.entries.filter_map(entry => {
    if not (start <= entry.at <= end and could_be_unclear(entry, tube, spots)) { return none }
    unclear_move(book, entry, tube)
  })
}

// This has all the shortcuts, which are only for speed: each entry that it lets through costs
// searches of the logbook. `spots` is everywhere that the tube is ever put.
fn could_be_unclear(entry: Entry, tube: Name, spots: [Spot]) -> Bool {
  match entry.event {
    :pickup(slip) => slip.bag is some(bag) and spots.has(:in_bag(bag))
    :repack(repack) => repack.cooler is none and repack.tubes.has(tube)
    :handover(given) => given.things.any(thing => thing is not :cooler(_))
    else => false
  }
}

fn unclear_move(book: Logbook, entry: Entry, tube: Name) -> UnclearMove? {
  claim if book.entries.has(entry) { (result is not none) == is_unclear_for(book, entry, tube) }
  claim if result is some(found) {
    found.entry == entry
      and describes(found.situation, entry)
      and found.bag == place_of(book, :tube(tube), entry.at).bag
  }

  claim every container: Thing {
    if result is some(found) {
      moved = if found.bag is some(bag) { Thing.bag(bag) } else { Thing.tube(tube) }
      found.was_in.has(container) == holds(book, container, moved, entry.at - 1)
    }
  }

  situation = try situation_for(entry, tube)
  bag: Name? = if spot_at(book, :tube(tube), entry.at) is some(:in_bag(name)) { name } else { none }
  thing = if bag is some(name) { Thing.bag(name) } else { Thing.tube(tube) }
  is_doubtful = match situation {
    :slip_without_cooler(_, _) | :slip_with_other_cooler(_) =>
      bag is not none and compute_comes_out_unclearly(book, entry, thing)
    :handover_with_holder => compute_comes_out_unclearly(book, entry, thing)
    :repacking_into_stale_bag => compute_is_stale(book, thing, entry.at)
  }

  if not is_doubtful { return none }
  UnclearMove { entry, situation, bag, was_in: of_thing(book, thing, entry.at - 1).containers() }
}

// Returns the situation that the entry would be in, if its move were unclear for the tube.
fn situation_for(entry: Entry, tube: Name) -> Situation? {
  match entry.event {
    :pickup(slip) if slip.cooler is some(cooler) => Situation.slip_with_other_cooler(cooler)
    :pickup(slip) => Situation.slip_without_cooler(slip.courier, slip.place)
    :handover(_) => Situation.handover_with_holder
    :repack(repack) if repack.bag is not none and repack.tubes.has(tube) =>
      Situation.repacking_into_stale_bag
    else => none
  }
}

fn compute_comes_out_unclearly(book: Logbook, entry: Entry, thing: Thing) -> Bool {
  claim if book.entries.has(entry)
      and (entry.event is :handover(_) or (entry.event is :pickup(_) and thing is :bag(_))) {
    result == comes_out_unclearly(book, entry, thing)
  }

  spot = entry.spot_for(thing) else return false
  was_in = of_thing(book, thing, entry.at - 1).containers()
  prove every container: Thing {
    was_in.has(container) == holds(book, container, thing, entry.at - 1)
  }

  if was_in.is_empty() or (spot is :in_cooler(cooler) and was_in.has(:cooler(cooler))) {
    return false
  }

  if book.entries.any(other => other.at == entry.at and confirms(other, thing, was_in)) {
    return false
  }

  prove holds(book, was_in[0], thing, entry.at - 1)
  prove if book.entries.has(entry) { not confirms(entry, thing, was_in) }
  not compute_was_delivered(book, thing, entry.at)
}

// Whether the entry leaves no doubt that the thing came out of those containers.
fn confirms(entry: Entry, thing: Thing, containers: [Thing]) -> Bool {
  entry.spot_for(thing) is not none and match entry.event {
    :handover(given) => not containers.any(container => given.things.has(container))
    :repack(_) => true
    else => false
  }
}

fn compute_is_stale(book: Logbook, thing: Thing, minute: Int) -> Bool {
  claim result == is_stale(book, thing, minute)

  of_thing(book, thing, minute).cooler is not none
    and not book.entries.any(entry => entry.at == minute and entry.spot_for(thing) is not none)
    and compute_was_delivered(book, thing, minute)
}

fn compute_was_delivered(book: Logbook, thing: Thing, minute: Int) -> Bool {
  claim result == was_delivered(book, thing, minute)

  put = book.latest(entry => entry.at < minute and entry.spot_for(thing) is not none)
    else return false
  book.entries.any(
    entry => entry.event is :delivery(_)
      and put.at <= entry.at < minute
      and compute_arrives(book, thing, entry.at)
  )
}
