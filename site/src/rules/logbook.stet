// The entries of one route. They may be added in any order, but can't contradict each other.
import json { Json }
import ./entry { Entry, Minute, Name, Thing, max_days, minutes_a_day }
import ./free_names { a_free_name_makes_no_clash }
import ./renaming { Renaming, mentions }

// Why two entries can't both be in a logbook.
pub type Clash = repeated | two_spots(Thing) | two_slips(Name) | two_temperatures(Name)

// `other` is the entry that's already there.
pub data Refusal { clash: Clash, other: Entry }

// The entry that was to be corrected, or the container that was to be renamed, isn't in the logbook
// any more.
pub data Gone {}

// Two of the logbook's entries, as they stand, that a renaming would set at odds.
pub data Conflict { clash: Clash, first: Entry, second: Entry }

// An entry, as it stands, that would be before the route's first day or after its last.
pub data OutOfWeek { entry: Entry }

// Two entries agree unless they put one thing in two spots at once, give one cooler two
// temperatures at once, or are both a pickup slip for one tube.
pub spec fn agree(a: Entry, b: Entry) -> Bool {
  has_one_spot = every thing: Thing {
    a.spot_for(thing) is none or b.spot_for(thing) is none or a.spot_for(thing) == b.spot_for(thing)
  }

  has_one_temperature = every cooler: Name {
    a.degrees_in(cooler) is none or b.degrees_in(cooler) is none
  }

  has_one_slip = every tube: Name {
    a.requirement_for(tube) is none or b.requirement_for(tube) is none
  }

  has_one_slip and (a.at != b.at or (has_one_spot and has_one_temperature))
}

// Whether the two entries really are at odds in that way, so that a courier isn't sent to look for
// the wrong mistake.
spec fn is_true_of(clash: Clash, a: Entry, b: Entry) -> Bool {
  match clash {
    :repeated => a == b
    :two_spots(thing) => a.at == b.at
      and a.spot_for(thing) is some(here)
      and b.spot_for(thing) is some(there)
      and here != there
    :two_slips(tube) => a.requirement_for(tube) is not none and b.requirement_for(tube) is not none
    :two_temperatures(cooler) =>
      a.at == b.at and a.degrees_in(cooler) is not none and b.degrees_in(cooler) is not none
  }
}

pub fn clash_between(a: Entry, b: Entry) -> Clash? {
  claim (result is none) == (a != b and agree(a, b))
  claim if result is some(clash) { is_true_of(clash, a, b) }

  if a == b { return Clash.repeated }
  if a.event is :pickup(slip) {
    for tube in slip.tubes {
      if b.requirement_for(tube) is not none { return Clash.two_slips(tube) }
    }
  }

  if a.at != b.at { return none }
  if a.event is :reading(reading) and b.degrees_in(reading.cooler) is not none {
    return Clash.two_temperatures(reading.cooler)
  }

  disputed_thing(a, b).map(thing => Clash.two_spots(thing))
}

// Returns a thing that the two entries put in different spots. It builds no list of the things,
// since a logbook's claim runs it, and so it has to be proved to return.
fn disputed_thing(a: Entry, b: Entry) -> Thing? {
  match a.event {
    :pickup(pickup) => first_disputed(a, b, pickup.tubes, [], pickup.bag, pickup.cooler)
    :repack(repack) => first_disputed(a, b, repack.tubes, repack.bags, repack.bag, none)
    :handover(handover) => handover.things.first_where(thing => is_disputed(thing, a, b))
    :delivery(delivery) => delivery.things.first_where(thing => is_disputed(thing, a, b))
    :reading(_) => none
  }
}

fn first_disputed(
  a: Entry,
  b: Entry,
  tubes: [Name],
  bags: [Name],
  bag: Name?,
  cooler: Name?,
) -> Thing? {
  if tubes.first_where(name => is_disputed(:tube(name), a, b)) is some(name) {
    return Thing.tube(name)
  }

  if bags.first_where(name => is_disputed(:bag(name), a, b)) is some(name) {
    return Thing.bag(name)
  }

  if bag is some(name) and is_disputed(:bag(name), a, b) { return Thing.bag(name) }
  if cooler is some(name) and is_disputed(:cooler(name), a, b) { return Thing.cooler(name) }
  none
}

fn is_disputed(thing: Thing, a: Entry, b: Entry) -> Bool {
  a.spot_for(thing) is some(here) and b.spot_for(thing) is some(there) and here != there
}

// The minutes between two readings of a cooler.
pub type Interval = Int where 1 <= it <= minutes_a_day, "Enter from 1 to 1440 minutes."

// The entries are kept in the order they were typed, which nothing else depends on. Two readings
// that are more than `max_interval` minutes apart say nothing about the time between them.
pub type Logbook { pub readonly entries: List<Entry>, pub max_interval: Interval = 60 }
  // allow(slow-guard): A route has some hundreds of entries at most.
  claim every i, a in @entries {
    every j, b in @entries { i == j or clash_between(a, b) is none }
  }

// Reading one from JSON tests the claim above. Saved records have the interval under an older name.
pub Logbook is Json { max_interval as "max_gap" }

pub fn Logbook.new() -> Logbook {
  claim result.entries.is_empty() and result.max_interval == 60

  Logbook { entries: [] }
}

pub fn Logbook.add(edit self, entry: Entry) {
  claim succeeds == every other in old @entries { other != entry and agree(entry, other) }
  claim if fails { identical(self, old self) } else { @entries == old @entries + [entry] }
  claim if fails Refusal { clash, other } {
    @entries.has(other) and is_true_of(clash, entry, other)
  }

  claim @max_interval == old @max_interval

  for other in @entries {
    if clash_between(entry, other) is some(clash) { fail Refusal { clash, other } }
  }

  @entries.push(entry)
}

pub fn Logbook.remove(edit self, entry: Entry) {
  claim every other: Entry {
    @entries.has(other) == (old @entries.has(other) and other != entry)
  }

  claim @entries.size == old @entries.size - Int(old @entries.has(entry))
  claim @max_interval == old @max_interval

  if @entries.find(entry) is some(at) { _ = @entries.remove(at) }
}

// If the correction is refused, the entry that it was meant to replace stays.
pub fn Logbook.correct(edit self, wrong: Entry, right: Entry) {
  // One piece of paper stays one entry, or a second reading could vouch for time that nobody saw.
  claim @entries.size == old @entries.size

  claim succeeds
    == (old @entries.has(wrong) and every other in old @entries {
      other == wrong or (other != right and agree(right, other))
    })

  claim (fails Gone {}) == not old @entries.has(wrong)
  claim if fails { identical(self, old self) }
  claim if fails Refusal { clash, other } {
    @entries.has(other) and other != wrong and is_true_of(clash, right, other)
  }

  claim @max_interval == old @max_interval
  claim if succeeds {
    every other: Entry {
      @entries.has(other) == (other == right or (old @entries.has(other) and other != wrong))
    }
  }

  if not @entries.has(wrong) { fail Gone {} }
  var corrected = self
  corrected.remove(wrong)
  corrected.add(right)
  self = corrected
}

pub fn Logbook.names(self, thing: Thing) -> Bool {
  claim result == any entry in @entries { mentions(entry, thing) }

  @entries.any(entry => entry.things().has(thing))
}

// Renames the container in every entry or in none, and returns how many entries changed.
pub fn Logbook.rename(edit self, renaming: Renaming) -> Int {
  claim @entries.size == old @entries.size and @max_interval == old @max_interval
  claim if fails {
    identical(self, old self)
  } else {
    every i, entry in old @entries { renaming.turns(entry, @entries[i]) }
  }

  claim if succeeds {
    result == range_list(0, @entries.size).count(i => @entries[i] != (old @entries)[i])
  }

  // No entry is left with the old name, and the name that a container already has changes nothing.
  claim if succeeds {
    if renaming.outcome() == renaming.container {
      @entries == old @entries and result == 0
    } else {
      not @names(renaming.container) and @names(renaming.outcome())
    }
  }

  claim (fails Gone {}) == not old @names(renaming.container)
  claim if not old @names(renaming.outcome()) or renaming.outcome() == renaming.container {
    succeeds == old @names(renaming.container)
  }

  claim if fails Conflict { clash, first, second } {
    @entries.has(first)
      and @entries.has(second)
      and first != second
      and is_true_of(clash, renaming.apply(first), renaming.apply(second))
  }

  if not @names(renaming.container) { fail Gone {} }
  renamed = @entries.map(entry => renaming.apply(entry))
  for later in 0..renamed.size {
    for earlier in 0..later {
      if clash_between(renamed[earlier], renamed[later]) is some(clash) {
        if not @names(renaming.outcome()) {
          proof a_free_name_makes_no_clash(
            renaming,
            @entries[earlier],
            @entries[later],
            renamed[earlier],
            renamed[later],
          )
        }

        fail Conflict { clash, first: @entries[earlier], second: @entries[later] }
      }
    }
  }

  changed = @entries.count(entry => renaming.changes(entry))
  @entries = renamed
  changed
}

// Whether `after` has the entries of `before`, in order, each that many minutes later.
pub spec fn is_shifted(before: Logbook, after: Logbook, minutes: Int) -> Bool {
  after.entries.size == before.entries.size and every i, entry in before.entries {
    after.entries[i].at == entry.at + minutes and after.entries[i].event == entry.event
  }
}

// Puts every entry that many minutes later, or none if one of them wouldn't fit.
pub fn Logbook.shift(edit self, minutes: Int) {
  claim succeeds
    == every entry in old @entries { 0 <= entry.at + minutes < max_days * minutes_a_day }

  claim if fails { identical(self, old self) } else { is_shifted(old self, self, minutes) }
  claim if fails OutOfWeek { entry } {
    @entries.has(entry) and not (0 <= entry.at + minutes < max_days * minutes_a_day)
  }

  claim @max_interval == old @max_interval

  for entry in @entries {
    if Minute.of(entry.at + minutes) is none { fail OutOfWeek { entry } }
  }

  @entries = @entries.map(entry => Entry { ..entry, at: entry.at + minutes })
}

// Returns the latest entry that passes the test.
pub fn Logbook.latest(self, test: fn(Entry) -> Bool) -> read Entry? {
  claim if result is some(found) { @entries.has(found) and test(found) }
  claim every entry in @entries {
    if test(entry) { result is some(found) and entry.at <= found.at }
  }

  var best: Size? = none
  for i, entry in @entries {
    invariant if best is some(at) { at < i and test(@entries[at]) }
    invariant every seen in @entries[..i] {
      if test(seen) { best is some(at) and seen.at <= @entries[at].at }
    }

    if best is some(at) and @entries[at].at >= entry.at { continue }
    if test(entry) { best = i }
  }

  @entries[try best]
}

// Returns the earliest entry that passes the test.
pub fn Logbook.earliest(self, test: fn(Entry) -> Bool) -> read Entry? {
  claim if result is some(found) { @entries.has(found) and test(found) }
  claim every entry in @entries {
    if test(entry) { result is some(found) and found.at <= entry.at }
  }

  var best: Size? = none
  for i, entry in @entries {
    invariant if best is some(at) { at < i and test(@entries[at]) }
    invariant every seen in @entries[..i] {
      if test(seen) { best is some(at) and @entries[at].at <= seen.at }
    }

    if best is some(at) and @entries[at].at <= entry.at { continue }
    if test(entry) { best = i }
  }

  @entries[try best]
}
