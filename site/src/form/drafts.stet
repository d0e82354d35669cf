// An entry as it stands in the form, where anything may be missing or mistyped.
import ../rules/entry { Degrees, Delivery, Entry, Event, Handover, Minute, Name, Pickup, Reading }
import ../rules/entry { Repack, Requirement, Tenths, Thing, minutes_a_day }
import ../text/clock
import ../text/entry_lines { Kind, kind_of, tubes_among }
import ../text/tube_numbers
import ../text/words
import ./names {
  ContainerKind, NameMistake, Names, can_be_listed, containers, is_new_with_separator, spelled,
}

// `bags` and `coolers` are what's moved, and `bag` and `cooler` are what it goes into.
pub data Draft {
  kind: Kind,
  day: Int = 0,
  time: Text = "",
  tubes: Text = "",
  bags: List<Text> = [],
  coolers: List<Text> = [],
  bag: Text = "",
  cooler: Text = "",
  place: Text = "",
  person: Text = "",
  is_unsigned: Bool = false,
  low: Text = "2",
  high: Text = "8",
  allowance: Text = "0",
  never_below: Text = "0",
  never_above: Text = "",
  degrees: Text = "",
}

pub type Field =
  | time
  | tubes
  | bags
  | coolers
  | bag
  | cooler
  | place
  | person
  | low
  | high
  | allowance
  | never_below
  | never_above
  | degrees

pub data Problem { field: Field, message: Text }

fn problem(field: Field, message: Text) -> Problem { Problem { field, message } }

// Fails with the first problem, in the order of the form's fields.
pub fn Draft.to_entry(self, known: Names) -> Entry {
  claim if succeeds {
    every thing in result.things() { can_be_listed(thing, known) }
  }

  of_day =
    clock.parse(@time) else fail problem(:time, "Enter a time on the 24-hour clock, such as 14:05.")
  at = Minute.of(@day * minutes_a_day + of_day) else panic("the form only offers the route's days")
  event: Event = match @kind {
    :pickup => :pickup(@pickup(known))
    :repack => :repack(@repack(known))
    :handover => :handover(@handover(known))
    :reading => :reading(@reading(known))
    :delivery => :delivery(@delivery(known))
  }

  Entry { at, event }
}

fn Draft.pickup(self, known: Names) -> Pickup {
  tubes = @tube_list()
  if tubes.is_empty() { fail problem(:tubes, "Enter the numbers of the tubes.") }
  Pickup {
    tubes,
    requirement: @requirement(),
    bag: @bag_name(known),
    cooler: @cooler_name(known),
    place: @place_name(known),
    courier: @signature(known),
  }
}

fn Draft.repack(self, known: Names) -> Repack {
  (tubes, bags) = (@tube_list(), @bag_list(known))
  (bag, cooler) = (@bag_name(known), @cooler_name(known))
  if tubes.is_empty() and bags.is_empty() {
    fail problem(:tubes, "Enter the tubes or bags that were moved.")
  }

  if bag is not none and not bags.is_empty() {
    fail problem(:bag, "A bag can only go into a cooler.")
  }

  if bag is none and cooler is none {
    fail problem(:cooler, "Say which bag or cooler they went into.")
  }

  Repack { tubes, bags, bag, cooler }
}

fn Draft.handover(self, known: Names) -> Handover {
  (things, place) = (@things(known), @place_name(known))
  Handover { things, place, signer: if @is_unsigned { none } else { @signature(known) } }
}

fn Draft.delivery(self, known: Names) -> Delivery {
  Delivery { things: @things(known), place: @place_name(known), receiver: @signature(known) }
}

fn Draft.reading(self, known: Names) -> Reading {
  cooler = @cooler_name(known) else fail problem(:cooler, "Say which cooler was read.")
  Reading { cooler, degrees: degrees_from(@degrees, :degrees) }
}

fn Draft.tube_list(self) -> List<Name> {
  tube_numbers.parse(@tubes) catch mistake { fail problem(:tubes, mistake.explain()) }
}

fn Draft.bag_name(self, known: Names) -> Name? {
  containers_from([@bag], :bag, known, :bag).first()
}

fn Draft.cooler_name(self, known: Names) -> Name? {
  containers_from([@cooler], :cooler, known, :cooler).first()
}

fn Draft.bag_list(self, known: Names) -> List<Name> { containers_from(@bags, :bag, known, :bags) }

fn Draft.cooler_list(self, known: Names) -> List<Name> {
  containers_from(@coolers, :cooler, known, :coolers)
}

fn containers_from(typed: [Text], kind: ContainerKind, known: Names, field: Field) -> List<Name> {
  found = containers(typed, kind, known)
  if found.any(name => is_new_with_separator(name, kind, known)) {
    fail problem(field, NameMistake.new_with_separator.explain())
  }

  found
}

fn Draft.things(self, known: Names) -> List<Thing> {
  things = @cooler_list(known).map(name => Thing.cooler(name))
    + @bag_list(known).map(name => Thing.bag(name))
    + @tube_list().map(name => Thing.tube(name))
  if things.is_empty() {
    fail problem(:tubes, "Name at least one cooler, bag or tube.")
  }

  things
}

fn Draft.place_name(self, known: Names) -> Name {
  spelled(@place, known.places) else fail problem(:place, "Say where it happened.")
}

fn Draft.signature(self, known: Names) -> Name {
  spelled(@person, known.people) else fail problem(:person, "Say who signed.")
}

fn Draft.requirement(self) -> Requirement {
  (low, high) = (degrees_from(@low, :low), degrees_from(@high, :high))
  if low > high {
    fail problem(:high, "The highest temperature can't be below the lowest.")
  }

  allowance = Minute.of(@allowance.trim().to_int() else -1)
    else fail problem(:allowance, "Enter whole minutes, from 0 to less than a week.")
  never_below = limit_from(@never_below, :never_below)
  if never_below is some(limit) and limit > low {
    fail problem(
      :never_below,
      "This can't be above the lowest temperature. Leave it blank for no limit.",
    )
  }

  never_above = limit_from(@never_above, :never_above)
  if never_above is some(limit) and limit < high {
    fail problem(
      :never_above,
      "This can't be below the highest temperature. Leave it blank for no limit.",
    )
  }

  Requirement { low, high, allowance, never_below, never_above }
}

fn limit_from(typed: Str, field: Field) -> Degrees? {
  if typed.is_blank() { none } else { degrees_from(typed, field) }
}

// A second decimal is refused, since rounding 8.04 would bring it into range.
fn degrees_from(typed: Str, field: Field) -> Degrees {
  text = typed.trim().replace(",", ".").replace("−", "-")
  if Tenths.read(text) is some(number) and Degrees.of(number) is some(degrees) { return degrees }
  fail problem(field, "Enter from −200 to 100 °C, with one decimal at most.")
}

pub fn Draft.at(kind: Kind, minute: Minute) -> Draft {
  Draft { kind, day: minute / minutes_a_day, time: clock.time_of_day(minute) }
}

// Starts the next entry of a pile, keeping what's usually the same from one to the next.
pub fn Draft.next(self) -> Draft {
  Draft {
    kind: @kind,
    day: @day,
    cooler: @cooler,
    person: @person,
    low: @low,
    high: @high,
    allowance: @allowance,
    never_below: @never_below,
    never_above: @never_above,
  }
}

pub fn Draft.about(take self, things: [Thing]) -> Draft {
  Draft {
    ..self,
    tubes: tube_numbers.summarize(tubes_among(things)),
    bags: things.filter_map(thing => if thing is :bag(name) { some(Text(name)) } else { none }),
    coolers: things.filter_map(thing => if thing is :cooler(name) {
      some(Text(name))
    } else {
      none
    }),
  }
}

pub fn Draft.of(original: Entry) -> Draft {
  blank = Draft.at(kind_of(original.event), original.at)
  match original.event {
    :pickup(slip) => Draft {
      ..blank,
      tubes: tube_numbers.summarize(slip.tubes),
      bag: slip.bag else "",
      cooler: slip.cooler else "",
      place: slip.place,
      person: slip.courier,
      low: words.number(slip.requirement.low),
      high: words.number(slip.requirement.high),
      allowance: "{slip.requirement.allowance}",
      never_below: slip.requirement.never_below.map(words.number) else "",
      never_above: slip.requirement.never_above.map(words.number) else "",
    }
    :repack(repack) => Draft {
      ..blank,
      tubes: tube_numbers.summarize(repack.tubes),
      bags: repack.bags.map(name => Text(name)),
      bag: repack.bag else "",
      cooler: repack.cooler else "",
    }
    :handover(given) => Draft {
      ..blank.about(given.things),
      place: given.place,
      person: given.signer else "",
      is_unsigned: given.signer is none,
    }
    :delivery(given) => Draft {
      ..blank.about(given.things),
      place: given.place,
      person: given.receiver,
    }
    :reading(reading) => Draft {
      ..blank,
      cooler: reading.cooler,
      degrees: words.number(reading.degrees),
    }
  }
}
