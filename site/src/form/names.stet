// The names that a logbook already has, and the rules for reading one that's typed. The entry forms
// and Rename both read a bag's or a cooler's name by these.
import unicode
import ../rules/entry { Entry, Name, Thing }

pub data Names {
  bags: List<Name> = [],
  coolers: List<Name> = [],
  places: List<Name> = [],
  people: List<Name> = [],
}

pub table ContainerKind | label: Str {
  bag                   | "Bag"
  cooler                | "Cooler"
}

pub fn Names.of_kind(self, kind: ContainerKind) -> [Name] {
  match kind {
    :bag => @bags
    :cooler => @coolers
  }
}

pub fn Names.without(self, kind: ContainerKind, unwanted: Name) -> Names {
  rest = @of_kind(kind).filter(name => name != unwanted)
  match kind {
    :bag => Names { ..self, bags: rest }
    :cooler => Names { ..self, coolers: rest }
  }
}

pub fn names_in(entries: [Entry]) -> Names {
  var bags = Set<Name>(), coolers = Set<Name>(), places = Set<Name>(), people = Set<Name>()
  for entry in entries {
    for thing in entry.things() {
      if thing is :bag(name) { _ = bags.add(name) }
      if thing is :cooler(name) { _ = coolers.add(name) }
    }

    (place, person): (Name, Name?) = match entry.event {
      :pickup(slip) => (slip.place, slip.courier)
      :handover(given) => (given.place, given.signer)
      :delivery(given) => (given.place, given.receiver)
      :repack(_) | :reading(_) => continue
    }

    _ = places.add(place)
    if person is some(name) { _ = people.add(name) }
  }

  Names {
    bags: in_order(bags),
    coolers: in_order(coolers),
    places: in_order(places),
    people: in_order(people),
  }
}

// The entry that's being corrected is left out, so that its spelling can be corrected too. But its
// names with a separator stay, or they'd be refused as new.
pub fn names_beside(entries: [Entry], corrected: Entry?) -> Names {
  (all, others) = (names_in(entries), names_in(entries.filter(entry => corrected != entry)))
  Names {
    ..others,
    bags: all.bags.filter(name => has_separator(name) or others.bags.has(name)),
    coolers: all.coolers.filter(name => has_separator(name) or others.coolers.has(name)),
  }
}

fn in_order(names: Set<Name>) -> List<Name> { names.map(name => name).sorted() }

// Whether a later entry can name the thing in Bags or Coolers, which split what's typed at commas
// and semicolons. A name that the record has can be picked there instead.
pub spec fn can_be_listed(thing: Thing, known: Names) -> Bool {
  match thing {
    :tube(_) => true
    :bag(name) => known.bags.has(name) or not (name.has(',') or name.has(';'))
    :cooler(name) => known.coolers.has(name) or not (name.has(',') or name.has(';'))
  }
}

// Why what was typed can't be a bag's or a cooler's name.
pub type NameMistake = blank | new_with_separator

pub fn NameMistake.explain(self) -> Text {
  match self {
    :blank => "Enter the new name."
    :new_with_separator => "A name can't have a comma or a semicolon, since those separate names."
  }
}

fn has_separator(name: Str) -> Bool { name.has(',') or name.has(';') }

pub fn is_new_with_separator(name: Name, kind: ContainerKind, known: Names) -> Bool {
  has_separator(name) and not known.of_kind(kind).has(name)
}

// Returns the name as the logbook already spells it, so that "cooler a" isn't a second cooler.
pub fn spelled(typed: Str, known: [Name]) -> Name? {
  tidy = unicode.trim(typed).words().list().join(" ")
  key = unicode.name_key(tidy)
  if key.is_empty() { return none }
  known.first_where(name => unicode.name_key(name) == key) else Name.of(tidy)
}

// The same for a bag or a cooler, where a bare mark such as "7" or "a" is short for "Bag 7".
pub fn container(typed: Str, kind: ContainerKind, known: Names) -> Name? {
  same_kind = known.of_kind(kind)
  name = try spelled(typed, same_kind)
  is_mark = name.size <= 2 or name.bytes.all(c => c.is_digit())
  if not is_mark or same_kind.has(name) { return name }
  spelled("{kind.label} {name.upper_ascii()}", same_kind)
}

// Returns each container once, however many ways it was spelled.
pub fn containers(typed: [Text], kind: ContainerKind, known: Names) -> List<Name> {
  var found = List<Name>()
  for text in typed {
    name = container(text, kind, known) else continue
    if not found.any(other => unicode.name_key(other) == unicode.name_key(name)) {
      found.push(name)
    }
  }

  found
}

expect containers(["7", "bag 7", " ", "8"], :bag, Names {}) == ["Bag 7", "Bag 8"]

expect spelled("  cooler   a ", ["Cooler A"]) == "Cooler A"
  and spelled("Cooler B", ["Cooler A"]) == "Cooler B"

expect spelled(each("", " ", "\u{a0}", "\u{200b}"), []) is none

expect container("a", :cooler, Names { coolers: ["cooler a"] }) == "cooler a"
  and container("107", :bag, Names {}) == "Bag 107"

expect container("Depot fridge", :cooler, Names {}) == "Depot fridge"
