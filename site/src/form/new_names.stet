// Reads the new name that's typed for a bag or a cooler.
import unicode
import ../rules/entry { Name, Thing }
import ../rules/renaming { Container, Renaming }
import ./names { Names, can_be_listed, is_refused, spelled }

// Returns the bags, and then the coolers.
pub fn containers_among(known: Names) -> List<Container> {
  known.bags.map(name => Container(:bag(name)))
    + known.coolers.map(name => Container(:cooler(name)))
}

// Returns none if the name is blank, or is a new one with a comma or a semicolon.
pub fn renaming_of(container: Container, typed: Str, known: Names) -> Renaming? {
  claim if result is some(renaming) {
    renaming.outcome() == container or can_be_listed(renaming.outcome(), known)
  }

  (was, kind, same_kind): (Name, Str, [Name]) = match container {
    :bag(name) => (name, "Bag", known.bags)
    :cooler(name) => (name, "Cooler", known.coolers)
    :tube(_) => panic("a tube isn't a container")
  }

  tidy = try spelled(typed, [])
  if typed == was or tidy == was { return Renaming { container, name: was } }

  // The container's own spelling is left out, so that its capitals can be changed. Its own name is
  // never short for another, as "7" otherwise is for "Bag 7".
  others = same_kind.filter(name => name != was)
  is_own = unicode.name_key(tidy) == unicode.name_key(was)
  name = try if is_own { spelled(tidy, others) } else { names.container(tidy, kind, others) }
  if is_refused(name, same_kind) { none } else { Renaming { container, name } }
}

// Whether the renaming makes two containers one.
pub fn is_merger(renaming: Renaming, known: Names) -> Bool {
  renaming.outcome() != renaming.container
    and containers_among(known).any(other => other == renaming.outcome())
}
