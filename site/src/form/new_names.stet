// Reads the new name that's typed for a bag or a cooler.
import unicode
import ../rules/entry { Name, Thing }
import ../rules/renaming { Container, Renaming }
import ./names { ContainerKind, NameMistake, Names, can_be_listed, is_new_with_separator, spelled }

// Returns the bags, and then the coolers.
pub fn containers_among(known: Names) -> List<Container> {
  known.bags.map(name => Container(:bag(name)))
    + known.coolers.map(name => Container(:cooler(name)))
}

// What the text in Rename's field comes to.
pub type Proposal = ready(Renaming) | refused(NameMistake)

pub fn propose(container: Container, typed: Str, known: Names) -> Proposal {
  claim if result is :ready(renaming) {
    renaming.outcome() == container or can_be_listed(renaming.outcome(), known)
  }

  (kind, was): (ContainerKind, Name) = match container {
    :bag(name) => (:bag, name)
    :cooler(name) => (:cooler, name)
    :tube(_) => panic("a tube isn't a container")
  }

  tidy = spelled(typed, []) else return :refused(:blank)
  if typed == was or tidy == was { return :ready(Renaming { container, name: was }) }

  // The container's own spelling is left out, so that its capitals can be changed. Its own name is
  // never short for another, as "7" otherwise is for "Bag 7".
  others = known.without(kind, was)
  is_own = unicode.name_key(tidy) == unicode.name_key(was)
  found = if is_own {
    spelled(tidy, others.of_kind(kind))
  } else {
    names.container(tidy, kind, others)
  }

  name = found else panic("it isn't blank")
  if is_new_with_separator(name, kind, known) { return :refused(:new_with_separator) }

  :ready(Renaming { container, name })
}

// Whether the renaming makes two containers one.
pub fn is_merger(renaming: Renaming, known: Names) -> Bool {
  renaming.outcome() != renaming.container
    and containers_among(known).any(other => other == renaming.outcome())
}
