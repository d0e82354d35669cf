import ./logbook { Clash, Conflict, Gone, Logbook }
import ./paperwork { book_of, delivery, delivery_of, handover, handover_of, move_bag, move_tube }
import ./paperwork { pickup, reading }
import ./routes { Label, Route, figures }

// A tube, a place and a person are all called Depot here.
fn every_kind(bag: Name, cooler: Name) -> List<Entry> {
  [
    pickup(0, ["Depot"], bag: bag, cooler: cooler),
    move_tube(1, "Depot", bag: bag),
    move_tube(2, "Depot", cooler: cooler),
    move_bag(3, bag, cooler),
    handover(4, :tube("Depot"), "Depot"),
    handover_of(5, [:cooler(cooler), :bag("Other"), :bag(bag), :tube("Depot")]),
    reading(6, cooler, 4),
    reading(6, "Other", 5),
    delivery_of(7, [:cooler(cooler), :bag(bag)]),
  ]
}

test "each kind of entry gets the new name, and anything of another kind keeps the old one" {
  var book = book_of(every_kind("Depot", "Depot"))
  expect book.rename(Renaming { container: :bag("Depot"), name: "Red" }) == 5
  expect book.entries == every_kind("Red", "Depot")
  expect book.rename(Renaming { container: :cooler("Depot"), name: "Red" }) == 6
  expect book.entries == every_kind("Red", "Red")
}

test "the same name changes no entry, and a container that isn't there can't be renamed" {
  var book = book_of(every_kind("B", "C"))
  expect book.rename(Renaming { container: :bag("B"), name: "B" }) == 0
  expect book.rename(Renaming { container: :bag("C"), name: "D" }) fails Gone {}
  expect book.entries == every_kind("B", "C")
}

fn move_bags(bags: List<Name>) -> Entry {
  Entry { at: 1, event: :repack(Repack { bags, cooler: "C" }) }
}

test "an entry that listed both lists the container once" {
  var book = book_of([
    move_bags(["A", "X", "B"]),
    handover_of(2, [:bag("B"), :cooler("A"), :bag("A")]),
    delivery_of(3, [:bag("A"), :bag("B")]),
    delivery(4, :bag("B")),
  ])
  expect book.rename(Renaming { container: :bag("A"), name: "B" }) == 3
  expect book.entries == [
    move_bags(["X", "B"]),
    handover_of(2, [:bag("B"), :cooler("A")]),
    delivery(3, :bag("B")),
    delivery(4, :bag("B")),
  ]
}

test "two whose entries would clash don't become one, and no entry is renamed or dropped" {
  (first, second, clash): (Entry, Entry, Clash) = each(
    (reading(5, "A", 4), reading(5, "B", 9), :two_temperatures("B")),
    (reading(5, "B", 4), reading(5, "A", 4), :repeated),
    (handover(5, :cooler("A"), "Ben"), delivery(5, :cooler("B")), :two_spots(:cooler("B"))),
  )
  entries: List<Entry> = [reading(0, "A", 4), first, second, reading(9, "A", 4)]
  var book = book_of(entries)
  _ = book.rename(Renaming { container: :cooler("A"), name: "B" }) catch refused {
    expect refused is Conflict(found) and found == Conflict { clash, first, second }
    expect book.entries == entries
    return
  }

  panic("it should have been refused")
}

test "a name that's not in use changes no figure or verdict, and can be changed back" (
  route: Route,
  is_bag: Bool,
  was: Label,
  comes_first: Bool,
) {
  before = route.book()
  container: Container = if is_bag { :bag(was.name) } else { :cooler(was.name) }
  if not before.names(container) { return }

  var book = copy before

  // These come before and after the names that generated routes have.
  renaming = Renaming { container, name: if comes_first { "A" } else { "z" } }
  changed = book.rename(renaming)
  expect changed == before.entries.count(entry => not book.entries.has(entry))
  expect not book.names(container) and figures(book) == figures(before)
  expect book.rename(Renaming { container: renaming.outcome(), name: was.name }) == changed
  expect book == before
}
