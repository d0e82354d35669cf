import ../rules/logbook { Logbook }
import ../rules/receipt { receipt_for }
import ../rules/routes { Label, Route }
import ../text/receipt_lines { spreadsheet }
import ./drafts { Draft }
import ./names { names_in }

const known = Names {
  bags: ["Bag 1", "Bag1", "Blue", "bag 7"],
  coolers: ["Cooler A", "CoolerA", "Glacière", "c"],
  places: ["Clinic"],
}

// Returns the new name, and whether two become one.
fn reading_of(container: Container, typed: Str) -> (Text, Bool) {
  :ready(renaming) = propose(container, typed, known) else panic("it isn't blank")
  expect renaming.container == container
  (renaming.name, is_merger(renaming, known))
}

test "a new name is read as in the entry forms" {
  expect reading_of(:bag("Blue"), "8") == ("Bag 8", false)
  expect reading_of(:cooler("CoolerA"), " b ") == ("Cooler B", false)
  expect reading_of(:cooler("CoolerA"), "  blue   box ") == ("blue box", false)
  expect propose(:bag("Blue"), each("", "  ", "\u{a0}", "\u{200b}"), known) is :refused(:blank)
}

test "a new name with a separator is refused for that, even if it has nothing else" {
  expect propose(:bag("Blue"), each("Blue, large", ";", " , "), known)
    is :refused(:new_with_separator)
}

test "a change of capitals alone works" {
  expect reading_of(:bag("Blue"), "BLUE") == ("BLUE", false)
  expect reading_of(:bag("bag 7"), "7") == ("Bag 7", false)
  expect reading_of(:cooler("c"), "C") == ("C", false)
}

test "the same name stays as it is" {
  expect reading_of(:cooler("Cooler A"), each("Cooler A", " Cooler  A ", "a"))
    == ("Cooler A", false)
  expect reading_of(:cooler("c"), "c") == ("c", false)
}

test "the name of another of the same kind is spelled as that one is, and makes the two one" {
  expect reading_of(:bag("Bag1"), each("BAG 1", "1")) == ("Bag 1", true)
  expect reading_of(:bag("Bag1"), "7") == ("bag 7", true)
  expect reading_of(:cooler("CoolerA"), "GLACIÈRE") == ("Glacière", true)
  expect reading_of(:cooler("CoolerA"), "C") == ("c", true)
}

test "the name of something of another kind is free" {
  expect reading_of(:cooler("CoolerA"), "BLUE") == ("BLUE", false)
  expect reading_of(:bag("Blue"), "clinic") == ("clinic", false)
}

// A file can have both spellings.
test "of two that differ in capitals, each can keep its name or take the other's" {
  twins = Names { coolers: ["BOX", "box"] }
  for typed in ["BOX", "box"] {
    expect propose(:cooler("box"), typed, twins) is :ready(renaming) and renaming.name == typed
  }
}

// Types the paperwork into the entry forms, in order, and returns the drafts that were accepted.
fn type_in(drafts: [Draft], edit book: Logbook) -> List<Draft> {
  var accepted = List<Draft>()
  for draft in drafts {
    book.add(draft.to_entry(names_in(book.entries))) catch _ { continue }
    accepted.push(draft)
  }

  accepted
}

fn retyped(take draft: Draft, is_bag: Bool, was: Str, now: Str) -> Draft {
  if is_bag {
    if draft.bag == was { draft.bag = now }
    for edit bag in draft.bags {
      if bag == was { bag = now }
    }
  } else {
    if draft.cooler == was { draft.cooler = now }
    for edit cooler in draft.coolers {
      if cooler == was { cooler = now }
    }
  }

  draft
}

// A generated route has bags and coolers a and b, which the forms read as Bag A and so on.
type Letter = a | b | c

test "a renaming gives the receipt that typing the new name all along would, or both are refused" (
  route: Route,
  is_bag: Bool,
  was: Label,
  now: Letter,
) {
  var book = Logbook(), all_along = Logbook()
  (book.max_interval, all_along.max_interval) = (route.max_interval, route.max_interval)
  drafts = type_in(route.entries().map(Draft.of), edit book)
  mark = was.name.upper_ascii()
  container: Container = if is_bag { :bag("Bag {mark}") } else { :cooler("Cooler {mark}") }
  if not book.names(container) { return }

  accepted = type_in(drafts.map(it => retyped(it, is_bag, was.name, now.name)), edit all_along)
  :ready(renaming) =
    propose(container, now.name, names_in(book.entries)) else panic("it isn't blank")
  before = copy book
  _ = book.rename(renaming) catch _ {
    expect accepted.size < drafts.size and book == before
    return
  }

  expect book.entries.size == drafts.size and accepted.size == drafts.size
  expect spreadsheet(receipt_for(book)) == spreadsheet(receipt_for(all_along))
  expect book == all_along
}
