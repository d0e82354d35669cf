// What the keys and the mouse do in the fields that list several bags or coolers.
import test_tabs { BrowserTab, css, in_row, role }
import ../browsing { fill, open_with, outcomes, stored_record }
import ../rules/entry { Entry, Name }
import ../rules/paperwork { at, delivery_of, pickup, reading }
import ../text/words

with test_tabs

// Tube 1 is in the first bag, tube 2 in the second and so on, and they're all in Cooler A.
fn open_route(bags: List<Name>, others: List<Entry> = []) -> BrowserTab {
  slips =
    List.filled_by(bags.size, i => pickup(at(8, 0), ["{i + 1}"], bag: bags[i], cooler: "Cooler A"))
  open_with(slips + [reading(at(8, 0), "Cooler A", 4), reading(at(9, 0), "Cooler A", 4)] + others)
}

fn start_delivery() -> BrowserTab {
  tab = open_route(["Bag 1", "Bag 10"])
  tab.click(role(:button, "Delivery"))
  fill(tab, [("Time", "9:00"), ("Place", "Lab"), ("Received by", "Ines")])
  tab
}

// Saves the form, and returns what its entry lists.
fn save(tab: BrowserTab) -> List<Text> {
  tab.press_in("Time", "enter")
  expect not tab.is_visible(css("dialog"))
  saved = stored_record(tab).book.entries.last() else panic("it was saved")
  saved.things().map(words.thing)
}

const undelivered = "For decision 0/0/0/0 No delivery is recorded."

test "Enter after a bag that's already listed adds no other" {
  tab = start_delivery()
  for typed in ["1", each("1", "Bag 1")] {
    tab.type("Bags", typed)
    tab.press("enter")
  }

  expect save(tab) == ["Bag 1"]
  expect outcomes(tab) == ["Intact 0/0/0/0", undelivered]
}

test "a comma ends a name, and Enter adds only what's typed after it" {
  (typed, listed): (Text, List<Text>) = each(("10,", ["Bag 10"]), ("1, 10", ["Bag 1", "Bag 10"]))
  tab = start_delivery()
  tab.type("Bags", typed)
  tab.press("enter")
  expect save(tab) == listed
}

test "a longer name is picked by the mouse, or by the arrow keys and Enter" {
  tab = start_delivery()
  tab.type("Bags", "1")
  tab.press("enter")
  tab.type("Bags", "1")
  if each(true, false) {
    tab.click(role(:option, "Bag 10"))
  } else {
    tab.press("down")
    tab.press("enter")
  }

  expect save(tab) == ["Bag 1", "Bag 10"]
}

fn correct_delivery() -> BrowserTab {
  arrival = delivery_of(at(9, 0), [:bag("Bag 1"), :bag("Bag 3")])
  tab = open_route(["Bag 1", "Bag 2", "Bag 3"], others: [arrival])
  tab.click("Entries")
  tab.click(in_row("Delivery", "Correct"))
  tab
}

test "Enter after erasing a bag puts none in its place" {
  tab = correct_delivery()
  tab.click("Bags")
  for _ in 0..6 { tab.press("backspace") }
  tab.press("enter")
  expect save(tab) == ["Bag 1"]
  expect outcomes(tab) == ["Intact 0/0/0/0", undelivered, undelivered]
}

test "Enter after erasing a letter adds no cooler" {
  tab = correct_delivery()
  tab.type("Coolers", "c")
  tab.press("backspace")
  tab.press("enter")
  expect save(tab) == ["Bag 1", "Bag 3"]
}
