// What the keys and the mouse do in the fields that list several bags or coolers.
import test_tabs { BrowserTab, css, in_row, role }
import ../browsing { fill, intact_tubes, open_with, outcomes, sentences, stored_record }
import ../rules/entry { Entry, Name }
import ../rules/paperwork { at, delivery_of, handover, pickup, reading }
import ../text/words

with test_tabs

// Tube 1 is in the first bag, tube 2 in the second and so on, and they're all in Cooler A.
fn open_bags(bags: List<Name>, others: List<Entry> = []) -> BrowserTab {
  slips =
    List.filled_by(bags.size, i => pickup(at(8, 0), ["{i + 1}"], bag: bags[i], cooler: "Cooler A"))
  open_with(slips + [reading(at(8, 0), "Cooler A", 4), reading(at(9, 0), "Cooler A", 4)] + others)
}

fn start_delivery(bags: List<Name> = ["Bag 1", "Bag 10"]) -> BrowserTab {
  tab = open_bags(bags)
  tab.click(role(:button, "Delivery"))
  fill(tab, [("Time", "9:00"), ("Place", "Lab"), ("Received by", "Ines")])
  tab
}

// Saves the form, and returns what its entry lists.
fn save_and_list(tab: BrowserTab) -> List<Text> {
  tab.press_in("Time", "enter")
  expect not tab.is_visible(css("dialog"))
  saved = stored_record(tab).book.entries.last() else panic("it was saved")
  saved.things().map(words.thing)
}

const undelivered = "For decision 0/0/0/0 No delivery is recorded."

test "Enter after a bag that's already listed adds no other" {
  tab = start_delivery()
  for typed in ["1", each("1", "Bag 1")] {
    tab.type("Bags", typed)
    tab.press("enter")
  }

  expect save_and_list(tab) == ["Bag 1"]
  expect outcomes(tab) == [undelivered, "Intact 0/0/0/0"]
  expect intact_tubes(tab) == ["1"]
}

test "Enter after a short mark takes that bag, and not a longer name that contains it" {
  tab = open_with([handover(5, :bag("Bag 11"), "Ben")])
  tab.click(role(:button, "Handover"))
  fill(tab, [("Time", "10:00"), ("Place", "Van"), ("Signed for by", "Ben"), ("Bags", "1")])
  tab.press("enter")
  expect tab.count(css(".chip")) == 1
  tab.press_in("Time", "enter")
  expect sentences(tab)[1] == "Ben signed for Bag 1 at Van."
}

test "a comma ends a name, and Enter adds only what's typed after it" {
  (typed, listed): (Text, List<Text>) = each(("10,", ["Bag 10"]), ("1, 10", ["Bag 1", "Bag 10"]))
  tab = start_delivery()
  tab.type("Bags", typed)
  tab.press("enter")
  expect save_and_list(tab) == listed
}

test "a pasted list gives each bag once, in the order that it first comes" {
  tab = start_delivery(bags: ["Bag 1", "Bag 2", "Bag 3"])
  tab.paste("Bags", "3\nbag 1; 3")
  expect save_and_list(tab) == ["Bag 3", "Bag 1"]
  expect sentences(tab).has("Ines received Bag 3 and Bag 1 at Lab.")
  expect outcomes(tab) == [undelivered, "Intact 0/0/0/0", "Intact 0/0/0/0"]
  expect intact_tubes(tab) == ["1", "3"]
}

test "a longer name is picked by the mouse, or by the arrow keys and Enter" {
  tab = start_delivery()
  tab.type("Bags", "1")
  tab.press("enter")
  tab.type("Bags", "1")
  if each(true, false) {
    tab.click(role(:option, "Bag 10"))
  } else {
    tab.press("down")
    tab.press("enter")
  }

  expect save_and_list(tab) == ["Bag 1", "Bag 10"]
}

fn correct_delivery() -> BrowserTab {
  arrival = delivery_of(at(9, 0), [:bag("Bag 1"), :bag("Bag 3")])
  tab = open_bags(["Bag 1", "Bag 2", "Bag 3"], others: [arrival])
  tab.click("Entries")
  tab.click(in_row("Delivery", "Correct"))
  tab
}

test "Enter after erasing a bag puts none in its place" {
  tab = correct_delivery()
  tab.click("Bags")
  for _ in 0..6 { tab.press("backspace") }
  tab.press("enter")
  expect save_and_list(tab) == ["Bag 1"]
  expect outcomes(tab) == [undelivered, undelivered, "Intact 0/0/0/0"]
  expect intact_tubes(tab) == ["1"]
}

test "Enter with nothing typed adds no bag, and tells a screen reader so" {
  tab = start_delivery()
  tab.click("Bags")
  expect tab.texts(css("[role=option]")) == ["Type or pick a bag", "Bag 1", "Bag 10"]
  tab.press("enter")
  expect tab.count(css(".chip")) == 0
  expect tab.texts(css("[aria-live], [role=status]")).has("Added: nothing")
}

test "Enter after erasing a letter adds no cooler" {
  tab = correct_delivery()
  tab.type("Coolers", "c")
  tab.press("backspace")
  tab.press("enter")
  expect save_and_list(tab) == ["Bag 1", "Bag 3"]
}

test "a bag that's put back in the field stays listed after a click and Enter" {
  tab = correct_delivery()
  tab.press_in("Bags", "backspace")
  tab.click("Bags")
  tab.press("enter")
  expect save_and_list(tab) == ["Bag 1", "Bag 3"]
}

table Listing      | form: Str   | label: Str | kind: Str {
  repacked_bags    | "Repacking" | "Bags"     | "Bag"
  passed_bags      | "Handover"  | "Bags"     | "Bag"
  passed_coolers   | "Handover"  | "Coolers"  | "Cooler"
  received_bags    | "Delivery"  | "Bags"     | "Bag"
  received_coolers | "Delivery"  | "Coolers"  | "Cooler"
}

// The record has all of these but the last, and each of them is part of another's name.
table Mark | text: Str {
  one      | "1"
  ten      | "10"
  hundred  | "100"
  zero     | "0"
}

type Beginning = nothing | short(Mark) | in_full(Mark) | erased(Mark) | reopened | last_erased
type Ending = enter | click_and_enter | comma_and_enter | leave | mouse | arrows
type Attempts = List<(Beginning, Ending)> where 3 <= it.size <= 6

// Takes the first steps in a field, and returns the name that's then in it.
fn Beginning.carry_out(self, tab: BrowserTab, field: Listing, edit listed: List<Text>) -> Text? {
  tab.focus(field.label)
  match self {
    :nothing => none
    :short(mark) | :in_full(mark) => {
      name = "{field.kind} {mark.text}"
      tab.type(field.label, if self is :short(_) { mark.text } else { name })
      name
    }
    :erased(mark) => {
      tab.type(field.label, mark.text)
      for _ in 0..mark.text.size { tab.press("backspace") }
      none
    }
    :reopened => {
      tab.press("backspace")
      listed.pop()
    }
    :last_erased => {
      for _ in 0..=(try listed.pop()).size { tab.press("backspace") }
      none
    }
  }
}

// Takes the last steps, and returns the name that the courier means by them.
fn Ending.carry_out(self, tab: BrowserTab, field: Listing, typed: Text?) -> Text? {
  // A click in the text would need Chromium, which makes this test take minutes.
  if typed is none and self is :click_and_enter | :mouse | :arrows { tab.click(field.label) }
  rows = tab.texts(css("[role=option]"))
  match self {
    :leave => tab.focus("Time")
    :mouse if rows.size > 1 => {
      tab.click(role(:option, rows[rows.size - 1]))
      return rows[rows.size - 1]
    }
    :arrows if rows.size > 1 => {
      tab.press("down")
      tab.press("enter")
      return rows[1]
    }
    else => {
      if self == :comma_and_enter { tab.press(",") }
      tab.press("enter")
    }
  }

  typed
}

// The time is left blank until the end, so that no Enter saves the form early.
test "an entry lists just the bags and coolers that were typed or picked" (
  field: Listing,
  attempts: Attempts,
) {
  tab = open_with(
    ["1", "10", "100"].map(mark => pickup(0, [mark], bag: "Bag {mark}", cooler: "Cooler {mark}"))
  )
  tab.click(role(:button, field.form))
  var listed = List<Text>()
  for (beginning, ending) in attempts {
    typed = beginning.carry_out(tab, field, edit listed)
    if ending.carry_out(tab, field, typed) is some(name) and not listed.has(name) {
      listed.push(name)
    }

    expect tab.texts(css(".chip")) == listed.map(name => "{name} ×")
  }

  fill(tab, [("Time", "9:00"), ("Tubes", "7")])
  fill(tab, match field.form {
    "Repacking" => [("Into cooler", "Crate")]
    "Handover" => [("Place", "Depot"), ("Signed for by", "Ben")]
    else => [("Place", "Lab"), ("Received by", "Ines")]
  })

  expect save_and_list(tab).filter(name => name != "tube 7" and name != "Crate") == listed
}
