import test_tabs { BrowserTab, css, role }
import ../browsing {
  alerts, both, downloaded_rows, finish_renaming, open_with, outcomes, sentences, start_renaming,
  store_text, text_in_storage,
}
import ../rules/entry { Degrees, Entry, Name, Pickup }
import ../rules/paperwork { at, delivery, delivery_of, move_bag, pickup, reading }
import ../rules/samples { end_readings, two_hour_keeping, two_hour_slip, two_hours }

with test_tabs

fn middle_readings(cooler: Name, second: Degrees = 6) -> List<Entry> {
  [reading(at(8, 40), cooler, 4), reading(at(9, 20), cooler, second)]
}

fn warnings(tab: BrowserTab) -> List<Text> {
  tab.click("Receipt")
  found = tab.texts(css(".receipt .warning p"))
  tab.click("Journeys")
  found
}

test "a misspelled cooler is renamed from its gap, and one Undo takes it all back" {
  tab = open_with(two_hours + middle_readings("CoolerA"))
  (entries, warned) = (sentences(tab), warnings(tab))
  unknown = both("For decision 0/0/120/0 120 min unknown, with 30 allowed.")
  expect outcomes(tab) == unknown and warned.size == 1 and warned[0].contains("“CoolerA”")

  expect tab.is_visible("Check the entry")
  tab.click("Rename")
  expect tab.value("Bag or cooler") == "CoolerA (cooler)" and tab.is_focused("New name")
  tab.type("New name", "a")
  expect alerts(tab) == ["CoolerA will become one with Cooler A, which the record already has."]
  expect finish_renaming(tab) == "2 entries changed."
  expect outcomes(tab) == both("Intact 0/0/0/0")
  expect downloaded_rows(tab).map(row => "{row.coldest} to {row.warmest}") == both("4 to 6")
  expect warnings(tab).is_empty() and not tab.is_visible("Rename")

  tab.click("Undo")
  expect sentences(tab) == entries and entries.count(it => it.starts_with("CoolerA read")) == 2
  expect warnings(tab) == warned and outcomes(tab) == unknown and tab.is_disabled("Undo")
  tab.click("Redo")
  tab.reload()
  expect outcomes(tab) == both("Intact 0/0/0/0")
}

test "a hot reading of the misspelled cooler counts once it's renamed" {
  tab = open_with(two_hours + middle_readings("CoolerA", second: 31))
  tab.click("Rename")
  tab.type("New name", "a")
  expect finish_renaming(tab) == "2 entries changed."
  expect outcomes(tab) == both(
    "For decision 80/0/0/0 80 min warm, with 30 allowed. A reading is above its limit of 25 °C: 31 °C in Cooler A at 09:20."
  )
  expect tab.texts(css(".why")) == ["Over its allowance. Went above its limit."]
}

test "a cooler gets a new name and then capitals, which later entries follow" {
  tab = open_with(two_hours + middle_readings("Cooler A"))
  rows = downloaded_rows(tab)
  start_renaming(tab, "Cooler A (cooler)", "blue box")
  expect alerts(tab).is_empty() and tab.is_visible("Every entry that names it will say blue box.")
  expect finish_renaming(tab) == "6 entries changed."
  expect downloaded_rows(tab) == rows and tab.downloads()[1].body == tab.downloads()[0].body
  expect sentences(tab).count(it => it.contains("blue box")) == 6

  start_renaming(tab, "blue box (cooler)", "Blue Box")
  expect alerts(tab).is_empty()
  expect finish_renaming(tab) == "6 entries changed."
  expect sentences(tab).count(it => it.contains("Blue Box")) == 6

  tab.click(role(:button, "Reading"))
  tab.type(role(:field, "Cooler"), "BLUE BOX")
  tab.type("Temperature, °C", "3")
  tab.type("Time", "9:40")
  tab.click("Save")
  expect sentences(tab).has("Blue Box read 3 °C.")
}

test "two bags become one, which a delivery of both then lists once" {
  slips: List<Entry> = [two_hour_slip(), two_hour_slip(time: at(8, 30), tubes: ["3"], bag: "Bag1")]
  arrival = delivery_of(at(10, 0), [:bag("Bag 1"), :bag("Bag1")])
  tab = open_with(slips + end_readings("Cooler A") + middle_readings("Cooler A") + [arrival])
  intact = List.filled(3, Text("Intact 0/0/0/0"))
  expect outcomes(tab) == intact

  start_renaming(tab, "Bag1 (bag)", "BAG 1")
  expect alerts(tab) == ["Bag1 will become one with Bag 1, which the record already has."]
  expect finish_renaming(tab) == "2 entries changed."
  expect sentences(tab)
    .has("Maya collected tube 3 at Clinic, into Bag 1 in Cooler A. {two_hour_keeping}")
  expect sentences(tab).has("Ines received Bag 1 at Lab.")
  expect outcomes(tab) == intact
}

test "a bag is renamed apart from the cooler and the place that share its name" {
  :pickup(blue) = two_hour_slip(bag: "Blue", cooler: "Blue").event else panic("it's a slip")
  first = Entry { at: at(8, 0), event: :pickup(Pickup { ..blue, place: "Blue" }) }
  tab = open_with(end_readings("Blue") + [first, delivery(at(10, 0), :cooler("Blue"))])
  start_renaming(tab, "Blue (bag)", "7")
  expect tab.texts(css("dialog option")) == ["Blue (bag)", "Blue (cooler)"]
  expect finish_renaming(tab) == "1 entry changed."
  expect sentences(tab)
    .has("Maya collected tubes 1–2 at Blue, into Bag 7 in Blue. {two_hour_keeping}")
  expect outcomes(tab) == both("For decision 0/0/120/0 120 min unknown, with 30 allowed.")
}

test "a blank name is refused at its field" {
  tab = open_with(two_hours)
  before = text_in_storage(tab)
  start_renaming(tab, "Cooler A (cooler)", " ")
  tab.click("Save")
  expect alerts(tab) == ["Enter the new name."] and text_in_storage(tab) == before
  expect tab.is_focused("New name") and tab.attribute("New name", "aria-invalid") == "true"
}

test "the same name changes nothing, and leaves nothing to undo" {
  tab = open_with(two_hours)
  before = text_in_storage(tab)
  start_renaming(tab, "Cooler A (cooler)", "Cooler A")
  expect alerts(tab).is_empty()
  expect finish_renaming(tab) == "That's its name already, so no entries changed."
  expect text_in_storage(tab) == before and tab.is_disabled("Undo")
}

test "the same name doesn't replace a stored record that can't be read" {
  tab = open_with(two_hours)
  store_text(tab, "spoiled")
  start_renaming(tab, "Cooler A (cooler)", "Cooler A")
  _ = finish_renaming(tab)
  expect text_in_storage(tab) == "spoiled" and tab.is_visible("Download the stored text")
}

test "two whose entries would clash stay apart, and the form quotes those entries" {
  (extra, choice, name, trouble, pair): (Entry, Text, Text, Text, Text) = each(
    (
      reading(at(8, 0), "CoolerA", 31),
      "CoolerA (cooler)",
      "a",
      "Cooler A would have two readings in one minute",
      "08:00: Cooler A read 4 °C. 08:00: CoolerA read 31 °C.",
    ),
    (
      reading(at(10, 0), "CoolerA", 5),
      "CoolerA (cooler)",
      "a",
      "one entry would repeat another",
      "10:00: Cooler A read 5 °C. 10:00: CoolerA read 5 °C.",
    ),
    (
      move_bag(at(8, 0), "Bag1", "Box"),
      "Bag1 (bag)",
      "1",
      "Bag 1 would be in two places at once",
      "08:00: Maya collected tubes 1–2 at Clinic, into Bag 1 in Cooler A. {two_hour_keeping} 08:00: Moved Bag1 into Box.",
    ),
  )
  tab = open_with(two_hours + middle_readings("CoolerA") + [extra])
  before = text_in_storage(tab)
  start_renaming(tab, choice, name)
  tab.click("Save")
  expect tab.texts(css("dialog .danger"))
    == ["Nothing was renamed, since {trouble}. Correct or remove one of these first. {pair}"]
  expect text_in_storage(tab) == before
}

test "the menu's item is disabled in a record with no bag or cooler" {
  (entries, is_disabled): (List<Entry>, Bool) = each(
    ([], true),
    ([pickup(0, ["1"]), delivery(5, :tube("1"))], true),
    ([pickup(0, ["1"], bag: "B")], false),
    ([reading(0, "C", 4)], false),
  )
  tab = open_with(entries)
  tab.click("Record")
  expect tab.is_disabled("Rename a bag or cooler") == is_disabled
}
