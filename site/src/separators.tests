// Commas and semicolons in the names of bags and coolers.
import test_tabs { BrowserTab, css, in_row, role }
import ./browsing {
  add, alerts, downloaded_rows, fill, finish_renaming, open_with, outcomes, start_renaming,
  stored_record,
}
import ./rules/entry { Entry }
import ./rules/paperwork { at, delivery, handover, pickup, reading }

with test_tabs

const fridge = "Depot fridge, shelf 2"
const refusal = "A name can't have a comma or a semicolon, since those separate names."

// Returns what a form needs, apart from the field that's being tried.
fn usual_fields(kind: Str) -> List<(Text, Text)> {
  match kind {
    "Pickup slip" => [("Tubes", "2"), ("Place", "Clinic"), ("Collected by", "Maya")]
    "Repacking" => [("Tubes", "1"), ("Into cooler", "A")]
    "Handover" => [("Place", "Depot"), ("Signed for by", "Ben")]
    "Delivery" => [("Place", "Lab"), ("Received by", "Ines")]
    else => [("Temperature, °C", "4")]
  }
}

fn expect_refusal(tab: BrowserTab, label: Str) {
  expect alerts(tab) == [refusal]
  expect tab.is_focused(role(:field, label))
  expect tab.attribute(role(:field, label), "aria-invalid") == "true"
}

// In Bags and Coolers, a comma between quotes doesn't end the name.
test "a new name with a comma or a semicolon is refused at its field, in every entry form" {
  (kind, label, name): (Text, Text, Text) = each(
    ("Pickup slip", "Into cooler", fridge),
    ("Pickup slip", "Into bag", "blue; large"),
    ("Repacking", "Into cooler", fridge),
    ("Repacking", "Into bag", "blue; large"),
    ("Repacking", "Bags", `"blue; large"`),
    ("Reading", "Cooler", fridge),
    ("Handover", "Coolers", `"Van, rear"`),
    ("Delivery", "Bags", `"blue; large"`),
  )
  tab = open_with([pickup(at(8, 0), ["1"])])
  before = stored_record(tab)
  add(tab, kind, usual_fields(kind) + [("Time", "8:30"), (label, name)])
  expect stored_record(tab) == before
  expect_refusal(tab, label)
}

test "such a name is refused in Rename" {
  (choice, name): (Text, Text) = each(("Box (cooler)", fridge), ("Bag 1 (bag)", "blue; large"))
  tab = open_with([pickup(at(8, 0), ["1"], bag: "Bag 1", cooler: "Box")])
  before = stored_record(tab)
  start_renaming(tab, choice, name)
  tab.click("Save")
  expect stored_record(tab) == before
  expect_refusal(tab, "New name")
}

test "a place or a person can have a comma" {
  tab = open_with([])
  add(tab, "Pickup slip", [
    ("Time", "8:00"), ("Tubes", "1"), ("Place", "Depot, north door"), ("Collected by", "Okafor, M"),
  ])
  tab.click("Entries")
  expect tab.has_text(css(".sentence"), "Okafor, M collected tube 1 at Depot, north door.")
}

const old_route: List<Entry> = [
  pickup(at(8, 0), ["1"], cooler: fridge),
  reading(at(8, 0), fridge, 4),
  reading(at(9, 0), fridge, 4),
  delivery(at(9, 0), :cooler(fridge)),
]

test "a saved record's name with a comma can be picked and renamed" {
  tab = open_with(old_route)
  expect outcomes(tab) == ["Intact 0/0/0/0"]
  tab.click(role(:button, "Handover"))
  tab.click("Left with nobody signing")
  fill(tab, [("Time", "8:30"), ("Place", "Depot")])
  tab.click("Coolers")
  tab.click(role(:option, fridge))
  tab.press_in("Time", "enter")
  unsigned = "For decision 0/0/0/30 Nobody had signed for it, 08:30–09:00."
  expect outcomes(tab) == [unsigned] and downloaded_rows(tab)[0].warnings == ""
  expect not tab.is_visible(css(".receipt .warning"))

  start_renaming(tab, "{fridge} (cooler)", "Shelf 2")
  tab.click("Save")
  expect tab.is_visible("5 entries changed.") and outcomes(tab) == [unsigned]
}

test "that name's capitals can't be changed, and Rename tells that refusal from a blank name's" {
  tab = open_with(old_route)
  start_renaming(tab, "{fridge} (cooler)", "Depot Fridge, Shelf 2")
  tab.click("Save")
  expect_refusal(tab, "New name")
  tab.type("New name", " ")
  tab.click("Save")
  expect alerts(tab) == ["Enter the new name."]
  tab.type("New name", fridge)
  expect finish_renaming(tab) == "That's its name already, so no entries changed."
}

test "that name can still be given to a reading, or to a part that was split from it" {
  tab = open_with(old_route + [handover(at(8, 30), :cooler("Depot fridge"), none)])
  add(tab, "Reading", [
    ("Time", "8:15"), ("Cooler", fridge.upper_ascii()), ("Temperature, °C", "5"),
  ])
  expect stored_record(tab).book.entries.has(reading(at(8, 15), fridge, 5))
  start_renaming(tab, "Depot fridge (cooler)", fridge)
  tab.click("Save")
  expect stored_record(tab).book.entries.has(handover(at(8, 30), :cooler(fridge), none))
}

test "the only entry that has such a name can still be corrected" {
  (wrong, right) = each(
    (reading(at(8, 0), fridge, 4), reading(at(8, 5), fridge, 4)),
    (delivery(at(8, 0), :bag("blue; large")), delivery(at(8, 5), :bag("blue; large"))),
  )
  tab = open_with([wrong])
  tab.click("Entries")
  tab.click(in_row("08:00", "Correct"))
  tab.type("Time", "8:05")
  tab.click("Save")
  expect stored_record(tab).book.entries == [right]
}
