import test_tabs { BrowserTab, css, in_row, role }
import ../browsing { add, fill, open_with, sentences, verdicts }
import ../rules/paperwork { handover, pickup, reading }

with test_tabs

test "a route is typed in backward, and ends with an intact tube" {
  tab = open_with([])
  add(tab, "Delivery", [
    ("Time", "0930"), ("Coolers", "b"), ("Place", "Lab"), ("Received by", "Ines"),
  ])
  add(tab, "Reading", [("Time", "930"), ("Cooler", "cooler b"), ("Temperature, °C", "4,5")])
  add(tab, "Repacking", [("Time", "9:05"), ("Bags", "1"), ("Into cooler", "B")])
  add(tab, "Pickup slip", [
    ("Time", "9:00"), ("Tubes", "7-8"), ("Minutes allowed", "5"), ("Into bag", "1"),
    ("Place", "Clinic"), ("Collected by", "Maya"),
  ])
  add(tab, "Reading", [("Time", "8:45"), ("Cooler", "B"), ("Temperature, °C", "3")])
  expect verdicts(tab) == ["0", "2"]
  add(tab, "Handover", [
    ("Time", "8:30"), ("Coolers", "B"), ("Place", "Depot"), ("Signed for by", "maya"),
  ])
  expect verdicts(tab) == ["2", "0"]
  expect sentences(tab) == [
    "Maya signed for Cooler B at Depot.",
    "Cooler B read 3 °C.",
    "Maya collected tubes 7–8 at Clinic, into Bag 1. Keep at 2 to 8 °C, never below 0 °C, with 5 min allowed.",
    "Moved Bag 1 into Cooler B.",
    "Ines received Cooler B at Lab.",
    "Cooler B read 4.5 °C.",
  ]
}

test "a mistake is pointed out at its field, and nothing is saved until it's mended" {
  tab = open_with([])
  add(tab, "Pickup slip", [
    ("Time", "9:00"), ("Tubes", "1041-44"), ("Place", "Clinic"), ("Collected by", "Maya"),
  ])
  expect tab.is_focused("Tubes") and tab.has_text(role(:alert), "Write both ends in full")
  expect verdicts(tab) == ["0", "0"]
  tab.type("Tubes", "1041-1044")
  tab.click("Frozen")
  tab.type("Day", "Day 2, Mar 2")
  tab.double_click("Save")
  expect sentences(tab) == [
    "Maya collected tubes 1041–1044 at Clinic. Keep at −90 to −18 °C, never above 0 °C, with 0 min allowed.",
  ]
  expect tab.texts(css(".time")) == ["09:00 (day 2)"]
}

test "an entry that puts a cooler in two places is refused, and stays in the form" {
  tab = open_with([handover(600, :cooler("Box"), "Ben")])
  tab.click(role(:button, "Handover"))
  tab.click("Left with nobody signing")
  fill(tab, [("Time", "10:00"), ("Coolers", "box"), ("Place", "Van")])
  tab.press_in("Time", "enter")
  expect tab.texts(css(".alert")) == [
    "That would put Box in two places at once. Check the times. The record has 10:00: Ben signed for Box at Depot.",
  ]
  tab.type("Time", "10:01")
  tab.click("Save")
  expect sentences(tab) == ["Ben signed for Box at Depot.", "Nobody signed for Box, left at Van."]
}

test "a pile of readings is typed without leaving the form" {
  tab = open_with([])
  tab.click(role(:button, "Reading"))
  fill(tab, [("Cooler", "A"), ("Time", "0800"), ("Temperature, °C", "4")])
  tab.click("Save and add another")
  expect tab.is_focused("Time") and tab.value("Time") == "" and tab.value("Temperature, °C") == ""
  fill(tab, [("Time", "0830"), ("Temperature, °C", "5")])
  tab.click("Save and add another")
  tab.press("escape")
  expect sentences(tab) == ["Cooler A read 4 °C.", "Cooler A read 5 °C."]
}

test "Escape asks before it throws a half-filled form away" {
  tab = open_with([])
  tab.click(role(:button, "Reading"))
  tab.type("Time", "0800")
  tab.press("escape")
  tab.click("Keep typing")
  expect tab.value("Time") == "0800"
  tab.press("escape")
  tab.click("Discard")
  tab.click(role(:button, "Reading"))
  expect tab.value("Time") == ""
}

test "a correction replaces its entry, unless it's refused" {
  tab = open_with([reading(60, "Box", 4), reading(90, "Box", 45)])
  tab.click("Entries")
  tab.click(in_row("01:30", "Correct"))
  fill(tab, [("Time", "1:00"), ("Temperature, °C", "4.5")])
  tab.click("Save")
  expect tab.has_text(css(".alert"), "Box already has a reading at that minute.")
  expect tab.texts(css(".sentence")) == ["Box read 4 °C.", "Box read 45 °C."]
  tab.type("Time", "1:30")
  tab.click("Save")
  expect sentences(tab) == ["Box read 4 °C.", "Box read 4.5 °C."]
}

test "an addition and a correction are undone and redone one at a time" {
  tab = open_with([reading(60, "Box", 4)])
  add(tab, "Reading", [("Time", "0:30"), ("Cooler", "Box"), ("Temperature, °C", "5")])
  tab.click("Entries")
  tab.click(in_row("01:00", "Correct"))
  tab.type("Temperature, °C", "6")
  tab.click("Save")
  expect sentences(tab) == ["Box read 5 °C.", "Box read 6 °C."]
  tab.click("Undo")
  expect sentences(tab) == ["Box read 5 °C.", "Box read 4 °C."]
  tab.click("Undo")
  expect sentences(tab) == ["Box read 4 °C."] and tab.is_disabled("Undo")
  tab.click("Redo")
  expect sentences(tab) == ["Box read 5 °C.", "Box read 4 °C."]
}

test "each preset fills in its range, and a typed range is taken as it is" {
  tab = open_with([])
  tab.click(role(:button, "Pickup slip"))
  for (preset, low, high) in [("Room temperature", "15", "25"), ("Chilled", "2", "8")] {
    tab.click(preset)
    expect tab.value("Lowest, °C") == low and tab.value("Highest, °C") == high
  }

  fill(tab, [
    ("Time", "9:00"), ("Tubes", "1"), ("Lowest, °C", "-1.5"), ("Highest, °C", "6"),
    ("Never below, °C", ""), ("Place", "Clinic"), ("Collected by", "Maya"),
  ])
  tab.press_in("Time", "enter")
  expect sentences(tab)
    == ["Maya collected tube 1 at Clinic. Keep at −1.5 to 6 °C, with 0 min allowed."]
}

test "one repacking takes tubes and bags to the cooler whose readings they then get" {
  tab = open_with([
    pickup(0, ["1"], cooler: "Box"),
    pickup(0, ["2"], bag: "Bag 1", cooler: "Box"),
    reading(0, "Box", 4),
    reading(30, "Box", 4),
    reading(0, "Crate", 12),
    reading(30, "Crate", 12),
  ])
  add(tab, "Repacking", [("Time", "0:10"), ("Tubes", "1"), ("Bags", "1"), ("Into cooler", "Crate")])
  expect sentences(tab).has("Moved Bag 1 and tube 1 into Crate.")
  tab.click("Receipt")
  expect tab.texts(css(".total.warm")) == ["20", "20"]
}

test "a second slip for a tube is refused, and the first is pointed out" {
  tab = open_with([pickup(60, ["1", "2"])])
  add(tab, "Pickup slip", [
    ("Time", "9:00"), ("Tubes", "2-3"), ("Place", "Clinic"), ("Collected by", "Maya"),
  ])
  expect tab.texts(css(".alert")) == [
    "Tube 2 already has a pickup slip. The record has 01:00: Maya collected tubes 1–2 at Clinic. Keep at 2 to 8 °C, with 0 min allowed.",
  ]
  expect verdicts(tab) == ["0", "2"]
}

test "a correction can change how a name is spelled" {
  tab = open_with([handover(60, :cooler("Box"), "ben")])
  tab.click("Entries")
  tab.click(in_row("01:00", "Correct"))
  tab.type(role(:field, "Signed for by"), "Ben")
  tab.press_in("Time", "enter")
  expect sentences(tab) == ["Ben signed for Box at Depot."]
}

fn typed_limits(tab: BrowserTab) -> (Text, Text) {
  (tab.value("Never below, °C"), tab.value("Never above, °C"))
}

test "a new slip has the limits of Chilled, and each preset sets one limit and clears the other" {
  tab = open_with([])
  tab.click(role(:button, "Pickup slip"))
  expect typed_limits(tab) == ("0", "")
  for (preset, below, above) in [
    ("Frozen", "", "0"), ("Room temperature", "0", ""), ("Chilled", "0", ""),
  ] {
    fill(tab, [("Never below, °C", "-100"), ("Never above, °C", "50")])
    tab.click(preset)
    expect typed_limits(tab) == (below, above)
  }
}

test "a limit inside the range is refused at its field, and the next slip keeps the limits" {
  tab = open_with([])
  tab.click(role(:button, "Pickup slip"))
  fill(tab, [("Time", "9:00"), ("Tubes", "1"), ("Place", "Clinic"), ("Collected by", "Maya")])
  for (below, above, field, advice) in [
    ("2.1", "8", "Never below, °C", "can't be above the lowest"),
    ("2", "7.9", "Never above, °C", "can't be below the highest"),
    ("2", "25.05", "Never above, °C", "one decimal at most"),
  ] {
    fill(tab, [("Never below, °C", below), ("Never above, °C", above)])
    tab.press_in("Time", "enter")
    expect tab.is_focused(field) and tab.has_text(role(:alert), advice)
    expect verdicts(tab) == ["0", "0"]
  }

  tab.type("Never above, °C", "8")
  tab.click("Save and add another")
  expect tab.value("Tubes") == "" and typed_limits(tab) == ("2", "8")
  tab.click("Cancel")
  keeping = "Keep at 2 to 8 °C, never below 2 °C, never above 8 °C"
  expect sentences(tab) == ["Maya collected tube 1 at Clinic. {keeping}, with 0 min allowed."]
  tab.click("Journeys")
  tab.click("Journey of tube 1")
  expect tab.is_visible(keeping)
}
