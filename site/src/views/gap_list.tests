import test_tabs { css, open_tab, role }
import ../browsing { open_with, verdicts }
import ../rules/paperwork { delivery, handover, move_bag, pickup, reading }

with test_tabs

test "each of the example's gaps is listed once, with its tubes" {
  tab = open_tab("/")
  expect tab.texts(css(".gaps .gap")) == [
    "Nobody had signed for Cooler A at North Depot for 35 min, 10:40–11:15.",
    "No readings vouch for Dry-ice box for 90 min, 09:30–11:00.",
    "No cooler held Bag 4 for 10 min, 09:55–10:05.",
  ]
  expect tab.texts(css(".gaps small"))
    == ["Affects tubes 1044, 2207–2208", "Affects tubes 2210–2211", "Affects tubes 3015–3017"]
}

test "a reading that turns up closes its gap" {
  tab = open_tab("/")
  tab.click("Add a reading")
  expect tab.value(role(:field, "Cooler")) == "Dry-ice box" and tab.value("Time") == ""
  tab.type("Time", "10:15")
  tab.type("Temperature, °C", "-69")
  tab.click("Save")
  expect verdicts(tab) == ["9", "3"] and tab.count(css(".gaps .gap")) == 2
}

test "missing, impossible and misspelled entries are pointed out" {
  tab = open_with([
    pickup(60, ["1"], bag: "Bag 1", cooler: "Box"),
    handover(50, :tube("1"), "Ben"),
    move_bag(65, "Bag 11", "Box"),
    reading(60, "Box", 4),
    reading(70, "Box", 4),
    delivery(70, :tube("2")),
  ])

  expect tab.texts(css(".gaps .gap")) == [
    "There's no pickup slip, so the required temperature is unknown.",
    "This is before the pickup or after the delivery. 00:50: Ben signed for tube 1 at Depot.",
    "No delivery is recorded for Box.",
    "Bag 11 never holds a tube. Is its name right?",
  ]
  tab.click("Add a pickup slip")
  expect tab.value("Tubes") == "2"
  tab.click("Cancel")

  tab.click("Add a delivery")
  tab.type("Time", "1:10")
  tab.type("Place", "Lab")
  tab.type("Received by", "Ines")
  tab.press_in("Time", "enter")
  expect tab.count(css(".gaps .gap")) == 3
    and not tab.is_visible("No delivery is recorded for Box.")
}

test "complete paperwork has no gaps" {
  tab = open_with([
    pickup(0, ["1"], cooler: "C"),
    reading(0, "C", 4),
    reading(9, "C", 4),
    delivery(9, :cooler("C")),
  ])
  expect tab.is_visible("There are none. Every minute has a signature and a temperature.")
}

test "readings for a gap on the second day are entered on that day" {
  tab = open_with([pickup(1500, ["1"], cooler: "Box"), delivery(1530, :cooler("Box"))])
  tab.click("Add a reading")
  for time in ["1:00", "1:30"] {
    tab.type("Time", time)
    tab.type("Temperature, °C", "4")
    tab.click("Save and add another")
  }

  expect verdicts(tab) == ["1", "0"]
}
