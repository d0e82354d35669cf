// What happens when another tab saves while a form is open.
import test_tabs { css, open_tab, role }
import ./browsing { open_with, verdicts }
import ./rules/paperwork { delivery, pickup, reading }

with test_tabs

// The readings are 40 minutes apart, so the tube is intact under the usual limit.
const trip: List<Entry> = [
  pickup(0, ["1"], cooler: "Box"),
  reading(0, "Box", 4),
  reading(40, "Box", 5),
  delivery(40, :cooler("Box")),
]

test "renaming a route doesn't undo a stricter limit that another tab has set" {
  first = open_with(trip)
  second = open_tab("/")
  first.click("Route details")
  first.type("Route", "East loop")
  second.click("Route details")
  second.type("Most minutes between readings", "30")
  second.click("Save")
  first.click("Save")
  expect verdicts(second) == ["0", "1"]

  expect first.has_text(css(".alert"), "Another tab has changed these details")
  expect first.value("Most minutes between readings") == "30"
  first.type("Route", "East loop")
  first.click("Save")
  expect second.texts(css("h1")) == ["East loop"] and verdicts(second) == ["0", "1"]
}

test "a reading doesn't go into a record that another tab has started, until the courier is told" {
  first = open_with(trip)
  second = open_tab("/")
  first.click(role(:button, "Reading"))
  first.type("Time", "0:20")
  first.type(role(:field, "Cooler"), "Box")
  first.type("Temperature, °C", "14")
  second.click("Record")
  second.click("New record")
  second.type("Route", "South loop")
  second.type("First day", "2027-03-02")
  second.click("Start")
  first.press_in("Time", "enter")
  second.click("Entries")
  expect second.texts(css(".sentence")).is_empty()

  expect first.has_text(css(".alert"), "now South loop, March 2, 2027")
  first.press_in("Time", "enter")
  expect second.texts(css(".sentence")) == ["Box read 14 °C."]
}
