import test_tabs { css, open_tab }
import ../browsing { open_with }
import ../rules/entry { Entry, Pickup, Requirement }
import ../rules/paperwork { pickup, reading }

with test_tabs

test "each cooler's readings are drawn in order, with the warm ones and the long intervals marked" {
  tab = open_tab("/")
  expect tab.texts(css(".cooler .label b")) == ["Cooler A", "Cooler B", "Dry-ice box"]
  expect tab.texts(css(".cooler:first-of-type .sample small"))
    == ["4.1", "5.2", "7.4", "9.6", "10.8", "7.2", "5.5", "4.9"]
  expect tab.texts(css(".sample.warm")) == ["9.6", "10.8"]

  // Only 09:30 to 11:00 is too long an interval, on an axis from 07:30 to 12:30.
  expect tab.attribute(css("line.too-long"), "x1") == "40"
    and tab.attribute(css("line.too-long"), "x2") == "70"
}

test "a warm reading is drawn above the range, and a cold one below it" {
  tab = open_with([pickup(0, ["1"], cooler: "C"), reading(0, "C", 12), reading(60, "C", -2)])
  band = tab.bounding_box(css(".cooler rect"))
  expect tab.bounding_box(css(".sample.warm")).y < band.y
  expect tab.bounding_box(css(".sample.too_cold")).y > band.y + band.height
}

test "where readings crowd together, the one that's out of range keeps its label" {
  tab = open_with([
    pickup(0, ["1"], cooler: "C"),
    reading(0, "C", 4),
    reading(2, "C", 11),
    reading(600, "C", 5),
  ])
  expect tab.texts(css(".sample small")) == ["11", "5"]
}

test "readings are marked as too far apart by the route's own interval" {
  tab = open_with([reading(0, "C", 4), reading(30, "C", 4), reading(61, "C", 4)], max_interval: 30)
  expect tab.count(css(".cooler line")) == 2 and tab.count(css("line.too-long")) == 1
}

test "a cooler whose tubes need different ranges is drawn with none" {
  chilled = pickup(0, ["1"], cooler: "C")
  expect open_with([chilled, reading(10, "C", 4)]).texts(css(".cooler .range")) == ["for 2 to 8 °C"]

  requirement = Requirement { low: 15, high: 25, allowance: 0 }
  slip = Pickup { tubes: ["2"], requirement, cooler: "C", place: "Clinic", courier: "Maya" }
  mixed = open_with([chilled, Entry { at: 0, event: :pickup(slip) }, reading(10, "C", 4)])
  expect mixed.count(css(".cooler .sample")) == 1 and mixed.count(css(".cooler .range")) == 0
}
