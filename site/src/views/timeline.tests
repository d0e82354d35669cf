import test_tabs { BrowserTab, css, open_tab }
import ../browsing { open_with }
import ../rules/paperwork { delivery, handover, handover_of, move_bag, pickup, reading }

with test_tabs

fn tips(tab: BrowserTab, lane: Str) -> List<Text> {
  List.filled_by(
    tab.count(css("{lane} .bar")),
    i => tab.attribute(css("{lane} .bar:nth-child({i + 1})"), "data-tip")
      else panic("a bar has a tip"),
  )
}

test "tubes that traveled together share a row, with their totals" {
  tab = open_tab("/")
  expect tab.texts(css(".timeline .referred h2")) == ["For the laboratory's decision"]
  expect tab.texts(css(".timeline .intact h2")) == ["Intact"]
  expect tab.texts(css(".referred .label .tube-number")) == ["1044", "2207–2208", "2210–2211"]
  expect tab.texts(css(".intact .tube-number")) == ["1041–1043", "3015–3017", "4102"]
  expect tab.texts(css(".referred .totals li")) == [
    "45 min warm", "35 min unsigned", "70 min warm", "35 min unsigned", "0 min warm",
    "90 min unknown",
  ]
  expect tab.texts(css(".intact .totals li"))
    == ["15 min warm", "0 min warm", "10 min unknown", "0 min warm"]
}

test "a row's lanes show the containers, the temperature and the signatures, each in its place" {
  tab = open_with([
    pickup(60, ["1"], bag: "B"),
    handover(60, :cooler("C"), "Ben"),
    move_bag(70, "B", "C"),
    reading(70, "C", 4),
    reading(100, "C", 5),
    reading(120, "C", 9),
    handover(110, :cooler("C"), none),
    delivery(120, :cooler("C")),
    reading(140, "C", 9),
  ])

  expect tips(tab, ".packings") == ["01:00–01:10: B", "01:10–02:00: B in C"]
  expect tips(tab, ".conditions")
    == ["01:00–01:10: 10 min unknown", "01:10–01:40: 30 min in range", "01:40–02:00: 20 min warm"]
  expect tips(tab, ".signers") == ["01:00–01:10: Maya", "01:10–01:50: Ben", "01:50–02:00: Nobody"]
  expect tab.attribute(css(".finish"), "aria-label") == "Delivered at 02:00"

  // The axis runs from 01:00 to 02:20, so the warm bar is the third quarter of it.
  (track, warm) = (tab.bounding_box(css(".journey .track")), tab.bounding_box(css(".bar.warm")))
  expect (warm.x - track.x - track.width / 2.0).abs() < 1.0
    and (warm.width - track.width / 4.0).abs() < 1.0
}

test "an empty record says how to begin" {
  expect open_with([]).is_visible("Start with whichever paper is on top")
}

test "a tube with no slip isn't shown as having had no warm time" {
  expect open_with([delivery(60, :tube("1"))]).texts(css(".totals")) == ["All unknown"]
}

test "tubes with the same totals but different journeys get a row each" {
  tab = open_with([
    pickup(0, ["1"], bag: "B", cooler: "C"),
    pickup(0, ["2"], cooler: "C"),
    reading(0, "C", 1),
    reading(20, "C", 4),
  ])

  expect tab.texts(css(".label .tube-number")) == ["1", "2"]
  expect tab.texts(css(".totals .too_cold")) == ["20 min too cold", "20 min too cold"]
}

test "a journey with no delivery isn't drawn as finished" {
  tab = open_with([pickup(0, ["1"]), reading(20, "C", 4)])
  expect tab.attribute(css(".finish.open"), "aria-label") == "Not delivered"
}

test "a referred row says why, with each of its reasons, and an intact row has none" {
  tab = open_tab("/")
  expect tab.texts(css(".referred .why")) == [
    "Went unsigned. Over its allowance.",
    "Went unsigned. Over its allowance.",
    "Over its allowance.",
  ]
  expect tab.count(css(".intact .why")) == 0
}

test "a row with no warm minutes still says why it's referred" {
  tab = open_with([
    pickup(0, ["1"], allowance: 60),
    pickup(0, ["2"], cooler: "C", allowance: 60, never_below: 0),
    reading(10, "C", -1),
    delivery(10, :cooler("C")),
    pickup(0, ["3"], allowance: 60),
    delivery(10, :tube("3")),
    handover(20, :tube("3"), "Ben"),
    pickup(0, ["4"], bag: "B", allowance: 60),
    handover_of(5, [:tube("4"), :bag("B")]),
    delivery(10, :tube("4")),
    pickup(0, ["5"], cooler: "D", allowance: 60),
    delivery(10, :cooler("D")),
    handover(20, :cooler("D"), "Ben"),
  ])
  expect tab.texts(css(".totals li:first-child")) == List.filled(5, Text("0 min warm"))
  expect tab.texts(css(".why")) == [
    "No delivery.",
    "Went below its limit.",
    "Moved outside its journey.",
    "Unclear move.",
    "Delivery in doubt.",
  ]
}
