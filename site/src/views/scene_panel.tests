import test_tabs { css, open_tab, role, wait }
import ../browsing { open_with }
import ../rules/paperwork { move_tube, pickup }

with test_tabs

test "the scene opens on the cooler that was left at the depot" {
  tab = open_tab("/")
  expect tab.texts(css(".scene h2")) == ["At 10:57"]
  expect tab.texts(css(".keeper h3")) == ["With Ben Adler", "Unsigned, at North Depot"]
  expect tab.texts(css(".keeper.unsigned .tube-number")) == ["1044", "2207", "2208"]
  expect tab.texts(css(".keeper.unsigned .vial b")) == ["45 min", "70 min", "70 min"]
  expect tab.texts(css(".box h4 small")) == ["4.8 → 4.3 °C", "no evidence", "7.2 → 5.5 °C"]
}

test "a repacked tube brings its warm minutes along, and adds to them" {
  tab = open_tab("/")
  tab.type("Minute shown", "599")
  expect tab.is_visible(role(:img, "Tube 1044: in range, 15 min warm so far"))
  expect tab.texts(css(".no-cooler .tube-number")) == ["3015", "3016", "3017"]
  expect tab.texts(css(".elsewhere")) == ["Still to come: 4102"]
  tab.type("Minute shown", "610")
  expect tab.is_visible(role(:img, "Tube 1044: warm, 25 min warm so far"))
}

test "pressing the timeline picks a minute" {
  tab = open_tab("/")
  tab.click(css(".cooler:first-of-type .track"))
  expect tab.texts(css(".scene h2")) == ["At 10:00"]
}

test "the route plays from the start, pauses, and stops at the end" {
  tab = open_tab("/")
  tab.click("Play")
  expect tab.is_visible("No tube is on its way.")
  wait(4s)
  tab.click("Pause")
  paused_at = tab.texts(css(".scene h2"))
  wait(4s)
  expect tab.texts(css(".scene h2")) == paused_at and tab.is_visible("With Maya Okafor")
  tab.click("Play")
  wait(15s)
  expect tab.is_visible("Play") and tab.texts(css(".scene h2")) == ["At 12:30"]
  expect tab.texts(css(".elsewhere"))
    == ["Delivered: 1041–1044, 2207–2208, 2210–2211, 3015–3017, 4102"]
}

test "a tube is on its way from the minute of its pickup up to that of its delivery" {
  tab = open_tab("/")
  for (minute, count) in [(489, 0), (490, 4), (739, 12), (740, 0)] {
    tab.type("Minute shown", "{minute}")
    expect tab.count(css(".vial")) == count
  }
}

test "the scene names each container, and says when no entry accounts for one" {
  tab = open_with([pickup(0, ["1", "2"], bag: "B"), move_tube(10, "2", cooler: "C")])
  tab.type("Minute shown", "10")
  expect tab.texts(css(".keeper h3")) == ["With Maya", "Unsigned, place unknown"]
  expect tab.texts(css(".box h4 span")) == ["Outside any cooler", "C"]
  expect tab.texts(css(".bag > small")) == ["B", "No bag"]
}
