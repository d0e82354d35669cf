import test_tabs { css, in_row, open_tab, role }
import ./browsing { fill, open_with, verdicts }
import ./rules/entry { Entry, Name }
import ./rules/paperwork { delivery, handover, move_bag, pickup, reading }

with test_tabs

test "the first receipt in README.md comes out as it's shown there" {
  tab = open_tab("/")
  tab.click("Start your own record")
  tab.click("Start")
  rows: List<(Text, List<(Text, Text)>)> = [
    (
      "Pickup slip",
      [
        ("Time", "800"), ("Tubes", "1-2"), ("Into bag", "1"), ("Into cooler", "A"),
        ("Place", "Clinic"), ("Collected by", "Maya"),
      ],
    ),
    ("Reading", [("Time", "800"), ("Cooler", "A"), ("Temperature, °C", "4")]),
    ("Reading", [("Time", "900"), ("Cooler", "A"), ("Temperature, °C", "5")]),
    ("Handover", [("Time", "840"), ("Tubes", "2"), ("Place", "Depot"), ("Signed for by", "Ben")]),
    (
      "Delivery",
      [
        ("Time", "900"), ("Coolers", "A"), ("Tubes", "2"), ("Place", "Lab"),
        ("Received by", "Ines"),
      ],
    ),
  ]
  for (button, fields) in rows {
    tab.click(role(:button, button))
    fill(tab, fields)
    tab.click("Save")
  }

  tab.click("Receipt")
  expect tab.texts(css(".referred .tube-number")) == ["2"]
    and tab.texts(css(".intact .tube-number")) == ["1"]
  expect tab.texts(css(".receipt tbody td:nth-child(3)")) == ["08:00 → 09:00", "08:00 → 09:00"]
  expect tab.texts(css(".referred .total")) == ["0", "0", "20", "0"]
  expect tab.texts(css(".intact .total")) == ["0", "0", "0", "0"]
  expect tab.texts(css(".reasons")) == ["20 min unknown, with 0 allowed."]
}

test "every screen fits a phone" {
  tab = open_tab("/")
  tab.resize(360, 740)
  for name in ["Journeys", "Receipt", "Entries"] {
    tab.click(name)
    expect not tab.overflows_horizontally(css("html"))
  }

  pencil = tab.bounding_box(in_row("07:45", "Correct"))
  expect not pencil.overlaps(tab.bounding_box(in_row("07:45", "Remove")))
  tab.click(role(:button, "Pickup slip"))
  expect not tab.overflows_horizontally(css("dialog"))
}

test "a printed receipt leaves out the controls" {
  tab = open_tab("/")
  tab.click("Receipt")
  expect tab.is_visible("Print") and tab.is_visible("Entries")
  tab.set_printing(true)
  expect tab.is_visible("Example receipt")
    and not tab.is_visible("Print")
    and not tab.is_visible("Entries")
}

test "clicking about at random breaks nothing" {
  set_time_limit(120s)
  open_tab("/").run_random_steps(80)
}

// A busy day has 30 stops of 10 tubes each, and 4 coolers that are read every 15 minutes.
fn busy_day() -> List<Entry> {
  var entries = List<Entry>()
  for stop in 0..30 {
    tubes = List.filled_by(10, i => Name("{1000 + stop * 10 + i}"))
    entries.push(pickup(480 + stop * 15, tubes, bag: "Bag {stop}", cooler: "Cooler {stop % 4}"))
    entries.push(move_bag(485 + stop * 15, "Bag {stop}", "Cooler {(stop + 1) % 4}"))
  }

  for cooler in 0..4 {
    for at in 480..=1020 by 15 {
      entries.push(reading(at, "Cooler {cooler}", if cooler == 0 and at == 990 { 9 } else { 4 }))
    }

    entries.push(handover(470, :cooler("Cooler {cooler}"), "Maya"))
    entries.push(delivery(1020, :cooler("Cooler {cooler}")))
  }

  entries
}

// Cooler 0 warms up late in the day, when it has the bags of stops 3, 7 and so on to 27.
test "a busy day is worked out in full" {
  set_time_limit(120s)
  tab = open_with(busy_day())
  expect verdicts(tab) == ["230", "70"]
  tab.click("Entries")
  tab.click(in_row("Maya signed for Cooler 0 at Depot.", "Remove"))
  expect verdicts(tab) == ["230", "70"]
}
