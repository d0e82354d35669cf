import test_tabs { css, in_row, open_tab, role }
import ./browsing { open_with, verdicts }
import ./rules/entry { Entry, Name }
import ./rules/paperwork { delivery, handover, move_bag, pickup, reading }

with test_tabs

test "every screen fits a phone" {
  tab = open_tab("/")
  tab.resize(360, 740)
  for name in ["Journeys", "Receipt", "Entries"] {
    tab.click(name)
    expect not tab.overflows_horizontally(css("html"))
  }

  pencil = tab.bounding_box(in_row("07:45", "Correct"))
  expect not pencil.overlaps(tab.bounding_box(in_row("07:45", "Remove")))
  tab.click(role(:button, "Pickup slip"))
  expect not tab.overflows_horizontally(css("dialog"))
}

test "a printed receipt leaves out the controls" {
  tab = open_tab("/")
  tab.click("Receipt")
  expect tab.is_visible("Print") and tab.is_visible("Entries")
  tab.set_printing(true)
  expect tab.is_visible("Example receipt")
    and not tab.is_visible("Print")
    and not tab.is_visible("Entries")
}

test "clicking about at random breaks nothing" {
  set_time_limit(120s)
  open_tab("/").run_random_steps(80)
}

// A busy day has 30 stops of 10 tubes each, and 4 coolers that are read every 15 minutes.
fn busy_day() -> List<Entry> {
  var entries = List<Entry>()
  for stop in 0..30 {
    tubes = List.filled_by(10, i => Name("{1000 + stop * 10 + i}"))
    entries.push(pickup(480 + stop * 15, tubes, bag: "Bag {stop}", cooler: "Cooler {stop % 4}"))
    entries.push(move_bag(485 + stop * 15, "Bag {stop}", "Cooler {(stop + 1) % 4}"))
  }

  for cooler in 0..4 {
    for at in 480..=1020 by 15 {
      entries.push(reading(at, "Cooler {cooler}", if cooler == 0 and at == 990 { 9 } else { 4 }))
    }

    entries.push(handover(470, :cooler("Cooler {cooler}"), "Maya"))
    entries.push(delivery(1020, :cooler("Cooler {cooler}")))
  }

  entries
}

// Cooler 0 warms up late in the day, when it has the bags of stops 3, 7 and so on to 27.
test "a busy day is worked out in full" {
  set_time_limit(120s)
  tab = open_with(busy_day())
  expect verdicts(tab) == ["230", "70"]
  tab.click("Entries")
  tab.click(in_row("Maya signed for Cooler 0 at Depot.", "Remove"))
  expect verdicts(tab) == ["230", "70"]
}
