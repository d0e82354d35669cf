import test_tabs { css, in_row, open_tab }
import ../browsing { open_with, verdicts }
import ../rules/paperwork { delivery, handover, move_bag, move_tube, pickup, reading }

with test_tabs

test "entries are listed in order of time, whatever order they came in" {
  tab = open_with([
    delivery(1500, :cooler("Box")),
    reading(600, "Box", -3.5),
    handover(700, :bag("Bag 1"), none),
    move_bag(800, "Bag 1", "Box"),
    handover(750, :tube("7"), "Ben"),
    move_tube(760, "7", bag: "Bag 1"),
    pickup(90, ["7", "8", "9"], bag: "Bag 1", cooler: "Box", allowance: 5),
  ])
  tab.click("Entries")
  expect tab.texts(css(".time"))
    == ["01:30", "10:00", "11:40", "12:30", "12:40", "13:20", "01:00 (day 2)"]
  expect tab.texts(css(".sentence")) == [
    "Maya collected tubes 7–9 at Clinic, into Bag 1 in Box. Keep at 2 to 8 °C, with 5 min allowed.",
    "Box read −3.5 °C.",
    "Nobody signed for Bag 1, left at Depot.",
    "Ben signed for tube 7 at Depot.",
    "Moved tube 7 into Bag 1.",
    "Moved Bag 1 into Box.",
    "Ines received Box at Lab.",
  ]
}

test "a search finds a tube in the middle of a run" {
  tab = open_tab("/")
  tab.click("Entries")
  tab.type("Find a tube, bag or name", "1042")
  expect test_tabs.becomes_true(2s, () => tab.texts(css(".time")) == ["08:10"])
}

test "a removal changes the verdicts, outlasts a reload, and can be undone before that" {
  tab = open_tab("/")
  tab.click("Entries")
  expect tab.is_disabled("Undo")
  tab.click(in_row("Moved Bag 1 into Cooler B.", "Remove"))
  expect verdicts(tab) == ["4", "8"]
  tab.click("Undo")
  expect verdicts(tab) == ["7", "5"]
  tab.press("ctrl+shift+z")
  tab.reload()
  expect verdicts(tab) == ["4", "8"]
}

test "a double click removes one entry" {
  tab = open_with([reading(1, "C", 4), reading(2, "C", 4), reading(3, "C", 4)])
  tab.click("Entries")
  tab.double_click(in_row("00:01", "Remove"))
  expect tab.texts(css(".time")) == ["00:02", "00:03"]
}
