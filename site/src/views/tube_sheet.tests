import test_tabs { css, open_tab }
import ../browsing { open_with }
import ../rules/paperwork { delivery, move_tube, pickup, reading }

with test_tabs

test "a journey's steps carry the warm total through each repacking" {
  tab = open_tab("/")
  tab.click("Journey of tube 1044")
  expect tab.texts(css(".steps time"))
    == ["08:10", "08:50", "09:20", "09:35", "10:00", "10:30", "10:40", "11:15", "12:20"]
  expect tab.texts(css(".running b")) == ["0", "0", "15", "15", "45", "45", "45", "45"]
  expect tab.texts(css(".packing"))[2..5]
    == ["Bag 1 in Cooler A", "Bag 1 in Cooler B", "Bag 2 in Cooler A"]
  expect tab.texts(css(".custody.unsigned")) == ["Left at North Depot, with no signature"]
  expect tab.texts(css(".verdict p"))
    == ["Nobody had signed for it, 10:40–11:15.", "45 min warm, with 30 allowed."]
  tab.press("escape")
  expect tab.count(css(".steps")) == 0
}

test "an intact journey says how much of its allowance it used" {
  tab = open_tab("/")
  tab.click("Journey of tubes 3015–3017")
  expect tab.texts(css(".verdict p"))
    == ["Signed for all the way, and used 10 of the 30 min allowed."]
  expect tab.texts(css(".condition"))[0] == "10 min unknown"
  expect tab.texts(css(".steps .last p")) == ["Ines Duarte received it at Central Laboratory."]
}

test "a tube that was signed for all the way is still referred if it's over its allowance" {
  tab = open_tab("/")
  tab.click("Journey of tubes 2210–2211")
  expect tab.texts(css(".verdict h3")) == ["For the laboratory's decision"]
  expect tab.texts(css(".verdict p")) == ["90 min unknown, with 10 allowed."]
}

test "each step says who had the tube, or why nobody did" {
  tab = open_with([
    delivery(0, :cooler("D")),
    pickup(10, ["1"]),
    move_tube(20, "1", cooler: "C"),
    move_tube(30, "1", cooler: "D"),
    reading(40, "C", 4),
  ])
  tab.click("Journey of tube 1")
  expect tab.texts(css(".custody")) == [
    "Maya signed at Clinic",
    "No entry says who had it",
    "No signature since its container's delivery to Lab",
  ]
  expect tab.texts(css(".steps .last p")) == ["The record ends, with no delivery."]
}
