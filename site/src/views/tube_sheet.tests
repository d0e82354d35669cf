import test_tabs { css, open_tab }

with test_tabs

test "a journey's steps carry the warm total through each repacking" {
  tab = open_tab("/")
  tab.click("Journey of tube 1044")
  expect tab.texts(css(".steps time"))
    == ["08:10", "08:50", "09:20", "09:35", "10:00", "10:30", "10:40", "11:15", "12:20"]
  expect tab.texts(css(".running b")) == ["0", "0", "15", "15", "45", "45", "45", "45"]
  expect tab.texts(css(".packing"))[2..5]
    == ["Bag 1 in Cooler A", "Bag 1 in Cooler B", "Bag 2 in Cooler A"]
  expect tab.texts(css(".custody.unsigned")) == ["Left at North Depot, with no signature"]
  expect tab.texts(css(".verdict p"))
    == ["Nobody had signed for it, 10:40–11:15.", "45 min warm, with 30 allowed."]
  tab.press("escape")
  expect tab.count(css(".steps")) == 0
}

test "an intact journey says how much of its allowance it used" {
  tab = open_tab("/")
  tab.click("Journey of tubes 3015–3017")
  expect tab.texts(css(".verdict p"))
    == ["Signed for all the way, and used 10 of the 30 min allowed."]
  expect tab.texts(css(".condition"))[0] == "10 min unknown"
}
