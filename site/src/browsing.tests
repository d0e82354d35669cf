// Steps that the page tests share.
import csv
import json
import test_tabs { BrowserTab, css, open_tab, role }
import time
import ./rules/entry { Entry }
import ./rules/logbook { Interval }
import ./rules/paperwork { book_of }
import ./rules/records { Record }

// Opens the page with these entries already saved.
pub fn open_with(entries: [Entry], max_gap: Interval = 60) -> BrowserTab {
  var book = book_of(entries)
  book.max_gap = max_gap
  date = time.Date { year: 2027, month: 3, day: 1 }
  tab = open_tab("/")
  tab.store(:unsent, "custody-record", json.encode(Record { route: "Test", date, book }))

  tab.reload()
  tab
}

pub fn stored_record(tab: BrowserTab) -> Record {
  json.decode<Record>(tab.stored(:unsent, "custody-record") else "")
}

pub fn fill(tab: BrowserTab, fields: List<(Text, Text)>) {
  for (label, text) in fields { tab.type(role(:field, label), text) }
}

// Opens the form for this kind of entry, fills it in and sends it.
pub fn add(tab: BrowserTab, kind: Str, fields: List<(Text, Text)>) {
  tab.click(role(:button, kind))
  fill(tab, fields)
  tab.press_in("Time", "enter")
}

// Returns the numbers of intact and of referred tubes, as the heading has them.
pub fn verdicts(tab: BrowserTab) -> List<Text> { tab.texts(css(".verdicts dd")) }

// Returns the CSV's rows, and leaves the page on the receipt.
pub fn downloaded_rows(tab: BrowserTab) -> List<List<Text>> {
  tab.click("Receipt")
  tab.click("Download CSV")
  files = tab.downloads()
  csv.rows(files[files.size - 1].text(), ',')[1..]
}

pub fn intact_tubes(tab: BrowserTab) -> List<Text> {
  rows = downloaded_rows(tab)
  tab.click("Journeys")
  rows.filter(row => row[1] == "Intact").map(row => row[0])
}

// Returns each tube's verdict, its warm, too cold, unknown and unsigned minutes, and its reasons,
// having checked that the receipt and the CSV give the same.
pub fn outcomes(tab: BrowserTab) -> List<Text> {
  rows = downloaded_rows(tab)
  referred = rows.filter(row => row[1] != "Intact")
  expect verdicts(tab) == ["{rows.size - referred.size}", "{referred.size}"]
  expect tab.texts(css(".receipt .total")) == rows.flat_map(row => row[6..10])
  expect tab.texts(css(".reasons")) == referred.map(row => row[10])
  tab.click("Journeys")
  rows.map(row => Text("{row[1]} {row[6..10].join("/")} {row[10]}".trim()))
}
