// Steps that the page tests share.
import json
import test_tabs { BrowserTab, css, open_tab, role }
import ./rules/entry { Entry }
import ./rules/logbook { Interval }
import ./rules/paperwork { book_of, record_of }
import ./rules/records { Record }
import ./text/csv_rows { Row, rows_in }

// This is spelled apart from desk.stet's, since a change there would lose everyone's record.
const storage_key = "custody-record"

// Opens the page with these entries already saved.
pub fn open_with(entries: [Entry], max_interval: Interval = 60) -> BrowserTab {
  var book = book_of(entries)
  book.max_interval = max_interval
  tab = open_tab("/")
  store_record(tab, record_of(book))
  tab.reload()
  tab
}

pub fn text_in_storage(tab: BrowserTab) -> Text {
  tab.stored(:unsent, storage_key) else panic("something should have been saved")
}

pub fn stored_record(tab: BrowserTab) -> Record { json.decode<Record>(text_in_storage(tab)) }

// Returns the text that couldn't be read, if a save has since replaced it.
pub fn set_aside_text(tab: BrowserTab) -> Text? { tab.stored(:unsent, "{storage_key}.unread") }

// The page hears of these two as it would of another tab's save.
pub fn store_text(tab: BrowserTab, text: Str) { tab.store(:unsent, storage_key, text) }
pub fn store_record(tab: BrowserTab, record: Record) { store_text(tab, json.encode(record)) }

pub fn open_file(tab: BrowserTab, contents: [u8]) {
  tab.add_file("copy.json", "application/json", contents)
  tab.type(css("input[type=file]"), "copy.json")
}

pub fn fill(tab: BrowserTab, fields: List<(Text, Text)>) {
  for (label, text) in fields { tab.type(role(:field, label), text) }
}

// Opens the form for this kind of entry, fills it in and sends it.
pub fn add(tab: BrowserTab, kind: Str, fields: List<(Text, Text)>) {
  tab.click(role(:button, kind))
  fill(tab, fields)
  tab.press_in("Time", "enter")
}

// Opens Rename and fills it in, but doesn't send it.
pub fn start_renaming(tab: BrowserTab, choice: Str, name: Str) {
  tab.click("Record")
  tab.click("Rename a bag or cooler")
  tab.type("Bag or cooler", choice)
  tab.type("New name", name)
}

// Sends Rename, and returns what the page says once the form has closed.
pub fn finish_renaming(tab: BrowserTab) -> Text {
  tab.click("Save")
  expect not tab.is_visible(css("dialog"))
  [toast] = tab.texts(css(".toast")) else panic("there should be one toast")
  tab.click(css(".toast button"))
  toast.strip_suffix(" ×") else panic("a toast ends with its button")
}

// The answers to the question about a new first day, and what's said if neither is chosen.
pub const keep_dates = "Keep their dates"
pub const move_entries = "Move them with the first day"
pub const dating_refusal = "Choose one, since the first day has changed."

pub fn change_day(tab: BrowserTab, date: Str, choice: Str? = none) {
  tab.click("Route details")
  tab.type("First day", date)
  if choice is some(label) { tab.click(label) }
  tab.click("Save")
}

// Returns the first day and the entries' times, and leaves the page on the journeys.
pub fn dating(tab: BrowserTab) -> Text {
  tab.click("Entries")
  times = tab.texts(css(".time"))
  tab.click("Journeys")
  "{stored_record(tab).date}: {times.join(", ")}"
}

// Returns the open form's refusals and warnings.
pub fn alerts(tab: BrowserTab) -> List<Text> { tab.texts(css("dialog [role=alert]")) }

// Returns the entries in order of time, and leaves the page on them.
pub fn sentences(tab: BrowserTab) -> List<Text> {
  tab.click("Entries")
  tab.texts(css(".sentence"))
}

// Returns the numbers of intact and of referred tubes, as the heading has them.
pub fn verdicts(tab: BrowserTab) -> List<Text> { tab.texts(css(".verdicts dd")) }

// Returns the CSV's rows, and leaves the page on the receipt.
pub fn downloaded_rows(tab: BrowserTab) -> List<Row> {
  tab.click("Receipt")
  tab.click("Download CSV")
  files = tab.downloads()
  rows_in(files[files.size - 1].text())
}

pub fn intact_tubes(tab: BrowserTab) -> List<Text> {
  rows = downloaded_rows(tab)
  tab.click("Journeys")
  rows.filter(row => row.verdict == "Intact").map(row => row.tube)
}

// Returns each tube's verdict, its warm, too cold, unknown and unsigned minutes, and its reasons,
// having checked that the receipt and the CSV give the same.
pub fn outcomes(tab: BrowserTab) -> List<Text> {
  rows = downloaded_rows(tab)
  referred = rows.filter(row => row.verdict != "Intact")
  expect verdicts(tab) == ["{rows.size - referred.size}", "{referred.size}"]
  expect tab.texts(css(".receipt .total")) == rows.flat_map(row => row.totals())
  expect tab.texts(css(".reasons")) == referred.map(row => row.why)
  tab.click("Journeys")
  rows.map(row => Text("{row.verdict} {row.totals().join("/")} {row.why}".trim()))
}

// What's expected of two tubes that travel together.
pub fn both(text: Text) -> List<Text> { [text, text] }
