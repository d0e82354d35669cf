import test_tabs { BrowserTab, css, in_row, open_tab }
import ./browsing { open_file, open_with, set_aside_text, store_text, text_in_storage, verdicts }
import ./rules/paperwork { pickup, reading }
import ./rules/samples { forty_minutes }

with test_tabs

test "a saved copy opens in another browser" {
  courier = open_with([pickup(0, ["1", "2"], cooler: "C"), reading(5, "C", 4)])
  courier.click("Record")
  courier.click("Save a copy")
  expect courier.downloads().map(file => file.name) == ["Test 2027-03-01.json"]

  laboratory = open_tab("/", browser: "laboratory")
  open_file(laboratory, courier.downloads()[0].body)
  expect laboratory.texts(css("h1")) == ["Test"] and verdicts(laboratory) == ["0", "2"]
}

test "a file that isn't a record changes nothing" {
  tab = open_tab("/")
  open_file(tab, `{"route":"Shopping"}`)
  expect tab.has_text(css(".toast"), "isn't a custody record") and verdicts(tab) == ["7", "5"]
}

test "a file whose slip has a limit inside its range changes nothing" {
  courier = open_with([pickup(0, ["1"], never_above: 8)])
  saved = text_in_storage(courier)
  tab = open_tab("/", browser: "laboratory")
  open_file(tab, saved.replace(`"never_above":8.0`, `"never_above":7.9`))
  expect tab.has_text(css(".toast"), "Nothing was changed") and verdicts(tab) == ["7", "5"]
  open_file(tab, saved)
  expect verdicts(tab) == ["0", "1"]
}

// The page saved this before slips had limits.
const old_record = `{"route":"Test","date":"2027-03-01","book":{"entries":[{"at":480,"event":{"pickup":{"tubes":["1","2"],"requirement":{"low":2.0,"high":8.0,"allowance":120},"bag":"Bag 1","cooler":"Cooler A","place":"Clinic","courier":"Maya"}}},{"at":480,"event":{"reading":{"cooler":"Cooler A","degrees":4.0}}},{"at":510,"event":{"reading":{"cooler":"Cooler A","degrees":-20.0}}},{"at":540,"event":{"reading":{"cooler":"Cooler A","degrees":4.0}}},{"at":540,"event":{"delivery":{"things":[{"cooler":"Cooler A"}],"place":"Lab","receiver":"Ines"}}}],"max_gap":60},"is_example":false}`

test "a record that was saved before has no limits, and correcting its slip adds none" {
  tab = open_tab("/")
  if each(false, true) {
    open_file(tab, old_record)
  } else {
    store_text(tab, old_record)
    tab.reload()
  }

  expect verdicts(tab) == ["2", "0"]
  tab.click("Entries")
  tab.click(in_row("Pickup slip", "Correct"))
  expect tab.value("Never below, °C") == "" and tab.value("Never above, °C") == ""
  tab.type("Minutes allowed", "60")
  tab.click("Save")
  expect tab.is_visible(
    "Maya collected tubes 1–2 at Clinic, into Bag 1 in Cooler A. Keep at 2 to 8 °C, with 60 min allowed."
  )
  expect verdicts(tab) == ["2", "0"]
}

test "someone's own work is replaced only if they agree" {
  tab = open_with([reading(5, "C", 4)])
  for (answer, route) in [("Cancel", "Test"), ("Replace", "North loop")] {
    tab.click("Record")
    tab.click("Show the example")
    tab.click(answer)
    expect tab.texts(css("h1")) == [route]
  }
}

test "a file replaces someone's own work only if they agree, and brings its interval with it" {
  courier = open_with(forty_minutes, max_interval: 30)
  courier.click("Record")
  courier.click("Save a copy")

  // A change to the example is someone's own work too.
  laboratory = open_tab("/", browser: "laboratory")
  laboratory.click("Entries")
  laboratory.click(in_row("Moved Bag 1 into Cooler B.", "Remove"))
  open_file(laboratory, courier.downloads()[0].body)
  laboratory.click("Cancel")
  expect verdicts(laboratory) == ["4", "8"]
  open_file(laboratory, courier.downloads()[0].body)
  laboratory.click("Replace")
  expect verdicts(laboratory) == ["0", "1"]
}

test "the spreadsheet has the receipt's figures" {
  tab = open_tab("/")
  tab.click("Receipt")
  tab.click("Download CSV")
  rows = tab.downloads()[0].text().lines()
  expect rows.size == 1 + 12
  expect rows[1]
    == `1044,For decision,2 to 8 °C,30,08:10,12:20,45,0,0,35,"Nobody had signed for it, 10:40–11:15. 45 min warm, with 30 allowed.",,,,3.6,10.8`
  expect rows[9] == "3015,Intact,2 to 8 °C,30,09:55,12:20,0,0,10,0,,,,,4.3,4.8"
}

test "a saved record that can't be read is reported" {
  tab = open_tab("/")
  store_text(tab, "\{")
  tab.reload()
  expect tab.has_text(css(".banner"), "can't be read")
}

test "a saved record that can't be read can be downloaded, and stays in storage" {
  tab = open_with([pickup(0, ["1", "2"], cooler: "C"), reading(5, "C", 4)])
  expect not tab.is_visible("Download the stored text")
  whole = text_in_storage(tab)
  cut = whole[..whole.size - 10]
  store_text(tab, cut)
  tab.reload()

  expect tab.has_text(css(".banner"), "can't be read")
  tab.click("Download the stored text")
  expect tab.downloads().map(file => file.name) == ["Unreadable custody record.txt"]
  expect tab.downloads()[0].body == cut.bytes
  expect text_in_storage(tab) == cut
  expect set_aside_text(tab) is none
}

// A cut, a contradiction, another program's text, and what tidying or recoding would change.
fn damaged(whole: Str) -> List<Text> {
  [
    whole[1..],
    whole.replace(`["2"]`, `["1"]`),
    `{ "route": "Shopping" }`,
    "\u{feff} {whole}\r\n\tZoë, −18 °C, 🧪\u{0}\n ",
    "",
  ]
}

test "whatever spoiled the record, and whenever, the download is just what's stored now" {
  tab = open_with([pickup(0, ["1"]), pickup(5, ["2"])])
  whole = text_in_storage(tab)
  is_reloaded = each(false, true)
  for i, text in damaged(whole) {
    store_text(tab, text)
    if is_reloaded { tab.reload() }
    tab.click("Download the stored text")
    expect tab.downloads().size == i + 1 and tab.downloads()[i].body == text.bytes
    expect text_in_storage(tab) == text
  }
}

test "an open tab keeps its record when the stored text is spoiled, and says so" {
  tab = open_with([pickup(0, ["1"]), reading(5, "C", 4)])
  store_text(tab, "spoiled")
  expect tab.texts(css(".banner b")) == [
    "The record that was saved in this browser can't be read, so this is the last one that could be.",
  ]

  tab.click("Entries")
  tab.click(in_row("C read 4 °C.", "Remove"))
  expect verdicts(tab) == ["0", "1"] and not tab.is_visible(css(".banner"))
  expect set_aside_text(tab) == "spoiled"
}
