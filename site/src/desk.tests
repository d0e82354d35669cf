// What happens when two tabs share the record, and one saves while the other has a form open.
import json
import test_tabs { BrowserTab, css, in_row, open_tab, role }
import ./browsing {
  add, alerts, both, change_day, dating, dating_refusal, fill, finish_renaming, keep_dates,
  move_entries, open_file, open_with, outcomes, sentences, start_renaming, store_record,
  stored_record, text_in_storage, verdicts,
}
import ./rules/paperwork { book_of, delivery, pickup, reading }
import ./rules/samples { forty_minutes, plain_route, two_hour_keeping, two_hours }

with test_tabs

test "two tabs share the record, and neither can undo the other's work" {
  (first, second) = (open_tab("/"), open_tab("/"))
  first.click("Entries")
  second.click("Entries")
  first.click(in_row("Moved Bag 1 into Cooler B.", "Remove"))
  second.click(in_row("Moved Bag 4 into Cooler B.", "Remove"))
  expect verdicts(first) == ["1", "11"] and verdicts(second) == ["1", "11"]
  expect first.is_disabled("Undo") and second.is_enabled("Undo")
}

test "an entry is checked against what another tab has saved meanwhile" {
  first = open_with([])
  second = open_tab("/")
  first.click(role(:button, "Reading"))
  fill(first, [("Cooler", "A"), ("Time", "0800"), ("Temperature, °C", "4")])
  add(second, "Reading", [("Cooler", "A"), ("Time", "0800"), ("Temperature, °C", "4")])
  first.click("Save")
  expect first.texts(css(".alert")) == ["That entry is already in the record."]
}

test "a correction keeps what another tab has saved while it was being typed" {
  first = open_with([reading(60, "Box", 45)])
  second = open_tab("/")
  first.click("Entries")
  first.click(in_row("01:00", "Correct"))
  first.type("Temperature, °C", "4.5")
  add(second, "Reading", [("Time", "0:30"), ("Cooler", "Box"), ("Temperature, °C", "9")])
  first.click("Save")
  expect sentences(first) == ["Box read 9 °C.", "Box read 4.5 °C."]
  expect sentences(second) == ["Box read 9 °C.", "Box read 4.5 °C."]
}

// With readings at both 00:50 and 01:40, no interval would be too long, and the tube would be
// intact.
test "a reading that two tabs correct doesn't become two readings" {
  first = open_with([
    pickup(0, ["1"], cooler: "Box"),
    reading(0, "Box", 4),
    reading(10, "Box", 5),
    reading(150, "Box", 4),
    delivery(150, :cooler("Box")),
  ])
  second = open_tab("/")
  for tab in [first, second] {
    tab.click("Entries")
    tab.click(in_row("00:10", "Correct"))
  }

  first.type("Time", "0:50")
  first.click("Save")
  second.type("Time", "1:40")
  second.click("Save")
  expect verdicts(first) == ["0", "1"]
  expect first.texts(css(".time")) == ["00:00", "00:00", "00:50", "02:30", "02:30"]
  expect second.has_text(css(".alert"), "Another tab has corrected or removed this entry")
  expect second.value("Time") == "1:40"
}

test "a reading doesn't go into a record that another tab has started, until the courier is told" {
  first = open_with(forty_minutes)
  second = open_tab("/")
  first.click(role(:button, "Reading"))
  first.type("Time", "0:20")
  first.type(role(:field, "Cooler"), "Box")
  first.type("Temperature, °C", "14")
  second.click("Record")
  second.click("New record")
  second.type("Route", "South loop")
  second.type("First day", "2027-03-02")
  second.click("Start")
  first.press_in("Time", "enter")
  second.click("Entries")
  expect second.texts(css(".sentence")).is_empty()

  expect first.has_text(css(".alert"), "now South loop, March 2, 2027")
  first.press_in("Time", "enter")
  expect second.texts(css(".sentence")) == ["Box read 14 °C."]
}

test "an open entry form says to check its day only if another tab has changed the first day" {
  first = open_with(forty_minutes)
  button = Form.addition.fill(first)
  other = each(OtherTab.redates, OtherTab.renames)
  var theirs = stored_record(first)
  other.carry_out(edit theirs)
  store_record(first, theirs)
  first.click(button)
  expect first.has_text(css(".alert"), "Check its day first") == (other == :redates)
}

test "a bag that another tab has corrected away stays picked, and nothing is renamed" {
  tab = open_with(two_hours)
  other = open_tab("/")
  start_renaming(tab, "Bag 1 (bag)", "3")
  other.click("Entries")
  other.click(in_row("Pickup slip", "Correct"))
  other.type(role(:field, "Into bag"), "2")
  other.press_in("Time", "enter")
  before = text_in_storage(other)

  for _ in 0..2 {
    tab.press_in("New name", "enter")
    expect alerts(tab) == ["The record no longer has Bag 1, so nothing was renamed."]
    expect tab.value("Bag or cooler") == "Bag 1 (bag)" and text_in_storage(tab) == before
  }

  expect sentences(other)
    .has("Maya collected tubes 1–2 at Clinic, into Bag 2 in Cooler A. {two_hour_keeping}")
}

test "if another tab changes the route's details, Rename says so, and saves when asked again" {
  tab = open_with(two_hours)
  other = open_tab("/")
  start_renaming(tab, "Bag 1 (bag)", "3")
  other.click("Route details")
  other.type("Route", "West loop")
  other.click("Save")
  before = text_in_storage(other)
  tab.press_in("New name", "enter")
  expect text_in_storage(tab) == before
    and alerts(tab) == [
      "Another tab has changed the record, which is now West loop, March 1, 2027. If this renaming belongs there, save it again.",
    ]

  expect finish_renaming(tab) == "1 entry changed." and tab.texts(css("h1")) == ["West loop"]
}

test "Rename doesn't say to check a day when another tab has changed the first day" {
  tab = open_with(plain_route)
  other = open_tab("/")
  start_renaming(tab, "Bag 1 (bag)", "2")
  change_day(other, "2027-02-28", choice: keep_dates)
  theirs = stored_record(other)
  tab.click("Save")
  expect stored_record(tab) == theirs
  expect alerts(tab) == [
    "Another tab has changed the record, which is now Test, February 28, 2027. If this renaming belongs there, save it again.",
  ]

  expect finish_renaming(tab) == "1 entry changed." and outcomes(tab) == ["Intact 0/0/0/0"]
  expect sentences(tab)[0].contains("into Bag 2 in Cooler A")
  expect dating(tab) == "2027-02-28: 08:00 (day 2), 08:00 (day 2), 09:00 (day 2), 09:00 (day 2)"
}

test "Rename tells of a container that another tab has since given the new name" {
  tab = open_with(two_hours)
  other = open_tab("/")
  start_renaming(tab, "Cooler A (cooler)", "CRATE")
  expect alerts(tab).is_empty()
  other.click(role(:button, "Reading"))
  other.type(role(:field, "Cooler"), "Crate")
  other.type("Temperature, °C", "4")
  other.type("Time", "9:00")
  other.click("Save")
  expect alerts(tab) == ["Cooler A will become one with Crate, which the record already has."]
  expect finish_renaming(tab) == "4 entries changed." and outcomes(other) == both("Intact 0/0/0/0")

  tab.click("Undo")
  expect sentences(other).filter(it => it.contains("Crate")) == ["Crate read 4 °C."]
}

test "renaming a route doesn't undo a shorter interval that another tab has set" {
  first = open_with(forty_minutes)
  second = open_tab("/")
  first.click("Route details")
  first.type("Route", "East loop")
  second.click("Route details")
  second.type("Most minutes between readings", "30")
  second.click("Save")
  first.click("Save")
  expect verdicts(second) == ["0", "1"]

  expect first.has_text(css(".alert"), "Another tab has changed these details")
  expect first.value("Most minutes between readings") == "30"
  first.type("Route", "East loop")
  first.click("Save")
  expect second.texts(css("h1")) == ["East loop"] and verdicts(second) == ["0", "1"]
}

test "Route details asks about an entry that another tab has added meanwhile" {
  tab = open_with([])
  tab.click("Route details")
  tab.type("First day", "2027-02-28")
  theirs = Record { ..stored_record(tab), book: book_of([reading(5, "C", 4)]) }
  store_record(tab, theirs)
  tab.click("Save")
  expect stored_record(tab) == theirs and alerts(tab) == [dating_refusal]
  tab.click(keep_dates)
  tab.click("Save")
  expect dating(tab) == "2027-02-28: 00:05 (day 2)"
}

test "a choice isn't carried over to details that another tab has changed" {
  tab = open_with(forty_minutes)
  tab.click("Route details")
  tab.type("First day", "2027-02-27")
  tab.click(move_entries)
  other = open_tab("/")
  change_day(other, "2027-02-28", choice: keep_dates)
  theirs = stored_record(other)
  tab.click("Save")
  expect stored_record(tab) == theirs and tab.value("First day") == "2027-02-28"
  tab.type("First day", "2027-02-27")
  expect not tab.is_checked(keep_dates) and not tab.is_checked(move_entries)
}

// Everything that waits for an answer before it changes the record.
type Form = addition | correction | renaming | details | replacement

// Fills the form in, and returns the button that sends it.
fn Form.fill(self, tab: BrowserTab) -> Str {
  match self {
    :addition => {
      tab.click(role(:button, "Reading"))
      tab.type(role(:field, "Cooler"), "Box")
      tab.type("Temperature, °C", "14")
      tab.type("Time", "0:20")
    }
    :correction => {
      tab.click("Entries")
      tab.click(in_row("Box read 5 °C.", "Correct"))
      tab.type("Time", "0:30")
    }
    :renaming => start_renaming(tab, "Box (cooler)", "Crate")
    :details => {
      tab.click("Route details")
      tab.type("Route", "East loop")
    }
    :replacement => open_file(tab, json.encode(example.record).bytes)
  }

  if self == :replacement { "Replace" } else { "Save" }
}

fn Form.carry_out(self, edit record: Record) {
  match self {
    :addition => record.book.add(reading(20, "Box", 14))
    :correction => record.book.correct(reading(40, "Box", 5), reading(30, "Box", 5))
    :renaming => _ = record.book.rename(Renaming { container: :cooler("Box"), name: "Crate" })
    :details => record.route = "East loop"
    :replacement => record = example.record
  }
}

type OtherTab =
  | idles
  | adds
  | corrects
  | removes
  | relabels
  | renames
  | redates
  | tightens
  | starts_anew

fn OtherTab.carry_out(self, edit record: Record) {
  match self {
    :idles => {}
    :adds => record.book.add(reading(10, "Box", 6))
    :corrects => record.book.correct(reading(40, "Box", 5), reading(35, "Box", 5))
    :removes => record.book.remove(reading(40, "Box", 5))
    :relabels => _ = record.book.rename(Renaming { container: :cooler("Box"), name: "Chest" })
    :renames => record.route = "West loop"
    :redates => record.date = example.record.date
    :tightens => record.book.max_interval = 30
    :starts_anew => record = Record {
      ..record,
      route: "Next",
      book: book_of([reading(1, "Box", 4)]),
    }
  }
}

table is_out_of_date(form: Form, other: OtherTab) -> Bool {
  _           | :renames or :redates or :tightens or :starts_anew => true
  :correction | :corrects or :removes or :relabels => true
  :renaming   | :relabels                          => true
  _           | _                                  => false
}

test "a form does just what was typed, or if it's out of date, stays open and saves nothing" {
  (form, other) = (Form.all[each(0..Form.all.size)], OtherTab.all[each(0..OtherTab.all.size)])
  tab = open_with(forty_minutes)
  button = form.fill(tab)

  var expected = stored_record(tab)
  other.carry_out(edit expected)
  store_record(tab, expected)
  tab.click(button)

  if not is_out_of_date(form, other) { form.carry_out(edit expected) }
  expect stored_record(tab) == expected
  expect tab.is_visible(css("dialog")) == is_out_of_date(form, other)
}
