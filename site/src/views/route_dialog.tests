import test_tabs { BrowserTab, css, in_row, open_tab, role }
import ../browsing {
  add, alerts, change_day, dating, dating_refusal, downloaded_rows, keep_dates, move_entries,
  open_with, outcomes, sentences, store_record, stored_record, verdicts,
}
import ../rules/paperwork { at, delivery, reading }
import ../rules/entry { Entry }
import ../rules/samples { forty_minutes, plain_route }

with test_tabs

test "a new record takes the example's place, and is kept" {
  tab = open_tab("/")
  tab.click("Start your own record")
  expect tab.count(css(".alert")) == 0
  tab.type("Route", " South loop ")
  tab.type("First day", "2027-02-03")
  tab.click("Start")
  tab.reload()
  expect tab.texts(css("h1")) == ["South loop"]
    and tab.has_text(css(".heading"), "February 3, 2027")
  expect verdicts(tab) == ["0", "0"] and not tab.is_visible("Start your own record")
}

test "a new record warns of what it replaces, and Undo brings that back" {
  tab = open_with([reading(5, "C", 4)])
  tab.click("Record")
  tab.click("New record")
  expect tab.has_text(css(".alert"), "This replaces Test.")
  tab.click("Start")
  expect tab.texts(css("h1")) == ["Unnamed route"]
  tab.click("Undo")
  expect tab.texts(css("h1")) == ["Test"] and tab.is_visible("1 reading")
}

test "the time allowed between readings decides what's unknown" {
  tab = open_tab("/")
  tab.click("Route details")
  tab.type("Most minutes between readings", "0")
  tab.click("Save")
  expect verdicts(tab) == ["7", "5"]
  tab.type("Most minutes between readings", "90")
  tab.click("Save")
  expect verdicts(tab) == ["9", "3"] and tab.texts(css("h1")) == ["North loop"]
}

test "a new record keeps the time allowed between readings" {
  tab = open_tab("/")
  tab.click("Start your own record")
  tab.type("Most minutes between readings", "15")
  tab.click("Start")
  tab.click("Receipt")
  expect tab.has_text(css(".receipt"), "more than 15 minutes apart")
}

test "changing a route's name leaves its day and its interval alone" {
  tab = open_with([reading(5, "C", 4)], max_interval: 30)
  tab.click("Route details")
  expect tab.value("First day") == "2027-03-01"
  tab.type("First day", "2027-02-03")
  tab.click(move_entries)
  tab.click("Save")
  tab.click("Route details")
  tab.type("Route", "East loop")
  tab.click("Save")
  tab.click("Receipt")
  expect tab.texts(css(".receipt header p")) == ["East loop, February 3, 2027"]
  expect tab.has_text(css(".receipt"), "more than 30 minutes apart")
}

test "a change of interval can be undone" {
  tab = open_tab("/")
  tab.click("Route details")
  tab.type("Most minutes between readings", "90")
  tab.click("Save")
  expect verdicts(tab) == ["9", "3"]
  tab.click("Undo")
  expect verdicts(tab) == ["7", "5"]
}

test "a shorter interval between readings outlasts adding, correcting, removing and a reload" {
  tab = open_with(forty_minutes)
  expect verdicts(tab) == ["1", "0"]
  tab.click("Route details")
  tab.type("Most minutes between readings", "30")
  tab.click("Save")
  expect verdicts(tab) == ["0", "1"]

  add(tab, "Reading", [("Time", "5:00"), ("Cooler", "Box"), ("Temperature, °C", "45")])
  expect sentences(tab).last() == "Box read 45 °C." and verdicts(tab) == ["0", "1"]
  tab.click(in_row("05:00", "Correct"))
  tab.type("Temperature, °C", "4.5")
  tab.click("Save")
  expect sentences(tab).last() == "Box read 4.5 °C." and verdicts(tab) == ["0", "1"]
  tab.click(in_row("05:00", "Remove"))
  tab.reload()
  expect sentences(tab).size == 4 and verdicts(tab) == ["0", "1"]
}

// The record starts on March 2, and has no slip yet.
fn open_arrival() -> BrowserTab {
  tab = open_with([
    reading(at(8, 0), "Cooler A", 4),
    reading(at(9, 0), "Cooler A", 4),
    delivery(at(9, 0), :cooler("Cooler A")),
  ])
  record = Record { ..stored_record(tab), date: time.Date { year: 2027, month: 3, day: 2 } }
  store_record(tab, record)
  tab
}

fn add_slip(tab: BrowserTab) {
  add(tab, "Pickup slip", [
    ("Time", "8:00"), ("Tubes", "1"), ("Into cooler", "A"), ("Place", "Clinic"),
    ("Collected by", "Maya"),
  ])
}

const overnight = "For decision 0/0/1440/0 1440 min unknown, with 0 allowed."

test "a new first day isn't saved until the courier says what becomes of the entries" {
  tab = open_arrival()
  before = stored_record(tab)
  change_day(tab, "2027-03-01")
  expect stored_record(tab) == before and alerts(tab) == [dating_refusal]
  expect not tab.is_checked(keep_dates)
    and not tab.is_checked(move_entries)
    and tab.is_focused(keep_dates)
}

test "entries keep their dates or move with the first day, and one Undo takes either back" {
  (choice, times, outcome): (Text, Text, Text) = each(
    (keep_dates, "08:00 (day 2), 09:00 (day 2), 09:00 (day 2)", overnight),
    (move_entries, "08:00, 09:00, 09:00", "Intact 0/0/0/0"),
  )
  tab = open_arrival()
  before = stored_record(tab)
  change_day(tab, "2027-03-01", choice: choice)
  expect dating(tab) == "2027-03-01: {times}"
  tab.click("Undo")
  expect stored_record(tab) == before and tab.is_disabled("Undo")
  tab.click("Redo")
  add_slip(tab)
  expect outcomes(tab) == [outcome]
}

test "keeping the dates is refused if an entry would fall outside the seven days" {
  tab = open_arrival()
  change_day(tab, "2027-03-01", choice: keep_dates)
  add_slip(tab)
  before = stored_record(tab)
  for (date, reason) in [
    (
      "2027-03-02",
      "this entry would be before the first day. 08:00: Maya collected tube 1 at Clinic, into Cooler A. Keep at 2 to 8 °C, never below 0 °C, with 0 min allowed.",
    ),
    ("2027-02-23", "this entry would be after the seventh day. 08:00 (day 2): Cooler A read 4 °C."),
  ] {
    change_day(tab, date, choice: keep_dates)
    expect alerts(tab) == ["Nothing was saved, since {reason}"] and stored_record(tab) == before
    tab.click("Cancel")
  }

  change_day(tab, "2027-02-24", choice: keep_dates)
  expect dating(tab) == "2027-02-24: 08:00 (day 6), 08:00 (day 7), 09:00 (day 7), 09:00 (day 7)"
  expect outcomes(tab) == [overnight]
  tab.click("Undo")
  expect dating(tab) == "2027-03-01: 08:00, 08:00 (day 2), 09:00 (day 2), 09:00 (day 2)"
}

test "nothing is asked if the first day stays, or if the record has no entries" {
  (entries, field, typed): (List<Entry>, Text, Text) =
    each(([reading(5, "C", 4)], "Route", "East loop"), ([], "First day", "2027-02-03"))
  tab = open_with(entries)
  tab.click("Route details")
  tab.type(field, typed)
  expect not tab.is_visible(role(:radio))
  tab.click("Save")
  tab.click("Route details")
  expect tab.value(field) == typed and stored_record(tab).book.entries == entries
}

// Returns when each tube was picked up and delivered, and leaves the page on the receipt.
fn journey_times(tab: BrowserTab) -> List<Text> {
  downloaded_rows(tab).map(row => "{row.picked_up} to {row.delivered}")
}

test "one Save changes the first day and the minutes between readings, and one Undo takes both back" {
  tab = open_with(plain_route)
  tab.click("Route details")
  tab.type("First day", "2027-02-28")
  tab.click(keep_dates)
  tab.type("Most minutes between readings", "59")
  tab.click("Save")
  expect journey_times(tab) == ["08:00 (day 2) to 09:00 (day 2)"]
  expect outcomes(tab) == ["For decision 0/0/60/0 60 min unknown, with 0 allowed."]
  tab.click("Undo")
  expect journey_times(tab) == ["08:00 to 09:00"] and outcomes(tab) == ["Intact 0/0/0/0"]
  expect tab.is_disabled("Undo")
}

test "typing the first day back takes away the question and its refusal, and leaves nothing to undo" {
  tab = open_with(plain_route)
  change_day(tab, "2027-03-02", choice: keep_dates)
  expect tab.is_visible(keep_dates) and tab.has_text(css("dialog .alert"), "Nothing was saved")
  tab.type("First day", "2027-03-01")
  expect not tab.is_visible(keep_dates) and alerts(tab).is_empty()
  tab.click("Save")
  expect not tab.is_visible(css("dialog")) and tab.is_disabled("Undo")
  expect journey_times(tab) == ["08:00 to 09:00"] and outcomes(tab) == ["Intact 0/0/0/0"]
}
