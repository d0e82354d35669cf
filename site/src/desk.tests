// What happens when another tab saves while a form is open.
import json
import test_tabs { BrowserTab, css, in_row, open_tab, role }
import ./browsing { open_file, open_with, start_renaming, store_record, stored_record, verdicts }
import ./rules/paperwork { book_of, forty_minutes, reading }

with test_tabs

test "renaming a route doesn't undo a stricter limit that another tab has set" {
  first = open_with(forty_minutes)
  second = open_tab("/")
  first.click("Route details")
  first.type("Route", "East loop")
  second.click("Route details")
  second.type("Most minutes between readings", "30")
  second.click("Save")
  first.click("Save")
  expect verdicts(second) == ["0", "1"]

  expect first.has_text(css(".alert"), "Another tab has changed these details")
  expect first.value("Most minutes between readings") == "30"
  first.type("Route", "East loop")
  first.click("Save")
  expect second.texts(css("h1")) == ["East loop"] and verdicts(second) == ["0", "1"]
}

test "a reading doesn't go into a record that another tab has started, until the courier is told" {
  first = open_with(forty_minutes)
  second = open_tab("/")
  first.click(role(:button, "Reading"))
  first.type("Time", "0:20")
  first.type(role(:field, "Cooler"), "Box")
  first.type("Temperature, °C", "14")
  second.click("Record")
  second.click("New record")
  second.type("Route", "South loop")
  second.type("First day", "2027-03-02")
  second.click("Start")
  first.press_in("Time", "enter")
  second.click("Entries")
  expect second.texts(css(".sentence")).is_empty()

  expect first.has_text(css(".alert"), "now South loop, March 2, 2027")
  first.press_in("Time", "enter")
  expect second.texts(css(".sentence")) == ["Box read 14 °C."]
}

test "an open entry form says to check its day only if another tab has changed the first day" {
  first = open_with(forty_minutes)
  button = Form.addition.fill(first)
  other = each(OtherTab.redates, OtherTab.renames)
  var theirs = stored_record(first)
  other.carry_out(edit theirs)
  store_record(first, theirs)
  first.click(button)
  expect first.has_text(css(".alert"), "Check its day first") == (other == :redates)
}

// Everything that waits for an answer before it changes the record.
type Form = addition | correction | renaming | details | replacement

// Fills the form in, and returns the button that sends it.
fn Form.fill(self, tab: BrowserTab) -> Str {
  match self {
    :addition => {
      tab.click(role(:button, "Reading"))
      tab.type(role(:field, "Cooler"), "Box")
      tab.type("Temperature, °C", "14")
      tab.type("Time", "0:20")
    }
    :correction => {
      tab.click("Entries")
      tab.click(in_row("Box read 5 °C.", "Correct"))
      tab.type("Time", "0:30")
    }
    :renaming => start_renaming(tab, "Box (cooler)", "Crate")
    :details => {
      tab.click("Route details")
      tab.type("Route", "East loop")
    }
    :replacement => open_file(tab, json.encode(example.record).bytes)
  }

  if self == :replacement { "Replace" } else { "Save" }
}

fn Form.carry_out(self, edit record: Record) {
  match self {
    :addition => record.book.add(reading(20, "Box", 14))
    :correction => record.book.correct(reading(40, "Box", 5), reading(30, "Box", 5))
    :renaming => _ = record.book.rename(Renaming { container: :cooler("Box"), name: "Crate" })
    :details => record.route = "East loop"
    :replacement => record = example.record
  }
}

type OtherTab =
  | idles
  | adds
  | corrects
  | removes
  | relabels
  | renames
  | redates
  | tightens
  | starts_anew

fn OtherTab.carry_out(self, edit record: Record) {
  match self {
    :idles => {}
    :adds => record.book.add(reading(10, "Box", 6))
    :corrects => record.book.correct(reading(40, "Box", 5), reading(35, "Box", 5))
    :removes => record.book.remove(reading(40, "Box", 5))
    :relabels => _ = record.book.rename(Renaming { container: :cooler("Box"), name: "Chest" })
    :renames => record.route = "West loop"
    :redates => record.date = example.record.date
    :tightens => record.book.max_gap = 30
    :starts_anew => record = Record {
      ..record,
      route: "Next",
      book: book_of([reading(1, "Box", 4)]),
    }
  }
}

table is_out_of_date(form: Form, other: OtherTab) -> Bool {
  _           | :renames or :redates or :tightens or :starts_anew => true
  :correction | :corrects or :removes or :relabels => true
  :renaming   | :relabels                          => true
  _           | _                                  => false
}

test "a form does just what was typed, or if it's out of date, stays open and saves nothing" {
  (form, other) = (Form.all[each(0..Form.all.size)], OtherTab.all[each(0..OtherTab.all.size)])
  tab = open_with(forty_minutes)
  button = form.fill(tab)

  var expected = stored_record(tab)
  other.carry_out(edit expected)
  store_record(tab, expected)
  tab.click(button)

  if not is_out_of_date(form, other) { form.carry_out(edit expected) }
  expect stored_record(tab) == expected
  expect tab.is_visible(css("dialog")) == is_out_of_date(form, other)
}
