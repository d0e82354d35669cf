// How warm or cold each tube got, and what its slip's limits make of that.
import test_tabs { BrowserTab, css }
import ./browsing { both, downloaded_rows, open_with, outcomes }
import ./rules/entry { Degrees, Entry, Minute }
import ./rules/paperwork { at, delivery, handover_of, move_tube, pickup, reading }

with test_tabs

fn limited_slip(allowance: Minute = 120, below: Degrees? = 0, above: Degrees? = 25) -> Entry {
  pickup(
    at(8, 0),
    ["1", "2"],
    bag: "Bag 1",
    cooler: "Cooler A",
    allowance: allowance,
    never_below: below,
    never_above: above,
  )
}

fn log(rows: List<(Int, Int, Degrees)>, cooler: Str = "Cooler A") -> List<Entry> {
  rows.map(((hour, minute, degrees)) => reading(at(hour, minute), cooler, degrees))
}

fn open_limited_trip(
  others: List<Entry>,
  first: Entry = limited_slip(),
  end: Minute = at(9, 0),
) -> BrowserTab {
  open_with([first, delivery(end, :cooler("Cooler A"))][..] + others)
}

// Returns each tube's readings as the printed receipt has them, and then its CSV row's
// temperatures, having checked that the screen shows the same.
fn extremes(tab: BrowserTab) -> List<Text> {
  rows = downloaded_rows(tab)
  on_screen = tab.texts(css(".readings"))
  tab.set_printing(true)
  expect tab.texts(css(".readings")) == on_screen and on_screen.size == rows.size
  tab.set_printing(false)
  tab.click("Journeys")
  List.filled_by(rows.size, i => "{on_screen[i]} | {rows[i].temperatures().join(",")}")
}

// Opens the steps of those tubes, and returns what they say of the readings, with any buttons.
fn steps(tab: BrowserTab, tubes: Str = "tubes 1–2") -> List<Text> {
  tab.click("Journey of {tubes}")
  tab.texts(css(".extremes :is(p, button)"))
}

const incomplete = "These are incomplete. It may have been worse in its unknown minutes."

fn frozen_on_the_way() -> List<Entry> { log([(8, 0, 4), (8, 30, -20), (9, 0, 4)]) }

test "chilled tubes that froze are referred, though they're within their allowance" {
  tab = open_limited_trip(frozen_on_the_way())
  expect outcomes(tab) == both(
    "For decision 0/60/0/0 A reading is below its limit of 0 °C: −20 °C in Cooler A at 08:30."
  )
  expect extremes(tab) == both("Coldest −20 °C Warmest 4 °C | 0,25,-20,4")
  expect steps(tab) == [
    "Coldest −20 °C in Cooler A at 08:30",
    "Correct the coldest reading",
    "Warmest 4 °C in Cooler A at 08:00",
  ]
  tab.click("Close")
  tab.click("Receipt")
  expect tab.texts(css(".required"))
    == both("2 to 8 °C 120 min allowed never below 0 °C never above 25 °C")
  expect tab.has_text(css(".receipt footer"), "Limits are checked only against readings")
}

test "with no limits, those tubes are intact" {
  tab = open_limited_trip(frozen_on_the_way(), first: limited_slip(below: none, above: none))
  expect outcomes(tab) == both("Intact 0/60/0/0")
  expect extremes(tab) == both("Coldest −20 °C Warmest 4 °C | ,,-20,4")
  expect steps(tab) == ["Coldest −20 °C in Cooler A at 08:30", "Warmest 4 °C in Cooler A at 08:00"]
}

fn open_hot_arrival() -> BrowserTab {
  open_limited_trip(log([(8, 0, 4), (9, 0, 4), (10, 30, 31)]), end: at(10, 30))
}

test "a hot reading on arrival counts, however long ago the last one was" {
  tab = open_hot_arrival()
  expect outcomes(tab) == both(
    "For decision 0/0/90/0 A reading is above its limit of 25 °C: 31 °C in Cooler A at 10:30."
  )
  expect extremes(tab) == both("Coldest 4 °C Warmest 31 °C incomplete | 0,25,4,31")
  expect tab.texts(css(".why")) == ["Went above its limit."]
  expect steps(tab) == [
    "Coldest 4 °C in Cooler A at 08:00",
    "Warmest 31 °C in Cooler A at 10:30",
    "Correct the warmest reading",
    incomplete,
  ]
}

test "the receipt never says 'pass', which a laboratory reads as good news" {
  tab = open_hot_arrival()
  tab.click("Receipt")
  expect tab.has_text(css(".receipt footer"), "none of its readings is beyond a limit")
  expect tab.has_text(css(".receipt footer"), "an unknown minute never counts as beyond one")
  expect not tab.texts(css(".receipt"))[0].lower_ascii().contains("pass")
}

test "the steps open that reading, which is no longer a reason if it's at the limit or a minute later" {
  (field, typed, warmest): (Text, Text, Text) =
    each(("Temperature, °C", "25", "25"), ("Time", "10:31", "4"))
  tab = open_hot_arrival()
  tab.click("Journey of tubes 1–2")
  tab.click("Correct the warmest reading")
  expect tab.value("Time") == "10:30" and tab.value("Temperature, °C") == "31"
  tab.type(field, typed)
  tab.click("Save")
  expect tab.texts(css(".verdict h3")) == ["Intact"] and tab.count(css(".extremes button")) == 0
  tab.click("Close")
  expect outcomes(tab) == both("Intact 0/0/90/0")
  expect extremes(tab) == both("Coldest 4 °C Warmest {warmest} °C incomplete | 0,25,4,{warmest}")
}

test "a reading after the delivery counts only while it speaks for a minute before it" {
  readings = log([(7, 30, 40), (8, 0, 4), (8, 50, 5), (9, 10, 30)])
  tab = open_limited_trip(readings)
  expect outcomes(tab) == both(
    "For decision 10/0/0/0 A reading is above its limit of 25 °C: 30 °C in Cooler A at 09:10."
  )
  expect extremes(tab) == both("Coldest 4 °C Warmest 30 °C | 0,25,4,30")

  mended = open_limited_trip(readings + log([(9, 0, 6)]))
  expect outcomes(mended) == both("Intact 0/0/0/0")
  expect extremes(mended) == both("Coldest 4 °C Warmest 6 °C | 0,25,4,6")
}

test "a repacked tube keeps the reading at which it left, and takes none from before it came" {
  tab = open_limited_trip(
    log([(8, 0, 4), (8, 20, 26), (8, 40, 35), (9, 0, 35)])
      + log([(7, 50, -5), (8, 20, 3), (9, 0, 5)], cooler: "Cooler B")
      + [
        handover_of(at(7, 50), [:cooler("Cooler B")], signer: "Maya", place: "Clinic"),
        move_tube(at(8, 20), "1", bag: "Bag 2", cooler: "Cooler B"),
        delivery(at(9, 0), :cooler("Cooler B")),
      ]
  )
  expect outcomes(tab) == [
    "For decision 20/0/0/0 A reading is above its limit of 25 °C: 26 °C in Cooler A at 08:20.",
    "For decision 60/0/0/0 A reading is above its limit of 25 °C: 35 °C in Cooler A at 08:40.",
  ]
  expect extremes(tab)
    == ["Coldest 3 °C Warmest 26 °C | 0,25,3,26", "Coldest 4 °C Warmest 35 °C | 0,25,4,35"]
}

test "each limit that a reading is beyond gives one reason, beside any about the allowance" {
  (allowance, other): (Minute, Text) = each((120, ""), (30, "60 min warm, with 30 allowed. "))
  tab = open_limited_trip(log([(8, 0, -1), (9, 0, 26)]), first: limited_slip(allowance: allowance))
  expect outcomes(tab) == both(
    "For decision 60/0/0/0 {other}A reading is below its limit of 0 °C: −1 °C in Cooler A at 08:00. "
      + "A reading is above its limit of 25 °C: 26 °C in Cooler A at 09:00."
  )
  tab.click("Journey of tubes 1–2")
  for (side, time, degrees) in [("coldest", "08:00", "−1"), ("warmest", "09:00", "26")] {
    tab.click("Correct the {side} reading")
    expect tab.value("Time") == time and tab.value("Temperature, °C") == degrees
    tab.press("escape")
  }
}

test "unknown minutes are beyond no limit" {
  tab = open_limited_trip([])
  expect outcomes(tab) == both("Intact 0/0/60/0")
  expect extremes(tab) == both("No readings | 0,25,,")
  expect steps(tab) == ["No readings"]
}

test "a tube with no slip has its cooler's readings too" {
  tab = open_limited_trip(log([(8, 0, 4), (9, 0, 6.5)]) + [move_tube(at(8, 30), "9", bag: "Bag 1")])
  expect outcomes(tab) == [
    "For decision 0/0/all/0 It has no pickup slip, so all its time before 08:30 is unknown too.",
    "Intact 0/0/0/0",
    "Intact 0/0/0/0",
  ]
  expect extremes(tab)
    == [Text("Coldest 4 °C Warmest 6.5 °C incomplete | ,,4,6.5")]
      + both("Coldest 4 °C Warmest 6.5 °C | 0,25,4,6.5")
  expect tab.texts(css(".why")) == ["No pickup slip."]
  expect steps(tab, tubes: "tube 9")
    == ["Coldest 4 °C in Cooler A at 08:00", "Warmest 6.5 °C in Cooler A at 09:00", incomplete]
}
