import ./paperwork { book_of, handover, move_bag, pickup, reading, record_of }
import ./routes { Route, figures }

test "a record reads back as it was saved, with its interval between readings" (route: Route) {
  record = record_of(route.book())
  expect json.try_decode<Record>(json.encode(record)) == record
}

const sound: List<Entry> = [
  pickup(10, ["1"], bag: "B", allowance: 33),
  pickup(20, ["2"], never_below: 2, never_above: 8),
  move_bag(31, "B", "C"),
  move_bag(32, "B", "D"),
  handover(41, :cooler("C"), "Ben"),
  handover(42, :cooler("C"), "Ben"),
  reading(51, "C", 4.5),
  reading(52, "C", 5.5),
]

// Each of these changes a saved record into one that the form would have refused.
const forgeries: List<(Text, Text)> = [
  (`["2"]`, `["1"]`),
  (`"at":32`, `"at":31`),
  (`"at":42`, `"at":41`),
  (`"at":52`, `"at":51`),
  (`"at":10`, `"at":-1`),
  (`"at":10`, `"at":10080`),
  (`"Ben"`, `" "`),
  (`"cooler":"D"`, `"cooler":null`),
  (`"allowance":33`, `"allowance":-1`),
  (`"low":2.0`, `"low":8.1`),
  (`"never_below":2.0`, `"never_below":2.1`),
  (`"never_below":2.0`, `"never_below":-200.1`),
  (`"never_above":8.0`, `"never_above":7.9`),
  (`"never_above":8.0`, `"never_above":25.05`),
  (`4.5`, `4.55`),
  (`4.5`, `100.1`),
  (`"max_gap":60`, `"max_gap":0`),
  (`"max_gap":60`, `"max_gap":1441`),
]

test "a file that breaks any of the rules isn't read" {
  saved = json.encode(record_of(book_of(sound)))
  (real, forged) = forgeries[each(0..forgeries.size)]
  expect saved.contains(real) and json.try_decode<Record>(saved) is not none
  expect json.try_decode<Record>(saved.replace(real, forged)) is none
}

type Days = Int where -7 <= it <= 7

// The route starts on the third day, so that the first day can go either way.
test "a new first day changes no tube's minutes, temperatures or reasons" (
  route: Route,
  days: Days,
  choice: Dating,
) {
  var record = record_of(route.book())
  record.book.shift(2 * minutes_a_day)
  before = copy record
  date = record.date.plus_days(days) else panic("it's in 2027")
  record.amend(Details { ..record.details(), date }, choice) catch _ {
    expect choice == :keep and not (-4 <= days <= 2) and record == before
    return
  }

  expect record.date == date and (choice == :move or -4 <= days <= 2)
  expect figures(record.book) == figures(before.book)
}
