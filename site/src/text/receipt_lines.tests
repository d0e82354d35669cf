import random
import ../rules/entry { Thing }
import ../rules/model { accounts_of, idle_containers }
import ../rules/paperwork {
  book_of, delivery, handover, handover_of, move_bag, move_tube, pickup, reading,
}
import ../rules/receipt { Concern, receipt_for }
import ../rules/routes { Route, book_from }
import ../rules/logbook { Logbook }
import ./csv_rows { rows_in }

fn spreadsheet_of(book: Logbook) -> Text { spreadsheet(receipt_for(book)) }

// Tube 1's figures all differ, so that none can pass for another. It's warm for 0–2, too cold for
// 3–7, out of its cooler for 10–17, and unsigned for 10–11.
test "each of the spreadsheet's figures is under its own heading" {
  book = book_of([
    pickup(0, ["1"], cooler: "C", allowance: 12, never_below: -0.5, never_above: 30),
    reading(0, "C", 9),
    reading(2, "C", 4),
    reading(3, "C", 4),
    reading(5, "C", 1),
    reading(7, "C", 4),
    reading(20, "C", 4),
    handover(10, :tube("1"), none),
    handover(11, :tube("1"), "Ben"),
    move_tube(17, "1", cooler: "C"),
    delivery(20, :cooler("C")),
    handover(15, :tube("2"), "Ben"),
  ])

  expect csv.rows(spreadsheet_of(book), ',').map(row => row.join("|")) == [
    "Tube|Verdict|Required|Minutes allowed|Picked up|Delivered|Warm minutes|Too cold minutes|Unknown minutes|Unsigned minutes|Why|Warnings|Never below|Never above|Coldest|Warmest",
    "1|For decision|2 to 8 °C|12|00:00|00:20|2|4|7|1|Nobody had signed for it, 00:10–00:11. 2 min warm + 4 min too cold + 7 min unknown, with 12 allowed.||-0.5|30|1|9",
    "2|For decision|No slip||||0|0|all|0|It has no pickup slip, so all its time before 00:15 is unknown too. No delivery is recorded.|||||",
  ]
}

// The words by which each reason is known.
const signs = [
  (Concern.no_slip, "no pickup slip"),
  (:not_delivered, "No delivery"),
  (:unsigned, "Nobody had signed"),
  (:over_allowance, "allowed."),
  (:below_limit, "below its limit"),
  (:above_limit, "above its limit"),
  (:stray_entry, "before its pickup or after its delivery"),
  (:unclear_move, "unclear whether"),
  (:doubtful_delivery, "delivery is in doubt"),
]

test "the spreadsheet agrees with acting the route out" (route: Route) {
  book = route.book()
  accounts = accounts_of(book.entries, route.max_interval)
  rows = rows_in(spreadsheet_of(book)).sorted_by(row => row.tube)
  expect rows.size == accounts.size
  for i, account in accounts {
    (row, slip, totals) = (rows[i], account.required, account.totals())
    expect row.tube == account.tube
    expect row.verdict == if account.reasons().is_empty() { "Intact" } else { "For decision" }
    expect row.required
      == (slip.map(it => "{it.low} to {it.high} °C".replace(".0", "")) else "No slip")
    expect row.allowed == (slip.map(it => "{it.allowance}") else "")
    expect row.picked_up == (slip.map(_ => "00:{account.start.zero_pad(2)}") else "")
    expect row.delivered == (account.arrival.map(it => "00:{it.at.zero_pad(2)}") else "")
    expect row.totals() == [
      "{totals.warm}",
      "{totals.too_cold}",
      slip.map(_ => "{totals.unknown}") else "all",
      "{totals.unsigned}",
    ]
    expect signs.filter(sign => row.why.contains(sign.1)).map(sign => sign.0) == account.reasons()
    seen = account.extremes
    expect row.temperatures()
      == [slip?.never_below, slip?.never_above, seen?.coldest.degrees, seen?.warmest.degrees].map(
        figure => figure.map(it => "{it}".replace(".0", "")) else ""
      )
  }
}

const container_names = [
  (Thing.bag("a"), "bag “a”"),
  (:bag("b"), "bag “b”"),
  (:cooler("a"), "cooler “a”"),
  (:cooler("b"), "cooler “b”"),
]

test "every row warns of just the containers that no tube travels in" (route: Route) {
  book = route.book()
  idle = idle_containers(book.entries, route.max_interval)
  for row in rows_in(spreadsheet_of(book)) {
    warning = row.warnings
    expect warning.is_empty() == idle.is_empty()
    for (container, name) in container_names {
      expect warning.contains(name) == idle.has(container)
    }
  }
}

test "the order of typing changes no word of the receipt" (route: Route, seed: u64) {
  book = route.book()
  var entries = copy book.entries, rng = random.new(seed)
  rng.shuffle(edit entries)
  shuffled = book_from(entries, route.max_interval)
  expect spreadsheet_of(shuffled) == spreadsheet_of(book)
  expect arrivals(receipt_for(shuffled).referred) == arrivals(receipt_for(book).referred)
}

test "each delivery is listed with its own tubes, in order of time" {
  found = receipt_for(book_of([
    pickup(0, ["1", "3", "4"], cooler: "C"),
    pickup(0, ["2"], cooler: "D"),
    pickup(0, ["5"]),
    delivery(30, :cooler("C")),
    delivery(20, :cooler("D")),
  ]))

  expect arrivals(found.referred)
    == ["Ines received 2 at Lab, 00:20.", "Ines received 1, 3–4 at Lab, 00:30."]
}

// A spreadsheet would show the first two as 7 and the third as 100000, and round the last.
test "a tube's number is marked as text if a spreadsheet would change it" {
  book = book_of([pickup(0, ["7", "007", "1E5", "1234567890123456789"])])
  expect rows_in(spreadsheet_of(book)).map(row => row.tube)
    == ["7", "'007", "'1E5", "'1234567890123456789"]
}

test "a tube's number is marked as text if a spreadsheet would take it for a date" {
  book = book_of([pickup(0, ["1041", "MAR12", "12JAN27"])])
  expect rows_in(spreadsheet_of(book)).map(row => row.tube) == ["1041", "'MAR12", "'12JAN27"]
}

test "the spreadsheet is marked as UTF-8, so that a frozen tube's range keeps its minus signs" {
  expect spreadsheet_of(Logbook()).starts_with("\u{feff}Tube,")
}

test "each unclear move is given once, in order of time" {
  found = receipt_for(book_of([
    handover_of(1500, [:tube("1"), :cooler("C")]),
    handover_of(1500, [:tube("1"), :bag("B")]),
    move_bag(30, "B", "C"),
    pickup(20, ["2"], bag: "B"),
    pickup(10, ["1"], bag: "B", cooler: "C", allowance: 2000),
    delivery(1510, :tube("1")),
  ]))

  expect line_for(found.referred[0]).reasons
    == "It's unclear whether B came out of C at 00:20. It's unclear whether tube 1 came out of B in C at 01:00 (day 2)."
}

test "a delivery in doubt names each container's first move after it" {
  found = receipt_for(book_of([
    handover(50, :cooler("C"), "Ben"),
    handover(1500, :bag("B"), "Ben"),
    handover(30, :cooler("C"), none),
    delivery(20, :cooler("C")),
    pickup(10, ["1"], bag: "B", cooler: "C", allowance: 10),
  ]))

  expect line_for(found.referred[0]).reasons
    == "Its delivery is in doubt, since B was moved later, at 01:00 (day 2), and C was moved later, at 00:30."
}
