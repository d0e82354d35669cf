import ../rules/routes { Route }
import ../rules/receipt { receipt_for }

test "the gaps account for every unsigned and unknown minute" (route: Route) {
  book = route.book()
  found = receipt_for(book)
  trips = found.intact + found.referred
  for trip in trips {
    var unsigned = 0, unknown = 0
    for finding in findings(book, trips).filter(it => it.tubes.has(trip.tube)) {
      match finding.gap {
        :unsigned(_, _, from, until) => unsigned += until - from
        :no_readings(_, from, until) | :no_cooler(_, from, until) => unknown += until - from
        :no_slip => unknown += trip.end - trip.start
        else => {}
      }
    }

    expect (unsigned, unknown) == (trip.tally.unsigned, trip.tally.unknown)
  }
}
