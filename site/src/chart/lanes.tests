import ../rules/model { accounts_of }
import ../rules/receipt { receipt_for }
import ../rules/routes { Route }

// Returns what the runs show for each minute, having checked that they follow on from `start`.
fn by_minute<T: Equal + Owned + Copy>(found: [Run<T>], start: Int) -> List<T> {
  var shown = List<T>()
  for run in found {
    expect run.from == start + shown.size and shown.last() != some(run.value)
    shown.append(List.filled(run.until - run.from, run.value))
  }

  shown
}

test "each tube is in one row, which shows its own journey" (route: Route) {
  book = route.book()
  found = receipt_for(book)
  rows = companies(found.intact + found.referred)
  accounts = accounts_of(book.entries, route.max_interval)
  expect rows.flat_map(row => row.tubes).sorted() == accounts.map(it => it.tube)
  for account in accounts {
    trip = rows.first_where(row => row.tubes.has(account.tube))?.trip else panic("it has a row")
    expect (trip.required, trip.arrival, trip.strays)
      == (account.required, account.arrival, account.strays)
    expect by_minute(conditions(trip), account.start) == account.minutes.map(it => it.condition)
    expect by_minute(packings(trip), account.start)
      == account.minutes.map(it => (it.place.bag, it.place.cooler))
    expect by_minute(signers(trip), account.start)
      == account.minutes.map(it => if it.place.custody is :signed(_, person) {
        some(person)
      } else {
        none
      })
  }
}
