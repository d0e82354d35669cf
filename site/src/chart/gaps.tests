import json
import ../rules/model { accounts_of }
import ../rules/routes { Route }
import ../rules/receipt { receipt_for }

test "the gaps account for every unsigned and unknown minute" (route: Route) {
  book = route.book()
  found = receipt_for(book)
  trips = found.intact + found.referred
  for trip in trips {
    var unsigned = 0, unknown = 0
    for finding in findings(book, trips).filter(it => it.tubes.has(trip.tube)) {
      match finding.gap {
        :unsigned(_, _, from, until) => unsigned += until - from
        :no_readings(_, from, until) | :no_cooler(_, from, until) => unknown += until - from
        :no_slip => unknown += trip.end - trip.start
        else => {}
      }
    }

    expect (unsigned, unknown) == (trip.tally.unsigned, trip.tally.unknown)
  }
}

test "each gap is listed at the times when acting the route out shows it" (route: Route) {
  book = route.book()
  found = receipt_for(book)
  listed = findings(book, found.intact + found.referred)
  for account in accounts_of(book.entries, route.max_interval) {
    gaps = listed.filter(it => it.tubes.has(account.tube)).map(it => it.gap)
    expect gaps.has(:no_slip) == (account.required is none)
    expect gaps.any(it => it is :not_delivered(_)) == (account.arrival is none)
    expect gaps.count(it => it is :stray(_)) == account.strays.size
    expect account.strays.all(stray => gaps.has(:stray(stray)))
    expect gaps
        .filter_map(it => if it is :unclear(move) { some(move) } else { none })
        .sorted_by(it => json.encode(it.entry))
      == account.unclear_moves.sorted_by(it => json.encode(it.entry))

    doubted = gaps.filter_map(gap => match gap {
      :doubtful_delivery(entry, move) => some((entry, move))
      else => none
    })

    expect doubted.all(it => it.0.event is :delivery(_) and it.0.at == account.end())
    expect doubted.all(it => account.late_moves.has(it.1))
    expect account.late_moves.all(move => doubted.any(it => it.1 == move))

    for i, state in account.minutes {
      (minute, place) = (account.start + i, state.place)
      carrier = place.cooler.map(it => Thing.cooler(it))
        else (place.bag.map(it => Thing.bag(it)) else Thing.tube(account.tube))
      unsigned = gaps.filter_map(gap => match gap {
        :unsigned(thing, _, from, until) if from <= minute < until => some(thing)
        else => none
      })

      unknown = gaps.filter_map(gap => match gap {
        :no_readings(cooler, from, until) if from <= minute < until => some(Thing.cooler(cooler))
        :no_cooler(thing, from, until) if from <= minute < until and thing is not :cooler(_) =>
          some(thing)
        else => none
      })

      expect unsigned == List.filled(Int(place.custody is not :signed(_, _)), carrier)
      expect unknown
        == List.filled(Int(state.condition == :unknown and account.required is not none), carrier)
    }
  }
}
