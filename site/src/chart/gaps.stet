// What's missing from the paperwork, so that the courier can go and look for it.
import ../rules/deliveries { LateMove }
import ../rules/entry { Custody, Entry, Minute, Name, Thing }
import ../rules/journey { Journey }
import ../rules/logbook { Logbook }
import ../rules/stretches { State }
import ../rules/unclear { UnclearMove }
import ../rules/unused { unused_containers }
import ../rules/whereabouts
import ./lanes { runs }

// Each `Thing` here is the outermost container, since that's what an entry would be about.
pub type Gap =
  | no_slip
  | stray(Entry)
  | unclear(UnclearMove)
  | doubtful_delivery(Entry, LateMove)
  | unsigned(Thing, custody: Custody, from: Minute, until: Minute)
  | no_readings(cooler: Name, from: Minute, until: Minute)
  | no_cooler(Thing, from: Minute, until: Minute)
  | not_delivered(Thing)
  // A container that never holds a tube is often a misspelling of one that does.
  | never_used(Thing, first_named_by: Entry)

pub data Finding { gap: Gap, tubes: List<Name> }

// Returns each gap once, with the tubes that it affects.
pub fn findings(book: Logbook, trips: [Journey]) -> List<Finding> {
  var affected = Map<Gap, List<Name>>()
  for trip in trips {
    for gap in gaps_in(book, trip) { affected.get_or_insert(gap, []).push(trip.tube) }
  }

  for container in unused_containers(book, trips) {
    mention = book.entries.first_where(entry => entry.things().has(container))
      else panic("a container is only known from an entry")
    affected[:never_used(container, mention)] = []
  }

  affected.map((gap, tubes) => Finding { gap, tubes }).sorted_by(it => urgency(it.gap))
}

table urgency(gap: Gap) -> (Int, Int) {
  :no_slip                  => (0, 0)
  :stray(stray)             => (1, stray.at)
  :unclear(move)            => (1, move.entry.at)
  :doubtful_delivery(it, _) => (1, it.at)
  :unsigned(_, _, from, _)  => (2, from)
  :no_readings(_, from, _) or :no_cooler(_, from, _) => (3, from)
  :not_delivered(_)         => (4, 0)
  :never_used(_, _)         => (5, 0)
}

fn gaps_in(book: Logbook, trip: Journey) -> List<Gap> {
  var gaps = trip.strays.map(stray => Gap.stray(stray))
    + trip.unclear_moves.map(move => Gap.unclear(move))
    + doubtful_deliveries(book, trip)
  for run in runs(trip.stretches, state => unsigned_thing(trip.tube, state)) {
    if run.value is some((thing, custody)) {
      gaps.push(:unsigned(thing, custody, run.from, run.until))
    }
  }

  if trip.required is none { gaps.push(:no_slip) } else { gaps.append(temperature_gaps(trip)) }
  if trip.arrival is none {
    gaps.push(:not_delivered(whereabouts.of_tube(book, trip.tube, trip.end).carrier(trip.tube)))
  }

  gaps
}

fn doubtful_deliveries(book: Logbook, trip: Journey) -> List<Gap> {
  trip.late_moves.flat_map(move => {
    carrier = whereabouts.of_tube(book, trip.tube, trip.end).carrier(trip.tube)
    book.entries
      .filter(entry => entry.at == trip.end and entry.spot_for(carrier) is not none)
      .map(delivery => Gap.doubtful_delivery(delivery, move))
  })
}

fn unsigned_thing(tube: Name, state: State) -> (Thing, Custody)? {
  if state.place.is_signed_for() { none } else { (state.place.carrier(tube), state.place.custody) }
}

fn temperature_gaps(trip: Journey) -> List<Gap> {
  unknown = runs(trip.stretches, state => if state.condition == :unknown {
    some(state.place.carrier(trip.tube))
  } else {
    none
  })

  unknown.filter_map(run => match try run.value {
    :cooler(cooler) => Gap.no_readings(cooler, run.from, run.until)
    thing => Gap.no_cooler(thing, run.from, run.until)
  })
}
