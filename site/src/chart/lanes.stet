// What the chart draws for each journey.
import ../rules/climate { Condition }
import ../rules/entry { Minute, Name }
import ../rules/journey { Journey }
import ../rules/stretches { State, Stretch }

// Tubes that had the very same journey share a row. `trip` is the first one's.
pub data Company { tubes: List<Name>, trip: Journey }

pub fn companies(trips: [Journey]) -> List<Company> {
  var found = List<Company>()
  for trip in trips {
    if found.find_where(it => Journey { ..it.trip, tube: trip.tube } == trip) is some(at) {
      found[at].tubes.push(trip.tube)
    } else {
      found.push(Company { tubes: [trip.tube], trip })
    }
  }

  found
}

pub data Run<T> { key from: Minute, until: Minute, value: T }

// Joins neighboring stretches that look the same from one point of view.
pub fn runs<T: Equal + Owned + Copy>(stretches: [Stretch], aspect: fn(State) -> T) -> List<Run<T>> {
  var found = List<Run<T>>()
  for stretch in stretches {
    value = aspect(stretch.state)
    if found.last() is some(last) and last.value == value {
      found[found.size - 1].until = stretch.until
    } else {
      found.push(Run { from: stretch.from, until: stretch.until, value })
    }
  }

  found
}

pub fn conditions(trip: Journey) -> List<Run<Condition>> {
  runs(trip.stretches, state => state.condition)
}

// A run's value is none while nobody had signed.
pub fn signers(trip: Journey) -> List<Run<Name?>> {
  runs(trip.stretches, state => if state.place.custody is :signed(_, person) {
    some(person)
  } else {
    none
  })
}

// A run's value is its bag and its cooler.
pub fn packings(trip: Journey) -> List<Run<(Name?, Name?)>> {
  runs(trip.stretches, state => (state.place.bag, state.place.cooler))
}
