// Where everything was at one minute: who had which coolers, with which bags and tubes inside.
import ../rules/climate { Condition }
import ../rules/entry { Custody, Minute, Name }
import ../rules/journey { Journey }
import ../rules/logbook { Logbook }
import ../rules/stretches { state_at }

pub data Vial { key tube: Name, condition: Condition, warm_so_far: Int }

pub type Keeper = person(Name) | left_at(Name) | nobody

// Tubes that have no bag, or no cooler, are under the key none.
pub type Bags = Map<Name?, List<Vial>>
pub type Coolers = Map<Name?, Bags>

pub data Scene { underway: Map<Keeper, Coolers>, waiting: List<Name>, delivered: List<Name> }

pub fn scene_at(book: Logbook, trips: [Journey], minute: Minute) -> Scene {
  var scene = Scene { underway: Map(), waiting: [], delivered: [] }
  for trip in trips {
    if minute < trip.start {
      scene.waiting.push(trip.tube)
    } else if trip.arrival is not none and minute >= trip.end {
      scene.delivered.push(trip.tube)
    } else {
      state = state_at(book, trip.tube, trip.required, minute)
      edit coolers = scene.underway.get_or_insert(keeper(state.place.custody), Map())
      edit vials =
        coolers.get_or_insert(state.place.cooler, Map()).get_or_insert(state.place.bag, [])
      vials.push(Vial {
        tube: trip.tube,
        condition: state.condition,
        warm_so_far: warm_by(trip, minute),
      })
    }
  }

  scene
}

table keeper(custody: Custody) -> Keeper {
  :signed(_, person)                      => :person(person)
  :left(place) or :delivered(place, _, _) => :left_at(place)
  :unrecorded                             => :nobody
}

// Returns the warm minutes that a tube has had before this one.
pub fn warm_by(trip: Journey, minute: Int) -> Int {
  trip.stretches.sum(stretch => if stretch.state.condition == :warm {
    max(min(stretch.until, minute) - stretch.from, 0)
  } else {
    0
  })
}

// Returns the middle of the first stretch that nobody signed for, or else that wasn't in range.
pub fn first_trouble(trips: [Journey]) -> Int? {
  all = trips.flat_map(trip => trip.stretches).sorted_by(stretch => stretch.from)
  found = all.first_where(stretch => not stretch.state.place.is_signed_for())
    else try all.first_where(stretch => stretch.state.condition != :in_range)
  (found.from + found.until) / 2
}
