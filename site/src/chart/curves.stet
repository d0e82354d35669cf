// What the chart draws for each cooler.
import ../form/names { names_in }
import ../rules/climate { Condition, Evidence, Sample }
import ../rules/entry { Degrees, Name, Requirement }
import ../rules/journey { Journey }
import ../rules/logbook { Logbook }

// A cooler has no range of its own. `range` is that of its tubes, if they all have the same one.
pub data Curve { key cooler: Name, samples: List<Sample>, range: Requirement? }

pub fn curves_for(book: Logbook, trips: [Journey]) -> List<Curve> {
  names_in(book.entries).coolers.map(cooler => Curve {
    cooler,
    samples: samples_of(book, cooler),
    range: shared_range(trips, cooler),
  })
}

fn samples_of(book: Logbook, cooler: Name) -> List<Sample> {
  book.entries
    .filter_map(entry => Sample { at: entry.at, degrees: try entry.degrees_in(cooler) })
    .sorted_by(sample => sample.at)
}

fn shared_range(trips: [Journey], cooler: Name) -> Requirement? {
  carried =
    trips.filter(trip => trip.stretches.any(stretch => stretch.state.place.cooler == cooler))
  all = carried.filter_map(trip => trip.required)
  first = try all.first()
  if all.all(it => it.low == first.low and it.high == first.high) { first } else { none }
}

// Returns whether one reading is warm or too cold for the cooler's tubes, and otherwise none.
pub fn Curve.fault(self, sample: Sample) -> Condition? {
  condition = Evidence.lone(sample).condition(try @range)
  if condition == :unknown { none } else { condition }
}

// The temperatures at the bottom and the top of a row, in tenths of a degree.
pub data Scale { floor: Int, ceiling: Int } where floor < ceiling

// There's room above the readings for their labels, and small wobbles stay small.
pub fn Curve.scale(self) -> Scale {
  tenths = @samples.map(sample => Int(sample.degrees.units))
  (low, high) = (tenths.min() else 0, tenths.max() else 0)
  room = max(high - low, 60)
  Scale { floor: low - room / 2, ceiling: high + room * 2 / 3 }
}

// Returns how far down its row a temperature is drawn, as a percentage.
pub fn Scale.depth(self, degrees: Degrees) -> F64 {
  (F64((@ceiling - degrees.units) * 100) / F64(@ceiling - @floor)).clamp(0.0, 100.0)
}

// Returns the readings that get a label, which are at least `spacing` minutes apart. Those that are
// out of range have first pick.
pub fn Curve.labeled(self, spacing: Int) -> List<Sample> {
  var chosen = List<Sample>()
  for sample in @samples.sorted_by(it => @fault(it) is none) {
    if chosen.all(other => (other.at - sample.at).abs() >= spacing) { chosen.push(sample) }
  }

  chosen
}
