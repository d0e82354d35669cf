// Cuts a tube's time into stretches in which nothing changes, and adds up their minutes.
import ./climate { Condition }
import ./entry { Entry, Minute, Name, Requirement }
import ./logbook { Logbook }
import ./whereabouts { Whereabouts }

pub data State { place: Whereabouts, condition: Condition }

// A stretch includes the minute `from`, and stops short of `until`.
pub data Stretch { from: Minute, until: Minute, state: State } where from < until

pub fn Stretch.length(self) -> Int { @until - @from }

// `required` is none for a tube that has no pickup slip.
pub fn state_at(book: Logbook, tube: Name, required: Requirement?, minute: Int) -> State {
  claim result.place == whereabouts.of_tube(book, tube, minute)

  // Only the readings of the cooler that the tube is in count. Outside one, there's no evidence.
  claim if result.place.cooler is some(cooler) and required is some(range) {
    result.condition == climate.condition_in(book, cooler, range, minute)
  } else {
    result.condition == :unknown
  }

  place = whereabouts.of_tube(book, tube, minute)
  if place.cooler is some(cooler) and required is some(range) {
    return State { place, condition: climate.condition_in(book, cooler, range, minute) }
  }

  State { place, condition: :unknown }
}

// Returns the next minute at which anything could change for a tube that's in `cooler`, or `end`.
fn next_change(book: Logbook, cooler: Name?, minute: Minute, end: Minute) -> Minute {
  require minute < end
  claim minute < result <= end

  if cooler is some(name) and climate.evidence_at(book, name, minute) is :lone(_) {
    return minute + 1
  }

  next = book.earliest(entry => entry.at > minute and could_affect(entry, cooler))
  min(next?.at else end, end)
}

fn could_affect(entry: Entry, cooler: Name?) -> Bool {
  entry.event is not :reading(reading) or cooler == reading.cooler
}

proof fn nothing_changes(
  book: Logbook,
  tube: Name,
  required: Requirement?,
  from: Minute,
  end: Minute,
  minute: Int,
) {
  require from < end
  require from
    <= minute
    < next_change(book, whereabouts.of_tube(book, tube, from).cooler, from, end)
  claim state_at(book, tube, required, minute) == state_at(book, tube, required, from)

  whereabouts.same_moves_same_place(book, from, book, minute, tube)
  if whereabouts.of_tube(book, tube, from).cooler is some(cooler) {
    prove climate.sample_before(book, cooler, minute) == climate.sample_before(book, cooler, from)
    prove climate.sample_after(book, cooler, minute) == climate.sample_after(book, cooler, from)
    prove climate.evidence_at(book, cooler, minute) == climate.evidence_at(book, cooler, from)
  }
}

// Whether the stretches follow one another from `start` to `end`, with no gap and no overlap.
pub spec fn cover(stretches: [Stretch], start: Int, end: Int) -> Bool {
  if stretches.is_empty() { return start == end }
  stretches[0].from == start
    and stretches[stretches.size - 1].until == end
    and every i in 1..stretches.size { stretches[i - 1].until == stretches[i].from }
}

pub proof fn stretches_stay_within(stretches: [Stretch], start: Int, end: Int) {
  claim if cover(stretches, start, end) {
    start <= end and every stretch in stretches { start <= stretch.from and stretch.until <= end }
  }

  if stretches.last() is some(last) {
    stretches_stay_within(stretches[..stretches.size - 1], start, last.from)
  }
}

pub proof fn stretches_miss_no_minute(stretches: [Stretch], start: Int, end: Int, minute: Int) {
  require cover(stretches, start, end) and start <= minute < end
  claim any stretch in stretches { stretch.from <= minute < stretch.until }

  if stretches.last() is some(last) and minute < last.from {
    stretches_miss_no_minute(stretches[..stretches.size - 1], start, last.from, minute)
  }
}

pub spec fn are_true(
  stretches: [Stretch],
  book: Logbook,
  tube: Name,
  required: Requirement?,
) -> Bool {
  every stretch in stretches {
    every minute in stretch.from..stretch.until {
      state_at(book, tube, required, minute) == stretch.state
    }
  }
}

pub fn trace(
  book: Logbook,
  tube: Name,
  required: Requirement?,
  start: Minute,
  end: Minute,
) -> List<Stretch> {
  require start <= end
  claim cover(result, start, end)
  claim are_true(result, book, tube, required)

  var stretches = List<Stretch>(), from = start
  while from < end {
    invariant from <= end and cover(stretches, start, from)
    invariant are_true(stretches, book, tube, required)

    state = state_at(book, tube, required, from)
    until = next_change(book, state.place.cooler, from, end)
    prove every minute in from..until { state_at(book, tube, required, minute) == state } by {
      nothing_changes(book, tube, required, from, end, minute)
    }

    if stretches.last() is some(last) and last.state == state {
      stretches[stretches.size - 1].until = until
    } else {
      stretches.push(Stretch { from, until, state })
    }

    from = until
  }

  stretches
}

// The first four add up to a journey's length. Any of those minutes may also be `unsigned`.
pub data Tally { in_range: Int, warm: Int, too_cold: Int, unknown: Int, unsigned: Int }

pub fn tally(stretches: [Stretch]) -> Tally {
  Tally {
    in_range: minutes_where(stretches, state => state.condition == :in_range),
    warm: minutes_where(stretches, state => state.condition == :warm),
    too_cold: minutes_where(stretches, state => state.condition == :too_cold),
    unknown: minutes_where(stretches, state => state.condition == :unknown),
    unsigned: minutes_where(stretches, state => not state.place.is_signed_for()),
  }
}

fn minutes_where(stretches: [Stretch], test: fn(State) -> Bool) -> Int {
  stretches.sum(stretch => if test(stretch.state) { stretch.length() } else { 0 })
}

// The tube's state in each minute from `start` up to `end`.
pub spec fn states(
  book: Logbook,
  tube: Name,
  required: Requirement?,
  start: Int,
  end: Int,
) -> [State] {
  range_list(start, end).map(minute => state_at(book, tube, required, minute))
}

// What the totals mean: go through the minutes one by one, and count each kind.
pub spec fn is_count_of(totals: Tally, minutes: [State]) -> Bool {
  totals.in_range == minutes.count(state => state.condition == :in_range)
    and totals.warm == minutes.count(state => state.condition == :warm)
    and totals.too_cold == minutes.count(state => state.condition == :too_cold)
    and totals.unknown == minutes.count(state => state.condition == :unknown)
    and totals.unsigned == minutes.count(state => not state.place.is_signed_for())
}

pub proof fn same_counts(was: [State], now: [State], totals: Tally) {
  require was.size == now.size and every i in 0..was.size {
    now[i].condition == was[i].condition
      and now[i].place.is_signed_for() == was[i].place.is_signed_for()
  }

  claim is_count_of(totals, was) == is_count_of(totals, now)
}

pub proof fn tally_counts_minutes(
  stretches: [Stretch],
  book: Logbook,
  tube: Name,
  required: Requirement?,
  start: Int,
  end: Int,
) {
  require cover(stretches, start, end) and are_true(stretches, book, tube, required)
  claim start <= end
  claim is_count_of(tally(stretches), states(book, tube, required, start, end))

  if stretches.last() is some(last) {
    tally_counts_minutes(stretches[..stretches.size - 1], book, tube, required, start, last.from)
    range_list_join(start, last.from, end)
    spec earlier = states(book, tube, required, start, last.from)
    spec later = states(book, tube, required, last.from, end)
    prove states(book, tube, required, start, end) == earlier + later
    prove every state in later { state == last.state }
    prove is_count_of(tally([last]), later)
  }
}
