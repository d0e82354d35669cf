// Acts a route out minute by minute, as one might with boxes on a table, and compares the receipt
// with what that shows. It shares only types with the code that it checks.
import ./climate { Condition }
import ./deliveries { LateMove }
import ./entry { Custody, Degrees, Entry, Name, Requirement, Thing }
import ./extremes { Extremes, Measurement }
import ./journey { Arrival }
import ./receipt { Concern, concerns, receipt_for }
import ./routes { Route, book_from }
import ./stretches { State, Tally }
import ./unclear { Situation, UnclearMove }
import ./whereabouts { Whereabouts }

type Position = inside(Thing) | held(Custody)

// A thing gets a sticker when it's delivered, and loses it when it's next put somewhere.
type Table { positions: Map<Thing, Position> = Map(), stickers: Set<Thing> = Set() }

// Puts each thing in the next, and returns the outermost.
fn Table.nest(edit self, first: Thing, bag: Name?, cooler: Name?) -> Thing {
  var held = first
  for container in [bag.map(it => Thing.bag(it)), cooler.map(it => Thing.cooler(it))] {
    outer = container else continue
    @positions[held] = :inside(outer)
    held = outer
  }

  held
}

fn Table.set_down(edit self, things: [Thing], custody: Custody) {
  for thing in things { @positions[thing] = :held(custody) }
}

fn Table.act(edit self, entry: Entry) {
  match entry.event {
    :pickup(slip) => for tube in slip.tubes {
      outermost = @nest(:tube(tube), slip.bag, slip.cooler)
      @set_down([outermost], :signed(slip.place, slip.courier))
    }
    :repack(repack) => {
      for tube in repack.tubes { _ = @nest(:tube(tube), repack.bag, repack.cooler) }
      for bag in repack.bags { _ = @nest(:bag(bag), none, repack.cooler) }
      if repack.bag is some(bag) { _ = @nest(:bag(bag), none, repack.cooler) }
    }
    :handover(given) => match given.signer {
      some(person) => @set_down(given.things, :signed(given.place, person))
      none => @set_down(given.things, :left(given.place))
    }
    :delivery(given) => @set_down(given.things, :delivered(given.place, given.receiver, entry.at))
    :reading(_) => {}
  }
}

// Works outward from a tube, and returns what it finds with the outermost thing.
fn Table.look_up(self, tube: Name) -> (Whereabouts, Thing) {
  var found = Whereabouts {}, thing = Thing.tube(tube)
  while @positions.get(thing) is some(:inside(outer)) {
    if outer is :bag(name) { found.bag = name }
    if outer is :cooler(name) { found.cooler = name }
    thing = outer
  }

  if @positions.get(thing) is some(:held(custody)) { found.custody = custody }
  (found, thing)
}

// Returns all that a thing is inside, working outward.
fn Table.round(self, thing: Thing) -> List<Thing> {
  :inside(outer) = @positions.get(thing) else return []
  [outer] + @round(outer)
}

// Acts out all of one minute's entries.
fn Table.act_all(edit self, now: [Entry]) {
  for entry in now {
    @act(entry)
    for thing in effect_of(entry).keys() { _ = @stickers.swap_remove(thing) }
  }

  for thing in @positions.keys() {
    if is_delivered(now, [thing] + @round(thing)) { _ = @stickers.add(thing) }
  }
}

fn is_delivered(now: [Entry], things: [Thing]) -> Bool {
  now.any(entry => entry.event is :delivery(given) and given.things.any(it => things.has(it)))
}

// Returns the unclear moves that a tube makes in the minute between two tables.
fn unclear_between(before: Table, after: Table, now: [Entry], tube: Name) -> List<UnclearMove> {
  var found = List<UnclearMove>()
  for entry in now {
    for thing in [Thing.tube(tube)] + after.round(:tube(tube)) {
      was_in = before.round(thing)
      names_both = now.filter_map(other => match other.event {
        :handover(given) if given.things.has(thing) =>
          some((other, was_in.any(it => given.things.has(it))))
        else => none
      })

      bag = if thing is :bag(name) { some(name) } else { none }
      var doubts = List<Situation>()
      if names_both.has((entry, true)) { doubts.push(:handover_with_holder) }
      if entry.event is :pickup(slip) and bag is not none and slip.bag == bag {
        if slip.cooler is none and not was_in.is_empty() {
          doubts.push(:slip_without_cooler(slip.courier, slip.place))
        }

        if slip.cooler is some(cooler)
            and was_in.any(it => it != Thing.cooler(cooler))
            and not now.any(
              other => other.event is :repack(_)
                and effect_of(other).get(thing) == Position.inside(:cooler(cooler))
            ) {
          doubts.push(:slip_with_other_cooler(cooler))
        }
      }

      if names_both.all(it => it.1) and not before.stickers.has(thing) {
        for situation in doubts { found.push(UnclearMove { entry, situation, bag, was_in }) }
      }

      is_filled = entry.event is :repack(repack)
        and repack.tubes.has(tube)
        and bag is not none
        and repack.bag == bag
      is_moved = now.any(other => effect_of(other).has(thing))
      if is_filled and before.stickers.has(thing) and not was_in.is_empty() and not is_moved {
        found.push(UnclearMove { entry, situation: :repacking_into_stale_bag, bag, was_in })
      }
    }
  }

  found
}

// Returns what an entry does to an empty table.
fn effect_of(entry: Entry) -> Map<Thing, Position> {
  var table = Table {}
  table.act(entry)
  table.positions
}

fn contradict(a: Entry, b: Entry) -> Bool {
  match (a.event, b.event) {
    (:pickup(x), :pickup(y)) if x.tubes.any(tube => y.tubes.has(tube)) => true
    (:reading(x), :reading(y)) => x.cooler == y.cooler and a.at == b.at
    _ => a == b
      or (a.at == b.at
        and effect_of(a)
          .any((thing, here) => effect_of(b).get(thing) is some(there) and here != there))
  }
}

// Returns the temperatures that bear on a minute in a cooler, and whether they surround it.
fn temperatures(
  entries: [Entry],
  max_interval: Int,
  cooler: Name?,
  minute: Int,
) -> (List<Degrees>, Bool) {
  var log = List<(Int, Degrees)>()
  for entry in entries.sorted_by(it => it.at) {
    if entry.event is :reading(it) and cooler == it.cooler { log.push((entry.at, it.degrees)) }
  }

  for i in 1..max(log.size, 1) {
    ((from, first), (to, second)) = (log[i - 1], log[i])
    if from <= minute < to and to - from <= max_interval { return ([first, second], true) }
  }

  (log.filter(it => it.0 == minute).map(it => it.1), false)
}

// Returns the readings that count for a tube that spends this minute in the cooler.
fn witnesses(entries: [Entry], max_interval: Int, cooler: Name?, minute: Int) -> List<Measurement> {
  log = entries.sorted_by(it => it.at).filter_map(entry => match entry.event {
    :reading(it) if cooler == it.cooler =>
      some(Measurement { at: entry.at, cooler: it.cooler, degrees: it.degrees })
    else => none
  })

  var found = log.filter(it => it.at == minute or it.at == minute + 1)
  for i in 1..max(log.size, 1) {
    (first, second) = (log[i - 1], log[i])
    if first.at <= minute < second.at and second.at - first.at <= max_interval {
      found.extend([first, second])
    }
  }

  found
}

fn judge(seen: [Degrees], is_surrounded: Bool, required: Requirement?) -> Condition {
  range = required else return :unknown
  if seen.any(it => it > range.high) { return :warm }
  if seen.any(it => it < range.low) { return :too_cold }
  if is_surrounded { :in_range } else { :unknown }
}

// What became of one tube, with a state for each minute from `start`.
pub data Account {
  tube: Name,
  required: Requirement? = none,
  start: Int,
  minutes: List<State> = [],
  extremes: Extremes? = none,
  arrival: Arrival? = none,
  strays: List<Entry> = [],
  unclear_moves: List<UnclearMove> = [],
  late_moves: List<LateMove> = [],
}

// Returns the next move of each container that moves again, and that nothing is put into again.
fn moves_after(entries: [Entry], minute: Int, containers: [Thing]) -> List<LateMove> {
  later = entries.filter(it => it.at > minute)
  containers
    .filter(it => not later.any(entry => effect_of(entry).values().has(:inside(it))))
    .filter_map(container => {
      times = later.filter(entry => effect_of(entry).has(container)).map(entry => entry.at)
      LateMove { container, at: try times.min() }
    })
}

fn act_out(entries: [Entry], max_interval: Int, tube: Name) -> Account {
  own = entries.filter(entry => effect_of(entry).has(:tube(tube)))
  var account = Account { tube, start: own.map(it => it.at).min() else panic("it was moved") }
  for entry in own {
    if entry.event is :pickup(slip) {
      (account.required, account.start) = (slip.requirement, entry.at)
    }
  }

  var table = Table {}, counted = List<Measurement>()
  last = entries.map(it => it.at).max() else panic("there's an entry")
  for minute in 0..=last {
    now = entries.filter(it => it.at == minute)
    before = copy table
    table.act_all(now)
    if minute < account.start { continue }

    account.unclear_moves.append(unclear_between(before, table, now, tube))
    (place, outermost) = table.look_up(tube)
    for entry in now {
      if entry.event is :delivery(given) and given.things.has(outermost) {
        account.arrival = Arrival { place: given.place, receiver: given.receiver, at: minute }
        unpacked = before.round(outermost).filter(it => is_delivered(now, [it] + table.round(it)))
        account.late_moves = moves_after(entries, minute, table.round(:tube(tube)) + unpacked)
      }
    }

    if account.arrival is not none or minute == last { break }

    (seen, is_surrounded) = temperatures(entries, max_interval, place.cooler, minute)
    account.minutes.push(State { place, condition: judge(seen, is_surrounded, account.required) })
    counted.append(witnesses(entries, max_interval, place.cooler, minute))
  }

  for reading in counted.sorted_by(it => it.cooler).sorted_by(it => it.at) {
    var so_far = account.extremes else Extremes { coldest: reading, warmest: reading }
    if reading.degrees < so_far.coldest.degrees { so_far.coldest = reading }
    if reading.degrees > so_far.warmest.degrees { so_far.warmest = reading }
    account.extremes = so_far
  }

  account.strays = own.filter(it => it.at < account.start or it.at > account.end())
  account
}

// Returns an account of each tube, in the order of their names.
pub fn accounts_of(entries: [Entry], max_interval: Int) -> List<Account> {
  moved = entries.flat_map(entry => effect_of(entry).keys())
  tubes = Set.of(moved.filter_map(it => if it is :tube(name) { some(name) } else { none }))
  tubes.map(tube => act_out(entries, max_interval, tube)).sorted_by(it => it.tube)
}

// Returns the bags and coolers that the entries name, and that no tube is in during its journey.
pub fn idle_containers(entries: [Entry], max_interval: Int) -> List<Thing> {
  var idle = Set.of(entries.flat_map(named_by).filter(it => it is not :tube(_)))
  for account in accounts_of(entries, max_interval) {
    var table = Table {}
    for minute in 0..=account.end() {
      table.act_all(entries.filter(it => it.at == minute))
      if minute < account.start { continue }
      for container in table.round(:tube(account.tube)) { _ = idle.swap_remove(container) }
    }
  }

  idle.map(it => it)
}

fn named_by(entry: Entry) -> List<Thing> {
  (bag, cooler): (Name?, Name?) = match entry.event {
    :repack(repack) => (repack.bag, repack.cooler)
    :reading(reading) => (none, reading.cooler)
    else => (none, none)
  }

  others = [bag.map(it => Thing.bag(it)), cooler.map(it => Thing.cooler(it))]
  effect_of(entry).keys() + others.filter_map(it => it)
}

pub fn Account.end(self) -> Int { @start + @minutes.size }

pub fn Account.totals(self) -> Tally {
  Tally {
    in_range: @minutes.count(it => it.condition == :in_range),
    warm: @minutes.count(it => it.condition == :warm),
    too_cold: @minutes.count(it => it.condition == :too_cold),
    unknown: @minutes.count(it => it.condition == :unknown),
    unsigned: @minutes.count(it => it.place.custody is not :signed(_, _)),
  }
}

pub fn Account.reasons(self) -> List<Concern> {
  var found = List<Concern>()
  if @required is none { found.push(:no_slip) }
  if @arrival is none { found.push(:not_delivered) }
  if @totals().unsigned > 0 { found.push(:unsigned) }
  if @required is some(slip) and @minutes.size - @totals().in_range > slip.allowance {
    found.push(:over_allowance)
  }

  if @required is some(slip) and @extremes is some(seen) {
    if slip.never_below is some(limit) and seen.coldest.degrees < limit { found.push(:below_limit) }
    if slip.never_above is some(limit) and seen.warmest.degrees > limit { found.push(:above_limit) }
  }

  if not @strays.is_empty() { found.push(:stray_entry) }
  if not @unclear_moves.is_empty() { found.push(:unclear_move) }
  if not @late_moves.is_empty() { found.push(:doubtful_delivery) }
  found
}

test "the receipt agrees with acting the route out" (route: Route) {
  book = route.book()
  receipt = receipt_for(book)
  accounts = accounts_of(book.entries, route.max_interval)
  sound = accounts.filter(it => it.reasons().is_empty())
  doubtful = accounts.filter(it => not it.reasons().is_empty())
  expect receipt.intact.map(it => it.tube) == sound.map(it => it.tube)
  expect receipt.referred.map(it => it.tube) == doubtful.map(it => it.tube)

  trips = receipt.intact + receipt.referred
  for i, account in sound + doubtful {
    trip = trips[i]
    minutes = trip.stretches.flat_map(it => List.filled(it.until - it.from, it.state))
    expect account == Account {
      tube: trip.tube,
      required: trip.required,
      start: trip.start,
      minutes,
      extremes: trip.extremes,
      arrival: trip.arrival,
      strays: trip.strays,
      unclear_moves: trip.unclear_moves.sorted_by(it => it.entry.at),
      late_moves: trip.late_moves,
    }

    expect trip.end == account.end() and trip.tally == account.totals()
    expect concerns(trip) == account.reasons()
  }
}

test "an entry is refused just when it contradicts one that was accepted" (route: Route) {
  var accepted = List<Entry>()
  for entry in route.entries() {
    if not accepted.any(other => contradict(entry, other)) { accepted.push(entry) }
  }

  expect route.book().entries == accepted
}

test "entries that were accepted are accepted backward too" (route: Route) {
  book = route.book()
  backward = book_from(book.entries.reversed(), route.max_interval)
  expect backward.entries.size == book.entries.size
  expect receipt_for(backward).intact == receipt_for(book).intact
  expect receipt_for(backward).referred.map(it => it.stretches)
    == receipt_for(book).referred.map(it => it.stretches)
}
