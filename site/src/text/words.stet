// The phrases that several parts of the page share.
import ../chart/lanes { signers }
import ../rules/climate { Condition }
import ../rules/deliveries { LateMove }
import ../rules/entry { Degrees, Name, Requirement, Thing }
import ../rules/extremes { Measurement }
import ../rules/journey { Journey }
import ../rules/receipt { Breach, Concern, concerns, lower_breach, upper_breach }
import ../rules/unclear { UnclearMove }
import ./clock
import ./tube_numbers

// A whole number has no decimal, and a negative one has a true minus sign.
pub fn number(degrees: Degrees) -> Text {
  text = "{degrees}"
  (text.strip_suffix(".0") else text).replace("-", "−")
}

pub fn temperature(degrees: Degrees) -> Text { "{number(degrees)} °C" }

pub fn measurement(it: Measurement) -> Text {
  "{temperature(it.degrees)} in {it.cooler} at {clock.time(it.at)}"
}

pub fn range(required: Requirement?) -> Text {
  slip = required else return "No slip"
  "{number(slip.low)} to {temperature(slip.high)}"
}

// Gives "never below 0 °C" and "never above 25 °C", for those limits that the slip has.
pub fn limits(never_below: Degrees?, never_above: Degrees?) -> List<Text> {
  [("below", never_below), ("above", never_above)].filter_map(
    ((side, limit)) => "never {side} {temperature(try limit)}"
  )
}

// Gives "Keep at 2 to 8 °C, never below 0 °C".
pub fn keeping(required: Requirement) -> Text {
  (["Keep at {range(required)}"] + limits(required.never_below, required.never_above)).join(", ")
}

pub table condition(it: Condition) -> Str {
  :in_range => "in range"
  :warm     => "warm"
  :too_cold => "too cold"
  :unknown  => "unknown"
}

pub fn tubes(numbers: [Name]) -> Text {
  "{if numbers.size == 1 { "tube" } else { "tubes" }} {tube_numbers.summarize(numbers)}"
}

pub fn thing(it: Thing) -> Text {
  match it {
    :tube(number) => "tube {number}"
    :bag(name) | :cooler(name) => name
  }
}

pub table kind(it: Thing) -> Str {
  :tube(_)   => "tube"
  :bag(_)    => "bag"
  :cooler(_) => "cooler"
}

// Gives "Bag 1 in Cooler A", or just one of those, or "" if there's neither.
pub fn containers(bag: Name?, cooler: Name?) -> Text {
  [bag, cooler].filter_map(it => it).join(" in ")
}

pub fn packing(bag: Name?, cooler: Name?) -> Text {
  if bag is none and cooler is none { "Loose" } else { containers(bag, cooler) }
}

// Says why the laboratory has to decide about the tubes that had this journey. It's empty if they
// are intact.
pub fn reasons(trip: Journey, numbers: [Name]) -> List<Text> {
  concerns(trip).map(concern => reason(concern, trip, numbers))
}

// Says the same in a few words.
pub fn brief_reasons(trip: Journey) -> Text { concerns(trip).map(brief_reason).join(" ") }

table brief_reason(concern: Concern) -> Str {
  :no_slip           => "No pickup slip."
  :not_delivered     => "No delivery."
  :unsigned          => "Went unsigned."
  :over_allowance    => "Over its allowance."
  :below_limit       => "Went below its limit."
  :above_limit       => "Went above its limit."
  :stray_entry       => "Moved outside its journey."
  :unclear_move      => "Unclear move."
  :doubtful_delivery => "Delivery in doubt."
}

fn reason(concern: Concern, trip: Journey, numbers: [Name]) -> Text {
  match concern {
    :no_slip =>
      "It has no pickup slip, so all its time before {clock.time(trip.start)} is unknown too."
    :not_delivered => "No delivery is recorded."
    :unsigned => "Nobody had signed for it, {unsigned_times(trip)}."
    :over_allowance => over_allowance(trip)
    :below_limit => beyond_limit("below", lower_breach(trip))
    :above_limit => beyond_limit("above", upper_breach(trip))
    :stray_entry => "An entry moves it before its pickup or after its delivery."
    :unclear_move => unclear_moves(trip, numbers)
    :doubtful_delivery =>
      "Its delivery is in doubt, since {trip.late_moves.map(late_move).join(", and ")}."
  }
}

// Two entries in one minute can leave the same move unclear, which is said once.
fn unclear_moves(trip: Journey, numbers: [Name]) -> Text {
  in_order = trip.unclear_moves.sorted_by(move => move.entry.at)
  Set.of(in_order.map(move => unclear_move(move, numbers))).map(sentence => sentence).join(" ")
}

pub fn unclear_move(move: UnclearMove, numbers: [Name]) -> Text {
  moved = move.bag else tubes(numbers)
  holders = move.was_in.map(thing).join(" in ")
  time = clock.time(move.entry.at)
  match move.situation {
    :slip_without_cooler(_, _) | :slip_with_other_cooler(_) | :handover_with_holder =>
      "It's unclear whether {moved} came out of {holders} at {time}."
    :repacking_into_stale_bag =>
      "It's unclear whether {moved} was still in {holders} at {time}, having been delivered in it."
  }
}

pub fn late_move(move: LateMove) -> Text {
  "{thing(move.container)} was moved later, at {clock.time(move.at)}"
}

fn unsigned_times(trip: Journey) -> Text {
  signers(trip)
    .filter(run => run.value is none)
    .map(run => clock.span(run.from, run.until))
    .join(" and ")
}

fn over_allowance(trip: Journey) -> Text {
  required = trip.required else panic("only a tube with a slip has an allowance")
  kinds = [
    (trip.tally.warm, "warm"),
    (trip.tally.too_cold, "too cold"),
    (trip.tally.unknown, "unknown"),
  ]
  parts = kinds.filter(kind => kind.0 > 0).map(kind => "{kind.0} min {kind.1}")
  "{parts.join(" + ")}, with {required.allowance} allowed."
}

fn beyond_limit(side: Str, found: Breach?) -> Text {
  breach = found else panic("only a reading beyond a limit gives this reason")
  "A reading is {side} its limit of {temperature(breach.limit)}: {measurement(breach.worst)}."
}

expect temperature(-18) == "−18 °C"
  and temperature(-0.5) == "−0.5 °C"
  and temperature(10) == "10 °C"
