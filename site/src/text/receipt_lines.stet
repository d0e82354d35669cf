// The receipt's lines, in the words that are shown and printed.
import csv
import fields
import ../rules/entry { Degrees, Name, Thing }
import ../rules/journey { Arrival, Journey }
import ../rules/receipt { Receipt, is_intact }
import ./clock
import ./tube_numbers
import ./words

pub data Line {
  tube: Text,
  required: Text,
  allowed: Int?,
  never_below: Degrees?,
  never_above: Degrees?,
  picked_up: Text,
  delivered: Text,
  warm: Int,
  too_cold: Int,
  unknown: Int,
  unsigned: Int,
  coldest: Degrees?,
  warmest: Degrees?,
  is_incomplete: Bool,
  reasons: Text,
}

pub Line is fields.Fields

pub fn line_for(trip: Journey) -> Line {
  Line {
    tube: trip.tube,
    required: words.range(trip.required),
    allowed: trip.required?.allowance,
    never_below: trip.required?.never_below,
    never_above: trip.required?.never_above,
    picked_up: if trip.required is none { "" } else { clock.time(trip.start) },
    delivered: trip.arrival.map(arrival => clock.time(arrival.at)) else "",
    warm: trip.tally.warm,
    too_cold: trip.tally.too_cold,
    unknown: trip.tally.unknown,
    unsigned: trip.tally.unsigned,
    coldest: trip.extremes?.coldest.degrees,
    warmest: trip.extremes?.warmest.degrees,
    is_incomplete: trip.are_extremes_incomplete(),
    reasons: words.reasons(trip, [trip.tube]).join(" "),
  }
}

// Says who received which tubes, with a sentence for each delivery.
pub fn arrivals(trips: [Journey]) -> List<Text> {
  var loads = Map<Arrival, List<Name>>()
  for trip in trips.sorted_by(trip => (trip.end, trip.tube.size, trip.tube)) {
    if trip.arrival is some(arrival) { loads.get_or_insert(arrival, []).push(trip.tube) }
  }

  loads.map(
    (
      arrival,
      tubes,
    ) => "{arrival.receiver} received {tube_numbers.summarize(tubes)} at {arrival.place}, {clock.time(arrival.at)}."
  )
}

// Each name comes with its kind, since a cooler's name may have been typed as a bag's.
pub fn warning(unused: [Thing]) -> Text? {
  names = unused.map(container => "the {words.kind(container)} “{words.thing(container)}”")

  match names {
    [] => none
    [name] => "No tube traveled in {name}, so the entries about it count against no tube. It may be spare, or misnamed."
    _ => "No tube traveled in {names.sorted().join(" or ")}, so the entries about them count against no tube. They may be spare, or misnamed."
  }
}

pub fn spreadsheet(receipt: Receipt) -> Text {
  // The first column is marked, since a spreadsheet would otherwise show tube 007 as 7, and MAR12
  // as a date.
  var out = csv.Writer.for_people(',', [:codes])
  out.write_row([
    "Tube", "Verdict", "Required", "Minutes allowed", "Picked up", "Delivered", "Warm minutes",
    "Too cold minutes", "Unknown minutes", "Unsigned minutes", "Why", "Warnings", "Never below",
    "Never above", "Coldest", "Warmest",
  ])
  warnings = warning(receipt.unused) else ""
  for trip in receipt.referred + receipt.intact {
    line = line_for(trip)
    out.write_row([
      line.tube,
      if is_intact(trip) { "Intact" } else { "For decision" },
      line.required,
      line.allowed.map(minutes => "{minutes}") else "",
      line.picked_up,
      line.delivered,
      "{line.warm}",
      "{line.too_cold}",
      if trip.required is none { "all" } else { "{line.unknown}" },
      "{line.unsigned}",
      line.reasons,
      warnings,
      number_cell(line.never_below),
      number_cell(line.never_above),
      number_cell(line.coldest),
      number_cell(line.warmest),
    ])
  }

  // Without this mark, Excel doesn't read the file as UTF-8.
  "\u{feff}{out.take_text()}"
}

// A spreadsheet would take a number with a true minus sign for text.
fn number_cell(degrees: Degrees?) -> Text {
  degrees.map(it => words.number(it).replace("−", "-")) else ""
}
