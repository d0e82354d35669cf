// Entries, put back into sentences.
import fields
import json
import ../rules/entry { Entry, Event, Minute, Name, Pickup, Repack, Thing }
import ../rules/logbook { Conflict, Refusal }
import ./clock
import ./words

pub table Kind | label: Str    | hint: Str {
  pickup       | "Pickup slip" | "Tubes were collected, and their journey began."
  repack       | "Repacking"   | "Tubes or bags went into another container. They keep their warm minutes."
  handover     | "Handover"    | "Things changed hands, were taken out, or were left somewhere."
  reading      | "Reading"     | "A cooler's thermometer was read. A depot's fridge counts as a cooler."
  delivery     | "Delivery"    | "The laboratory signed for things, and their journey ended."
}

pub fn kind_of(event: Event) -> Kind {
  match event {
    :pickup(_) => :pickup
    :repack(_) => :repack
    :handover(_) => :handover
    :reading(_) => :reading
    :delivery(_) => :delivery
  }
}

// A row of the list of entries. `tubes` spells out each run, so that a search finds its middle.
pub data Line { id: Text, position: Size, at: Minute, kind: Kind, sentence: Text, tubes: Text }
pub Line is fields.Fields

pub fn lines_for(entries: [Entry]) -> List<Line> {
  List.filled_by(entries.size, position => {
    entry = entries[position]
    Line {
      id: json.encode(entry),
      position,
      at: entry.at,
      kind: kind_of(entry.event),
      sentence: sentence(entry.event),
      tubes: tubes_among(entry.things()).join(" "),
    }
  })
}

pub fn sentence(event: Event) -> Text {
  match event {
    :pickup(slip) => pickup_sentence(slip)
    :repack(repack) => repack_sentence(repack)
    :handover(given) => match given.signer {
      some(signer) => "{signer} signed for {listed(given.things)} at {given.place}."
      none => "Nobody signed for {listed(given.things)}, left at {given.place}."
    }
    :delivery(given) => "{given.receiver} received {listed(given.things)} at {given.place}."
    :reading(reading) => "{reading.cooler} read {words.temperature(reading.degrees)}."
  }
}

fn pickup_sentence(slip: Pickup) -> Text {
  containers = words.containers(slip.bag, slip.cooler)
  into = if containers.is_empty() { "" } else { ", into {containers}" }
  "{slip.courier} collected {words.tubes(slip.tubes)} at {slip.place}{into}. "
    + "{words.keeping(slip.requirement)}, with {slip.requirement.allowance} min allowed."
}

fn repack_sentence(repack: Repack) -> Text {
  moved = repack.tubes.map(name => Thing.tube(name)) + repack.bags.map(name => Thing.bag(name))
  "Moved {listed(moved)} into {words.containers(repack.bag, repack.cooler)}."
}

pub fn tubes_among(things: [Thing]) -> List<Name> {
  things.filter_map(thing => if thing is :tube(name) { some(name) } else { none })
}

fn listed(things: [Thing]) -> Text {
  var parts = things.filter(thing => thing is not :tube(_)).map(thing => words.thing(thing))
  tubes = tubes_among(things)
  if not tubes.is_empty() { parts.push(words.tubes(tubes)) }
  last = parts.pop() else return "nothing"
  if parts.is_empty() { last } else { "{parts.join(", ")} and {last}" }
}

pub fn quoted(entry: Entry) -> Text { "{clock.time(entry.at)}: {sentence(entry.event)}" }

pub fn explain(refusal: Refusal) -> Text {
  other = quoted(refusal.other)
  match refusal.clash {
    :repeated => "That entry is already in the record."
    :two_spots(thing) => "That would put {words.thing(thing)} in two places at once. Check the times. The record has {other}"
    :two_slips(tube) => "Tube {tube} already has a pickup slip. The record has {other}"
    :two_temperatures(cooler) =>
      "{cooler} already has a reading at that minute. The record has {other}"
  }
}

pub fn explain_conflict(conflict: Conflict) -> Text {
  trouble = match conflict.clash {
    :repeated => "one entry would repeat another"
    :two_spots(thing) => "{words.thing(thing)} would be in two places at once"
    :two_slips(_) => panic("a renaming changes no slip's tubes")
    :two_temperatures(cooler) => "{cooler} would have two readings in one minute"
  }

  "Nothing was renamed, since {trouble}. Correct or remove one of these first.\n"
    + "{quoted(conflict.first)}\n{quoted(conflict.second)}"
}
