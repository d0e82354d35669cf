import ../example
import ./names { names_in }

const typed_slip = Draft {
  kind: :pickup,
  time: "810",
  tubes: "7-8",
  place: "Clinic",
  person: "Maya",
}

fn wrong_field(draft: Draft) -> Field? {
  _ = draft.to_entry(Names {}) catch found { return found.field }
  none
}

test "a slip is read, with the logbook's own spellings" {
  draft = Draft {
    ..typed_slip,
    day: 1,
    bag: "4",
    cooler: "COOLER A",
    person: " maya okafor",
    low: "−1,5",
    never_below: " −2,5",
    never_above: " ",
  }

  expect draft.to_entry(names_in(example.record.book.entries)) == Entry {
    at: 24 * 60 + 8 * 60 + 10,
    event: :pickup(Pickup {
      tubes: ["7", "8"],
      requirement: Requirement { low: -1.5, high: 8, allowance: 0, never_below: -2.5 },
      bag: "Bag 4",
      cooler: "Cooler A",
      place: "Clinic",
      courier: "Maya Okafor",
    }),
  }
}

test "each mistake is laid at its own field" {
  expect wrong_field(typed_slip) is none
  expect wrong_field(Draft { ..typed_slip, time: "25:00" }) == Field.time
  expect wrong_field(Draft { ..typed_slip, tubes: each("", "9-7") }) == Field.tubes
  expect wrong_field(Draft { ..typed_slip, low: each("", "cold", "2.04", "-201") }) == Field.low
  expect wrong_field(Draft { ..typed_slip, high: "1" }) == Field.high
  expect wrong_field(Draft { ..typed_slip, allowance: each("", "-1", "1.5") }) == Field.allowance
  expect wrong_field(Draft { ..typed_slip, never_below: each("2.1", "ice", "0.05", "-201") })
    == Field.never_below
  expect wrong_field(Draft { ..typed_slip, never_above: each("7.9", "25.05", "101") })
    == Field.never_above
  expect wrong_field(Draft { ..typed_slip, place: " " }) == Field.place
  expect wrong_field(Draft { ..typed_slip, kind: :repack }) == Field.cooler
  expect wrong_field(Draft { ..typed_slip, kind: :repack, bags: ["1"], bag: "2" }) == Field.bag
  expect wrong_field(Draft { ..typed_slip, kind: :reading, cooler: "A" }) == Field.degrees
  expect wrong_field(Draft { ..typed_slip, kind: :delivery, tubes: "" }) == Field.tubes
}

test "a handover is unsigned only if the form says so" {
  expect wrong_field(Draft { ..typed_slip, kind: :handover, person: "" }) == Field.person
  left = Draft { ..typed_slip, kind: :handover, is_unsigned: true }.to_entry(Names {})
  expect left.event is :handover(Handover { signer: none, .. })
}

test "an entry that's opened and saved again is the same entry" {
  entries = example.record.book.entries
  for original in entries {
    expect Draft.of(original).to_entry(names_in(entries)) == original
  }
}

test "a repacking, a handover and a delivery keep every thing that was typed" {
  load = Draft { ..typed_slip, bags: ["1", "2"], coolers: ["A", "B"] }
  things = [
    Thing.cooler("Cooler A"), :cooler("Cooler B"), :bag("Bag 1"), :bag("Bag 2"), :tube("7"),
    :tube("8"),
  ]
  expect Draft { ..load, kind: :handover }.to_entry(Names {}).event
    == Event.handover(Handover { things, place: "Clinic", signer: "Maya" })
  expect Draft { ..load, kind: :delivery }.to_entry(Names {}).event
    == Event.delivery(Delivery { things, place: "Clinic", receiver: "Maya" })
  expect Draft { ..load, kind: :repack, cooler: "C" }.to_entry(Names {}).event
    == Event.repack(Repack { tubes: ["7", "8"], bags: ["Bag 1", "Bag 2"], cooler: "Cooler C" })
  expect Draft { ..typed_slip, kind: :repack, bag: "3", cooler: "C" }.to_entry(Names {}).event
    == Event.repack(Repack { tubes: ["7", "8"], bag: "Bag 3", cooler: "Cooler C" })
}

test "every temperature is read as it was typed, and none is rounded into range" {
  for tenths in -2001..=1001 {
    typed = "{if tenths < 0 { "-" } else { "" }}{tenths.abs() / 10}.{tenths.abs() % 10}"
    if -2000 <= tenths <= 1000 {
      degrees = degrees_from(typed, :degrees)
      expect degrees.units == tenths and degrees_from(words.number(degrees), :degrees) == degrees
    } else {
      expect degrees_from(typed, :degrees) fails Problem { .. }
    }

    expect degrees_from("{typed}4", :degrees) fails Problem { .. }
  }
}

type Digit = Int where 1 <= it <= 3

// What a courier might fill in. Each kind of entry uses some of it.
data Typing {
  kind: Kind,
  at: Minute,
  tubes: List<Digit>,
  bags: List<Digit>,
  coolers: List<Digit>,
  bag: Digit?,
  cooler: Digit?,
  is_unsigned: Bool,
  required: Requirement,
}

test "any entry that the form takes is the same after it's opened and saved again" (typed: Typing) {
  draft = Draft {
    ..Draft.at(typed.kind, typed.at),
    tubes: typed.tubes.map(mark => "{mark}").join(" "),
    bags: typed.bags.map(mark => "{mark}"),
    coolers: typed.coolers.map(mark => "{mark}"),
    bag: typed.bag.map(mark => "{mark}") else "",
    cooler: typed.cooler.map(mark => "{mark}") else "",
    place: "Clinic",
    person: "Maya",
    is_unsigned: typed.is_unsigned,
    low: "{typed.required.low}",
    high: "{typed.required.high}",
    allowance: "{typed.required.allowance}",
    never_below: typed.required.never_below.map(limit => "{limit}") else "",
    never_above: typed.required.never_above.map(limit => "{limit}") else "",
    degrees: "{typed.required.low}",
  }

  saved = draft.to_entry(Names {}) catch _ { return }
  expect saved.at == typed.at and kind_of(saved.event) == typed.kind
  if saved.event is :pickup(it) { expect it.requirement == typed.required }
  expect Draft.of(saved).to_entry(Names {}) == saved
}

test "the next entry of a pile keeps no time, tubes, bag, place or temperature" {
  typed = Draft {
    ..typed_slip,
    day: 2,
    bag: "1",
    cooler: "A",
    bags: ["2"],
    coolers: ["B"],
    is_unsigned: true,
    low: "15",
    high: "25",
    allowance: "9",
    never_below: "",
    never_above: "30",
    degrees: "4",
  }

  expect typed.next() == Draft {
    kind: :pickup,
    day: 2,
    cooler: "A",
    person: "Maya",
    low: "15",
    high: "25",
    allowance: "9",
    never_below: "",
    never_above: "30",
  }
}
