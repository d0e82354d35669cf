import ../example
import ./names { names_in }

const slip = Draft { kind: :pickup, time: "810", tubes: "7-8", place: "Clinic", person: "Maya" }

fn wrong_field(draft: Draft) -> Field? {
  _ = draft.to_entry(Names {}) catch found { return found.field }
  none
}

test "a slip is read, with the logbook's own spellings" {
  draft = Draft {
    ..slip,
    day: 1,
    bag: "4",
    cooler: "COOLER A",
    person: " maya okafor",
    low: "−1,5",
  }

  expect draft.to_entry(names_in(example.record.book.entries)) == Entry {
    at: 24 * 60 + 8 * 60 + 10,
    event: :pickup(Pickup {
      tubes: ["7", "8"],
      requirement: Requirement { low: -1.5, high: 8, allowance: 0 },
      bag: "Bag 4",
      cooler: "Cooler A",
      place: "Clinic",
      courier: "Maya Okafor",
    }),
  }
}

test "each mistake is laid at its own field" {
  expect wrong_field(slip) is none
  expect wrong_field(Draft { ..slip, time: "25:00" }) == Field.time
  expect wrong_field(Draft { ..slip, tubes: each("", "9-7") }) == Field.tubes
  expect wrong_field(Draft { ..slip, low: each("", "cold", "2.04", "-201") }) == Field.low
  expect wrong_field(Draft { ..slip, high: "1" }) == Field.high
  expect wrong_field(Draft { ..slip, allowance: each("", "-1", "1.5") }) == Field.allowance
  expect wrong_field(Draft { ..slip, place: " " }) == Field.place
  expect wrong_field(Draft { ..slip, kind: :repack }) == Field.cooler
  expect wrong_field(Draft { ..slip, kind: :repack, bags: ["1"], bag: "2" }) == Field.bag
  expect wrong_field(Draft { ..slip, kind: :reading, cooler: "A" }) == Field.degrees
  expect wrong_field(Draft { ..slip, kind: :delivery, tubes: "" }) == Field.tubes
}

test "a handover is unsigned only if the form says so" {
  expect wrong_field(Draft { ..slip, kind: :handover, person: "" }) == Field.person
  left = Draft { ..slip, kind: :handover, is_unsigned: true }.to_entry(Names {})
  expect left.event is :handover(Handover { signer: none, .. })
}

test "an entry that's opened and saved again is the same entry" {
  entries = example.record.book.entries
  for original in entries {
    expect Draft.of(original).to_entry(names_in(entries)) == original
  }
}
