import test_tabs { css, open_tab }
import ../browsing { open_with, verdicts }
import ../rules/entry { Entry, Pickup, Requirement }
import ../rules/paperwork { delivery, handover, pickup, reading }

with test_tabs

// These were worked out by hand. Cooler A is warm from 09:20 to 10:30, and unsigned from 10:40 to
// 11:15. Tube 1044 leaves it at 09:35 and comes back at 10:00.
test "the example's receipt has each tube's totals" {
  tab = open_tab("/")
  tab.click("Receipt")
  expect verdicts(tab) == ["7", "5"]
  expect tab.texts(css(".referred .tube-number")) == ["1044", "2207", "2208", "2210", "2211"]
  expect tab.texts(css(".referred .total.warm")) == ["45", "70", "70", "0", "0"]
  expect tab.texts(css(".referred .total.unknown")) == ["0", "0", "0", "90", "90"]
  expect tab.texts(css(".referred .total.unsigned")) == ["35", "35", "35", "0", "0"]
  expect tab.texts(css(".reasons"))[0]
    == "Nobody had signed for it, 10:40–11:15. 45 min warm, with 30 allowed."
  expect tab.texts(css(".reasons"))[4] == "90 min unknown, with 10 allowed."

  expect tab.texts(css(".intact .tube-number"))
    == ["1041", "1042", "1043", "3015", "3016", "3017", "4102"]
  expect tab.texts(css(".intact .total.warm")) == ["15", "15", "15", "0", "0", "0", "0"]
  expect tab.texts(css(".intact .total.unknown")) == ["0", "0", "0", "10", "10", "10", "0"]
  expect tab.is_visible("09:55 → 12:20")
  expect tab.texts(css(".arrivals li")) == [
    "Ines Duarte received 1041–1044, 2207–2208, 2210–2211, 3015–3017, 4102 at Central Laboratory, 12:20.",
  ]
}

test "the receipt says what paperwork is missing" {
  tab = open_with([
    pickup(60, ["1"], cooler: "C"),
    reading(60, "C", 0),
    reading(70, "C", 3),
    delivery(75, :tube("2")),
  ])
  tab.click("Receipt")
  expect tab.texts(css(".reasons")) == [
    "No delivery is recorded. 10 min too cold + 5 min unknown, with 0 allowed.",
    "It has no pickup slip, so all its time before 01:15 is unknown too.",
  ]
  expect tab.texts(css(".total.too_cold")) == ["10", "0"]
  expect tab.texts(css(".total.unknown")) == ["5", "all"]
  expect tab.is_visible("01:00 → ?") and tab.is_visible("? → 01:15")
  expect tab.texts(css(".arrivals li")) == ["Ines received 2 at Lab, 01:15."]
  expect tab.is_visible("Intact: 0 tubes")
}

test "a long receipt leaves out no tube" {
  tab = open_with([pickup(60, List.filled_by(137, i => "{i + 1}"))])
  tab.click("Receipt")
  expect tab.texts(css(".tube-number")) == List.filled_by(137, i => "{i + 1}")
}

test "each part, column and verdict has its own heading, and each tube its own range and allowance" {
  tab = open_tab("/")
  tab.click("Receipt")
  expect tab.texts(css(".verdicts dt")) == ["intact", "for the laboratory's decision"]
  expect tab.texts(css(".receipt .referred h3")) == ["For the laboratory's decision: 5 tubes"]
  expect tab.texts(css(".receipt .intact h3")) == ["Intact: 7 tubes"]
  expect tab.texts(css(".referred thead th"))
    == ["Tube", "Required", "Journey", "Readings", "Warm", "Too cold", "Unknown", "Unsigned", "Why"]
  expect tab.texts(css(".referred tbody tr:first-child .total")) == ["45", "0", "0", "35"]
  expect tab.texts(css(".referred .required"))[2..4]
    == ["2 to 8 °C 30 min allowed", "−90 to −18 °C 10 min allowed"]
}

test "the receipt gives every time when nobody had signed" {
  tab = open_with([
    pickup(0, ["1"], allowance: 60),
    handover(10, :tube("1"), none),
    handover(15, :tube("1"), "Ben"),
    handover(30, :tube("1"), none),
    delivery(40, :tube("1")),
  ])
  tab.click("Receipt")
  expect tab.texts(css(".reasons")) == ["Nobody had signed for it, 00:10–00:15 and 00:30–00:40."]
}

// A4 with margins of 2 cm leaves 642 pixels.
test "a printed receipt has room for the reasons beside a barcode's number" {
  tab = open_with([pickup(60, ["W123456789012345"])])
  tab.click("Receipt")
  tab.set_printing(true)
  tab.resize(642, 900)
  reasons = tab.bounding_box(css(".reasons"))
  expect reasons.x + reasons.width <= 642.0
}

// The widths are those of A4 with margins of 2.5 cm and 1 cm, and the narrowest page that has
// full-sized type. The other columns are at their
// widest.
test "nothing on a printed receipt runs off the paper, however long the tubes' numbers are" {
  digits = "1".repeat(each(3, 12, 19, 60))
  requirement = Requirement {
    low: -199.5,
    high: -100.5,
    allowance: 10000,
    never_below: -199.9,
    never_above: -100.1,
  }

  slip = Pickup {
    tubes: ["A{digits}", "B{digits}"],
    requirement,
    cooler: "C",
    place: "Clinic",
    courier: "Maya",
  }

  tab = open_with([
    Entry { at: 1440, event: :pickup(slip) },
    reading(1440, "C", -199.8),
    reading(1441, "C", -100.2),
    handover(1441, :tube("A{digits}"), none),
    delivery(10000, :tube("A{digits}")),
    delivery(10000, :tube("B{digits}")),
  ])
  expect verdicts(tab) == ["1", "1"]
  tab.click("Receipt")
  tab.set_printing(true)
  for width in [604, 718, 896] {
    tab.resize(width, 900)
    for part in [".referred table", ".intact table"] {
      box = tab.bounding_box(css(part))
      expect box.x + box.width <= F64(width)
    }

    expect not tab.overflows_horizontally(css("html"))
  }
}

test "a container's long name pushes neither the warning nor the reasons off the paper" {
  name = "W".repeat(each(12, 80))
  tab = open_with([
    pickup(0, ["1"], cooler: name),
    reading(0, "{name}2", 4),
    delivery(10, :cooler(name)),
    handover(20, :cooler(name), none),
  ])
  tab.click("Receipt")
  tab.set_printing(true)
  tab.resize(604, 900)
  for part in [".receipt .warning p", ".referred table", ".reasons"] {
    box = tab.bounding_box(css(part))
    expect box.x + box.width <= 604.0
  }

  expect not tab.overflows_horizontally(css(".receipt .warning p"))
}
