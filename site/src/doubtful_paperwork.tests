// Everyday slips of the pen, and what the courier and the laboratory are shown of them.
import test_tabs { BrowserTab, css, in_row, role }
import ./browsing { add, downloaded_rows, intact_tubes, open_with, outcomes }
import ./rules/entry { Entry, Minute, Name, Thing }
import ./rules/paperwork {
  at, delivery, delivery_of, handover, handover_of, move_bag, move_tube, pickup, reading,
}
import ./rules/samples { plain_route }

with test_tabs

const bag_1 = Thing.bag("Bag 1")
const cooler_a = Thing.cooler("Cooler A")
const intact = "Intact 0/0/0/0"

fn lenient_slip(time: Minute, tubes: List<Name>, bag: Name, cooler: Name? = none) -> Entry {
  pickup(time, tubes, bag: bag, cooler: cooler, allowance: 60)
}

// Tubes 1 and 2 start in Bag 1 in Cooler A, which is cold from 08:00 to 09:00.
fn open_cold_hour(others: List<Entry>) -> BrowserTab {
  start = [
    lenient_slip(at(8, 0), ["1", "2"], "Bag 1", cooler: "Cooler A"),
    reading(at(8, 0), "Cooler A", 4),
    reading(at(9, 0), "Cooler A", 4),
  ]
  open_with(start[..] + others)
}

fn blank_cooler() -> List<Entry> {
  [
    lenient_slip(at(8, 30), ["3"], "Bag 1"),
    handover(at(8, 35), cooler_a, none),
    handover(at(8, 55), cooler_a, "Ben"),
    delivery(at(9, 0), bag_1),
  ]
}

const bag_in_doubt =
  "For decision 0/0/30/0 It's unclear whether Bag 1 came out of Cooler A at 08:30."

test "a slip that leaves out its bag's cooler refers the bag's tubes" {
  expect outcomes(open_cold_hour(blank_cooler())) == List.filled(3, Text(bag_in_doubt))
}

test "the gaps offer that slip for correction, and naming the cooler settles it" {
  tab = open_cold_hour(blank_cooler())
  expect tab.texts(css(".gaps li:first-child :is(.gap, .advice, small)")) == [
    "08:30: Maya collected tube 3 at Clinic, into Bag 1. Keep at 2 to 8 °C, with 60 min allowed. It's unclear whether Bag 1 came out of Cooler A at 08:30.",
    "If Bag 1 stayed in, name the cooler on the slip. If not, add a handover at 08:30 in which Maya signs for Bag 1 alone at Clinic.",
    "Affects tubes 1–3",
  ]
  tab.click("Correct the entry")
  expect tab.value("Time") == "08:30" and tab.value("Tubes") == "3"
  tab.type(role(:field, "Into cooler"), "Cooler A")
  tab.press_in("Time", "enter")
  expect not tab.is_visible("Correct the entry")
  expect outcomes(tab)
    == List.filled(3, Text("For decision 0/0/0/20 Nobody had signed for it, 08:35–08:55."))
}

test "a handover of the bag alone, in the same minute, shows that it came out" {
  tab = open_cold_hour(
    blank_cooler() + [handover_of(at(8, 30), [bag_1], signer: "Maya", place: "Clinic")]
  )
  expect outcomes(tab) == List.filled(3, Text("Intact 0/0/30/0"))
}

test "a handover refers a bag's tubes only if it names both the bag and its cooler" {
  (loads, outcome): (List<List<Thing>>, Text) = each(
    ([[cooler_a, bag_1]], bag_in_doubt),
    ([[cooler_a]], "Intact 0/0/0/0"),
    ([[cooler_a], [bag_1]], "Intact 0/0/30/0"),
  )
  handovers = loads.map(things => handover_of(at(8, 30), things))
  expect outcomes(open_cold_hour(handovers + [delivery(at(9, 0), bag_1)])) == [outcome, outcome]
}

test "tubes that a handover names with their cooler share one gap and one journey" {
  both = handover_of(at(8, 30), [cooler_a, :tube("1"), :tube("2")])
  tab = open_cold_hour([both, delivery(at(9, 0), :tube("1")), delivery(at(9, 0), :tube("2"))])
  doubt = "It's unclear whether tubes 1–2 came out of Bag 1 in Cooler A at 08:30."
  expect tab.texts(css(".gaps li:first-child :is(.gap, .advice, small)")) == [
    "08:30: Ben signed for Cooler A and tubes 1–2 at Depot. {doubt}",
    "Take tubes 1–2 off this handover. Then, only if tubes 1–2 did come out, add a handover at 08:30 of tubes 1–2 alone.",
    "Affects tubes 1–2",
  ]
  tab.click("Journey of tubes 1–2")
  expect tab.texts(css(".verdict p")) == [doubt]
  tab.click("Close")
  tab.click("Correct the entry")
  expect tab.value("Time") == "08:30" and tab.value("Tubes") == "1–2"
}

// Two clinics each have a Bag 1.
fn two_clinics(first_delivery: Minute = at(9, 0)) -> List<Entry> {
  [
    pickup(at(8, 0), ["1"], bag: "Bag 1", cooler: "Cooler A"),
    pickup(at(8, 30), ["2"], bag: "Bag 1", cooler: "Cooler B"),
    reading(at(8, 0), "Cooler A", 4),
    reading(at(8, 30), "Cooler A", 4),
    reading(at(9, 0), "Cooler A", 31),
    reading(at(8, 30), "Cooler B", 4),
    reading(at(9, 0), "Cooler B", 4),
    delivery(first_delivery, cooler_a),
    delivery(at(9, 0), :cooler("Cooler B")),
  ]
}

test "a slip that takes a bag from another cooler refers its tubes, until it names another bag" {
  tab = open_with(two_clinics())
  doubt = "It's unclear whether Bag 1 came out of Cooler A at 08:30."
  expect outcomes(tab) == List.filled(2, Text("For decision 0/0/0/0 {doubt}"))
  expect tab.texts(css(".gaps :is(.gap, .advice, small)")) == [
    "08:30: Maya collected tube 2 at Clinic, into Bag 1 in Cooler B. Keep at 2 to 8 °C, with 0 min allowed. {doubt}",
    "If this is another bag, give it another name on the slip. If it's the same one, add a repacking at 08:30 that moves Bag 1 into Cooler B, or correct the slip's cooler.",
    "Affects tubes 1–2",
  ]
  tab.click("Correct the entry")
  expect tab.value("Time") == "08:30" and tab.value("Tubes") == "2"
  tab.type(role(:field, "Into bag"), "Bag 2")
  tab.press_in("Time", "enter")
  expect outcomes(tab) == ["For decision 30/0/0/0 30 min warm, with 0 allowed.", "Intact 0/0/0/0"]
  expect intact_tubes(tab) == ["2"]
}

test "that slip is clear if the bag is repacked in the same minute, or had been delivered" {
  entries = each(
    two_clinics() + [move_bag(at(8, 30), "Bag 1", "Cooler B")],
    two_clinics(first_delivery: at(8, 20)),
  )
  expect outcomes(open_with(entries)) == List.filled(2, Text("Intact 0/0/0/0"))
}

// Bag 1 is delivered in the morning, and filled again in the afternoon.
fn reused_bag() -> List<Entry> {
  readings = [at(8, 0), at(9, 0), at(13, 0), at(14, 0)].map(time => reading(time, "Cooler A", 4))
  readings + [
    pickup(at(8, 0), ["1"], bag: "Bag 1", cooler: "Cooler A"),
    delivery(at(9, 0), cooler_a),
    pickup(at(13, 0), ["2"], cooler: "Cooler A"),
    pickup(at(13, 0), ["3"], cooler: "Cooler B"),
    move_tube(at(13, 10), "3", bag: "Bag 1"),
    reading(at(13, 0), "Cooler B", 4),
    reading(at(13, 10), "Cooler B", 4),
    reading(at(14, 0), "Cooler B", 30),
    delivery_of(at(14, 0), [cooler_a, :cooler("Cooler B")]),
  ]
}

const still_in_doubt =
  "It's unclear whether Bag 1 was still in Cooler A at 13:10, having been delivered in it."

test "a tube that's repacked into a delivered bag is referred, until the cooler is named" {
  tab = open_with(reused_bag())
  expect outcomes(tab) == ["For decision 0/0/0/0 {still_in_doubt}", intact, intact]
  expect intact_tubes(tab) == ["1", "2"]
  expect tab.texts(css(".gaps :is(.gap, .advice, small)")) == [
    "13:10: Moved tube 3 into Bag 1. {still_in_doubt}",
    "Name the cooler that Bag 1 was in on this repacking. If it was in none, add a handover at 13:10 of Bag 1 alone.",
    "Affects tube 3",
  ]
  tab.click("Correct the entry")
  expect tab.value("Time") == "13:10" and tab.value("Tubes") == "3"
  (cooler, outcome): (Text, Text) =
    each(("Cooler B", "For decision 50/0/0/0 50 min warm, with 0 allowed."), ("Cooler A", intact))
  tab.type(role(:field, "Into cooler"), cooler)
  tab.press_in("Time", "enter")
  expect outcomes(tab) == [outcome, intact, intact] and not tab.is_visible("Correct the entry")
}

test "that repacking is clear if another entry moves the bag in the same minute" {
  moved = move_bag(at(13, 10), "Bag 1", "Cooler A")
  expect outcomes(open_with(reused_bag() + [moved])) == [intact, intact, intact]
}

// After the plain route, tube 2 is repacked into its bag with no cooler named.
fn refilled_bag() -> List<Entry> {
  plain_route + [
    pickup(at(13, 0), ["2"], cooler: "Cooler B"),
    move_tube(at(13, 10), "2", bag: "Bag 1"),
    reading(at(13, 0), "Cooler A", 4),
    reading(at(14, 0), "Cooler A", 4),
    reading(at(13, 0), "Cooler B", 4),
    reading(at(13, 10), "Cooler B", 4),
  ]
}

test "a tube's two unclear moves each have their own reason and advice" {
  later = [handover_of(at(13, 30), [bag_1, :tube("2")]), delivery(at(14, 0), :tube("2"))]
  tab = open_with(refilled_bag() + later)
  expect outcomes(tab) == [
    "For decision 0/0/30/20 Nobody had signed for it, 13:10–13:30. 30 min unknown, with 0 allowed. "
      + "{still_in_doubt} It's unclear whether tube 2 came out of Bag 1 in Cooler A at 13:30.",
    intact,
  ]
  expect intact_tubes(tab) == ["1"]
  expect tab.texts(css(".why")) == ["Went unsigned. Over its allowance. Unclear move."]
  expect tab.texts(css(".gaps li:nth-child(-n + 2) .advice")) == [
    "Name the cooler that Bag 1 was in on this repacking. If it was in none, add a handover at 13:10 of Bag 1 alone.",
    "Take tube 2 off this handover. Then, only if tube 2 did come out, add a handover at 13:30 of tube 2 alone.",
  ]
}

test "following the advice for a delivered bag that was in no cooler settles its repacking" {
  tab = open_with(refilled_bag() + [delivery(at(14, 0), bag_1)])
  expect outcomes(tab)
    == ["For decision 0/0/0/50 Nobody had signed for it, 13:10–14:00. {still_in_doubt}", intact]
  add(tab, "Handover", [
    ("Time", "13:10"), ("Bags", "1"), ("Place", "Clinic"), ("Signed for by", "Maya"),
  ])
  expect outcomes(tab) == ["For decision 0/0/50/0 50 min unknown, with 0 allowed.", intact]
  expect intact_tubes(tab) == ["1"]
  expect tab.texts(css(".gaps .gap")) == ["No cooler held Bag 1 for 50 min, 13:10–14:00."]
}

// The delivery was really on Day 2.
fn early_delivery(things: List<Thing>) -> List<Entry> {
  [
    delivery_of(at(9, 0), things),
    handover(at(17, 0), cooler_a, none),
    handover(at(7, 0, day: 2), cooler_a, "Ben"),
  ]
}

test "a cooler that moves after its delivery refers the tubes that were delivered in it" {
  things: List<Thing> = each([cooler_a], [cooler_a, bag_1])
  outcome =
    "For decision 0/0/0/0 Its delivery is in doubt, since Cooler A was moved later, at 17:00."
  expect outcomes(open_cold_hour(early_delivery(things))) == [outcome, outcome]
}

test "the gaps offer that delivery for correction, and its real day shows what it hid" {
  (things, names): (List<Thing>, Text) =
    each(([cooler_a], "Cooler A"), ([cooler_a, bag_1], "Cooler A and Bag 1"))
  tab = open_cold_hour(early_delivery(things))
  expect tab.texts(css(".gaps :is(.gap, .advice, small)")) == [
    "09:00: Ines received {names} at Lab. This delivery is in doubt, since Cooler A was moved later, at 17:00.",
    "Check the delivery's day and time. If they're right and Cooler A went on empty, remove it from the later entries.",
    "Affects tubes 1–2",
  ]
  tab.click("Correct the entry")
  expect tab.value("Time") == "09:00" and tab.value(role(:field, "Received by")) == "Ines"
  tab.type("Day", "Day 2, Mar 2")
  tab.press_in("Time", "enter")
  expect not tab.is_visible("Correct the entry")
  outcome = "For decision 0/0/1440/840 Nobody had signed for it, 17:00 (day 1) to 07:00 (day 2). 1440 min unknown, with 60 allowed."
  expect outcomes(tab) == [outcome, outcome]
}

test "another cooler's delivery in the same minute isn't offered for correction" {
  other = [lenient_slip(at(8, 0), ["3"], "Bag 2", cooler: "B"), delivery(at(9, 0), :cooler("B"))]
  tab = open_cold_hour(early_delivery([cooler_a]) + other)
  expect tab.texts(css(".gaps .gap")) == [
    "09:00: Ines received Cooler A at Lab. This delivery is in doubt, since Cooler A was moved later, at 17:00.",
    "No readings vouch for B for 60 min, 08:00–09:00.",
  ]
}

test "a cooler may go on if a repacking took the tube out of it in the minute of their delivery" {
  entries: List<Entry> = [
    pickup(at(8, 0), ["1"], cooler: "Cooler A"),
    handover(at(8, 0), :cooler("Cooler B"), "Maya"),
    reading(at(8, 0), "Cooler A", 4),
    reading(at(9, 0), "Cooler A", 4),
    delivery_of(at(9, 0), [cooler_a, :cooler("Cooler B")]),
    handover(at(9, 30), cooler_a, "Maya"),
  ]
  repacked = open_with(entries + [move_tube(at(9, 0), "1", cooler: "Cooler B")])
  expect outcomes(repacked) == [intact] and repacked.count(css(".gaps .gap")) == 0
  expect downloaded_rows(repacked)[0].warnings == ""

  left_in = open_with(entries)
  expect outcomes(left_in)
    == ["For decision 0/0/0/0 Its delivery is in doubt, since Cooler A was moved later, at 09:30."]
  expect downloaded_rows(left_in)[0].warnings
    .starts_with("No tube traveled in the cooler “Cooler B”,")
}

test "a cooler and a bag that are used again refer no tube" {
  tab = open_cold_hour([
    delivery(at(9, 0), cooler_a),
    handover_of(at(9, 10), [cooler_a], signer: "Maya", place: "Lab"),
    reading(at(9, 20), "Cooler A", 20),
    lenient_slip(at(10, 0), ["3"], "Bag 2", cooler: "Cooler A"),
    lenient_slip(at(10, 10), ["4"], "Bag 1"),
    delivery_of(at(10, 30), [cooler_a, bag_1]),
  ])
  expect outcomes(tab) == ["Intact 0/0/0/0", "Intact 0/0/0/0", "Intact 0/0/30/0", "Intact 0/0/20/0"]
}

fn misspellings() -> List<Entry> {
  [
    reading(at(8, 30), "CoolerA", 25),
    handover(at(8, 40), :bag("1-3"), none),
    delivery(at(9, 0), cooler_a),
  ]
}

test "the receipt, its printout and the CSV warn of containers that never hold a tube" {
  warning = "No tube traveled in the bag “1-3” or the cooler “CoolerA”, so the entries about them count against no tube. They may be spare, or misnamed."
  tab = open_cold_hour(misspellings())
  expect outcomes(tab) == ["Intact 0/0/0/0", "Intact 0/0/0/0"]
  expect downloaded_rows(tab).map(row => row.warnings) == [warning, warning]
  for is_printing in [false, true] {
    tab.set_printing(is_printing)
    expect tab.is_visible(warning)
    box = tab.bounding_box(css(".receipt .warning"))
    expect box.y + box.height <= tab.bounding_box(css(".receipt .referred")).y
  }
}

test "the warning goes once those entries are put right" {
  tab = open_cold_hour(misspellings())
  tab.click("Entries")
  tab.click(in_row("CoolerA read 25 °C.", "Correct"))
  tab.type(role(:field, "Cooler"), "Cooler A")
  tab.press_in("Time", "enter")
  tab.click("Receipt")
  expect tab.texts(css(".receipt .warning p")) == [
    "No tube traveled in the bag “1-3”, so the entries about it count against no tube. It may be spare, or misnamed.",
  ]

  tab.click("Entries")
  tab.click(in_row("Nobody signed for 1-3, left at Depot.", "Remove"))
  expect outcomes(tab) == ["Intact 60/0/0/0", "Intact 60/0/0/0"]
  expect downloaded_rows(tab).map(row => row.warnings) == ["", ""]
  expect not tab.is_visible(css(".receipt .warning"))
}
