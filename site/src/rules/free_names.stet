// Proofs that renaming a container to a name that's not in use changes nothing for any tube. They
// treat it as swapping the two names. Nothing here runs.
import ./entry { Entry, Name }
import ./journey { journey_of }
import ./logbook { Logbook, agree }
import ./mirrors { Mirror, a_mirror_changes_no_journey, are_twins, fares_alike, same_span }
import ./renaming { Renaming, mentions }

// Whether `Logbook.rename` could have made `after` of `before`, which didn't have the new name.
spec fn takes_free_name(before: Logbook, after: Logbook, renaming: Renaming) -> Bool {
  before.entries.all(entry => not mentions(entry, renaming.outcome()))
    and after.max_interval == before.max_interval
    and after.entries.size == before.entries.size
    and every i, entry in before.entries { renaming.turns(entry, after.entries[i]) }
}

// Which of two equal readings is named can change, since that goes by the coolers' names.
pub proof fn a_free_name_changes_no_journey(
  before: Logbook,
  after: Logbook,
  renaming: Renaming,
  tube: Name,
) {
  spec was = journey_of(before, tube)
  spec now = journey_of(after, tube)

  require takes_free_name(before, after, renaming)

  claim fares_alike(before, after, tube)
  claim now.start == was.start and now.end == was.end and now.arrival == was.arrival

  spec mirror = Mirror { swapped: renaming, lag: 0 }
  prove every i in 0..before.entries.size {
    are_twins(mirror, before.entries[i], after.entries[i])
      and are_twins(mirror.back(), after.entries[i], before.entries[i])
  } by {
    renaming_makes_twins(renaming, before.entries[i], after.entries[i])
  }

  a_mirror_changes_no_journey(mirror, before, after, tube)
  same_span(mirror, before, after, tube)
}

// Nor can it set two entries at odds.
pub proof fn a_free_name_makes_no_clash(
  renaming: Renaming,
  a: Entry,
  b: Entry,
  c: Entry,
  d: Entry,
) {
  require renaming.turns(a, c) and renaming.turns(b, d)
  require not mentions(a, renaming.outcome()) and not mentions(b, renaming.outcome())
  require a != b and agree(a, b)
  claim c != d and agree(c, d)

  renaming_makes_twins(renaming, a, c)
  renaming_makes_twins(renaming, b, d)
}

proof fn renaming_makes_twins(renaming: Renaming, a: Entry, b: Entry) {
  spec mirror = Mirror { swapped: renaming, lag: 0 }

  require renaming.turns(a, b) and not mentions(a, renaming.outcome())

  claim are_twins(mirror, a, b) and are_twins(mirror.back(), b, a)
}
