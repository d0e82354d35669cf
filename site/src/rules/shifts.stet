// The proof that putting every entry the same number of minutes later changes nothing for any tube,
// which is all that a new first day can do to a logbook. Nothing here runs.
import ./entry { Name }
import ./logbook { Logbook, is_shifted }
import ./mirrors { Mirror, a_mirror_changes_no_journey, are_mirrored, are_twins, fares_alike }
import ./receipt { is_mentioned }

pub spec fn is_on_either_receipt(a: Logbook, b: Logbook, tube: Name) -> Bool {
  is_mentioned(a, :tube(tube)) or is_mentioned(b, :tube(tube))
}

pub proof fn a_shift_changes_no_journey(before: Logbook, after: Logbook, lag: Int, tube: Name) {
  require is_shifted(before, after, lag) and after.max_interval == before.max_interval
  require is_on_either_receipt(before, after, tube)
  claim fares_alike(before, after, tube)

  prove is_mentioned(before, :tube(tube))

  spec mirror = Mirror { swapped: none, lag }
  prove every i in 0..before.entries.size {
    are_twins(mirror, before.entries[i], after.entries[i])
      and are_twins(mirror.back(), after.entries[i], before.entries[i])
  }

  prove are_mirrored(mirror, before, after)
  a_mirror_changes_no_journey(mirror, before, after, tube)
}
