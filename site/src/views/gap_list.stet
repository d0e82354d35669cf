// The gaps in the paperwork, each with a button that starts the entry that could close it.
import ../chart/gaps { Finding, Gap, findings }
import ../desk
import ../form/drafts { Draft }
import ../rules/entry { Custody, Minute, minutes_a_day }
import ../rules/unclear { UnclearMove }
import ../text/clock
import ../text/entry_lines { Kind, quoted }
import ../text/tube_numbers
import ../text/words
import ./entry_dialog
import ./rename_dialog

pub view GapList() {
  live found = findings(desk.book, desk.trips)

  <section class="paper gaps" tabindex="-1">
    <h2>"Gaps in the paperwork"</h2>
    if @found.is_empty() {
      <p class="muted">"There are none. Every minute has a signature and a temperature."</p>
    } else {
      <p class="muted">
        "If you have a slip or a reading for one of these, add it. Otherwise leave the gap for the laboratory to see."
      </p>
      <ul class="list">
        for i, finding in @found key i { <Item finding={finding}/> }
      </ul>
    }
  </section>
}

view Item(finding: Finding) {
  <li>
    <i
      class.unsigned={finding.gap is :unsigned(_, _, _, _)}
      class.unknown={finding.gap is :no_readings(_, _, _) | :no_cooler(_, _, _)}
    ></i>
    <div>
      <span class="gap">{describe(finding)}</span>
      if advice(finding) is some(text) { <p class="advice">{text}</p> }
      if not finding.tubes.is_empty() { <small>"Affects {words.tubes(finding.tubes)}"</small> }
    </div>
    if finding.gap is :never_used(container, _) {
      <button class="small" on.click={rename_dialog.open_on(container)}>"Rename"</button>
    }
    <button class="small" on.click={mend(finding)}>{remedy(finding.gap)}</button>
  </li>
}

fn describe(finding: Finding) -> Text {
  match finding.gap {
    :no_slip => "There's no pickup slip, so the required temperature is unknown."
    :stray(stray) => "This is before the pickup or after the delivery. {quoted(stray)}"
    :unclear(move) => "{quoted(move.entry)} {words.unclear_move(move, finding.tubes)}"
    :doubtful_delivery(delivery, move) =>
      "{quoted(delivery)} This delivery is in doubt, since {words.late_move(move)}."
    :unsigned(thing, custody, from, until) =>
      "Nobody had signed for {words.thing(thing)}{whereabouts(custody)} {period(from, until)}."
    :no_readings(cooler, from, until) => "No readings vouch for {cooler} {period(from, until)}."
    :no_cooler(thing, from, until) => "No cooler held {words.thing(thing)} {period(from, until)}."
    :not_delivered(thing) => "No delivery is recorded for {words.thing(thing)}."
    :never_used(thing, _) => "{words.thing(thing)} never holds a tube. Is its name right?"
  }
}

// Says how to settle a gap, where its button doesn't.
fn advice(finding: Finding) -> Text? {
  match finding.gap {
    :unclear(move) => how_to_clear(move, move.bag else words.tubes(finding.tubes))
    :doubtful_delivery(_, move) => "Check the delivery's day and time. If they're right and {words.thing(move.container)} went on empty, remove it from the later entries."
    else => none
  }
}

fn how_to_clear(move: UnclearMove, moved: Str) -> Text {
  time = clock.time(move.entry.at)
  match move.situation {
    :slip_with_other_cooler(cooler) => "If this is another bag, give it another name on the slip. If it's the same one, add a repacking at {time} that moves {moved} into {cooler}, or correct the slip's cooler."
    // A handover in the slip's minute is refused unless it has the slip's courier and place.
    :slip_without_cooler(courier, place) => "If {moved} stayed in, name the cooler on the slip. If not, add a handover at {time} in which {courier} signs for {moved} alone at {place}."
    :repacking_into_stale_bag => "Name the cooler that {moved} was in on this repacking. If it was in none, add a handover at {time} of {moved} alone."
    :handover_with_holder => "Take {moved} off this handover. Then, only if {moved} did come out, add a handover at {time} of {moved} alone."
  }
}

fn whereabouts(custody: Custody) -> Text {
  if custody is :left(place) | :delivered(place, _, _) { " at {place}" } else { "" }
}

fn period(from: Minute, until: Minute) -> Text {
  "for {until - from} min, {clock.span(from, until)}"
}

table remedy(gap: Gap) -> Str {
  :no_slip                                => "Add a pickup slip"
  :unsigned(_, _, _, _)                   => "Add a handover"
  :no_readings(_, _, _)                   => "Add a reading"
  :no_cooler(_, _, _)                     => "Add a repacking"
  :not_delivered(_)                       => "Add a delivery"
  :unclear(_) or :doubtful_delivery(_, _) => "Correct the entry"
  :stray(_) or :never_used(_, _)          => "Check the entry"
}

// The time, the signature and the temperature are left blank, since they have to come from paper.
fn mend(finding: Finding) {
  match finding.gap {
    :no_slip =>
      entry_dialog.open(Draft { kind: :pickup, tubes: tube_numbers.summarize(finding.tubes) })
    :unsigned(thing, _, from, _) => entry_dialog.open(blank(:handover, from).about([thing]))
    :no_readings(cooler, from, _) => entry_dialog.open(Draft { ..blank(:reading, from), cooler })
    :no_cooler(thing, from, _) => entry_dialog.open(blank(:repack, from).about([thing]))
    :not_delivered(thing) => entry_dialog.open(blank(:delivery, last_minute()).about([thing]))
    :stray(suspect) | :doubtful_delivery(suspect, _) | :never_used(_, suspect) =>
      entry_dialog.correct(suspect)
    :unclear(move) => entry_dialog.correct(move.entry)
  }
}

fn blank(kind: Kind, near: Minute) -> Draft { Draft { kind, day: near / minutes_a_day } }

fn last_minute() -> Minute { desk.book.latest(_ => true)?.at else 0 }
