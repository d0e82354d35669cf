// What a form says when the record's details stand in the way of saving it.
import locale
import time
import ../rules/entry { Entry }
import ../rules/records { Details }
import ./entry_lines { quoted }

// `change` is what the form was to save, such as "entry".
pub fn explain_outdated(now: Details, change: Str) -> Text {
  "Another tab has changed the record, which is now {now.route}, {locale.date(now.date, :long)}. "
    + "If this {change} belongs there, save it again."
}

// An entry form's day is counted from the first day, so a new first day gives it another date.
pub fn explain_outdated_entry(seen: Details, now: Details) -> Text {
  notice = explain_outdated(now, "entry")
  if now.date == seen.date { return notice }
  "{notice} Check its day first, since the first day has changed."
}

pub const undecided_refusal = "Choose one, since the first day has changed."

pub fn explain_out_of_week(entry: Entry, old_day: time.Date, new_day: time.Date) -> Text {
  side = if new_day > old_day { "before the first" } else { "after the seventh" }
  "Nothing was saved, since this entry would be {side} day.\n{quoted(entry)}"
}
