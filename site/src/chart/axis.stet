// The stretch of time that the chart shows.
import ../rules/entry { Entry, Minute, max_days, minutes_a_day }

const steps = [5, 10, 15, 30, 60, 120, 180, 360, 720, minutes_a_day]
const max_columns = 12

// It begins and ends on a whole `step`, and so may end at the midnight after the last day.
pub data Axis { from: Minute, step: Int, columns: Int } where step > 0 and columns > 0

pub fn axis_for(entries: [Entry]) -> Axis {
  times = entries.map(entry => entry.at)
  (first, last) = (times.min() else 0, times.max() else 0)
  step = steps.first_where(it => last.ceil_div(it) - first / it <= max_columns) else minutes_a_day
  Axis { from: first / step * step, step, columns: max(last.ceil_div(step) - first / step, 1) }
}

pub fn Axis.until(self) -> Int { @from + @step * @columns }

pub fn Axis.ticks(self) -> List<Minute> {
  List.filled_by(@columns + 1, i => @from + i * @step).filter_map(minute => Minute.of(minute))
}

// Returns how far along the axis a time is, as a percentage.
pub fn Axis.offset(self, minute: Int) -> F64 { @share(minute - @from) }

pub fn Axis.share(self, minutes: Int) -> F64 { F64(minutes * 100) / F64(@step * @columns) }

// Returns the nearest time that's on the axis.
pub fn Axis.clamp(self, minute: Int) -> Minute {
  minute.clamp(@from, min(@until(), max_days * minutes_a_day - 1))
}
