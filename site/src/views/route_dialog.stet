// The dialog that starts a record, or changes the details of this one.
import locale
import time
import unicode
import widgets/dialog
import ../desk
import ../rules/logbook { Interval, Logbook, OutOfWeek }
import ../rules/records { Dating, Details, Outdated, Record, Undecided }
import ../text/record_lines { explain_out_of_week, undecided_refusal }

type Purpose = start | amend

var purpose: Purpose? = none

pub fn start_record() { @purpose = :start }
pub fn amend_record() { @purpose = :amend }

pub view RouteDialog() {
  if @purpose is some(it) { <Editor is_new={it == :start}/> }
}

view Editor(is_new: Bool) {
  var name = if is_new { "" } else { desk.record.route }
  var first_day: time.Date? = if is_new { locale.local_date(Clock.now()) } else { desk.record.date }
  var interval: Interval? = if is_new { Logbook().max_interval } else { desk.book.max_interval }
  var seen = desk.details
  var was_outdated = false
  var choice: Dating? = none
  var refusal: Text? = none
  live is_asking = not is_new and @first_day is some(date) and desk.record.needs_dating(date)
  live title = if is_new { "New record" } else { "Route details" }

  fn save() {
    (some(date), some(max_interval)) = (@first_day, @interval) else return
    typed = unicode.trim(@name)
    route = if typed.is_empty() { "Unnamed route" } else { Text(typed) }
    if is_new {
      var book = Logbook()
      book.max_interval = max_interval
      desk.put(Record { route, date, book })
    } else {
      desk.amend(Details { route, date, max_interval }, @choice, @seen) catch refused {
        match refused {
          Outdated { now } => {
            (@name, @first_day, @interval) = (now.route, now.date, now.max_interval)
            (@seen, @was_outdated, @choice, @refusal) = (now, true, none, none)
          }
          Undecided(_) => {
            @refusal = undecided_refusal
            Window.focus("dating-keep")
          }
          OutOfWeek { entry } => @refusal = explain_out_of_week(entry, @seen.date, date)
        }

        return
      }
    }

    @purpose = none
  }

  <dialog.AlertDialog aria-label={@title} on.close={@purpose = none}>
    <form on.submit={save()}>
      <h2>{@title}</h2>
      if is_new and desk.has_own_work {
        <p class="alert warning">
          "This replaces {desk.record.route}. To keep that, cancel and choose Record, Save a copy."
        </p>
      }
      if @was_outdated {
        <p class="alert danger" role="alert">
          "Another tab has changed these details, so yours weren't saved. Here they are as they stand."
        </p>
      }
      <label>"Route" <input value={edit @name} placeholder="Such as North loop" autofocus/></label>
      <div>
        <label>
          "First day"
          <input
            type="date"
            required
            aria-describedby="day-hint"
            value={edit @first_day}
            on.input={@refusal = none}
          />
        </label>
        <small id="day-hint" class="muted">
          "A route can run for a week. If the clocks change, keep to the first day's time."
        </small>
      </div>
      if @is_asking {
        <fieldset>
          <legend>"Do the entries keep their dates, or move with the first day?"</legend>
          for option in Dating.all {
            <label>
              <input
                id="dating-{option.name}"
                type="radio"
                name="dating"
                checked={@choice == option}
                on.change={(@choice, @refusal) = (option, none)}
              />
              {label(option)}
            </label>
          }
          if @refusal is some(text) { <p class="alert danger" role="alert">{text}</p> }
        </fieldset>
      }
      <div>
        <label>
          "Most minutes between readings"
          <input
            inputmode="numeric"
            required
            aria-describedby="interval-hint"
            value={edit @interval}
          />
        </label>
        <small id="interval-hint" class="muted">
          "The laboratory sets this. When a cooler's readings are further apart, the time between them is unknown."
        </small>
      </div>
      <footer>
        <button type="button" class="ghost" on.click={@purpose = none}>"Cancel"</button>
        <button class="primary">
          if is_new { "Start" } else { "Save" }
        </button>
      </footer>
    </form>
  </dialog.AlertDialog>
}

table label(choice: Dating) -> Str {
  :keep => "Keep their dates"
  :move => "Move them with the first day"
}
