// The dialog that starts a record, and the one that changes this record's details.
import locale
import time
import unicode
import widgets/dialog
import ../desk
import ../rules/logbook { Interval, Logbook, OutOfWeek }
import ../rules/records { Dating, Details, Outdated, Record, Undecided }
import ../text/record_lines { explain_out_of_week, undecided_refusal }

type Purpose = start | amend

var purpose: Purpose? = none

pub fn start_record() { @purpose = :start }
pub fn amend_record() { @purpose = :amend }

pub view RouteDialog() {
  match @purpose {
    some(:start) => <NewRecord/>
    some(:amend) => <RouteDetails/>
    none => {}
  }
}

// The fields that both dialogs have. The last two are none while they're blank or can't be read.
data Typing { name: Text, first_day: time.Date?, interval: Interval? }

fn Typing.of(details: Details) -> Typing {
  Typing { name: details.route, first_day: details.date, interval: details.max_interval }
}

fn Typing.to_details(self) -> Details? {
  name = unicode.trim(@name)
  route = if name.is_empty() { "Unnamed route" } else { Text(name) }
  Details { route, date: try @first_day, max_interval: try @interval }
}

view NewRecord() {
  var typing = Typing {
    name: "",
    first_day: locale.local_date(Clock.now()),
    interval: Logbook().max_interval,
  }

  fn start() {
    typed = @typing.to_details() else return
    var book = Logbook()
    book.max_interval = typed.max_interval
    desk.put(Record { route: typed.route, date: typed.date, book })
    @purpose = none
  }

  <Frame title="New record" button="Start" on.submit={start()}>
    if desk.has_own_work {
      <p class="alert warning">
        "This replaces {desk.record.route}. To keep that, cancel and choose Record, Save a copy."
      </p>
    }
    <NameField name={edit @typing.name}/>
    <DayField first_day={edit @typing.first_day}/>
    <IntervalField interval={edit @typing.interval}/>
  </Frame>
}

view RouteDetails() {
  var seen = desk.details
  var typing = Typing.of(desk.details)
  var was_outdated = false
  var choice: Dating? = none
  var refusal: Text? = none

  fn save() {
    typed = @typing.to_details() else return
    desk.amend(typed, @choice, @seen) catch refused {
      match refused {
        Outdated { now } => start_again_from(now)
        Undecided(_) => insist_on_a_choice()
        OutOfWeek { entry } => @refusal = explain_out_of_week(entry, @seen.date, typed.date)
      }

      return
    }

    @purpose = none
  }

  // Saving what was typed could undo the other tab's change without anyone noticing.
  fn start_again_from(now: Details) {
    (@seen, @typing, @was_outdated) = (now, Typing.of(now), true)
    (@choice, @refusal) = (none, none)
  }

  fn insist_on_a_choice() {
    @refusal = undecided_refusal
    Window.focus("dating-keep")
  }

  <Frame title="Route details" button="Save" on.submit={save()}>
    if @was_outdated {
      <p class="alert danger" role="alert">
        "Another tab has changed these details, so yours weren't saved. Here they are as they stand."
      </p>
    }
    <NameField name={edit @typing.name}/>
    <DayField first_day={edit @typing.first_day} on.input={@refusal = none}/>
    if @typing.first_day is some(date) and desk.record.needs_dating(date) {
      <DatingQuestion
        choice={@choice}
        refusal={@refusal}
        on.choose={(@choice, @refusal) = (value, none)}
      />
    }
    <IntervalField interval={edit @typing.interval}/>
  </Frame>
}

view Frame(title: Str, button: Str, on.submit, children: view()) {
  <dialog.AlertDialog aria-label={title} on.close={@purpose = none}>
    <form on.submit={on.submit()}>
      <h2>{title}</h2>
      children()
      <footer>
        <button type="button" class="ghost" on.click={@purpose = none}>"Cancel"</button>
        <button class="primary">{button}</button>
      </footer>
    </form>
  </dialog.AlertDialog>
}

view NameField(edit name: Text) {
  <label>"Route" <input value={edit @name} placeholder="Such as North loop" autofocus/></label>
}

view DayField(edit first_day: time.Date?, ...input) {
  <div>
    <label>
      "First day"
      <input type="date" required aria-describedby="day-hint" value={edit @first_day} .../>
    </label>
    <small id="day-hint" class="muted">
      "A route can run for a week. If the clocks change, keep to the first day's time."
    </small>
  </div>
}

view IntervalField(edit interval: Interval?) {
  <div>
    <label>
      "Most minutes between readings"
      <input inputmode="numeric" required aria-describedby="interval-hint" value={edit @interval}/>
    </label>
    <small id="interval-hint" class="muted">
      "The laboratory sets this. When a cooler's readings are further apart, the time between them is unknown."
    </small>
  </div>
}

view DatingQuestion(choice: Dating?, refusal: Text?, on.choose: Dating) {
  <fieldset>
    <legend>"Do the entries keep their dates, or move with the first day?"</legend>
    for option in Dating.all {
      <label>
        <input
          id="dating-{option.name}"
          type="radio"
          name="dating"
          checked={choice == option}
          on.change={on.choose(option)}
        />
        {label(option)}
      </label>
    }
    if refusal is some(text) { <p class="alert danger" role="alert">{text}</p> }
  </fieldset>
}

table label(choice: Dating) -> Str {
  :keep => "Keep their dates"
  :move => "Move them with the first day"
}
