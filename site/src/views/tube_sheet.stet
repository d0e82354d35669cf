// One tube's journey, step by step.
import icons { Icon }
import widgets/dialog
import ../chart/lanes { companies }
import ../chart/scenes { warm_by }
import ../desk
import ../rules/entry { Custody, Name }
import ../rules/extremes { Measurement }
import ../rules/journey { Journey }
import ../rules/receipt { doubtful_minutes, is_intact, lower_breach, upper_breach }
import ../rules/stretches { Stretch }
import ../text/clock
import ../text/words
import ./entry_dialog

var shown: Name? = none

pub fn open(tube: Name) { @shown = tube }

pub view TubeSheet() {
  tube = @shown else return
  company = companies(desk.trips).first_where(it => it.tubes.has(tube)) else return
  trip = company.trip

  <dialog.Sheet side={:right} class="tube-sheet" aria-label="Journey" on.close={@shown = none}>
    <header>
      <hgroup>
        <h2>"Journey of {words.tubes(company.tubes)}"</h2>
        <p>
          if trip.required is some(it) { {words.keeping(it)} } else { "No pickup slip" }
        </p>
      </hgroup>
      <button class="ghost icon" aria-label="Close" on.click={@shown = none}>
        <Icon name={icons.x}/>
      </button>
    </header>
    <Verdict trip={trip} tubes={company.tubes}/>
    <Readings trip={trip}/>
    <ol class="steps">
      for stretch in trip.stretches key stretch.from { <Step trip={trip} stretch={stretch}/> }
      <li class="last">
        <time>{clock.time(trip.end)}</time>
        <p>
          if trip.arrival is some(it) {
            "{it.receiver} received it at {it.place}."
          } else {
            "The record ends, with no delivery."
          }
        </p>
      </li>
    </ol>
  </dialog.Sheet>
}

view Verdict(trip: Journey, tubes: [Name]) {
  <div class="verdict" class.intact={is_intact(trip)} class.referred={not is_intact(trip)}>
    if is_intact(trip) and trip.required is some(required) {
      <h3><Icon name={icons.circle_check}/>"Intact"</h3>
      <p>
        "Signed for all the way, and used {doubtful_minutes(trip.tally)} of the {required.allowance} min allowed."
      </p>
    } else {
      <h3><Icon name={icons.triangle_alert}/>"For the laboratory's decision"</h3>
      for reason in words.reasons(trip, tubes) { <p>{reason}</p> }
    }
  </div>
}

view Readings(trip: Journey) {
  <div class="extremes" tabindex="-1">
    if trip.extremes is some(found) {
      <Extreme
        label="Coldest"
        reading={found.coldest}
        is_beyond_limit={lower_breach(trip) is not none}
      />
      <Extreme
        label="Warmest"
        reading={found.warmest}
        is_beyond_limit={upper_breach(trip) is not none}
      />
      if trip.are_extremes_incomplete() {
        <p class="muted">"These are incomplete. It may have been worse in its unknown minutes."</p>
      }
    } else {
      <p>"No readings"</p>
    }
  </div>
}

// A reading that's beyond a limit may be a slip of the pen, such as 40 for 4.0.
view Extreme(label: Str, reading: Measurement, is_beyond_limit: Bool) {
  <div class="extreme">
    <p><b>{label}</b>" {words.measurement(reading)}"</p>
    if is_beyond_limit {
      <button class="small" on.click={entry_dialog.correct(reading.entry())}>
        "Correct the {label.lower_ascii()} reading"
      </button>
    }
  </div>
}

view Step(trip: Journey, stretch: Stretch) {
  (place, condition) = (stretch.state.place, stretch.state.condition)

  <li class={condition.name}>
    <time>{clock.time(stretch.from)}</time>
    <div>
      <p class="condition">"{stretch.length()} min {words.condition(condition)}"</p>
      <p class="packing">{words.packing(place.bag, place.cooler)}</p>
      <p class="custody" class.unsigned={not place.is_signed_for()}>{custody(place.custody)}</p>
    </div>
    <p class="running"><b>"{warm_by(trip, stretch.until)}"</b><small>"warm so far"</small></p>
  </li>
}

fn custody(it: Custody) -> Text {
  match it {
    :signed(place, person) => "{person} signed at {place}"
    :left(place) => "Left at {place}, with no signature"
    :delivered(place, _, _) => "No signature since its container's delivery to {place}"
    :unrecorded => "No entry says who had it"
  }
}
