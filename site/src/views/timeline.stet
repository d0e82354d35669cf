// The chart of the route, with a row for each journey.
import icons { Icon }
import ../chart/axis { Axis }
import ../chart/curves { curves_for }
import ../chart/lanes { Company, companies }
import ../desk
import ../playhead
import ../rules/climate { Condition }
import ../rules/entry { Minute, minutes_a_day }
import ../rules/journey { Journey }
import ../rules/receipt { is_intact }
import ../rules/stretches { Tally }
import ../text/clock
import ../text/tube_numbers
import ../text/words
import ./cooler_row { CoolerRow }
import ./track { Track }
import ./tube_sheet

pub view Timeline() {
  live scale = playhead.scale
  live coolers = curves_for(desk.book, desk.trips)

  <section
    class="paper timeline"
    aria-label="Timeline"
    style.--columns="{@scale.columns}"
    style.--now="{@scale.offset(playhead.minute)}%"
  >
    <Legend/>
    <div class="line ruler">
      <div class="ticks">
        for tick in @scale.ticks() {
          <span style.left="{@scale.offset(tick)}%">
            if tick % minutes_a_day == 0 {
              "Day {tick / minutes_a_day + 1}"
            } else {
              {clock.time_of_day(tick)}
            }
          </span>
        }
        <b class="now" aria-hidden="true">{clock.time_of_day(playhead.minute)}</b>
      </div>
    </div>
    <Group
      class="referred"
      title="For the laboratory's decision"
      trips={desk.outcome.referred}
      scale={@scale}
    >
      <Icon name={icons.triangle_alert}/>
    </Group>
    <Group class="intact" title="Intact" trips={desk.outcome.intact} scale={@scale}>
      <Icon name={icons.circle_check}/>
    </Group>
    if not @coolers.is_empty() {
      <section>
        <h2><Icon name={icons.thermometer}/>"Cooler readings, °C"</h2>
        for curve in @coolers { <CoolerRow curve={curve} scale={@scale}/> }
      </section>
    }
  </section>
}

view Legend() {
  <ul class="legend" aria-label="Legend">
    for condition in Condition.all {
      <li><i class={condition.name}></i>{words.condition(condition)}</li>
    }
    <li><i class="unsigned"></i>"nobody signed"</li>
  </ul>
}

view Group(title: Str, trips: [Journey], scale: Axis, children: view(), ...section) {
  if trips.is_empty() { return }
  <section ...>
    <h2>children() {title}</h2>
    for company in companies(trips) key company.trip.tube { <Row company={company} scale={scale}/> }
  </section>
}

view Row(company: Company, scale: Axis) {
  trip = company.trip

  <div class="line journey">
    <div class="label">
      <button
        class="link tube-number"
        aria-label="Journey of {words.tubes(company.tubes)}"
        on.click={tube_sheet.open(trip.tube)}
      >
        {tube_numbers.summarize(company.tubes)}
      </button>
      <small>{words.range(trip.required)}</small>
    </div>
    <Track class="lanes">
      <div class="lane packings">
        for run in lanes.packings(trip) {
          <Bar
            scale={scale}
            from={run.from}
            until={run.until}
            text={words.packing(run.value.0, run.value.1)}
          />
        }
      </div>
      <div class="lane conditions">
        for run in lanes.conditions(trip) {
          <Bar
            scale={scale}
            from={run.from}
            until={run.until}
            class={run.value.name}
            text="{run.until - run.from} min {words.condition(run.value)}"
            short="{run.until - run.from}"
          />
        }
        <End trip={trip} scale={scale}/>
      </div>
      <div class="lane signers">
        for run in lanes.signers(trip) {
          <Bar
            scale={scale}
            from={run.from}
            until={run.until}
            class.unsigned={run.value is none}
            text={run.value else "Nobody"}
          />
        }
      </div>
    </Track>
    if trip.required is none {
      <p class="totals unknown">"All unknown"</p>
    } else {
      <Totals totals={trip.tally}/>
    }
    if not is_intact(trip) { <p class="why">{words.brief_reasons(trip)}</p> }
  </div>
}

// `short` takes the place of `text` when the bar is narrow.
view Bar(scale: Axis, from: Minute, until: Minute, text: Str, short: Str = "", ...div) {
  <div
    class="bar"
    style.left="{scale.offset(from)}%"
    style.width="{scale.share(until - from)}%"
    data-tip="{clock.span(from, until)}: {text}"
    ...
  >
    <span>{text}</span>
    if not short.is_empty() { <b aria-hidden="true">{short}</b> }
  </div>
}

view End(trip: Journey, scale: Axis) {
  live text = if trip.arrival is some(it) {
    "Delivered at {clock.time(it.at)}"
  } else {
    "Not delivered"
  }

  <span
    class="finish"
    class.open={trip.arrival is none}
    style.left="{scale.offset(trip.end)}%"
    role="img"
    aria-label={@text}
    data-tip={@text}
  >
    <Icon name={if trip.arrival is none { icons.ellipsis } else { icons.flask_conical }}/>
  </span>
}

view Totals(totals: Tally) {
  <ul class="totals">
    <li class.warm={totals.warm > 0}><b>"{totals.warm}"</b>" min warm"</li>
    if totals.too_cold > 0 {
      <li class="too_cold"><b>"{totals.too_cold}"</b>" min too cold"</li>
    }
    if totals.unknown > 0 {
      <li class="unknown"><b>"{totals.unknown}"</b>" min unknown"</li>
    }
    if totals.unsigned > 0 {
      <li class="unsigned"><b>"{totals.unsigned}"</b>" min unsigned"</li>
    }
  </ul>
}
