// The receipt, which is laid out to be printed.
import icons { Icon }
import locale
import extra/data_table { Column, Query, column }
import ../desk
import ../files
import ../rules/journey { Journey }
import ../text/receipt_lines { Line, arrivals, line_for, warning }
import ../text/words

pub view ReceiptSheet() {
  <div class="row receipt-tools screen-only">
    <button on.click={files.save_spreadsheet()}><Icon name={icons.sheet}/>"Download CSV"</button>
    <button class="primary" on.click={Window.print()}><Icon name={icons.printer}/>"Print"</button>
  </div>
  <article class="paper receipt">
    <header>
      <h2>
        if desk.record.is_example { "Example receipt" } else { "Specimen receipt" }
      </h2>
      <p>"{desk.record.route}, {locale.date(desk.record.date, :long)}"</p>
    </header>
    if warning(desk.outcome.unused) is some(text) {
      <div class="alert warning"><b>"Warning"</b><p>{text}</p></div>
    }
    <Part trips={desk.outcome.referred} is_referred={true}/>
    <Part trips={desk.outcome.intact} is_referred={false}/>
    <footer>
      <ul class="arrivals">
        for i, sentence in arrivals(desk.trips) key i {
          <li>{sentence}</li>
        }
      </ul>
      <p class="muted">
        "All totals are in minutes. A tube is intact only if it has a slip and a delivery, somebody had "
        "signed for it throughout, none of its readings is beyond a limit, and its warm, too cold "
        "and unknown minutes together are within its allowance. Readings more than "
        "{desk.book.max_interval} minutes apart leave the time between them unknown."
      </p>
      <p class="muted">
        "Never below and never above are the slip's limits. One reading beyond either refers a tube, "
        "whatever its allowance, and a reading exactly at a limit is within it. Limits are checked "
        "only against readings, so an unknown minute never counts as beyond one. A tube's coldest "
        "and warmest readings are marked incomplete if any of its minutes is unknown, since it may "
        "have been worse."
      </p>
      <div class="signatures"><span>"Courier"</span><span>"For the laboratory"</span></div>
    </footer>
  </article>
}

fn columns_for(is_referred: Bool) -> List<Column> {
  var columns: List<Column> = [
    column("tube", "Tube", sortable: false, cell_class: "card-top"),
    column("required", "Required", sortable: false),
    column("picked_up", "Journey", sortable: false),
    column("coldest", "Readings", sortable: false),
    column("warm", "Warm", sortable: false),
    column("too_cold", "Too cold", sortable: false),
    column("unknown", "Unknown", sortable: false),
    column("unsigned", "Unsigned", sortable: false),
  ]
  if is_referred {
    columns.push(column("reasons", "Why", sortable: false, cell_class: "wrap"))
  }

  columns
}

view Part(trips: [Journey], is_referred: Bool) {
  live title = if is_referred { "For the laboratory's decision" } else { "Intact" }
  live lines = trips.map(trip => line_for(trip))

  // A receipt is never cut into pages, and has every row drawn.
  live one_page = Query { page_size: max(trips.size, 1) }
  live table = data_table.table(@lines, line => line.tube, columns_for(is_referred), @one_page)

  <section class={if is_referred { "referred" } else { "intact" }}>
    <h3>
      <Icon name={if is_referred { icons.triangle_alert } else { icons.circle_check }}/>
      "{@title}: {trips.size.with_noun("tube", "tubes")}"
    </h3>
    if not trips.is_empty() {
      <data_table.Table table={@table} label={@title} cell={Cell}/>
    }
  </section>
}

view Cell(line: Line, field: Text) {
  match field {
    "tube" => <b class="tube-number">{line.tube}</b>
    "required" => <span class="required">
      {line.required}
      if line.allowed is some(minutes) { <small>"{minutes} min allowed"</small> }
      for limit in words.limits(line.never_below, line.never_above) { <small>{limit}</small> }
    </span>
    "picked_up" => "{or_unknown(line.picked_up)} → {or_unknown(line.delivered)}"
    "coldest" => <Readings line={line}/>
    "warm" => <Total minutes={line.warm} class="warm"/>
    "too_cold" => <Total minutes={line.too_cold} class="too_cold"/>
    "unknown" if line.allowed is none => <span class="total unknown">"all"</span>
    "unknown" => <Total minutes={line.unknown} class="unknown"/>
    "unsigned" => <Total minutes={line.unsigned} class="unsigned"/>
    else => <span class="reasons">{line.reasons}</span>
  }
}

view Readings(line: Line) {
  <span class="readings">
    if line.coldest is some(coldest) and line.warmest is some(warmest) {
      <span>"Coldest " <b>{words.temperature(coldest)}</b></span>
      <span>"Warmest " <b>{words.temperature(warmest)}</b></span>
      if line.is_incomplete { <small>"incomplete"</small> }
    } else {
      "No readings"
    }
  </span>
}

view Total(minutes: Int, ...span) {
  <span class="total" class.zero={minutes == 0} ...>"{minutes}"</span>
}

fn or_unknown(time: Str) -> Str {
  if time.is_empty() { "?" } else { time }
}
