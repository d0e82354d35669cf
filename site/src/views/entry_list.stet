// Every entry, put in order of time.
import icons { Icon }
import extra/data_table { FilterOption, Query, column }
import widgets/toasts
import ../desk
import ../text/clock
import ../text/entry_lines { Kind, Line, lines_for }
import ./entry_dialog
import ./kind_icon { KindIcon }

pub view EntryList() {
  var query = Query { page_size: 50 }
  live kinds = Kind.all.map(kind => FilterOption { value: kind.name, label: kind.label })
  live columns = [
    column("at", "Time", cell_class: "card-top", searchable: false),
    column("kind", "Kind", options: @kinds, cell_class: "card-top"),
    column("sentence", "What happened", sortable: false, cell_class: "wrap", also_shows: ["tubes"]),
    data_table.actions_column("Change", width: 96),
  ]
  live lines = lines_for(desk.book.entries)
  live table = data_table.table(
    @lines,
    line => line.id,
    @columns,
    @query,
    default_sort: "at",
    on.query: @query = value,
  )

  <section class="paper stack entries" tabindex="-1">
    <div class="row">
      <data_table.Search table={@table} label="Find a tube, bag or name"/>
      <data_table.Filter table={@table} field="kind"/>
    </div>
    <data_table.Table table={@table} label="Entries" empty="There are no entries yet." cell={Cell}/>
    <data_table.Footer table={@table}/>
  </section>
}

view Cell(line: Line, field: Text) {
  match field {
    "at" => <b class="time">{clock.time(line.at)}</b>
    "kind" => <span class="kind"><KindIcon kind={line.kind}/>{line.kind.label}</span>
    "sentence" => <span class="sentence">{line.sentence}</span>
    else => <Buttons line={line}/>
  }
}

view Buttons(line: Line) {
  live title = "{line.kind.label} at {clock.time(line.at)}"

  fn remove() {
    toasts.show("{@title} removed. Undo brings it back.")
    desk.remove(copy desk.book.entries[line.position])
  }

  <div class="buttons">
    <button
      class="ghost icon small"
      aria-label="Correct"
      data-tip="Correct"
      on.click={entry_dialog.correct(desk.book.entries[line.position])}
    >
      <Icon name={icons.pencil}/>
    </button>
    <button class="ghost icon small" aria-label="Remove" data-tip="Remove" on.click={remove()}>
      <Icon name={icons.trash_2}/>
    </button>
  </div>
}
