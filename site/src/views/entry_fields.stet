// The fields of each kind of entry.
import locale
import text_search
import widgets/combobox { Combobox, MultiSelect, Option }
import ../desk
import ../form/drafts { Draft, Field, Problem }
import ../form/names { ContainerKind, Names, container, containers }
import ../rules/entry { Name, max_days }
import ../text/tube_numbers

pub view EntryFields(edit draft: Draft, known: Names, problem: Problem?) {
  <div class="pair">
    <Typed
      field={:time}
      label="Time"
      text={edit @draft.time}
      problem={problem}
      inputmode="numeric"
      placeholder="hh:mm"
      autofocus
    />
    <Day day={edit @draft.day}/>
  </div>
  match @draft.kind {
    :pickup => {
      <Tubes text={edit @draft.tubes} problem={problem}/>
      <RequirementFields draft={edit @draft} problem={problem}/>
      <Destination draft={edit @draft} known={known} problem={problem}/>
      <small>
        "If the bag is already in a cooler, name that too, or the bag counts as taken out."
      </small>
      <Signature draft={edit @draft} known={known} problem={problem} label="Collected by"/>
    }
    :repack => {
      <div class="pair">
        <Tubes text={edit @draft.tubes} problem={problem}/>
        <Several kind={:bag} chosen={edit @draft.bags} known={known} problem={problem}/>
      </div>
      <Destination draft={edit @draft} known={known} problem={problem}/>
    }
    :handover => {
      <Load draft={edit @draft} known={known} problem={problem}/>
      <Signature draft={edit @draft} known={known} problem={problem} label="Signed for by"/>
      <label>
        <input type="checkbox" checked={edit @draft.is_unsigned}/>"Left with nobody signing"
      </label>
    }
    :delivery => {
      <Load draft={edit @draft} known={known} problem={problem}/>
      <Signature draft={edit @draft} known={known} problem={problem} label="Received by"/>
    }
    :reading => <div class="pair">
      <Named
        field={:cooler}
        label="Cooler"
        text={edit @draft.cooler}
        known={known.coolers}
        problem={problem}
      />
      <Typed field={:degrees} label="Temperature, °C" text={edit @draft.degrees} problem={problem}/>
    </div>
  }
}

view Day(edit day: Int) {
  <div class="field">
    <label for="entry-day">"Day"</label>
    <select id="entry-day" value={edit @day}>
      for offset in 0..max_days {
        date = desk.record.date.plus_days(offset) else continue
        <option value="{offset}">"Day {offset + 1}, {locale.date(date, :month_and_day)}"</option>
      }
    </select>
  </div>
}

view Tubes(edit text: Text, problem: Problem?) {
  live count = tube_numbers.parse(@text).size catch _ { 0 }
  live hint = if @count == 0 {
    "Such as 1041-1044, 2207"
  } else {
    @count.with_noun("tube", "tubes")
  }

  <Typed field={:tubes} label="Tubes" text={edit @text} problem={problem} hint={@hint}/>
}

table Preset | label: Str         | low: Str | high: Str | never_below: Str | never_above: Str {
  chilled    | "Chilled"          | "2"      | "8"       | "0"              | ""
  frozen     | "Frozen"           | "−90"    | "−18"     | ""               | "0"
  room       | "Room temperature" | "15"     | "25"      | "0"              | ""
}

view RequirementFields(edit draft: Draft, problem: Problem?) {
  <div class="requirement">
    <div class="segmented" role="group" aria-label="Required temperature">
      for preset in Preset.all {
        <button
          type="button"
          aria-pressed={@draft.low == preset.low and @draft.high == preset.high}
          on.click={@draft = Draft {
            ..@draft,
            low: preset.low,
            high: preset.high,
            never_below: preset.never_below,
            never_above: preset.never_above,
          }}
        >
          {preset.label}
        </button>
      }
    </div>
    <div class="triple">
      <Typed field={:low} label="Lowest, °C" text={edit @draft.low} problem={problem}/>
      <Typed field={:high} label="Highest, °C" text={edit @draft.high} problem={problem}/>
      <Typed
        field={:allowance}
        label="Minutes allowed"
        text={edit @draft.allowance}
        problem={problem}
        inputmode="numeric"
      />
    </div>
    <small>
      "The laboratory sets how many minutes a tube may be outside its range, or unknown."
    </small>
    <div class="pair">
      <Typed
        field={:never_below}
        label="Never below, °C"
        text={edit @draft.never_below}
        problem={problem}
        placeholder="No limit"
      />
      <Typed
        field={:never_above}
        label="Never above, °C"
        text={edit @draft.never_above}
        problem={problem}
        placeholder="No limit"
      />
    </div>
    <small>"One reading beyond either limit refers a tube, whatever its allowance."</small>
  </div>
}

view Destination(edit draft: Draft, known: Names, problem: Problem?) {
  <div class="pair">
    <Named
      field={:bag}
      label="Into bag"
      text={edit @draft.bag}
      known={known.bags}
      problem={problem}
      placeholder="None"
    />
    <Named
      field={:cooler}
      label="Into cooler"
      text={edit @draft.cooler}
      known={known.coolers}
      problem={problem}
      placeholder="None"
    />
  </div>
}

view Load(edit draft: Draft, known: Names, problem: Problem?) {
  <div class="pair">
    <Several kind={:cooler} chosen={edit @draft.coolers} known={known} problem={problem}/>
    <Several kind={:bag} chosen={edit @draft.bags} known={known} problem={problem}/>
  </div>
  <Tubes text={edit @draft.tubes} problem={problem}/>
  <small>
    "Name only what's outermost, since its contents go with it. A bag or a tube that you name is taken out of its container."
  </small>
}

view Signature(edit draft: Draft, known: Names, problem: Problem?, label: Str) {
  <div class="pair">
    <Named
      field={:place}
      label="Place"
      text={edit @draft.place}
      known={known.places}
      problem={problem}
    />
    if not @draft.is_unsigned {
      <Named
        field={:person}
        label={label}
        text={edit @draft.person}
        known={known.people}
        problem={problem}
      />
    }
  </div>
}

view Typed(field: Field, label: Str, edit text: Text, problem: Problem?, hint: Str = "", ...input) {
  <Labeled field={field} label={label} problem={problem} hint={hint}>
    <input
      id="entry-{field.name}"
      aria-label={label}
      aria-describedby="note-{field.name}"
      aria-invalid={problem?.field == field}
      autocomplete="off"
      value={edit @text}
      ...
    />
  </Labeled>
}

// A field for a name, which offers those that the record already has.
view Named(
  field: Field,
  label: Str,
  edit text: Text,
  known: [Name],
  problem: Problem?,
  ...Combobox,
) {
  <Labeled field={field} label={label} problem={problem}>
    <Combobox
      id="entry-{field.name}"
      aria-describedby="note-{field.name}"
      aria-invalid={problem?.field == field}
      text={@text}
      options={matching(known, @text)}
      no_options=""
      on.input={@text = value}
      on.pick={@text = value}
      ...
    >
      view row(name) { {name} }
    </Combobox>
  </Labeled>
}

// The field Bags or Coolers. Enter in a MultiSelect picks its first row unless the arrows have
// moved to another, so the first row always stands for just what was typed, and the record's names
// follow.
view Several(kind: ContainerKind, edit chosen: List<Text>, known: Names, problem: Problem?) {
  var search = ""
  live field: Field = if kind == :bag { :bags } else { :coolers }
  live label = "{kind.label}s"
  live typed = container(@search, kind, known)
  live first = if @typed is some(name) { row_for_typed(name) } else { row_for_nothing }
  live others = matching(known.of_kind(kind), @search).filter(name => @typed != name)

  // Reading the values as names trims their spaces, and drops any that's blank or a repeat.
  fn choose(options: [Option]) {
    @chosen = containers(options.map(option => option.value), kind, known).map(name => Text(name))
  }

  <Labeled field={@field} label={@label} problem={problem}>
    <MultiSelect
      id="entry-{@field.name}"
      aria-label={@label}
      aria-describedby="note-{@field.name}"
      aria-invalid={problem?.field == @field}
      allows_custom={true}
      no_options=""
      chosen={as_options(@chosen)}
      options={[@first] + as_options(@others)}
      on.search={@search = value}
      on.change={choose(value)}
    >
      view row(option) {
        if option == row_for_nothing {
          <span class="muted">"Type or pick a {kind.name}"</span>
        } else {
          {option.label}
        }
      }
    </MultiSelect>
  </Labeled>
}

// A MultiSelect hides a row whose value is chosen already. With Bag 1 listed, typing 1 would then
// leave Bag 10 first, and Enter would add that. No chosen name ends in a space, so this row stays.
fn row_for_typed(name: Name) -> Option { Option { value: "{name} ", label: name } }

// Without this row, Enter in an empty field would add the first of the record's names. Its value is
// blank, so picking it adds none. Its label is never drawn, but after each pick a MultiSelect gives
// a screen reader the label, which here makes "Added: nothing".
const row_for_nothing = Option { value: " ", label: "nothing" }

view Labeled(field: Field, label: Str, problem: Problem?, hint: Str = "", children: view()) {
  <div class="field">
    <label for="entry-{field.name}">{label}</label>
    children()
    if problem is some(found) and found.field == field {
      <small id="note-{field.name}" class="danger" role="alert">{found.message}</small>
    } else if not hint.is_empty() {
      <small id="note-{field.name}">{hint}</small>
    }
  </div>
}

fn matching(known: [Name], typed: Str) -> List<Text> {
  known.filter(name => name != typed and text_search.contains(name, typed)).map(name => Text(name))
}

fn as_options(texts: [Text]) -> List<Option> {
  texts.map(text => Option { value: text, label: text })
}
