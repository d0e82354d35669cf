// The dialog in which a bag or a cooler is renamed in every entry at once.
import widgets/dialog
import widgets/toasts
import ../desk
import ../form/names { names_in }
import ../form/new_names { containers_among, is_merger, propose }
import ../rules/logbook { Conflict, Gone }
import ../rules/records { Outdated }
import ../rules/renaming { Container }
import ../text/entry_lines { explain_conflict }
import ../text/record_lines { explain_outdated }
import ../text/words

// `is_chosen` is false if the courier has yet to pick a container.
data Opening { container: Container, is_chosen: Bool }

var opening: Opening? = none

live known = names_in(desk.book.entries)
live containers = containers_among(@known)
pub live has_containers = not @containers.is_empty()

pub fn open() {
  @opening = @containers.first().map(container => Opening { container, is_chosen: false })
}

pub fn open_on(container: Container) { @opening = Opening { container, is_chosen: true } }

pub view RenameDialog() {
  if @opening is some(it) { <Editor first={it.container} is_chosen={it.is_chosen}/> }
}

view Editor(first: Container, is_chosen: Bool) {
  var picked = first
  var typed = ""
  var seen = desk.details
  var was_invalid = false
  var refusal: Text? = none

  // If another tab removes the one that's picked, it stays picked, so that no other is renamed.
  live offered = if @containers.has(@picked) { @containers } else { @containers + [@picked] }
  live proposal = propose(@picked, @typed, @known)
  live renaming = if @proposal is :ready(it) { some(it) } else { none }

  // A mistake isn't pointed out until a Save has been refused for one.
  live mistake = if @was_invalid and @proposal is :refused(it) { some(it) } else { none }

  fn pick(choice: Str) {
    @picked = @offered.first_where(it => label(it) == choice) else panic("it was offered")
  }

  fn save() {
    (@was_invalid, @refusal) = (@renaming is none, none)
    wanted = @renaming else {
      Window.focus("new-name")
      return
    }

    changed = desk.rename(wanted, @seen) catch refused {
      if refused is Outdated { now } { @seen = now }
      @refusal = match refused {
        Conflict(conflict) => explain_conflict(conflict)
        Gone(_) => "The record no longer has {words.thing(@picked)}, so nothing was renamed."
        Outdated { now } => explain_outdated(now, "renaming")
      }

      return
    }

    if changed == 0 {
      toasts.show("That's its name already, so no entries changed.")
    } else {
      toasts.show("{changed.with_noun("entry", "entries")} changed.", kind: :success)
    }

    @opening = none
  }

  <dialog.AlertDialog aria-label="Rename a bag or cooler" on.close={@opening = none}>
    <form on.submit={save()}>
      <h2>"Rename a bag or cooler"</h2>
      <label>
        "Bag or cooler"
        <select value={label(@picked)} on.change={pick(value)}>
          for container in @offered key label(container) {
            <option value={label(container)}>{label(container)}</option>
          }
        </select>
      </label>
      <div>
        <label>
          "New name"
          <input
            id="new-name"
            aria-describedby="new-name-note"
            aria-invalid={@mistake is not none}
            autocomplete="off"
            autofocus={is_chosen}
            value={edit @typed}
          />
        </label>
        if @mistake is some(it) {
          <small id="new-name-note" class="danger" role="alert">{it.explain()}</small>
        } else {
          <small id="new-name-note" class="muted">
            "Every entry that names it will say {@renaming?.name else "the new name"}."
          </small>
        }
      </div>
      if @renaming is some(it) and is_merger(it, @known) {
        <p class="alert warning" role="alert">
          "{words.thing(it.container)} will become one with {it.name}, which the record already has."
        </p>
      }
      if @refusal is some(text) { <p class="alert danger" role="alert">{text}</p> }
      <footer>
        <button type="button" class="ghost" on.click={@opening = none}>"Cancel"</button>
        <button class="primary">"Save"</button>
      </footer>
    </form>
  </dialog.AlertDialog>
}

// A bag and a cooler can have the same name.
fn label(container: Container) -> Text { "{words.thing(container)} ({words.kind(container)})" }
