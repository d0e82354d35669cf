// The dialog in which an entry is added or corrected.
import widgets/dialog
import widgets/toasts
import ../desk
import ../form/drafts { Draft, Problem }
import ../form/names { names_beside }
import ../rules/entry { Entry }
import ../rules/logbook { Gone, Refusal }
import ../rules/records { Outdated }
import ../text/clock
import ../text/entry_lines { Kind, explain }
import ../text/record_lines { explain_outdated_entry }
import ./entry_fields { EntryFields }
import ./kind_icon { KindIcon }

data Opening { draft: Draft, replacing: Entry? = none }

var opening: Opening? = none

pub fn open(draft: Draft) { @opening = Opening { draft } }

pub fn correct(wrong: Entry) {
  @opening = Opening { draft: Draft.of(wrong), replacing: wrong }
}

pub view AddButtons() {
  <div class="add-buttons" role="group" aria-label="Add an entry">
    <span class="muted wide-only">"Add"</span>
    for kind in Kind.all {
      <button class.primary={kind == :pickup} on.click={open(Draft { kind })}>
        <KindIcon kind={kind}/>{kind.label}
      </button>
    }
  </div>
}

pub view EntryDialog() {
  if @opening is some(it) { <Editor first={it.draft} replacing={it.replacing}/> }
}

view Editor(first: Draft, replacing: Entry?) {
  var draft = first
  var untouched = first
  var seen = desk.details
  var problem: Problem? = none
  var refusal: Text? = none

  live known = names_beside(desk.book.entries, replacing)

  fn save() -> Bool {
    (@problem, @refusal) = (none, none)
    typed = @draft.to_entry(@known) catch found {
      Window.focus("entry-{found.field.name}")
      @problem = found
      return false
    }

    desk.enter(typed, replacing, @seen) catch refused {
      @refusal = match refused {
        Refusal(clash) => explain(clash)
        Gone(_) => "Another tab has corrected or removed this entry, so nothing was saved. Cancel, and check Entries."
        Outdated { now } => explain_outdated_entry(@seen, now)
      }

      if refused is Outdated { now } { @seen = now }
      return false
    }

    toasts.show(
      "{first.kind.label} at {clock.time(typed.at)} is in the record.",
      kind: :success,
      duration: 3s,
    )
    true
  }

  fn save_and_go_on() {
    if not save() { return }
    @draft = @draft.next()
    @untouched = @draft
    Window.focus("entry-time")
  }

  action ask_to_close() {
    skip if running

    is_sure = @draft == @untouched
      or await dialog.confirm(
        "Discard what you've typed?",
        accept: "Discard",
        decline: "Keep typing",
      )
    if is_sure { @opening = none }
  }

  <dialog.AlertDialog class="entry-dialog" aria-label={first.kind.label} on.close={ask_to_close()}>
    <form on.submit={if save() { @opening = none }}>
      <hgroup>
        <h2><KindIcon kind={first.kind}/>{first.kind.label}</h2>
        <p>{first.kind.hint}</p>
      </hgroup>
      <EntryFields draft={edit @draft} known={@known} problem={@problem}/>
      if @refusal is some(text) { <p class="alert danger" role="alert">{text}</p> }
      <footer>
        <button type="button" class="ghost" on.click={@opening = none}>"Cancel"</button>
        if replacing is none {
          <button type="button" on.click={save_and_go_on()}>"Save and add another"</button>
        }
        <button class="primary">"Save"</button>
      </footer>
    </form>
  </dialog.AlertDialog>
}
