// The page's frame, and its tabs.
import widgets/dialog
import widgets/shortcuts { Command }
import widgets/tabs
import widgets/toasts
import widgets/tooltips
import ./desk
import ./views/entry_dialog { AddButtons, EntryDialog }
import ./views/entry_list { EntryList }
import ./views/heading { Banner, Heading }
import ./views/journeys { Journeys }
import ./views/receipt_sheet { ReceiptSheet }
import ./views/rename_dialog { RenameDialog }
import ./views/route_dialog { RouteDialog }
import ./views/top_bar { TopBar }
import ./views/tube_sheet { TubeSheet }

table Screen | label: Str {
  journeys   | "Journeys"
  entries    | "Entries"
  receipt    | "Receipt"
}

type Shortcut = undo | redo

const commands: List<Command<Shortcut>> = [
  Command { id: :undo, label: "Undo", keys: "mod+z" },
  Command { id: :redo, label: "Redo", keys: "mod+shift+z" },
]

var screen = Screen.journeys

view Page() {
  var listener = shortcuts.Listener()

  <div
    on.keydown={match @listener.press(event, commands) {
      some(:undo) => desk.step_back()
      some(:redo) => desk.step_forward()
      none => {}
    }}
  >
    <TopBar/>
    <Banner/>
    <main>
      <Heading/>
      <div class="toolbar screen-only">
        <tabs.Tabs
          id="screens"
          aria-label="Views"
          items={Screen.all}
          selected={@screen}
          on.select={@screen = value}
        >
          view label(tab) { {tab.label} }
        </tabs.Tabs>
        <AddButtons/>
      </div>
      <tabs.Panel id="screens" class="screen">
        match @screen {
          :journeys => <Journeys/>
          :entries => <EntryList/>
          :receipt => <ReceiptSheet/>
        }
      </tabs.Panel>
    </main>
    <TubeSheet/>
    <EntryDialog/>
    <RenameDialog/>
    <RouteDialog/>
    <dialog.ConfirmDialog/>
    <toasts.ToastList/>
    <tooltips.Tooltips/>
  </div>
}
