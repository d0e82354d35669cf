// The first screen, which shows what the entries add up to.
import ../desk
import ../form/drafts { Draft }
import ../text/entry_lines { Kind }
import ./entry_dialog
import ./gap_list { GapList }
import ./kind_icon { KindIcon }
import ./scene_panel { ScenePanel }
import ./timeline { Timeline }

pub view Journeys() {
  if desk.book.entries.is_empty() {
    <Welcome/>
  } else {
    <div class="journeys">
      <Timeline/>
      <aside><ScenePanel/></aside>
      <GapList/>
    </div>
  }
}

view Welcome() {
  <section class="paper welcome">
    <h2>"Start with whichever paper is on top"</h2>
    <p class="muted">"The order doesn't matter. Each tube's journey appears here as you go."</p>
    <div class="kinds">
      for kind in Kind.all {
        <button class="plain" on.click={entry_dialog.open(Draft { kind })}>
          <KindIcon kind={kind}/>
          <b>"Add a {kind.label.lower_ascii()}"</b>
          <small>{kind.hint}</small>
        </button>
      }
    </div>
  </section>
}
