// The first screen, which shows what the entries add up to.
import ../desk
import ./gap_list { GapList }
import ./scene_panel { ScenePanel }
import ./timeline { Timeline }

pub view Journeys() {
  if desk.book.entries.is_empty() {
    <section class="paper empty">
      <h2>"Start with whichever paper is on top"</h2>
      <p>
        "Add pickup slips, repackings, handovers, cooler readings and the delivery in any order. Each tube's journey appears here as you go."
      </p>
    </section>
  } else {
    <div class="journeys">
      <Timeline/>
      <aside><ScenePanel/></aside>
      <GapList/>
    </div>
  }
}
