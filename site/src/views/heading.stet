// The route's name, and how many of its tubes are intact.
import icons { Icon }
import locale
import ../desk
import ../files
import ./route_dialog

pub view Heading() {
  <div class="heading screen-only">
    <hgroup>
      <h1>{desk.record.route}</h1>
      <p>
        {locale.date(desk.record.date, :long)}
        <button class="ghost small" on.click={route_dialog.amend_record()}>
          <Icon name={icons.pencil}/>"Route details"
        </button>
      </p>
    </hgroup>
    <dl class="verdicts">
      <div class="intact"><dt>"intact"</dt><dd>"{desk.outcome.intact.size}"</dd></div>
      <div class="referred">
        <dt>"for the laboratory's decision"</dt><dd>"{desk.outcome.referred.size}"</dd>
      </div>
    </dl>
  </div>
}

pub view Banner() {
  // A tab that's open when the stored text is spoiled goes on showing its record.
  live shown = if desk.record.is_example { "the example" } else { "the last one that could be" }

  if desk.is_unreadable or desk.record.is_example {
    <p class="banner screen-only">
      if desk.is_unreadable {
        <b role="alert">
          "The record that was saved in this browser can't be read, so this is {@shown}."
        </b>
        <button class="link" on.click={files.save_stored_text()}>"Download the stored text"</button>
      } else {
        <span>
          <b>"This is an example."</b>
          " Each tube's journey was pieced together from a pile of slips and cooler readings."
        </span>
      }
      <button class="link" on.click={route_dialog.start_record()}>"Start your own record"</button>
    </p>
  }
}
