// The page's frame.
import icons { Icon }
import locale
import ./desk
import ./views/receipt_sheet { ReceiptSheet }

view Page() {
  <div class="app">
    <header class="top-bar screen-only">
      <span class="brand"><Icon name={icons.test_tubes}/>"Specimen Custody Form"</span>
    </header>
    <main>
      <Heading/>
      <ReceiptSheet/>
    </main>
  </div>
}

view Heading() {
  <div class="heading screen-only">
    <hgroup>
      <h1>{desk.record.route}</h1>
      <p>{locale.date(desk.record.date, :long)}</p>
    </hgroup>
    <dl class="verdicts">
      <div class="intact"><dt>"intact"</dt><dd>"{desk.outcome.intact.size}"</dd></div>
      <div class="referred">
        <dt>"for the laboratory's decision"</dt><dd>"{desk.outcome.referred.size}"</dd>
      </div>
    </dl>
  </div>
}
