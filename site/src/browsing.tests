// Steps that the page tests share.
import json
import test_tabs { BrowserTab, css, open_tab }
import time
import ./rules/entry { Entry }
import ./rules/logbook { Interval }
import ./rules/paperwork { book_of }
import ./rules/records { Record }

// Opens the page with these entries already saved.
pub fn open_with(entries: [Entry], max_gap: Interval = 60) -> BrowserTab {
  var book = book_of(entries)
  book.max_gap = max_gap
  date = time.Date { year: 2027, month: 3, day: 1 }
  tab = open_tab("/")
  tab.store(:unsent, "custody-record", json.encode(Record { route: "Test", date, book }))

  tab.reload()
  tab
}

// Returns the numbers of intact and of referred tubes, as the heading has them.
pub fn verdicts(tab: BrowserTab) -> List<Text> { tab.texts(css(".verdicts dd")) }
