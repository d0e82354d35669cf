import test_tabs { css, in_row, open_tab, role }

with test_tabs

test "every screen fits a phone" {
  tab = open_tab("/")
  tab.resize(360, 740)
  for name in ["Journeys", "Receipt", "Entries"] {
    tab.click(name)
    expect not tab.overflows_horizontally(css("html"))
  }

  pencil = tab.bounding_box(in_row("07:45", "Correct"))
  expect not pencil.overlaps(tab.bounding_box(in_row("07:45", "Remove")))
  tab.click(role(:button, "Pickup slip"))
  expect not tab.overflows_horizontally(css("dialog"))
}

test "a printed receipt leaves out the controls" {
  tab = open_tab("/")
  tab.click("Receipt")
  expect tab.is_visible("Print") and tab.is_visible("Entries")
  tab.set_printing(true)
  expect tab.is_visible("Example receipt")
    and not tab.is_visible("Print")
    and not tab.is_visible("Entries")
}

test "clicking about at random breaks nothing" {
  set_time_limit(120s)
  open_tab("/").run_random_steps(80)
}
