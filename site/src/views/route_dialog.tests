import test_tabs { css, open_tab }
import ../browsing { open_with, verdicts }
import ../rules/paperwork { reading }

with test_tabs

test "a new record takes the example's place, and is kept" {
  tab = open_tab("/")
  tab.click("Start your own record")
  expect tab.count(css(".alert")) == 0
  tab.type("Route", " South loop ")
  tab.type("First day", "2027-02-03")
  tab.click("Start")
  tab.reload()
  expect tab.texts(css("h1")) == ["South loop"]
    and tab.has_text(css(".heading"), "February 3, 2027")
  expect verdicts(tab) == ["0", "0"] and not tab.is_visible("Start your own record")
}

test "a new record warns of what it replaces, and Undo brings that back" {
  tab = open_with([reading(5, "C", 4)])
  tab.click("Record")
  tab.click("New record")
  expect tab.has_text(css(".alert"), "This replaces Test.")
  tab.click("Start")
  expect tab.texts(css("h1")) == ["Unnamed route"]
  tab.click("Undo")
  expect tab.texts(css("h1")) == ["Test"] and tab.is_visible("1 reading")
}

test "the time allowed between readings decides what's unknown" {
  tab = open_tab("/")
  tab.click("Route details")
  tab.type("Most minutes between readings", "0")
  tab.click("Save")
  expect verdicts(tab) == ["7", "5"]
  tab.type("Most minutes between readings", "90")
  tab.click("Save")
  expect verdicts(tab) == ["9", "3"] and tab.texts(css("h1")) == ["North loop"]
}

test "a saved record that can't be read is reported" {
  tab = open_tab("/")
  tab.store(:unsent, "custody-record", "\{")
  tab.reload()
  expect tab.has_text(css(".banner"), "can't be read")
}

test "a new record keeps the time allowed between readings" {
  tab = open_tab("/")
  tab.click("Start your own record")
  tab.type("Most minutes between readings", "15")
  tab.click("Start")
  tab.click("Receipt")
  expect tab.has_text(css(".receipt"), "more than 15 minutes apart")
}

test "changing a route's name leaves its day and its limit alone" {
  tab = open_with([reading(5, "C", 4)], max_gap: 30)
  tab.click("Route details")
  expect tab.value("First day") == "2027-03-01"
  tab.type("First day", "2027-02-03")
  tab.click("Save")
  tab.click("Route details")
  tab.type("Route", "East loop")
  tab.click("Save")
  tab.click("Receipt")
  expect tab.texts(css(".receipt header p")) == ["East loop, February 3, 2027"]
  expect tab.has_text(css(".receipt"), "more than 30 minutes apart")
}

test "a change of limit can be undone" {
  tab = open_tab("/")
  tab.click("Route details")
  tab.type("Most minutes between readings", "90")
  tab.click("Save")
  expect verdicts(tab) == ["9", "3"]
  tab.click("Undo")
  expect verdicts(tab) == ["7", "5"]
}
