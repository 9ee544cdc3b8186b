import test_tabs { css }
import ../page_helpers { open_plan, select, selection }

with test_tabs

test "a lock in another slice is listed, and can be visited or undone from there" {
  tab = open_plan()
  tab.type("Showing", "Shanghai")
  select(tab, "Japan", "Q1")
  tab.click("Lock")
  tab.type("Showing", "All branches")
  select(tab, "Italy", "Year")
  expect tab.texts(css(".locks :is(.link, b)")) == ["Japan · Shanghai · Q1", "60"]
  tab.click("Japan · Shanghai · Q1")
  expect selection(tab) == ["Q1", "Japan"] and tab.count(css("td.locked")) == 1
  tab.click("Unlock Japan · Shanghai · Q1")
  expect tab.count(css("td.locked, .locks li")) == 0
}
