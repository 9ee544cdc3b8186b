import test_tabs { css }
import ../page_helpers { cell_at, japan, open_plan, select, selection, summary, type_over }

with test_tabs

test "the hint works out a change as it's typed" {
  tab = open_plan()
  tab.double_click(css(cell_at(tab, "Japan", "Q1")))
  tab.type("New target", "+10%")
  expect tab.is_visible("132 (+12). Enter previews it.")
  tab.press("escape")
  expect japan(tab) == [20, 40, 60] and tab.is_focused(css("#grid"))
}

test "a mistake keeps the field open, and leaving it changes nothing" {
  tab = open_plan()
  type_over(tab, "Japan", "Q1", "1.5")
  expect tab.is_visible("Travelers come in whole numbers.") and tab.value("New target") == "1.5"
  select(tab, "Italy", "Dec")
  expect tab.is_visible("Nothing changed. Travelers come in whole numbers.")
  expect summary(tab) == "Selected figure | Italy · Dec | 10 | None last year"
}

test "clicking elsewhere previews the entry for the figure that it was typed over" {
  tab = open_plan()
  select(tab, "Japan", "Q1")
  tab.click("Type a new target")
  tab.type("New target", "60")
  select(tab, "Italy", "Dec")
  expect japan(tab) == [10, 20, 30] and selection(tab) == ["Dec", "Italy"]
}

test "a second figure can't be typed over until the preview has an answer" {
  tab = open_plan()
  type_over(tab, "Japan", "Q1", "60")
  select(tab, "Italy", "Dec")
  tab.press("5")
  expect tab.is_visible("Accept or discard the preview first.") and not tab.is_visible("New target")
  expect japan(tab) == [10, 20, 30]
}

test "Escape while revising a preview goes back to that preview" {
  tab = open_plan()
  type_over(tab, "Japan", "Q1", "60")
  tab.press("9")
  expect tab.is_visible("New target") and not tab.is_visible("Accept")
  tab.press("escape")
  expect japan(tab) == [10, 20, 30] and tab.is_visible("Accept")
}

test "holding Enter down doesn't accept the preview" {
  tab = open_plan()
  select(tab, "Japan", "Jan")
  tab.press("delete")
  tab.key_down("enter")
  tab.key_repeat("enter")
  tab.key_up("enter")
  expect summary(tab) == "Preview | Japan · Jan | 0 | −20 (−100%) from 20"
}

test "a locked figure says so when it's typed over" {
  tab = open_plan()
  tab.click("Lock")
  tab.press("5")
  expect tab.is_visible("Grand total is locked. Unlock it to type over it.")
  expect tab.is_disabled("Target") and tab.is_disabled("Type a new target")
}
