import json
import test_tabs { css, open_tab }
import ../page_helpers {
  figure_at, grand_total, is_marked, open_plan, open_sample, select, type_over, usual_draft,
}

with test_tabs

test "a lock shows whichever way the grid is turned, and outlasts a reload" {
  tab = open_plan()
  select(tab, "Japan", "Q1")
  tab.press("l")
  tab.reload()
  tab.click("Swap rows and columns")
  expect is_marked(tab, "Q1", "Japan", "locked") and tab.count(css("td.locked")) == 1
  select(tab, "Q1", "Japan")
  tab.click("Unlock")
  expect tab.count(css("td.locked")) == 0
}

test "holding L down locks a figure, and leaves it locked" {
  tab = open_plan()
  tab.key_down("l")
  tab.key_repeat("l")
  tab.key_up("l")
  expect is_marked(tab, "All destinations", "Year", "locked")
}

test "holding a key down saves just what one press of it does" {
  set_time_limit(120s)
  (key, has_preview) = (each("l", "enter", "escape", "delete"), each(false, true))
  tab = open_plan()
  if has_preview { type_over(tab, "Japan", "Q1", "180") }
  select(tab, "Japan", "Feb")
  tab.key_down(key)
  after_one_press = tab.stored(:unsent, "plan")
  for _ in 0..3 {
    tab.key_repeat(key)
    expect tab.stored(:unsent, "plan") == after_one_press
  }
}

test "undo and redo go a step at a time, and say what they did" {
  tab = open_plan()
  expect tab.is_disabled("Undo") and tab.is_disabled("Redo")
  tab.click("Lock")
  select(tab, "Italy", "May")
  tab.click("Lock")
  tab.press("ctrl+z")
  expect tab.is_visible("Undid locking Italy · May.") and tab.count(css("td.locked")) == 1
  tab.click("Undo")
  expect tab.is_visible("Undid locking Grand total.") and tab.is_disabled("Undo")
  tab.click("Redo")
  expect tab.is_visible("Redid locking Grand total.")
  expect is_marked(tab, "All destinations", "Year", "locked")
}

test "undo keeps 200 steps" {
  set_time_limit(240s)
  tab = open_sample()
  type_over(tab, "Egypt", "Year", "4000")
  tab.click("Accept")
  select(tab, "Japan", "Year")
  for _ in 0..200 { tab.press("l") }
  for _ in 0..199 { tab.press("ctrl+z") }
  expect is_marked(tab, "Japan", "Year", "locked") and tab.is_enabled("Undo")
  tab.press("ctrl+z")
  expect not is_marked(tab, "Japan", "Year", "locked") and tab.is_disabled("Undo")
  expect figure_at(tab, "Egypt", "Year") == 4000 and grand_total(tab) == 120_018
}

test "another tab's change shows here, and can't be erased by undo" {
  tab = open_plan()
  tab.click("Lock")
  other = open_tab("/")
  select(other, "Italy", "May")
  other.click("Lock")
  expect tab.count(css("td.locked")) == 2 and tab.is_disabled("Undo")
}

test "a saved plan that breaks a rule isn't used" {
  var draft = usual_draft()
  draft.booked[0] = 11
  tab = open_plan(draft)
  expect tab.is_visible("The plan that was saved here can't be read, so this is the sample.")
  expect figure_at(tab, "Yunnan", "Year") > 0
}

test "a plan that an earlier version saved is opened, changed and undone like any other" {
  tab = open_tab("/")
  tab.store(:local, "plan", json.encode(usual_draft()))
  tab.reload()
  tab.click("Lock")
  tab.click("Undo")
  expect figure_at(tab, "Japan", "Q1") == 120 and tab.count(css("td.locked")) == 0
  tab.click("Redo")
  tab.reload()
  expect figure_at(tab, "Japan", "Q1") == 120 and tab.count(css("td.locked")) == 1

  // It doesn't come back once it has been replaced, even by the sample.
  tab.click("Start over")
  tab.click("Replace")
  tab.reload()
  expect figure_at(tab, "Yunnan", "Year") > 0
}

test "a plan that can't be read says so, wherever it was saved, and no older one is passed off for it" {
  tab = open_tab("/")
  tab.store(:local, "plan", json.encode(usual_draft()))
  tab.store(each(:local, :unsent), "plan", "damaged")
  tab.reload()
  expect tab.is_visible("The plan that was saved here can't be read, so this is the sample.")
  expect figure_at(tab, "Yunnan", "Year") > 0
}

test "when the browser won't save, the work goes on and the planner is told" {
  tab = open_plan()
  tab.set_storage_full(true)
  tab.click("Lock")
  expect tab.count(css("td.locked")) == 1 and tab.screen().contains("saved")

  // The plan that's still in storage isn't taken for another tab's.
  select(tab, "Italy", "May")
  tab.click("Lock")
  expect tab.count(css("td.locked")) == 2
  tab.set_storage_full(false)
  select(tab, "Italy", "Jun")
  tab.click("Lock")
  tab.reload()
  expect tab.count(css("td.locked")) == 3
}
