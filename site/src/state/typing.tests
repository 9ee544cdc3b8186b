import test_tabs { BrowserTab, css }
import ../page_helpers {
  cell_at, choose_update, figure_at, japan, notices, open_plan, open_sample, select, selection,
  summary, type_over,
}

with test_tabs

test "the hint works out a change as it's typed" {
  tab = open_plan()
  tab.double_click(css(cell_at(tab, "Japan", "Q1")))
  tab.type("New target", "+10%")
  expect tab.is_visible("132 (+12). Enter previews it.")
  tab.press("escape")
  expect japan(tab) == [20, 40, 60] and tab.is_focused(css("#grid"))
}

test "a mistake keeps the field open, and leaving it changes nothing" {
  tab = open_plan()
  type_over(tab, "Japan", "Q1", "1.5")
  expect tab.is_visible("Travelers come in whole numbers.") and tab.value("New target") == "1.5"
  select(tab, "Italy", "Dec")
  expect tab.is_visible("Nothing changed. Travelers come in whole numbers.")
  expect summary(tab) == "Selected figure | Italy · Dec | 10 | None last year"
}

test "clicking elsewhere previews the entry for the figure that it was typed over" {
  tab = open_plan()
  select(tab, "Japan", "Q1")
  tab.click("Type a new target")
  tab.type("New target", "60")
  select(tab, "Italy", "Dec")
  expect japan(tab) == [10, 20, 30] and selection(tab) == ["Dec", "Italy"]
}

test "a second figure can't be typed over until the preview has an answer" {
  tab = open_plan()
  type_over(tab, "Japan", "Q1", "60")
  select(tab, "Italy", "Dec")
  tab.press("5")
  expect tab.is_visible("Accept or discard the preview first.") and not tab.is_visible("New target")
  expect japan(tab) == [10, 20, 30]
}

test "Escape while revising a preview goes back to that preview" {
  tab = open_plan()
  type_over(tab, "Japan", "Q1", "60")
  tab.press("9")
  expect tab.is_visible("New target") and not tab.is_visible("Accept")
  tab.press("escape")
  expect japan(tab) == [10, 20, 30] and tab.is_visible("Accept")
}

test "holding Enter down doesn't accept the preview" {
  tab = open_plan()
  select(tab, "Japan", "Jan")
  tab.press("delete")
  tab.key_down("enter")
  tab.key_repeat("enter")
  tab.key_up("enter")
  expect summary(tab) == "Preview | Japan · Jan | 0 | −20 (−100%) from 20"
}

test "a locked figure says so when it's typed over" {
  tab = open_plan()
  tab.click("Lock")
  tab.press("5")
  expect tab.is_visible("Grand total is locked. Unlock it to type over it.")
  expect tab.is_disabled("Target") and tab.is_disabled("Type a new target")
}

fn grand_total(tab: BrowserTab) -> Int { figure_at(tab, "All destinations", "Year") }

fn is_previewing(tab: BrowserTab, total: Int) -> Bool {
  summary(tab).starts_with("Preview") and grand_total(tab) == total
}

test "typing over a figure doesn't save the update that's open, and gets one notice" {
  set_time_limit(120s)
  tab = open_sample()
  choose_update(tab, ["Thailand,,Feb,,1970"])
  type_over(tab, "Japan", "Mar", "1700")
  tab.press("enter")
  expect is_previewing(tab, 119_549) and notices(tab).size == 1

  tab.reload()
  select(tab, "Thailand", "Feb")
  expect grand_total(tab) == 119_893 and tab.value("Places, for all branches") == "2,314"
}

// Previews a grand total, and then types over Japan and presses Enter on each.
fn sample_with_typing_turned_away() -> BrowserTab {
  tab = open_sample()
  type_over(tab, "All destinations", "Year", "130000")
  type_over(tab, "Japan", "Year", "20000")
  tab.press("enter")
  select(tab, "All destinations", "Year")
  tab.press("enter")
  tab
}

test "typing over a second figure doesn't save the first one's preview" {
  set_time_limit(120s)
  tab = sample_with_typing_turned_away()
  expect is_previewing(tab, 130_000)
  tab.click("Discard")
  expect grand_total(tab) == 119_893 and tab.is_disabled("Undo")
}

test "after Delete is turned away, the Accept button still accepts, by pointer or by keyboard" {
  set_time_limit(120s)
  tab = open_sample()
  type_over(tab, "Japan", "Mar", "1700")
  for key in ["down", "delete", "enter"] { tab.press(key) }
  expect is_previewing(tab, 119_940)

  if each(true, false) {
    tab.click("Accept")
  } else {
    for _ in 0..20 {
      if not tab.is_focused("Accept") { tab.press("tab") }
    }

    tab.press("enter")
  }

  expect summary(tab).starts_with("Selected figure") and grand_total(tab) == 119_940
  expect figure_at(tab, "South Korea", "Mar") == 604
  tab.click("Undo")
  expect grand_total(tab) == 119_893 and tab.is_disabled("Undo")
}

test "after typing is turned away, Enter accepts another value" {
  set_time_limit(120s)
  tab = sample_with_typing_turned_away()
  type_over(tab, "All destinations", "Year", "125000")
  expect is_previewing(tab, 125_000)
  tab.press("enter")
  tab.reload()
  expect grand_total(tab) == 125_000
}

test "Enter still accepts after only looking around the grid" {
  set_time_limit(120s)
  tab = open_sample()
  type_over(tab, "All destinations", "Year", "130000")
  for _ in 0..6 { tab.press("down") }
  expect selection(tab) == ["Year", "Japan"]
  tab.press("enter")
  tab.reload()
  expect grand_total(tab) == 130_000
}
