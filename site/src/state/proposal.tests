import json
import test_tabs { css, open_tab }
import ../page_helpers {
  figure_at, is_marked, japan, open_plan, select, small_print_at, summary, type_over, usual_draft,
}

with test_tabs

test "a preview shows each new figure and its change, and only Accept keeps it" {
  tab = open_plan()
  type_over(tab, "Japan", "Q1", "180")
  expect summary(tab) == "Preview | Japan · Q1 | 180 | +60 (+50.0%) from 120"
  expect japan(tab) == [30, 60, 90] and figure_at(tab, "Asia", "Year") == 390
  expect ["Jan", "Mar", "Apr", "Year"].map(it => small_print_at(tab, "Japan", it))
    == ["+10", "+30", "", "+60"]

  // Three months, a quarter and the year, for Japan, Asia and all destinations.
  expect tab.count(css("td.rises")) == 15 and tab.count(css("td.falls")) == 0
  expect japan(open_tab("/")) == [20, 40, 60]

  tab.click("Accept")
  expect summary(tab) == "Selected figure | Japan · Q1 | 180 | +650% on last year's 24"
  tab.reload()
  expect japan(tab) == [30, 60, 90]
}

test "Escape, Discard and Undo each drop a preview, and nothing else" {
  tab = open_plan()
  type_over(tab, "Japan", "Q1", "-50%")
  tab.press("enter")
  for way in 0..3 {
    type_over(tab, "Japan", "Q1", "120")
    expect japan(tab) == [20, 40, 60]
    if way == 0 {
      tab.press("escape")
    } else {
      tab.click(if way == 1 { "Discard" } else { "Undo" })
    }

    expect japan(tab) == [10, 20, 30]
  }

  tab.click("Undo")
  expect japan(tab) == [20, 40, 60] and tab.is_visible("Undid setting Japan · Q1 to 60.")
}

test "locking a figure during a preview spreads the change around it" {
  tab = open_plan()
  type_over(tab, "Japan", "Q1", "160")
  select(tab, "Japan", "Feb")
  tab.press("l")
  expect japan(tab) == [30, 40, 90]
  tab.press("l")
  expect japan(tab) == [27, 53, 80]
}

test "a total that's accepted and locked makes its months trade" {
  tab = open_plan()
  type_over(tab, "Japan", "Q1", "180")
  tab.click("Accept and lock")
  type_over(tab, "Japan", "Jan", "80")
  expect japan(tab) == [80, 40, 60] and is_marked(tab, "Japan", "Feb", "falls")
  expect figure_at(tab, "Japan", "Q1") == 180
}

test "a preview marks the figures that it brings to a ceiling or a floor" {
  tab = open_plan()
  expect tab.count(css("td.full, td.floored")) == 0
  type_over(tab, "Japan", "Q1", "218")
  expect japan(tab) == [48, 70, 100] and tab.count(css("td.full")) == 2
  expect is_marked(tab, "Japan", "Feb", "full")
  type_over(tab, "Japan", "Q1", "30")
  expect japan(tab) == [2, 4, 24] and is_marked(tab, "Japan", "Mar", "floored")
}

test "a preview stays while the grid is turned" {
  tab = open_plan()
  type_over(tab, "Japan", "Q1", "180")
  tab.type("Rows", "Branch")
  expect small_print_at(tab, "Shanghai", "Feb") == "+10"
  tab.click("Accept")
  expect figure_at(tab, "Shanghai", "Feb") == 30 + 5 + 5
}

test "the slider runs from the floor to the ceiling, and previews as it goes" {
  tab = open_plan()
  select(tab, "Japan", "Q1")
  expect tab.texts(css(".slider span")) == ["Floor 24", "Ceiling 270"]
  expect tab.value("Target") == "120"
  expect (tab.attribute("Target", "min"), tab.attribute("Target", "max"))
    == (some("24"), some("270"))
  tab.type("Target", "270")
  expect japan(tab) == [100, 70, 100]
  tab.type("Target", "120")
  expect summary(tab).starts_with("Selected figure")
}

test "a preview follows a change from another tab, so accepting it loses nothing" {
  tab = open_plan()
  type_over(tab, "Japan", "Q1", "160")
  other = open_tab("/")
  type_over(other, "Japan", "Feb", "60")
  other.click("Accept and lock")
  expect japan(tab) == [25, 60, 75]
  tab.click("Accept")
  expect japan(other) == [25, 60, 75]
}

test "a preview doesn't pass to another destination when another tab opens another plan" {
  tab = open_plan()
  type_over(tab, "Japan", "Q1", "180")
  var reordered = usual_draft()
  reordered.catalog.regions.reverse()
  tab.store(:unsent, "plan", json.encode(reordered))
  expect summary(tab).starts_with("Selected figure") and figure_at(tab, "Italy", "Q1") == 120
}

test "locking the figure that was just typed doesn't throw its preview away" {
  tab = open_plan()
  type_over(tab, "Japan", "Q1", "180")
  tab.click("Lock")
  expect tab.is_visible("To hold the new value, choose “Accept and lock”.")
  expect japan(tab) == [30, 60, 90] and tab.count(css("td.locked")) == 0
}

test "the slider stays on its figure when the selection has wandered, and Enter accepts it" {
  tab = open_plan()
  type_over(tab, "Japan", "Q1", "180")
  select(tab, "Italy", "Dec")
  tab.type("Target", "120")
  tab.type("Target", "60")
  tab.press_in("Target", "enter")
  expect summary(tab).starts_with("Selected figure | Japan · Q1 | 60")
}

test "previews, refusals and discards leave what's saved exactly as it was" {
  tab = open_plan()
  saved = tab.stored(:unsent, "plan")
  for (entry, stage) in [
    ("180", "Preview"), ("9999", "Can't be placed"), ("0", "Can't be placed"),
  ] {
    type_over(tab, "Japan", "Q1", entry)
    expect summary(tab).starts_with(stage) and tab.stored(:unsent, "plan") == saved

    // On the slider, Enter accepts a preview, but there's nothing to accept in a refusal.
    if stage == "Preview" { tab.type("Target", "200") } else { tab.press_in("Target", "enter") }
    tab.click("Discard")
    expect tab.stored(:unsent, "plan") == saved and tab.is_disabled("Undo")
  }

  type_over(tab, "Japan", "Q1", "180")
  tab.click("Accept")
  expect tab.stored(:unsent, "plan") != saved
}
