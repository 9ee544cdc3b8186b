import test_tabs { BrowserTab, css, open_tab }
import ../page_helpers {
  choose_file, figure_at, moved, open_plan, open_sample, select, selection, small_print_at, summary,
  type_over,
}
import ../rules/helpers { small_draft }
import ../rules/sample { xian_file }
import ../rules/scope { Count }

with test_tabs

fn remarks(tab: BrowserTab) -> List<Text> { tab.texts(css(".remarks li")) }

test "every cell that would move is listed, and no other" {
  tab = open_plan()
  tab.type("Showing", "Beijing")
  select(tab, "Japan", "Feb")
  tab.click("Lock")
  type_over(tab, "Japan", "Q1", "-22")
  expect moved(tab) == ["Japan · Beijing · Jan 10 3 −7", "Japan · Beijing · Mar 30 15 −15"]
  expect tab.is_visible("2 cells move") and remarks(tab) == ["1 cell stops at confirmed bookings."]
}

test "cells that move out of sight are listed too, and a click goes to one" {
  tab = open_plan()
  select(tab, "Japan", "Jan")
  tab.click("Lock")
  tab.type("Showing", "Beijing")
  type_over(tab, "Japan", "Jan", "14")
  expect moved(tab) == ["Japan · Beijing · Jan 10 14 +4", "Japan · Shanghai · Jan 10 6 −4"]
  expect remarks(tab) == ["1 other cell moves to keep a locked total."]
  tab.type("Showing", "All branches")
  expect [small_print_at(tab, "Japan", "Jan"), small_print_at(tab, "Japan", "Feb")] == ["±0", ""]

  tab.click("Q1")
  tab.click("Japan · Shanghai · Jan")
  expect selection(tab) == ["Jan", "Japan"] and figure_at(tab, "Japan", "Jan") == 6
}

test "under a lock, a branch can pass its Ceiling, since the other branches give way" {
  set_time_limit(120s)
  tab = open_sample()
  select(tab, "Japan", "Apr")
  tab.press("l")
  tab.type("Showing", "Beijing")
  expect summary(tab).starts_with("Selected figure | Japan · Beijing · Apr | 709")
  expect tab.texts(css(".slider .ceiling")) == ["Ceiling 709"]
  type_over(tab, "Japan", "Apr", "+100")
  expect remarks(tab) == ["3 other cells move to keep a locked total."]
  tab.type("Columns", "Branch")
  tab.type("Showing", "Apr")
  expect ["Beijing", "Shanghai", "Guangzhou", "Chengdu"].map(it => figure_at(tab, "Japan", it))
    == [809, 1049, 340, 263]
}

test "the preview says where an empty row's shape came from" {
  tab = open_plan()
  type_over(tab, "Iceland", "Year", "120")
  expect [figure_at(tab, "Iceland", "Jun"), figure_at(tab, "Iceland", "Jul")] == [30, 90]
  expect remarks(tab) == ["4 empty cells borrow last year's shape."]
  type_over(tab, "Iceland", "Year", "160")
  expect remarks(tab)
    == ["1 destination's month fills up.", "4 empty cells borrow last year's shape."]
  tab.press("escape")
  type_over(tab, "Iceland", "Q1", "30")
  expect remarks(tab) == ["6 empty cells have no history, so the spread is even."]
}

test "a month that was already full isn't said to fill, and a borrowed region is named" {
  tab = open_plan(small_draft([("Japan", 10)], last_year: [("Italy", 1)], places: [
    ("Japan//Jan", 20),
  ]))
  type_over(tab, "Japan", "Q1", "80")
  expect tab.is_visible("4 cells move") and remarks(tab).is_empty()
  tab.press("escape")
  type_over(tab, "Iceland", "Jan", "2")
  expect remarks(tab) == ["2 empty cells borrow the region's shape from last year."]
}

test "cells that borrow from the region are counted together, and apart from the destination's" {
  history: [(Str, Count)] = [
    ("Iceland/Shanghai/Jan", 1), ("Italy/Beijing/Feb", 1), ("Italy/Shanghai/Mar", 1),
  ]
  tab = open_plan(small_draft([], last_year: history, places: [("", 4)]))
  tab.type("Showing", "Beijing")
  type_over(tab, "Iceland", "Q1", "10")
  expect ["Jan", "Feb", "Mar"].map(month => figure_at(tab, "Iceland", month)) == [4, 4, 2]
  expect remarks(tab) == [
    "2 destinations' months fill up.",
    "1 empty cell borrows the destination's shape from last year.",
    "2 empty cells borrow the region's shape from last year.",
  ]
}

test "a new branch is said to borrow its destination's shape" {
  tab = open_tab("/")
  choose_file(tab, "Import", "xian.csv", xian_file().bytes)
  tab.click("Replace")
  tab.type("Showing", "Xi'an")
  type_over(tab, "Xinjiang", "Year", "936")
  expect remarks(tab) == ["12 empty cells borrow the destination's shape from last year."]
  expect [figure_at(tab, "Xinjiang", "Feb"), figure_at(tab, "Xinjiang", "Apr")] == [26, 37]
}

test "last year's shape says which cells borrowed theirs, whether or not they were empty" {
  north = """
    Region,Destination,Branch,Month,Target,Booked,Last year,Places
    North,Harbin,Beijing,Jan,50,0,300,1000
    North,Harbin,Beijing,Feb,110,0,100,1000
    North,Harbin,Shanghai,Jan,40,0,0,1000
    North,Mohe,Beijing,Jan,0,0,0,1000
    North,Mohe,Beijing,Feb,80,0,0,1000
    """
  tab = open_plan()
  choose_file(tab, "Import", "north.csv", north.bytes)
  tab.click("Replace")
  tab.click("Last year's shape")
  expect remarks(tab) == ["2 cells borrow the region's shape from last year."]
  expect moved(tab) == [
    "Harbin · Beijing · Jan 50 150 +100",
    "Harbin · Beijing · Feb 110 50 −60",
    "Harbin · Shanghai · Jan 40 0 −40",
    "Mohe · Beijing · Jan 0 60 +60",
    "Mohe · Beijing · Feb 80 20 −60",
  ]

  tab.click("Accept")
  expect figure_at(tab, "North", "Year") == 280
  tab.type("Showing", "Beijing")
  expect ["Harbin", "Mohe"].map(row => (figure_at(tab, row, "Jan"), figure_at(tab, row, "Feb")))
    == [(150, 50), (60, 20)]
}

test "last year's shape says where it met a limit, or had no history to go by" {
  tab = open_plan(
    small_draft(
      [("Japan//Q1", 10), ("Italy//Jan", 3)],
      booked: [("Japan//Jan", 8)],
      last_year: [("Japan//Jan", 1), ("Japan//Feb", 3), ("Japan//Mar", 9)],
      places: [("Japan//Mar", 22)],
    )
  )
  select(tab, "All destinations", "Q1")
  tab.click("Last year's shape")
  expect remarks(tab) == [
    "1 destination's month fills up.",
    "2 cells stop at confirmed bookings.",
    "6 cells have no history, so the spread is even.",
  ]
}

test "a change of six digits stays on one line in the list" {
  heights = [1000, 123_456].map(target => {
    tab = open_plan(small_draft([("", target)], places: [("", 999_999)]))
    type_over(tab, "Japan", "Jan", "+100%")
    tab.bounding_box(css(".changes tbody tr:has(.link):nth-of-type(2) b")).height
  })

  expect heights[1] == heights[0]
}
