// The button that gives a figure last year's shape.
import test_tabs { BrowserTab, css, open_tab, role }
import ../page_helpers {
  figure_at, figures, is_marked, japan, moved, notices, open_plan, open_sample, select, selection,
  summary, type_over, use_a_button,
}

with test_tabs

const button = "Last year's shape"

fn press_for(tab: BrowserTab, row: Str, column: Str) {
  if selection(tab) != [column, row] { select(tab, row, column) }
  tab.click(button)
}

fn nothing_moves(name: Str) -> Text {
  "Nothing would move. {name} is as near to last year's shape as it can be."
}

// Reads one branch's figure, and then shows all the branches again.
fn cell(tab: BrowserTab, row: Str, branch: Str, month: Str) -> Int {
  tab.type("Showing", branch)
  travelers = figure_at(tab, row, month)
  tab.type("Showing", "All branches")
  travelers
}

test "a spoiled row is put right in one step" {
  set_time_limit(120s)
  tab = open_sample()
  tab.type("Showing", "Beijing")
  type_over(tab, "Iceland", "Mar", "2")
  tab.click("Accept")
  tab.type("Showing", "All branches")
  type_over(tab, "Iceland", "Year", "300")
  tab.click("Accept")
  expect cell(tab, "Iceland", "Beijing", "Mar") == 120

  press_for(tab, "Iceland", "Year")
  tab.click("Accept")
  tab.reload()
  expect figure_at(tab, "Iceland", "Year") == 300
  expect figure_at(tab, "All destinations", "Year") == 120_193
  expect cell(tab, "Iceland", "Beijing", "Mar") is 6 | 7
  expect cell(tab, "Iceland", "Shanghai", "Mar") is 7 | 8
  expect cell(tab, "Iceland", "Shanghai", "Jul") is 17 | 18
}

test "the preview says that it's last year's shape, and lists every cell that would move" {
  set_time_limit(120s)
  tab = open_sample()
  tab.type("Showing", "Shanghai")
  press_for(tab, "South Korea", "Q3")
  expect summary(tab)
    == "Preview | South Korea · Shanghai · Q3 | 1,022 | Last year's shape, at the same total"
  expect is_marked(tab, "South Korea", "Q3", "reshaped")
    and not tab.is_visible(role(:button, button))

  [july, august, september] =
    ["Jul", "Aug", "Sep"].map(it => figure_at(tab, "South Korea", it)) else panic("there are three")
  expect july is 383 | 384 and august is 414 | 415 and september is 223 | 224
  expect july + august + september == 1022
  expect moved(tab) == [
    "South Korea · Shanghai · Jul 372 {july} +{july - 372}",
    "South Korea · Shanghai · Aug 431 {august} −{431 - august}",
    "South Korea · Shanghai · Sep 219 {september} +{september - 219}",
  ]
}

test "in a region's month, only the branches trade" {
  set_time_limit(120s)
  tab = open_sample()
  before = figures(tab)
  press_for(tab, "Long haul", "Sep")
  tab.click("Accept")
  expect figures(tab) == before
  expect cell(tab, "Italy", "Beijing", "Sep") is 192 | 193
  expect cell(tab, "Italy", "Shanghai", "Sep") is 207 | 208
}

test "the shape isn't saved until it's accepted" {
  set_time_limit(120s)
  tab = open_sample()
  press_for(tab, "Egypt", "Year")
  expect summary(tab) == "Preview | Egypt | 3,875 | Last year's shape, at the same total"
  expect cell(tab, "Egypt", "Beijing", "Feb") is 222 | 223
  if each(true, false) { tab.click("Discard") } else { tab.reload() }
  expect cell(tab, "Egypt", "Beijing", "Feb") == 233 and tab.is_disabled("Undo")
}

test "accepting is one step for Undo, and a second press moves nothing" {
  set_time_limit(120s)
  tab = open_sample()
  press_for(tab, "Egypt", "Year")
  tab.press("enter")
  expect notices(tab) == ["Egypt is now in last year's shape."]
  tab.click(button)
  expect summary(tab).starts_with("Selected figure") and notices(tab)[0] == nothing_moves("Egypt")

  tab.click("Undo")
  expect tab.is_visible("Undid giving Egypt last year's shape.")
  expect cell(tab, "Egypt", "Beijing", "Feb") == 233 and tab.is_disabled("Undo")
}

test "typing or dragging another value starts an ordinary preview in its place" {
  set_time_limit(120s)
  tab = open_sample()
  press_for(tab, "Egypt", "Year")
  if each(true, false) {
    type_over(tab, "Egypt", "Year", "4000")
  } else {
    tab.type("Target", "4000")
  }

  expect summary(tab) == "Preview | Egypt | 4,000 | +125 (+3.2%) from 3,875"
  expect cell(tab, "Egypt", "Beijing", "Feb") is 240 | 241
}

test "if no cell would move, the page only says so, in one notice" {
  set_time_limit(120s)
  tab = open_sample()
  for (row, branch, column, name) in [
    ("Japan", "Beijing", "Mar", "Japan · Beijing · Mar"),
    ("East Asia", "Beijing", "Mar", "East Asia · Beijing · Mar"),
    ("Iceland", "All branches", "Year", "Iceland"),
  ] {
    tab.type("Showing", branch)
    for _ in 0..2 { press_for(tab, row, column) }
    expect notices(tab) == [nothing_moves(name)]
    expect summary(tab).starts_with("Selected figure") and tab.is_disabled("Undo")
  }

  press_for(tab, "Egypt", "Year")
  expect notices(tab).is_empty()
}

// In the usual plan, Japan's first quarter is 20, 40 and 60, and was level last year.
fn previewing_japan() -> BrowserTab {
  tab = open_plan()
  press_for(tab, "Japan", "Q1")
  expect japan(tab) == [40, 40, 40]
  tab
}

test "a locked figure is reshaped, and stays locked" {
  tab = open_plan()
  select(tab, "Japan", "Q1")
  for key in ["l", "5"] { tab.press(key) }
  tab.click(button)
  tab.press("enter")
  tab.reload()
  expect japan(tab) == [40, 40, 40] and is_marked(tab, "Japan", "Q1", "locked")
}

test "Accept and lock saves the shape and the lock as one step" {
  tab = previewing_japan()
  tab.click("Accept and lock")
  expect japan(open_tab("/")) == [40, 40, 40] and is_marked(tab, "Japan", "Q1", "locked")
  tab.click("Undo")
  expect japan(tab) == [20, 40, 60] and tab.count(css("td.locked")) == 0
}

test "a double click doesn't also press the button that takes its place" {
  set_time_limit(120s)
  tab = open_sample()
  tab.double_click(button)
  expect summary(tab).starts_with("Preview")
}

test "a lock works the shape out again, even if that leaves nothing to move" {
  tab = previewing_japan()
  tab.press("l")
  expect japan(tab) == [40, 40, 40] and is_marked(tab, "Japan", "Q1", "locked")
  select(tab, "Japan", "Jan")
  tab.press("l")
  expect japan(tab) == [20, 50, 50]
  select(tab, "Japan", "Feb")
  tab.press("l")
  expect japan(tab) == [20, 40, 60] and tab.is_visible("No target moves")

  tab.click("Accept")
  tab.click("Undo")
  expect tab.is_visible("Undid locking Japan · Feb.")
}

test "typing over another figure waits, and then Enter doesn't accept the shape" {
  tab = previewing_japan()
  type_over(tab, "Italy", "Dec", "5")
  expect summary(tab).starts_with("Preview | Japan · Q1") and notices(tab) == [use_a_button]
  expect japan(open_tab("/")) == [20, 40, 60]
}

test "Escape, Undo and typing the figure's own total each drop the preview" {
  tab = previewing_japan()
  match each(0..3) {
    0 => tab.press("escape")
    1 => tab.click("Undo")
    else => type_over(tab, "Japan", "Q1", "120")
  }

  expect summary(tab).starts_with("Selected figure") and japan(tab) == [20, 40, 60]
}

test "the shape follows another tab's change, and keeps the total that it leaves" {
  tab = previewing_japan()
  other = open_tab("/")
  type_over(other, "Japan", "Jan", "50")
  other.click("Accept")
  expect summary(tab) == "Preview | Japan · Q1 | 150 | Last year's shape, at the same total"
  tab.click("Accept")
  expect japan(other) == [50, 50, 50]
}

test "Help explains the button" {
  tab = open_plan()
  tab.click("Help")
  expect tab.has_text(css(".help"), "“{button}” mends a figure")
}
