import random
import test_tabs { BrowserTab, css, open_tab, wait }
import ../page_helpers {
  cell_at, choose_update, figure_at, grand_total, japan, notices, open_plan, open_sample, select,
  selection, summary, type_over, use_a_button,
}

with test_tabs

test "the hint works out a change as it's typed" {
  tab = open_plan()
  tab.double_click(css(cell_at(tab, "Japan", "Q1")))
  tab.type("New target", "+10%")
  expect tab.is_visible("132 (+12). Enter previews it.")
  tab.press("escape")
  expect japan(tab) == [20, 40, 60] and tab.is_focused(css("#grid"))
}

test "a mistake keeps the field open, and leaving it changes nothing" {
  tab = open_plan()
  type_over(tab, "Japan", "Q1", "1.5")
  expect tab.is_visible("Travelers come in whole numbers.") and tab.value("New target") == "1.5"
  select(tab, "Italy", "Dec")
  expect tab.is_visible("Nothing changed. Travelers come in whole numbers.")
  expect summary(tab) == "Selected figure | Italy · Dec | 10 | None last year"
}

test "clicking elsewhere previews the entry for the figure that it was typed over" {
  tab = open_plan()
  select(tab, "Japan", "Q1")
  tab.click("Type a new target")
  tab.type("New target", "60")
  select(tab, "Italy", "Dec")
  expect japan(tab) == [10, 20, 30] and selection(tab) == ["Dec", "Italy"]
}

test "Tab previews an entry and hands the keys to the grid, where Enter accepts" {
  set_time_limit(120s)
  tab = open_sample()
  select(tab, "Egypt", "Year")
  for key in ["4", "0", "0", "0", "tab"] { tab.press(key) }
  expect summary(tab).starts_with("Preview | Egypt | 4,000") and tab.is_focused(css("#grid"))
  tab.press("enter")
  expect summary(tab).starts_with("Selected figure") and grand_total(tab) == 120_018
}

test "a second figure can't be typed over until the preview has an answer" {
  tab = open_plan()
  type_over(tab, "Japan", "Q1", "60")
  select(tab, "Italy", "Dec")
  tab.press("5")
  expect notices(tab) == [use_a_button] and not tab.is_visible("New target")
  expect japan(tab) == [10, 20, 30]
}

test "Escape while revising a preview goes back to that preview" {
  tab = open_plan()
  type_over(tab, "Japan", "Q1", "60")
  tab.press("9")
  expect tab.is_visible("New target") and not tab.is_visible("Accept")
  tab.press("escape")
  expect japan(tab) == [10, 20, 30] and tab.is_visible("Accept")
}

test "holding Enter down doesn't accept the preview" {
  tab = open_plan()
  select(tab, "Japan", "Jan")
  tab.press("delete")
  tab.key_down("enter")
  tab.key_repeat("enter")
  tab.key_up("enter")
  expect summary(tab) == "Preview | Japan · Jan | 0 | −20 (−100%) from 20"
}

test "a locked figure says so when it's typed over" {
  tab = open_plan()
  tab.click("Lock")
  tab.press("5")
  expect tab.is_visible("Grand total is locked. Unlock it to type over it.")
  expect tab.is_disabled("Target") and tab.is_disabled("Type a new target")
}

fn is_previewing(tab: BrowserTab, total: Int) -> Bool {
  summary(tab).starts_with("Preview") and grand_total(tab) == total
}

test "typing over a figure doesn't save the update that's open, and gets one notice" {
  set_time_limit(120s)
  tab = open_sample()
  choose_update(tab, ["Thailand,,Feb,,1970"])
  type_over(tab, "Japan", "Mar", "1700")
  tab.press("enter")
  expect is_previewing(tab, 119_549) and notices(tab) == [use_a_button]

  tab.reload()
  select(tab, "Thailand", "Feb")
  expect grand_total(tab) == 119_893 and tab.value("Places, for all branches") == "2,314"
}

// Previews a grand total, and then types over Japan and presses Enter on each.
fn sample_with_typing_turned_away() -> BrowserTab {
  tab = open_sample()
  type_over(tab, "All destinations", "Year", "130000")
  type_over(tab, "Japan", "Year", "20000")
  tab.press("enter")
  select(tab, "All destinations", "Year")
  tab.press("enter")
  tab
}

test "typing over a second figure doesn't save the first one's preview" {
  set_time_limit(120s)
  tab = sample_with_typing_turned_away()
  expect is_previewing(tab, 130_000)
  tab.click("Discard")
  expect grand_total(tab) == 119_893 and tab.is_disabled("Undo")
}

test "after Delete is turned away, the Accept button still accepts, by pointer or by keyboard" {
  set_time_limit(120s)
  tab = open_sample()
  type_over(tab, "Japan", "Mar", "1700")
  for key in ["down", "delete", "enter"] { tab.press(key) }
  expect is_previewing(tab, 119_940)

  if each(true, false) {
    tab.click("Accept")
  } else {
    for _ in 0..20 {
      if not tab.is_focused(css(".actions .primary")) { tab.press("tab") }
    }

    tab.press("enter")
  }

  expect summary(tab).starts_with("Selected figure") and grand_total(tab) == 119_940
  expect figure_at(tab, "South Korea", "Mar") == 604
  tab.click("Undo")
  expect grand_total(tab) == 119_893 and tab.is_disabled("Undo")
}

test "after typing is turned away, Enter accepts another value" {
  set_time_limit(120s)
  tab = sample_with_typing_turned_away()
  type_over(tab, "All destinations", "Year", "125000")
  expect is_previewing(tab, 125_000)
  tab.press("enter")
  tab.reload()
  expect grand_total(tab) == 125_000
}

test "Enter still accepts after only looking around the grid" {
  set_time_limit(120s)
  tab = open_sample()
  type_over(tab, "All destinations", "Year", "130000")
  for _ in 0..6 { tab.press("down") }
  expect selection(tab) == ["Year", "Japan"]
  tab.press("enter")
  tab.reload()
  expect grand_total(tab) == 130_000
}

const typing_keys: List<Str> = ["0", "7", "+", "-", "=", ".", "delete", "backspace", "f2"]

fn stage(tab: BrowserTab) -> Text { tab.texts(css(".stage")).join("") }

fn has_entry(tab: BrowserTab) -> Bool { tab.count(css("#entry")) == 1 }

// With Japan's January locked, the second of each pair can't be placed until that's unlocked.
const entries: List<Str> = ["+10", "250"]
const updates: List<Str> = ["Japan,,Feb,,30", "Japan,,Jan,,15"]

fn open_with_january_locked() -> BrowserTab {
  tab = open_plan()
  select(tab, "Japan", "Jan")
  tab.press("l")
  tab
}

// Presses Enter in the grid, and expects it to save just when it should.
fn expect_enter(tab: BrowserTab, accepts: Bool) {
  (stage_before, saved_before) = (stage(tab), tab.stored(:unsent, "plan"))
  tab.press_in(css("#grid"), "enter")
  if has_entry(tab) { tab.press("escape") }
  expect (tab.stored(:unsent, "plan") != saved_before) == accepts
  expect stage(tab) == if accepts { "Selected figure" } else { stage_before }
}

test "no key that's turned away lets Enter accept, even a change that's only placed afterwards" {
  set_time_limit(120s)
  (is_update, is_blocked) = (each(false, true), each(false, true))
  tab = open_with_january_locked()
  at = if is_blocked { 1 } else { 0 }
  for key in typing_keys {
    if is_update {
      choose_update(tab, [updates[at]])
    } else {
      type_over(tab, "Japan", "Q1", entries[at])
    }

    select(tab, "Japan", "Jan")
    for _ in 0..2 { tab.press(key) }
    expect_enter(tab, false)
    expect notices(tab).size == 1

    tab.press("l")
    tab.press("left")
    expect stage(tab) == "Preview" and selection(tab) == ["Q1", "Japan"]
    for _ in 0..2 { expect_enter(tab, false) }
    expect notices(tab) == [use_a_button]

    tab.press("escape")
    expect stage(tab) == "Selected figure" and notices(tab).is_empty()
    select(tab, "Japan", "Jan")
    tab.press("l")
  }
}

test "Enter accepts a preview if, and only if, no typing has been turned away from it" {
  set_time_limit(120s)
  tab = open_with_january_locked()
  figures: List<(Str, Str)> = [("Japan", "Jan"), ("Japan", "Q1"), ("Italy", "Dec")]
  var draws = random.new(each(0, 1, 2)), was_turned_away = false
  for _ in 0..80 {
    match draws.below(10) {
      0 | 1 => {
        (row, column) = figures[draws.below(figures.size)]
        select(tab, row, column)
        if has_entry(tab) { tab.press("escape") }
      }
      2 | 3 | 4 => {
        tab.press_in(css("#grid"), typing_keys[draws.below(typing_keys.size)])
        if not has_entry(tab) {
          was_turned_away = true
        } else if draws.below(3) == 0 {
          tab.press("escape")
        } else {
          tab.type("New target", entries[draws.below(entries.size)])
          tab.press("enter")
          was_turned_away = false
        }
      }
      5 => {
        choose_update(tab, [updates[draws.below(updates.size)]])
        was_turned_away = false
      }
      6 => tab.press_in(css("#grid"), "l")
      7 => tab.press_in(css("#grid"), "escape")
      else => {
        accepts = stage(tab) == "Preview" and not was_turned_away
        expect_enter(tab, accepts)
        if accepts { tab.click("Undo") }
      }
    }
  }
}

test "an Enter that's meant for an entry doesn't accept the update that took its place" {
  tab = open_plan()
  select(tab, "Japan", "Q1")
  tab.press("9")
  choose_update(tab, [updates[0]])
  expect stage(tab) == "Preview"
  expect_enter(tab, false)
  expect notices(tab) == [use_a_button]
}

test "the notice stays until it's closed, and the next Enter brings it back" {
  tab = open_plan()
  type_over(tab, "Japan", "Q1", "60")
  type_over(tab, "Italy", "Dec", "5")
  wait(1m)
  expect notices(tab) == [use_a_button] and tab.texts(css(".toast :is(button, kbd)")) == ["×"]
  tab.click("Dismiss")
  expect notices(tab).is_empty()
  expect_enter(tab, false)
  expect notices(tab) == [use_a_button]
}

test "in a narrow window, the notice doesn't cover the buttons that it points to" {
  tab = open_sample()
  tab.resize(390, 800)
  type_over(tab, "Yunnan", "Q1", "4200")
  type_over(tab, "Yunnan", "Year", "5")
  expect not tab.bounding_box(css(".toast")).overlaps(tab.bounding_box(css(".actions")))
}

test "an entry that's given up over the preview's own figure isn't another value" {
  tab = open_plan()
  type_over(tab, "Japan", "Q1", "60")
  type_over(tab, "Italy", "Dec", "5")
  select(tab, "Japan", "Q1")
  tab.press("f2")
  tab.press(each("enter", "escape"))
  expect_enter(tab, false)
}

test "Enter accepts a suggestion, or the slider's value, after typing was turned away" {
  set_time_limit(120s)
  tab = sample_with_typing_turned_away()
  if each(true, false) {
    tab.type("Target", "125000")
  } else {
    tab.click("Discard")
    tab.click("“Iceland should bring 1,500.”")
  }

  expect notices(tab).is_empty()
  expect_enter(tab, true)
}

fn accept_years(tab: BrowserTab, targets: [(Str, Str)]) {
  for (destination, target) in targets {
    type_over(tab, destination, "Year", target)
    tab.press("enter")
  }
}

// Japan's, Italy's and Egypt's targets for the year, as they're shown.
fn years(tab: BrowserTab) -> List<Int> {
  ["Japan", "Italy", "Egypt"].map(destination => figure_at(tab, destination, "Year"))
}

// Types a number and presses Enter, wherever the focus is.
fn type_on(tab: BrowserTab, text: Str) {
  for key in text.chars { tab.press("{key}") }
  tab.press("enter")
}

test "typing after a click on Undo goes to the selected figure" {
  set_time_limit(120s)
  tab = open_sample()
  accept_years(tab, [("Japan", "19000"), ("Italy", "5600"), ("Egypt", "4100")])
  tab.click("Undo")
  type_on(tab, "4000")
  expect summary(tab).starts_with("Preview | Egypt | 4,000")
  tab.press("enter")
  tab.reload()
  expect years(tab) == [19_000, 5600, 4000] and grand_total(tab) == 120_306
}

test "typing over a locked figure after a click on Undo says so, and undoes no more" {
  set_time_limit(120s)
  tab = open_sample()
  accept_years(tab, [("Japan", "19000"), ("Egypt", "4100")])
  select(tab, "Hainan", "Q1")
  tab.click("Undo")
  type_on(tab, "7000")
  tab.press("enter")
  expect tab.is_visible("Hainan · Q1 is locked. Unlock it to type over it.")
  expect figure_at(tab, "Hainan", "Q1") == 6434
  expect years(tab) == [19_000, 5489, 3875] and grand_total(tab) == 120_070
}

test "Enter presses a button that was tabbed to, but not Redo after typing" {
  set_time_limit(120s)
  tab = open_sample()
  accept_years(tab, [("Japan", "19000"), ("Egypt", "4100")])
  for _ in 0..30 {
    if not tab.is_focused("Undo") { tab.press("shift+tab") }
  }

  for _ in 0..2 { tab.press("enter") }
  expect years(tab) == [18_823, 5489, 3875]

  select(tab, "Italy", "Year")
  tab.click("Redo")
  type_on(tab, "5600")
  tab.press("enter")
  tab.reload()
  expect years(tab) == [19_000, 5600, 3875]
}

test "typing after dragging the slider previews the typed number" {
  set_time_limit(120s)
  tab = open_sample()
  select(tab, "Egypt", "Year")
  tab.type("Target", "4440")
  expect tab.is_focused("Target")
  type_on(tab, "4400")
  expect summary(tab).starts_with("Preview | Egypt | 4,400")
  expect figure_at(open_tab("/"), "Egypt", "Year") == 3875
  tab.press("enter")
  tab.reload()
  expect figure_at(tab, "Egypt", "Year") == 4400 and grand_total(tab) == 120_418
}

test "without typing, the arrows move the slider, and Enter there accepts" {
  tab = open_plan()
  select(tab, "Japan", "Q1")
  tab.focus("Target")
  for key in ["right", "right", "left", "right", "enter"] { tab.press(key) }
  tab.reload()
  expect figure_at(tab, "Japan", "Q1") == 122
}

test "each key that types in the grid types the same from a button, and no other key does" {
  tab = open_plan()
  for key in typing_keys + ["ctrl+1", "meta+-", "k", "right"] {
    var entries_seen = List<Text?>()
    for control in [css("#grid"), "Export"] {
      tab.press_in(control, key)
      entries_seen.push(if has_entry(tab) { tab.value("New target") } else { none })
      tab.press("escape")
    }

    expect entries_seen[0] == entries_seen[1]
      and (entries_seen[0] is not none) == typing_keys.has(key)
  }
}

test "a text field, a drop-down and a dialog keep their own typing" {
  tab = open_plan()
  select(tab, "Japan", "Mar")
  for field in ["Booked by Beijing", "Rows"] {
    for key in ["7", "backspace"] { tab.press_in(field, key) }
    expect tab.is_focused(field) and not has_entry(tab)
  }

  for button in ["Help", "Start over"] {
    tab.click(button)
    tab.press("7")
    expect tab.count(css("dialog[open]")) == 1 and not has_entry(tab)
    tab.press("escape")
  }

  tab.press("7")
  expect tab.value("New target") == "7"
}
