import json
import test_tabs { BrowserTab, css, open_tab }
import ../page_helpers {
  choose_file, choose_update, figure_at, is_marked, japan, locks, moved, new_limits, open_plan,
  open_sample, sample_locks, select, selection, small_print_at, summary, type_over, use_a_button,
  usual_draft,
}

with test_tabs

fn saved(tab: BrowserTab) -> Text? { tab.stored(:unsent, "plan") }

fn floor(tab: BrowserTab) -> Text { tab.texts(css(".slider .floor")).join("") }

test "an update that moves no target is previewed, and saved as one step with the locks" {
  set_time_limit(120s)
  tab = open_sample()
  lines: List<Str> = ["Japan,Beijing,Mar,300,", "Egypt,Chengdu,1月,60,", "Italy,,10,,900"]
  changes: List<Text> = [
    "Japan · Beijing · Mar Booked 276 300",
    "Egypt · Chengdu · Jan Booked 68 60",
    "Italy · Oct Places 793 900",
  ]
  choose_update(tab, lines)
  expect summary(tab)
    == "Preview | Update from week.csv | 119,893 | Grand total, unchanged from 119,893"
  expect tab.is_visible("No target moves") and new_limits(tab) == changes

  tab.click("Accept")
  expect floor(tab) == "Floor 39,957"
  expect locks(tab) == sample_locks
  choose_update(tab, lines)
  expect tab.is_visible("week.csv changes nothing. The plan already has its numbers.")
  expect summary(tab).starts_with("Selected figure")

  tab.click("Undo")
  expect tab.is_visible("Undid the update from week.csv.") and tab.is_disabled("Undo")
  choose_update(tab, lines)
  expect new_limits(tab) == changes
}

test "cells that rise to their bookings are listed, and Discard leaves nothing to undo" {
  set_time_limit(120s)
  tab = open_sample()
  choose_update(tab, ["Japan,Shanghai,Mar,760,", "Iceland,Beijing,Mar,2,"])
  expect summary(tab) == "Preview | Update from week.csv | 119,950 | Grand total, +57 from 119,893"
  expect moved(tab) == ["Japan · Shanghai · Mar 705 760 +55", "Iceland · Beijing · Mar 0 2 +2"]
  expect tab.texts(css(".remarks li")) == ["2 cells stop at confirmed bookings."]

  tab.click("Discard")
  tab.type("Showing", "Shanghai")
  tab.click("Booked")
  expect (figure_at(tab, "Japan", "Mar"), small_print_at(tab, "Japan", "Mar")) == (705, "429")
  expect tab.is_disabled("Undo")
}

test "locking the grand total works an update out again" {
  set_time_limit(120s)
  tab = open_sample()
  choose_update(tab, ["Thailand,,Feb,,1970"])
  expect summary(tab).ends_with("119,549 | Grand total, −344 from 119,893")
  tab.press("l")
  expect summary(tab).ends_with("119,893 | Grand total, unchanged from 119,893")
  expect [("Thailand", "Feb"), ("Iceland", "Year"), ("Japan", "Apr")].map(
    it => figure_at(tab, it.0, it.1)
  ) == [1970, 0, 2461]
  tab.press("l")
  expect summary(tab).ends_with("119,549 | Grand total, −344 from 119,893")
}

const week: List<Str> = ["Japan,Beijing,Jan,14,", "Japan,,Feb,,30", "Japan,Shanghai,Mar,2,90"]

test "the grid shows the new targets, bookings and places left" {
  tab = open_plan()
  choose_update(tab, week)
  months: List<Str> = ["Jan", "Feb", "Mar"]
  expect japan(tab) == [24, 30, 60] and is_marked(tab, "Japan", "Feb", "full")
  expect months.map(it => small_print_at(tab, "Japan", it)) == ["+4", "−10", ""]
  tab.click("Booked")
  expect months.map(it => small_print_at(tab, "Japan", it)) == ["14", "0", "17"]
  tab.click("Places left")
  expect months.map(it => small_print_at(tab, "Japan", it)) == ["76", "full", "30"]

  tab.click(css(".new-limits .link", text: "Japan · Feb"))
  expect selection(tab) == ["Feb", "Japan"]
  tab.press("enter")
  tab.reload()
  tab.click("Places left")
  expect japan(tab) == [24, 30, 60] and small_print_at(tab, "Japan", "Mar") == "30"
}

test "Escape, Discard, Undo and a reload each leave the plan as it was" {
  tab = open_plan()
  before = saved(tab)
  for way in ["Escape", "Discard", "Undo", "reload"] {
    choose_update(tab, week)
    expect japan(tab) == [24, 30, 60] and saved(tab) == before
    match way {
      "Escape" => tab.press("escape")
      "reload" => tab.reload()
      else => tab.click(way)
    }

    expect japan(tab) == [20, 40, 60] and saved(tab) == before and tab.is_disabled("Undo")
  }
}

test "typing waits for an answer, even over the grand total, and there's no slider" {
  tab = open_plan()
  expect tab.count(css("[type=range]")) == 1
  choose_update(tab, week)
  select(tab, "All destinations", "Year")
  tab.press("5")
  expect tab.is_visible(use_a_button) and tab.count(css("#entry")) == 0
  expect tab.count(css("[type=range]")) == 0
    and tab.texts(css(".actions button")) == ["Accept", "Discard"]
  expect japan(tab) == [24, 30, 60]
}

test "choosing a file discards the preview that was open, whatever the file has" {
  tab = open_plan()
  for (line, january) in [
    ("Japan,Beijing,Jan,14,", 24), ("Japan,,Jan,,100", 20), ("Jpan,,1,,", 20),
  ] {
    type_over(tab, "Japan", "Q1", "180")
    choose_update(tab, [line])
    expect japan(tab) == [january, 40, 60]
    choose_update(tab, week)
    choose_update(tab, [line])
    expect japan(tab) == [january, 40, 60]
    tab.press("escape")
  }
}

test "an entry that's open when the file comes doesn't replace the update" {
  tab = open_plan()
  select(tab, "Japan", "Q1")
  tab.press("9")
  choose_update(tab, week)
  expect summary(tab).starts_with("Preview | Update") and tab.count(css("#entry")) == 0
}

test "an update follows another tab's change, and keeps the numbers that the file didn't give" {
  tab = open_plan()
  choose_update(tab, week)
  other = open_tab("/")
  choose_update(other, ["Japan,Beijing,Mar,35,"])
  other.click("Accept")
  expect japan(tab) == [24, 30, 65]
  tab.click("Accept")
  other.click("Booked")
  expect japan(other) == [24, 30, 65] and small_print_at(other, "Japan", "Mar") == "37"
}

test "an update doesn't pass to another destination when another tab opens another plan" {
  tab = open_plan()
  choose_update(tab, week)
  var reordered = usual_draft()
  reordered.catalog.regions.reverse()
  tab.store(:unsent, "plan", json.encode(reordered))
  expect summary(tab).starts_with("Selected figure") and figure_at(tab, "Italy", "Q1") == 120
}

test "a file with one bad line is refused whole" {
  tab = open_plan()
  before = saved(tab)
  for (line, reason) in [
    ("Jpan,Beijing,Mar,5,", "has a destination that isn't in the plan: Jpan"),
    ("Japan,,Apr,5,", "has bookings, but no branch"),
    ("Japan,Beijing,3,310,", "repeats a destination, branch and month"),
    ("Japan,Shanghai,Mar,-5,", "needs a whole number from 0 to 9,999,999 for booked"),
  ] {
    choose_update(tab, ["Japan,Beijing,Mar,300,", line])
    expect tab.is_visible("Nothing was updated from week.csv. Line 3 {reason}.")
    expect summary(tab).starts_with("Selected figure") and saved(tab) == before
  }

  choose_file(tab, "Update", "old.csv", [0xc8, 0xd5, 0xb1, 0xbe])
  expect tab.is_visible(
    "Nothing was updated from old.csv. Save it as \"CSV UTF-8\", and try again."
  )
}

test "an update takes a column whose heading ends in a wide or a non-breaking space" {
  set_time_limit(120s)
  tab = open_sample()
  headings = each("Booked\u{3000},Places", "Booked,Places\u{a0}")
  file = "Destination,Branch,Month,{headings}\nEgypt,Beijing,Jun,50,150"
  choose_file(tab, "Update", "week.csv", file.bytes)
  expect moved(tab) == ["Egypt · Beijing · Jun 23 50 +27"]
  expect new_limits(tab) == ["Egypt · Beijing · Jun Booked 4 50", "Egypt · Jun Places 140 150"]
  tab.click("Accept")
  expect figure_at(tab, "Egypt", "Jun") == 94
    and figure_at(tab, "All destinations", "Year") == 119_920
}

test "a file may have tabs, a column called Bookings is ignored, and a point is a decimal point" {
  set_time_limit(120s)
  tab = open_sample()
  file = "Destination,Branch,Month,Bookings,Places\nIceland,Beijing,Jul,50,1.000"
  choose_file(tab, "Update", "week.tsv", file.replace(",", "\t").bytes)
  expect tab.is_visible("No target moves") and new_limits(tab) == ["Iceland · Jul Places 260 1"]
}
