import test_tabs { BrowserTab, css }
import ../page_helpers {
  choose_file, choose_update, moved, new_limits, open_plan, open_sample, rows_of, type_over,
}

with test_tabs

fn open_harbin() -> BrowserTab {
  file = """
    Region,Destination,Branch,Month,Target,Booked,Last year,Places
    North,Harbin,Beijing,Jan,20,5,10,30
    North,Harbin,Beijing,Feb,40,0,10,50
    """
  tab = open_sample()
  choose_file(tab, "Import", "harbin.csv", file.bytes)
  tab.click("Replace")
  tab
}

test "the lists of changes name a plan's only destination and branch, and the others don't" {
  set_time_limit(120s)
  tab = open_harbin()
  type_over(tab, "Harbin", "Year", "75")
  expect moved(tab) == ["Harbin · Beijing · Jan 20 25 +5", "Harbin · Beijing · Feb 40 50 +10"]
  type_over(tab, "Harbin", "Year", "90")
  expect tab.has_text(css(".verdict"), "The most it can be is 80,")
  expect rows_of(tab, ".blockers", 3)[..3] == ["Jan Places 30", "Feb Places 50", "Mar Places 0"]

  choose_update(tab, ["Harbin,Beijing,Jan,25,35"])
  expect new_limits(tab) == ["Harbin · Beijing · Jan Booked 5 25", "Harbin · Jan Places 30 35"]
  choose_update(tab, ["Harbin,Beijing,Jan,31,"])
  expect rows_of(tab, ".overbooked", 3) == ["Jan 31 30"]
}

// Sorts a list by a column, and returns its names. A click on the first has to go to that figure.
fn names_by(tab: BrowserTab, list: Str, column: Str) -> List<Text> {
  tab.click(css("{list} th button", text: column))
  names = tab.texts(css("{list} .link"))
  tab.click(css("{list} .link", text: names[0]))
  expect tab.attribute(css(".lock-button"), "data-tip") is some(tip) and tip.ends_with(names[0])
  names
}

test "each list sorts by its numbers or its words, and its names still lead to their figures" {
  tab = open_plan()
  choose_update(tab, ["Japan,,Jan,,90", "Japan,Beijing,Mar,39,", "Italy,Beijing,May,15,"])
  expect names_by(tab, ".changes", "By") == ["Japan · Beijing · Mar", "Italy · Beijing · May"]
  expect names_by(tab, ".changes", "Cell") == ["Italy · Beijing · May", "Japan · Beijing · Mar"]
  _ = names_by(tab, ".new-limits", "What")
  expect names_by(tab, ".new-limits", "What")[0] == "Japan · Jan"

  choose_update(tab, ["Japan,Beijing,Jan,101,", "Italy,Beijing,May,9,8"])
  expect names_by(tab, ".overbooked", "Booked") == ["Italy · May", "Japan · Jan"]

  for key in ["escape", "l"] { tab.press(key) }
  choose_update(tab, ["Italy,Beijing,May,9,", "Italy,Shanghai,May,2,"])
  expect names_by(tab, ".blockers", "Why")
    == ["Italy · Beijing · May", "Italy · Shanghai · May", "Italy · May"]
}
