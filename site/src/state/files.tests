import test_tabs { BrowserTab, css, wait }
import ../page_helpers {
  choose_file, choose_update, figure_at, japan, new_limits, notices, open_plan, open_sample,
  row_names, summary, type_over,
}

with test_tabs

const own_plan = """
  Region,Destination,Branch,Month,Target,Booked,Last year,Places
  Islands,Fiji,Xiamen,Jan,30,5,20,90
  Islands,Palau,Xiamen,Feb,10,0,0,90
  """

fn choose(tab: BrowserTab, bytes: [u8]) { choose_file(tab, "Import", "mine.csv", bytes) }

test "an imported plan brings its own rows, and drops the selection and preview of the last" {
  tab = open_plan()
  type_over(tab, "Iceland", "Jul", "50")
  choose(tab, own_plan.bytes)
  tab.click("Replace")
  expect row_names(tab) == ["Islands", "Fiji", "Palau"]
  expect summary(tab) == "Selected figure | Grand total | 40 | +100% on last year's 20"
  type_over(tab, "Islands", "Year", "80")
  tab.click("Accept")
  expect figure_at(tab, "Fiji", "Jan") == 60

  tab.click("Undo")
  tab.click("Undo")
  expect japan(tab) == [20, 40, 60]
}

test "a preview doesn't pass to another destination when Redo brings back another plan" {
  tab = open_plan()
  choose(tab, "{own_plan}\nIslands,Fiji,Wuhan,Jan,10,0,0,90".bytes)
  tab.click("Replace")
  tab.click("Undo")
  type_over(tab, "Japan", "Jan", "80")
  tab.click("Redo")
  expect summary(tab).starts_with("Selected figure") and figure_at(tab, "Fiji", "Jan") == 40
}

test "an imported row that's empty goes by its last year when it's filled to its places" {
  norway = """
    Region,Destination,Branch,Month,Target,Booked,Last year,Places
    Europe,Norway,Beijing,Jan,0,0,30,100
    Europe,Norway,Shanghai,Jan,0,0,10,100
    """
  tab = open_plan()
  choose(tab, norway.bytes)
  tab.click("Replace")
  type_over(tab, "Norway", "Jan", "100")
  tab.type("Columns", "Branch")
  expect ["Beijing", "Shanghai"].map(branch => figure_at(tab, "Norway", branch)) == [75, 25]
}

test "a file that can't be used says why, and changes nothing" {
  tab = open_plan()
  choose(tab, own_plan.replace("30,5", "3,5").bytes)
  expect tab.is_visible("mine.csv wasn't imported. Line 2 has more booked than its target.")
  choose(tab, [0xc8, 0xd5, 0xb1, 0xbe])
  expect tab.is_visible("mine.csv wasn't imported. Save it as \"CSV UTF-8\", and try again.")
  expect japan(tab) == [20, 40, 60]
}

test "the export has the accepted plan, and not a preview" {
  tab = open_plan()
  type_over(tab, "Japan", "Q1", "180")
  tab.click("Export")
  lines = tab.downloads()[0].text().lines()
  expect lines.size == 1 + 96 and lines[3] == "Asia,Japan,Beijing,Mar,30,15,4,100"
}

test "starting over asks first" {
  tab = open_plan()
  tab.click("Start over")
  tab.click("Cancel")
  expect japan(tab) == [20, 40, 60]
  tab.click("Start over")
  tab.click("Replace")
  expect row_names(tab).has("Yunnan")
}

test "the notice that an update was refused goes when another file is chosen" {
  set_time_limit(120s)
  tab = open_sample()
  choose_update(tab, ["Jpan,Beijing,Mar,300,"])
  expect notices(tab)
    == ["Nothing was updated from week.csv. Line 2 has a destination that isn't in the plan: Jpan."]
  choose_update(tab, ["Japan,,Apr,5,"])
  expect notices(tab) == ["Nothing was updated from week.csv. Line 2 has bookings, but no branch."]
  choose_update(tab, ["Japan,Beijing,Mar,300,"])
  expect summary(tab).starts_with("Preview") and notices(tab).is_empty()
}

test "the notice that an import was refused goes when another file is chosen" {
  set_time_limit(120s)
  tab = open_sample()
  tab.click("Export")
  choose(tab, own_plan.replace("Destination", "Country").bytes)
  expect notices(tab).size == 1 and notices(tab)[0].starts_with("mine.csv wasn't imported.")
  choose(tab, tab.downloads()[0].body)
  expect tab.is_visible("Replace") and notices(tab).is_empty()
}

// Every way that a file can turn out.
table Choice     | button: Str | is_refused: Bool {
  plan           | "Import"    | false
  bad_plan       | "Import"    | true
  garbled_plan   | "Import"    | true
  huge_plan      | "Import"    | true
  update         | "Update"    | false
  same_numbers   | "Update"    | false
  overbooking    | "Update"    | false
  bad_update     | "Update"    | true
  garbled_update | "Update"    | true
}

fn make_choice(tab: BrowserTab, choice: Choice, name: Str) {
  heading = "Destination,Branch,Month,Booked,Places"
  bytes: List<u8> = match choice {
    :plan => own_plan.bytes
    :bad_plan | :bad_update => "{heading}\nJpan,,Jan,,5".bytes
    :garbled_plan | :garbled_update => [0xc8, 0xd5, 0xb1, 0xbe]
    :huge_plan => "x".repeat(2_000_001).bytes
    :update => "{heading}\nJapan,,Feb,,30".bytes
    :same_numbers => "{heading}\nJapan,,Feb,,70".bytes
    :overbooking => "{heading}\nJapan,,Mar,,1".bytes
  }

  choose_file(tab, choice.button, name, bytes)
  if choice == :plan { tab.click("Cancel") }
}

fn refusals(tab: BrowserTab) -> List<Text> { tab.texts(css(".toast[data-kind=error] > span")) }

test "a notice of a refusal is about the last file that was chosen, whatever came before it" {
  set_time_limit(120s)
  tab = open_plan()
  for first in Choice.all {
    if not first.is_refused { continue }
    for last in Choice.all {
      for (choice, name) in [(first, "first.csv"), (last, "last.csv")] {
        make_choice(tab, choice, name)
        expect refusals(tab).size == if choice.is_refused { 1 } else { 0 }
        expect refusals(tab).all(it => it.contains(name))
      }
    }
  }
}

test "a notice of a refusal outlasts other work, until it's closed" {
  tab = open_plan()
  choice = each(Choice.bad_plan, Choice.bad_update)
  make_choice(tab, choice, "mine.csv")
  type_over(tab, "Japan", "Q1", "180")
  for button in ["Accept", "Undo", "Export", "Start over", "Replace"] { tab.click(button) }
  wait(1m)
  expect refusals(tab).size == 1
  tab.click("Dismiss")
  expect notices(tab).is_empty()
  make_choice(tab, choice, "mine.csv")
  expect refusals(tab).size == 1
}

test "a plan whose heading ends in a wide space is imported with that column" {
  tab = open_plan()
  headings = "Region,Destination,Branch,Month,Target,Booked\u{3000},Last year,Places"
  choose(tab, "{headings}\nNorth,Harbin,Beijing,Jan,20,5,10,30".bytes)
  tab.click("Replace")
  expect summary(tab).starts_with("Selected figure | Grand total | 20 |")
  expect tab.texts(css(".slider .floor")) == ["Floor 5"]
}

test "Import refuses two extra columns with one heading, and Update takes the same file" {
  set_time_limit(120s)
  tab = open_sample()
  (headings, notes) = each(("Note,Note", "x,y"), ("Note", "x"), (",", "x,y"))
  file = """
    Region,Destination,Branch,Month,Target,Booked,Last year,Places,{headings}
    Within China,Yunnan,Beijing,Jan,20,5,10,2000,{notes}
    """
  choose(tab, file.bytes)
  if headings == "Note,Note" {
    expect notices(tab)
      == ["mine.csv wasn't imported. Line 1 isn't valid CSV, or has the wrong number of columns."]
  } else {
    expect tab.is_visible("Replace the plan with mine.csv?")
    tab.click("Cancel")
  }

  choose_file(tab, "Update", "week.csv", file.bytes)
  expect new_limits(tab)
    == ["Yunnan · Beijing · Jan Booked 229 5", "Yunnan · Jan Places 1,540 2,000"]
}
