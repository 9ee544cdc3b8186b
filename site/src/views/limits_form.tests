import test_tabs { BrowserTab, css }
import ../page_helpers {
  enter, japan, notices, number, open_plan, open_sample, select, summary, type_over,
}

with test_tabs

test "new bookings and places are the next spread's floor and ceiling" {
  tab = open_plan()
  select(tab, "Japan", "Q1")
  expect tab.count(css(".limits")) == 0
  select(tab, "Japan", "Mar")
  expect [tab.value("Booked by Beijing"), tab.value("Booked by Shanghai")] == ["15", "9"]
  enter(tab, "Booked by Shanghai", "+11")
  enter(tab, "Places, for all branches", "1,200")
  expect tab.texts(css(".slider span")) == ["Floor 35", "Ceiling 1,200"]
    and japan(tab) == [20, 40, 60]
  type_over(tab, "Japan", "Q1", "35")
  expect japan(tab) == [0, 0, 35]
}

test "a limit that would cut through the target is refused, and its field goes back" {
  tab = open_plan()
  select(tab, "Japan", "Mar")
  enter(tab, "Booked by Beijing", "31")
  expect tab.is_visible(
    "Nothing changed. Japan · Beijing · Mar has a target of 30, so raise that first."
  )
  enter(tab, "Places, for all branches", "59")
  expect tab.is_visible("Nothing changed. Japan · Mar has a target of 60, so lower that first.")
  enter(tab, "Places, for all branches", "10000000")
  expect tab.is_visible("Nothing changed. The most is 9,999,999.")
  expect [tab.value("Booked by Beijing"), tab.value("Places, for all branches")] == ["15", "100"]
  expect tab.is_disabled("Undo")
}

test "a half-finished limit goes to the figure that it was typed for" {
  tab = open_plan()
  select(tab, "Japan", "Mar")
  tab.type("Places, for all branches", "80")
  select(tab, "Japan", "Feb")
  expect tab.value("Places, for all branches") == "70"
  select(tab, "Japan", "Mar")
  expect tab.value("Places, for all branches") == "80"
}

test "finding more places lets a blocked change through" {
  tab = open_plan()
  type_over(tab, "Japan", "Q1", "280")
  tab.click("Japan · Feb")
  enter(tab, "Places, for all branches", "80")
  expect japan(tab) == [100, 80, 100]
}

const places = "Places, for all branches"

test "Escape puts a saved limit back, and only a second Escape discards the refusal" {
  set_time_limit(120s)
  tab = open_sample()
  type_over(tab, "Egypt", "Jun", "500")
  tab.type(places, "900")
  tab.press("escape")
  expect tab.value(places) == "140" and summary(tab).starts_with("Can't be placed")
  tab.press("escape")
  expect summary(tab).starts_with("Selected figure | Egypt · Jun")

  tab.type("Booked by Beijing", "20")
  tab.press("escape")
  select(tab, "Japan", "Year")
  expect tab.is_disabled("Undo")
  tab.reload()
  select(tab, "Egypt", "Jun")
  expect [tab.value(places), tab.value("Booked by Beijing")] == ["140", "4"]
}

// Each way that a field's edit can end.
type Ending = enter | tab | click

fn end_edit(tab: BrowserTab, ending: Ending) {
  if ending == :click { select(tab, "Italy", "Year") } else { tab.press(ending.name) }
}

test "whatever is typed in a field, and however it's left, it's saved unless Escape cancels it" {
  set_time_limit(120s)
  (field, ending) = (each(places, "Booked by Beijing", "Booked by Shanghai"), each(Ending.all))
  tab = open_plan()
  for text in ["+2", "lots", ""] {
    select(tab, "Japan", "Mar")
    (shown, saved) = (tab.value(field), tab.stored(:unsent, "plan"))
    tab.type(field, text)
    tab.press("escape")
    expect tab.value(field) == shown and tab.is_focused(field)
    end_edit(tab, ending)
    expect tab.stored(:unsent, "plan") == saved and notices(tab).is_empty()
    select(tab, "Italy", "Dec")
  }

  // An Escape is only about what was typed before it.
  select(tab, "Japan", "Mar")
  before = number(tab.value(field))
  tab.type(field, "+2")
  tab.press("escape")
  tab.type(field, "+2")
  end_edit(tab, ending)
  tab.reload()
  select(tab, "Japan", "Mar")
  expect number(tab.value(field)) == before + 2
}

test "Escape in a field discards a refusal only if the field shows its saved number" {
  (text, is_saved) = each(("1,200", true), ("1200", true), ("1201", false), ("", false))
  tab = open_plan()
  select(tab, "Japan", "Mar")
  enter(tab, places, "1200")
  type_over(tab, "Japan", "Mar", "5000")
  tab.type(places, text)
  tab.press("escape")
  expect tab.value(places) == "1,200"
  expect summary(tab).starts_with(if is_saved { "Selected figure" } else { "Can't be placed" })
}
