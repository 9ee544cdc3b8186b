import json
import test_tabs { BrowserTab, css, open_tab, wait }
import ../page_helpers { choose_update, enter, figure_at, notices, open_plan, select, type_over }
import ../rules/plan { Draft }

with test_tabs

// Every way to change the plan, short of replacing it, and what the page calls it.
table Change      | words: Str {
  lock            | "locking Japan · Mar"
  unlock          | "unlocking Japan · Mar"
  accept          | "setting Japan · Mar to 80"
  accept_and_lock | "setting Japan · Mar to 80"
  shape           | "giving Japan · Q1 last year's shape"
  update          | "the update from week.csv"
  booked          | "setting the bookings of Japan · Beijing · Mar to 20"
  places          | "setting the places of Japan · Mar to 90"
  undo            | "the undo"
  redo            | "the redo"
}

// Does all but the press that saves it.
fn prepare(tab: BrowserTab, change: Change) {
  select(tab, "Japan", if change == :shape { "Q1" } else { "Mar" })
  match change {
    :lock | :booked | :places => {}
    :unlock | :undo => tab.press("l")
    :accept | :accept_and_lock => type_over(tab, "Japan", "Mar", "80")
    :shape => tab.click("Last year's shape")
    :update => choose_update(tab, ["Japan,Beijing,Mar,35,"])
    :redo => for key in ["l", "ctrl+z"] { tab.press(key) }
  }
}

fn finish(tab: BrowserTab, change: Change) {
  match change {
    :lock | :unlock => tab.press("l")
    :accept | :shape | :update => tab.click("Accept")
    :accept_and_lock => tab.click("Accept and lock")
    :booked => enter(tab, "Booked by Beijing", "20")
    :places => enter(tab, "Places, for all branches", "90")
    :undo => tab.press("ctrl+z")
    :redo => tab.press("ctrl+shift+z")
  }
}

// Another tab raises Japan · Jan from 20 to 27, and this one isn't told. Returns what it saved.
fn save_unheard(tab: BrowserTab) -> Text {
  var draft = json.try_decode<Draft>(tab.stored(:unsent, "plan") else "") else panic("it's saved")
  draft.targets[0] += 7
  saved = json.encode(draft)
  tab.store(:unsent, "plan", saved, is_heard: false)
  saved
}

test "no change erases a save that this tab hasn't heard of, and each can be made again on top" {
  set_time_limit(120s)
  change = each(Change.all)
  tab = open_plan()
  prepare(tab, change)
  wait(1m)
  theirs = save_unheard(tab)
  finish(tab, change)
  expect tab.stored(:unsent, "plan") == theirs

  // The notice waits for her, since she may be looking at the other tab.
  refusal = "Another tab changed the plan first, so {change.words} wasn't saved."
  expect notices(tab) == [refusal]
  wait(1m)
  expect notices(tab) == [refusal]

  // The other tab's change has ended what there was to undo or redo.
  finish(tab, change)
  is_history = change is :undo | :redo
  expect (tab.stored(:unsent, "plan") == theirs) == is_history
  expect notices(tab).has(refusal) == is_history
  tab.reload()
  expect figure_at(tab, "Japan", "Q1") == match change {
    :accept | :accept_and_lock => 147
    :update => 132
    else => 127
  }
}

test "changes that are turned away share a notice, and each leaves it when it's made again" {
  tab = open_plan()
  for month in ["Feb", "Mar", "Mar"] {
    select(tab, "Japan", month)
    _ = save_unheard(tab)
    tab.press("l")
    tab.press("left")
  }

  start = "Another tab changed the plan first, so locking Japan · Feb"
  expect notices(tab) == ["{start} and locking Japan · Mar weren't saved."]
  select(tab, "Japan", "Mar")
  tab.press("l")
  expect notices(tab) == ["{start} wasn't saved."]
}

test "two tabs that take turns each build on the other's change" {
  tabs = [open_plan(), open_tab("/")]
  for turn, month in ["Jan", "Feb", "Mar", "Apr"] {
    tab = tabs[turn % 2]
    select(tab, "Japan", month)
    if turn < 2 { tab.press("l") } else { tab.click("Lock") }
    expect notices(tab).is_empty() and tabs.all(it => it.count(css("td.locked")) == turn + 1)
  }
}

test "the whole plan can be replaced, whatever another tab has saved" {
  tab = open_plan()
  tab.click("Start over")
  _ = save_unheard(tab)
  tab.click("Replace")
  tab.reload()
  expect figure_at(tab, "All destinations", "Year") == 119_893
}

test "if storage is emptied but the cookie isn't, changes are turned away until a reload" {
  tab = open_plan()
  tab.click("Lock")
  tab.store(:unsent, "plan", none)
  tab.store(:local, "saves", none)
  for _ in 0..2 { tab.click("Lock") }
  expect notices(tab)
    == ["Another tab changed the plan first, so locking Grand total wasn't saved."]
  tab.reload()
  tab.click("Lock")
  expect notices(tab).is_empty() and tab.stored(:unsent, "plan") is not none
}
