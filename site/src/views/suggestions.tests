import test_tabs { BrowserTab, css }
import ../page_helpers {
  choose_file, figure_at, figures, grand_total, is_marked, locks, open_plan, open_sample,
  sample_locks, select, summary, type_over,
}
import ../rules/helpers { sample_figure }
import ../rules/sample { sample_plan }

with test_tabs

test "each suggestion does what it says" {
  tab = open_sample()
  tab.type("Rows", "Branch")
  tab.click("“Give me 6% more overall.”")
  expect summary(tab) == "Preview | Grand total | 127,087 | +7,194 (+6.0%) from 119,893"
  expect figure_at(tab, "Hainan", "Q1") == 6434 and figure_at(tab, "Japan", "Apr") == 2461
  tab.press("escape")

  tab.click("“Iceland should bring 1,500.”")
  expect tab.is_visible("48 empty cells borrow last year's shape.")
  tab.press("escape")

  tab.click("“Get Hainan to 25,000.”")
  expect summary(tab).starts_with("Can't be placed | Hainan")
  tab.press("escape")

  tab.click("“12% more East Asia, same total.”")
  expect figure_at(tab, "East Asia", "Year") == 32_109
  expect figure_at(tab, "All destinations", "Year") == 119_893
}

test "another plan has no suggestions" { expect open_plan().count(css(".suggestions")) == 0 }

const trade = "“12% more East Asia, same total.”"

test "a discarded suggestion takes its lock with it" {
  set_time_limit(120s)
  tab = open_sample()
  tab.click(trade)
  expect figure_at(tab, "East Asia", "Year") == 32_109
  expect figures(tab)[0][0] == 119_893 and is_marked(tab, "All destinations", "Year", "locked")
  match each(0..3) {
    0 => tab.click("Discard")
    1 => tab.press("escape")
    else => tab.reload()
  }

  expect locks(tab) == sample_locks and tab.is_disabled("Undo")
  tab.click("“Give me 6% more overall.”")
  expect summary(tab).starts_with("Preview | Grand total | 127,087")
}

test "an accepted suggestion saves its lock and its targets as one step" {
  tab = open_sample()
  tab.click(trade)
  tab.click("Accept")
  expect figure_at(tab, "East Asia", "Year") == 32_109 and figures(tab)[0][0] == 119_893
  expect locks(tab) == sample_locks + ["Grand total"]
  tab.click("Undo")
  expect figure_at(tab, "East Asia", "Year") == 28_669
  expect locks(tab) == sample_locks and tab.is_disabled("Undo")
  tab.click("Redo")
  tab.reload()
  expect figure_at(tab, "East Asia", "Year") == 32_109 and figures(tab)[0][0] == 119_893
  expect locks(tab) == sample_locks + ["Grand total"]
}

test "a grand total that she locked herself outlasts a discarded suggestion" {
  tab = open_sample()
  tab.click("Lock")
  tab.click(trade)
  tab.click("Discard")
  expect locks(tab) == sample_locks + ["Grand total"]
  tab.click("Undo")
  expect locks(tab) == sample_locks and tab.is_disabled("Undo")
}

test "no suggestion changes what's saved, or what Undo and Redo do, until it's accepted" {
  set_time_limit(120s)
  tab = open_sample()
  tab.click("Unlock Hainan · Q1")
  tab.click("Unlock Singapore · Jul")
  tab.click("Undo")
  saved = tab.stored(:unsent, "plan")
  for demand in Demand.all {
    for ending in ["Discard", "Undo"] {
      tab.click(demand.words)
      expect tab.stored(:unsent, "plan") == saved
      tab.click(ending)
      expect tab.stored(:unsent, "plan") == saved
    }
  }

  tab.click("Redo")
  expect locks(tab).is_empty()
  for _ in 0..2 { tab.click("Undo") }
  expect locks(tab) == sample_locks and tab.is_disabled("Undo")
}

fn shows_total_locked(tab: BrowserTab) -> Bool {
  is_marked(tab, "All destinations", "Year", "locked")
}

test "the suggestion's lock stays through a lock of her own, and only hers outlasts Discard" {
  tab = open_sample()
  tab.click(trade)
  expect tab.is_visible("Accepting also locks Grand total at 119,893.")
  select(tab, "Italy", "Year")
  tab.press("l")
  expect shows_total_locked(tab) and figures(tab)[0][0] == 119_893
  tab.click("Discard")
  expect locks(tab) == sample_locks + ["Italy"]
}

test "unlocking the grand total in the suggestion's preview spreads it again without that lock" {
  tab = open_sample()
  was_locked = each(false, true)
  if was_locked { tab.click("Lock") }
  tab.click(trade)
  select(tab, "All destinations", "Year")
  tab.click("Unlock")
  expect not shows_total_locked(tab) and figures(tab)[0][0] == 119_893 + 32_109 - 28_669
  tab.click("Discard")
  expect locks(tab) == sample_locks and tab.is_enabled("Undo") == was_locked
}

test "another value in place of the suggestion's is a new preview, without its lock" {
  tab = open_sample()
  tab.click(trade)
  if each(false, true) {
    tab.type("Target", "29669")
  } else {
    type_over(tab, "East Asia", "Year", "29669")
  }

  expect not shows_total_locked(tab)
  tab.click("Accept")
  expect locks(tab) == sample_locks and figures(tab)[0][0] == 120_893
}

test "an update that takes the suggestion's place doesn't bring its lock" {
  set_time_limit(120s)
  tab = open_sample()
  tab.click(trade)
  choose_file(
    tab,
    "Update",
    "week.csv",
    "Destination,Branch,Month,Places\nThailand,,Feb,1970".bytes,
  )
  expect summary(tab).starts_with("Preview | Update from week.csv | 119,549")
  expect figure_at(tab, "East Asia", "Year") == 28_669
  tab.click("Accept")
  expect grand_total(tab) == 119_549 and locks(tab) == sample_locks
}

test "last year's shape after a discarded suggestion doesn't bring its lock" {
  set_time_limit(120s)
  tab = open_sample()
  for button in [trade, "Discard"] { tab.click(button) }
  select(tab, "Egypt", "Year")
  for button in ["Last year's shape", "Accept"] { tab.click(button) }
  expect tab.is_visible("Egypt is now in last year's shape.") and locks(tab) == sample_locks
}

// Only Italy can give way, and it has too few travelers who haven't booked.
fn open_refused_trade() -> BrowserTab {
  var plan = sample_plan()
  for name in ["Within China", "Southeast Asia", "Egypt", "New Zealand", "Italy//Q3"] {
    plan.lock(sample_figure(name))
  }

  tab = open_plan(plan.draft())
  tab.click(trade)
  expect summary(tab).starts_with("Can't be placed | East Asia") and shows_total_locked(tab)
  tab
}

test "the nearest value to a refused suggestion keeps the same total, and its lock" {
  tab = open_refused_trade()
  tab.click(css(".actions .primary"))
  tab.click("Accept")
  expect figure_at(tab, "East Asia", "Year") > 28_669 and figures(tab)[0][0] == 119_893
  expect locks(tab).has("Grand total")
}

test "a refused suggestion's own lock can be lifted among the blockers, and nothing is saved" {
  tab = open_refused_trade()
  saved = tab.stored(:unsent, "plan")
  tab.click("Unlock Grand total")
  expect summary(tab).starts_with("Preview | East Asia | 32,109") and not shows_total_locked(tab)
  expect tab.stored(:unsent, "plan") == saved
}
