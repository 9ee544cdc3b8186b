import test_tabs { BrowserTab, css }
import ../page_helpers {
  choose_update, figure_at, is_marked, japan, open_plan, open_sample, rows_of, select, selection,
  small_print_at, summary, type_over,
}
import ../rules/helpers { figure, ringed_draft, tangled_draft }

with test_tabs

fn blockers(tab: BrowserTab) -> List<Text> {
  tab.texts(css(".blockers tbody :is(.link, .reason, td:last-child)"))
    .chunks(3)
    .map(it => it.join(" "))
}

fn verdict(tab: BrowserTab) -> Text { tab.texts(css(".verdict")).join("") }

test "too many moves nothing, shows what blocks it, and offers the most that fits" {
  tab = open_plan()
  select(tab, "Japan", "Jan")
  tab.click("Lock")
  type_over(tab, "Japan", "Q1", "250")
  expect summary(tab).starts_with("Can't be placed | Japan · Q1 | 250")
  expect verdict(tab)
    == "Nothing has moved. The most it can be is 190, which is 60 fewer than you asked for."
  expect blockers(tab)
    == ["Japan · Jan Locked 20", "Japan · Feb Places 70", "Japan · Mar Places 100"]
  expect tab.count(css("td.blocking")) == 3 and is_marked(tab, "Japan", "Feb", "blocking")
  expect japan(tab) == [20, 40, 60] and not tab.is_visible("Accept")

  tab.click("Preview 190 instead")
  expect japan(tab) == [20, 70, 100] and tab.count(css("td.blocking")) == 0
  expect tab.is_visible("Accept")
}

test "the most that fits in an empty row keeps last year's shape across the branches" {
  tab = open_sample()
  type_over(tab, "Iceland", "Year", "2000")
  tab.click("Preview 1,820 instead")
  expect tab.is_visible("12 destinations' months fill up.")
  expect tab.is_visible("48 empty cells borrow last year's shape.")

  tab.type("Columns", "Branch")
  expect figure_at(tab, "Iceland", "All branches") == 1820
  shares = [("Beijing", 661.004), ("Shanghai", 765.98), ("Guangzhou", 255.18), ("Chengdu", 137.84)]
  for (branch, share) in shares {
    expect (F64(figure_at(tab, "Iceland", branch)) - share).abs() < 1.0
  }
}

test "unlocking a blocker tries the same change again" {
  tab = open_plan()
  select(tab, "Japan", "Jan")
  tab.click("Lock")
  type_over(tab, "Japan", "Q1", "250")
  tab.click("Unlock Japan · Jan")
  expect japan(tab) == [80, 70, 100]
}

test "too few shows the bookings, even where the grid doesn't show their branch or month" {
  tab = open_plan()
  tab.click("Q1")
  type_over(tab, "Asia", "Year", "20")
  expect verdict(tab)
    == "Nothing has moved. The least it can be is 24, which is 4 more than you asked for."
  expect blockers(tab) == ["Japan · Beijing · Mar Booked 15", "Japan · Shanghai · Mar Booked 9"]
  expect tab.count(css("td.blocking")) == 1 and is_marked(tab, "Japan", "Q1", "blocking")
  tab.click("Japan · Shanghai · Mar")
  expect selection(tab) == ["Mar", "Japan"] and japan(tab) == [10, 20, 30]
}

test "Enter on a refusal types again, and never accepts" {
  tab = open_plan()
  type_over(tab, "Japan", "Feb", "71")
  tab.press("enter")
  expect tab.is_visible("New target") and japan(tab) == [20, 40, 60]
}

test "a change that only halves of travelers would fit says so" {
  tab = open_plan(tangled_draft())
  type_over(tab, "Asia", "Jan", "43")
  expect verdict(tab)
    == "Nothing has moved. No way was found to fit this between the locked totals in whole travelers."
  expect blockers(tab).has("Japan · Q1 Locked 60") and tab.is_visible("Preview 42 instead")
}

test "a nearest value is only called the most when there's evidence for that" {
  tab = open_plan(ringed_draft())
  type_over(tab, "Japan", "Jan", "30")
  expect verdict(tab) == "Nothing has moved. The nearest value that was found to fit is 22."
  expect blockers(tab) == ["Japan · Jan Places 23"] and tab.is_visible("Preview 22 instead")
}

test "an update that a lock blocks changes nothing, and unlocking there tries it again" {
  set_time_limit(120s)
  tab = open_sample()
  choose_update(tab, ["Singapore,,Jul,,1200", "Japan,Beijing,Mar,300,"])
  expect summary(tab) == "Can't be placed | Update from week.csv"
  expect verdict(tab)
    == "Nothing has changed. The locks can't all hold with the file's bookings and places."
  expect blockers(tab) == ["Singapore · Jul Locked 1,329", "Singapore · Jul Places 1,200"]
  expect is_marked(tab, "Singapore", "Jul", "blocking")
  expect tab.texts(css(".actions button")) == ["Discard"]
  tab.type("Showing", "Beijing")
  tab.click("Booked")
  expect small_print_at(tab, "Japan", "Mar") == "276"

  tab.click("Unlock Singapore · Jul")
  expect summary(tab) == "Preview | Update from week.csv | 119,764 | Grand total, −129 from 119,893"
  expect small_print_at(tab, "Japan", "Mar") == "300"
}

test "an update that overbooks lists every such month, and neither Enter nor typing gets past it" {
  set_time_limit(120s)
  tab = open_sample()
  before = tab.stored(:unsent, "plan")
  choose_update(tab, ["Italy,Beijing,Oct,750,", "Egypt,,Jan,,390", "Singapore,,Jul,,1200"])
  expect verdict(tab) == "Nothing has changed. There would be more bookings than places."
  expect rows_of(tab, ".overbooked", 3) == ["Italy · Oct 803 793", "Egypt · Jan 400 390"]
  expect tab.count(css("td.blocking")) == 2 and blockers(tab).is_empty()

  tab.press("enter")
  expect tab.is_visible("Discard the update first.") and tab.count(css("#entry")) == 0
  tab.click("Discard")
  expect tab.count(css("td.blocking")) == 0 and tab.stored(:unsent, "plan") == before
}

test "an update that leaves only halves of travelers says that no way was found" {
  var draft = tangled_draft()
  draft.locks.retain(scope => scope != figure("Japan/Shanghai/Mar"))
  draft.locks.push(figure("Asia//Jan"))
  tab = open_plan(draft)
  choose_update(tab, ["Japan,Shanghai,Mar,11,21"])
  expect verdict(tab).starts_with("Nothing has changed. No way was found")
  expect tab.is_visible("9 figures are in the way")
}
