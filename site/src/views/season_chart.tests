import test_tabs { BrowserTab, css }
import ../page_helpers { open_plan, select, type_over }

with test_tabs

// The highest ceiling is 100 and so is the plot, so a traveler is one unit high.
fn drawn(tab: BrowserTab, month: Int, part: Str, attribute: Str) -> Text? {
  tab.attribute(css(".season g:nth-of-type({month}) .{part}"), attribute)
}

test "the chart draws each month's target, bookings, ceiling and last year" {
  tab = open_plan()
  select(tab, "Japan", "Q1")
  expect [1, 2, 3, 4].map(month => drawn(tab, month, "target", "height") else "")
    == ["20", "40", "60", "10"]
  expect (drawn(tab, 3, "booked", "y"), drawn(tab, 3, "booked", "height"))
    == (some("76"), some("24"))
  expect drawn(tab, 2, "ceiling", "y1") == "30"
  expect tab.count(css(".season g.aside")) == 9

  select(tab, "Iceland", "Year")
  line = tab.attribute(css(".season .last-year"), "points") else ""
  expect line.contains("112,100.0 137,80.0 162,40.0 187,100.0")
}

test "a preview draws what each month gains or loses" {
  tab = open_plan()
  select(tab, "Japan", "Q1")
  tab.click("Lock")
  type_over(tab, "Japan", "Jan", "70")
  expect (drawn(tab, 1, "rise", "y"), drawn(tab, 1, "rise", "height")) == (some("30"), some("50"))
  expect (drawn(tab, 3, "fall", "y"), drawn(tab, 3, "fall", "height")) == (some("40"), some("30"))
  expect tab.attribute(css(".season g:nth-of-type(3)"), "data-tip")
    == "Mar: 30 planned, 24 booked, ceiling 100, 8 last year"
}
