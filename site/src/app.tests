import test_tabs { BrowserTab, becomes_true, css, open_blank_tab, open_tab }
import ./page_helpers {
  cell_at, column_names, figure_at, figures, grand_total, moved, notices, open_plan, open_sample,
  row_names, select, selection, small_print_at, summary, type_over, usual_draft,
}

with test_tabs

// The headings that each total of the sample is made of.
table parts_of(heading: Str) -> Str {
  "All destinations" => "Within China,East Asia,Southeast Asia,Long haul"
  "Within China"     => "Yunnan,Hainan,Xinjiang"
  "East Asia"        => "Japan,South Korea"
  "Southeast Asia"   => "Thailand,Singapore,Vietnam"
  "Long haul"        => "Italy,Egypt,New Zealand,Iceland"
  "All branches"     => "Beijing,Shanghai,Guangzhou,Chengdu"
  "Year"             => "Q1,Q2,Q3,Q4"
  "Q1"               => "Jan,Feb,Mar"
  "Q2"               => "Apr,May,Jun"
  "Q3"               => "Jul,Aug,Sep"
  "Q4"               => "Oct,Nov,Dec"
  else               => ""
}

fn adds_up(names: [Text], line: [Int]) -> Bool {
  by_name = Map.of(List.filled_by(names.size, at => (names[at], line[at])), it => it)
  by_name.all(
    (name, total) => parts_of(name).is_empty()
      or total
        == parts_of(name).split(',').list().sum(part => by_name.get(part) else panic("{part}"))
  )
}

fn every_total_adds_up(tab: BrowserTab) -> Bool {
  (rows, columns, grid) = (row_names(tab), column_names(tab), figures(tab))
  grid.all(row => adds_up(columns, row))
    and List.filled_by(columns.size, at => grid.map(row => row[at])).all(it => adds_up(rows, it))
}

test "the README's example runs as shown" {
  set_time_limit(120s)
  tab = open_sample()
  expect grand_total(tab) == 119_893 and figure_at(tab, "Egypt", "Year") == 3875
  type_over(tab, "Egypt", "Year", "4000")
  expect summary(tab) == "Preview | Egypt | 4,000 | +125 (+3.2%) from 3,875"
  expect (figure_at(tab, "Egypt", "Feb"), small_print_at(tab, "Egypt", "Feb")) == (693, "+22")
  expect tab.is_visible("43 cells move") and moved(tab)[0] == "Egypt · Beijing · Jan 139 143 +4"
  tab.press("enter")
  expect notices(tab) == ["Egypt is now 4,000."] and grand_total(tab) == 120_018

  type_over(tab, "Hainan", "Year", "25000")
  expect summary(tab).starts_with("Can't be placed") and tab.is_visible("10 figures are in the way")
  expect tab.has_text(css(".verdict"), "The most it can be is 18,274,")
}

test "every total is the sum of its parts, whichever way the grid is turned" {
  tab = open_tab("/")
  grand_total = figure_at(tab, "All destinations", "Year")
  for rows in ["Destination", "Branch", "Month"] {
    for columns in ["Destination", "Branch", "Month"] {
      if rows == columns { continue }
      tab.type("Rows", rows)
      tab.type("Columns", columns)
      expect tab.attribute(css("#grid"), "aria-label")
        == "Travelers by {rows.lower_ascii()} and {columns.lower_ascii()}"
      expect every_total_adds_up(tab) and figures(tab)[0][0] == grand_total
    }
  }
}

test "a slice shows the same figure that turning the grid does" {
  tab = open_tab("/")
  tab.type("Showing", "Shanghai")
  expect every_total_adds_up(tab)
  sliced = figure_at(tab, "Japan", "Q2")
  tab.type("Columns", "Branch")
  expect figure_at(tab, "Japan", "Shanghai") > sliced
  tab.type("Showing", "Q2")
  expect figure_at(tab, "Japan", "Shanghai") == sliced
  tab.click("Swap rows and columns")
  expect figure_at(tab, "Shanghai", "Japan") == sliced
}

test "choosing the other side's dimension swaps the two" {
  tab = open_plan()
  tab.type("Columns", "Destination")
  expect (row_names(tab)[0], column_names(tab)[0]) == ("Year", "All destinations")
}

test "a month is shaded by its share of its row's busiest month" {
  tab = open_plan()
  for (month, heat) in [("Jan", 33), ("Mar", 100), ("Apr", 16)] {
    expect (tab.attribute(css(cell_at(tab, "Japan", month)), "style") else "").contains(
      "--heat: {heat}%"
    )
  }
}

test "folding hides a group's parts, and the arrows step over them" {
  tab = open_tab("/")
  tab.click("Q1")
  select(tab, "Hainan", "Q1")
  tab.click("Within China")
  expect column_names(tab)[..4] == ["Year", "Q1", "Q2", "Apr"]
  tab.press("right")
  tab.press("down")
  expect selection(tab) == ["Q2", "East Asia"]
  tab.click("Q1")
  expect column_names(tab)[..4] == ["Year", "Q1", "Jan", "Feb"]
}

fn open_with_name(destination: Str, width: Int) -> BrowserTab {
  var draft = usual_draft()
  draft.catalog.regions[0].destinations[1] = destination
  tab = open_plan(draft)
  tab.resize(width, 800)
  tab.focus(css("#grid"))
  tab
}

// The headings stay put while the figures scroll beneath them.
fn expect_selection_in_sight(tab: BrowserTab) {
  figure = tab.bounding_box(css("td[aria-selected=true]"))
  (corner, sheet) = (tab.bounding_box(css(".corner")), tab.bounding_box(css(".sheet")))
  expect figure.x > corner.x + corner.width - 1.0 and figure.y > corner.y + corner.height - 1.0
  expect figure.x + figure.width < sheet.x + sheet.width + 1.0
  expect figure.y + figure.height < sheet.y + sheet.height + 1.0
}

const long_name = "Thailand, Laos and Cambodia by river"

test "the keys can bring the year back into sight beside a long name" {
  tab = open_with_name(long_name, 1000)
  tab.press("end")
  tab.press("home")
  expect_selection_in_sight(tab)
}

test "wherever the keys take the selection, it's in sight" {
  set_time_limit(120s)
  tab = open_with_name(each("Laos", long_name), each(390, 1000))
  for key in ["ctrl+end", "pageup", "pagedown"] + List.filled(16, "left") + ["ctrl+home"] {
    tab.press(key)
    expect_selection_in_sight(tab)
  }
}

test "the small print gives growth, bookings or places left" {
  tab = open_plan()
  expect [small_print_at(tab, "Thailand", "Q1"), small_print_at(tab, "Italy", "Jan")]
    == ["+25.0%", "new"]
  tab.click("Booked")
  expect small_print_at(tab, "Asia", "Q1") == "24"
  tab.click("Places left")
  expect small_print_at(tab, "Japan", "Q1") == "{80 + 30 + 40}"
  tab.type("Showing", "Beijing")
  expect (figure_at(tab, "Japan", "Feb"), small_print_at(tab, "Japan", "Feb")) == (20, "30")
}

test "closing the help with Escape leaves a preview alone" {
  tab = open_plan()
  type_over(tab, "Japan", "Q1", "180")
  tab.press("?")
  expect tab.is_visible("How it works")
  tab.press("escape")
  expect not tab.is_visible("How it works") and figure_at(tab, "Japan", "Q1") == 180
}

test "on a phone, two taps type over a figure, and its preview can be accepted without scrolling" {
  tab = open_blank_tab()
  tab.add_touch_screen()
  tab.resize(390, 800)
  tab.visit("/")
  for _ in 0..2 { tab.tap(css(cell_at(tab, "Yunnan", "Q1"))) }
  tab.type("New target", "4200")
  tab.press("enter")
  expect not tab.overflows_horizontally(css("html"))
  button = tab.bounding_box("Accept")
  expect button.y + button.height <= 800.0
  tab.tap("Accept")
  expect figure_at(tab, "Yunnan", "Q1") == 4200
}

test "no clicking, typing or reloading at random makes it panic" {
  set_time_limit(120s)
  open_plan().run_random_steps(120)
}

test "a preview of the whole sample adds up too, and its list scrolls to the last cell" {
  tab = open_sample()
  type_over(tab, "All destinations", "Year", "88888")
  expect figures(tab)[0][0] == 88_888 and every_total_adds_up(tab)

  // The cut is deep enough to move any cell but Iceland's 48, and the 16 beneath the two locks.
  expect tab.is_visible("{576 - 48 - 16} cells move")
  tab.scroll_by(css(".changes > div"), 0.0, 100_000.0)
  expect becomes_true(5s, () => tab.is_visible("New Zealand · Chengdu · Dec"))
}
