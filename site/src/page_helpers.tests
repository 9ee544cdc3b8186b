// Ways to work the page and read it back, for its tests.
import json
import test_tabs { BrowserTab, css, open_tab }
import ./rules/helpers { small_draft }
import ./rules/plan { Draft }

// Japan's first quarter is 20, 40 and 60, with 24 booked in March and 70 places in February.
// Iceland is empty, and had 20 in June and 60 in July last year. The other months have 10, with 100
// places.
pub fn usual_draft() -> Draft {
  small_draft(
    [("", 5), ("Japan//Jan", 10), ("Japan//Feb", 20), ("Japan//Mar", 30), ("Iceland", 0)],
    booked: [("Japan/Beijing/Mar", 15), ("Japan/Shanghai/Mar", 9)],
    last_year: [("Asia", 4), ("Iceland//Jun", 10), ("Iceland//Jul", 30)],
    places: [("", 100), ("Japan//Feb", 70)],
  )
}

pub fn open_sample() -> BrowserTab {
  tab = open_tab("/")
  tab.resize(1440, 900)
  tab
}

pub fn open_plan(draft: Draft = usual_draft()) -> BrowserTab {
  tab = open_sample()
  tab.store(:unsent, "plan", json.encode(draft))
  tab.reload()
  tab
}

pub fn number(text: Str) -> Int {
  text.replace(",", "").to_int() else panic("{text} isn't a number")
}

pub fn row_names(tab: BrowserTab) -> List<Text> { tab.texts(css("#grid tbody th")) }

pub fn column_names(tab: BrowserTab) -> List<Text> { tab.texts(css("#grid thead th")) }

// Every figure in the grid, row by row.
pub fn figures(tab: BrowserTab) -> List<List<Int>> {
  numbers = tab.texts(css("#grid td b")).map(text => number(text))
  numbers.chunks(column_names(tab).size).map(row => row.map(it => it))
}

// The selector of the cell that a person would find by these two headings.
pub fn cell_at(tab: BrowserTab, row: Str, column: Str) -> Text {
  down = row_names(tab).find_where(it => it == row) else panic("there's no row {row}")
  across = column_names(tab).find_where(it => it == column) else panic("there's no column {column}")
  "#grid tbody tr:nth-child({down + 1}) td:nth-of-type({across + 1})"
}

pub fn figure_at(tab: BrowserTab, row: Str, column: Str) -> Int {
  number(tab.texts(css("{cell_at(tab, row, column)} b"))[0])
}

pub fn grand_total(tab: BrowserTab) -> Int { figure_at(tab, "All destinations", "Year") }

pub fn small_print_at(tab: BrowserTab, row: Str, column: Str) -> Text {
  tab.texts(css("{cell_at(tab, row, column)} small")).join("")
}

pub fn select(tab: BrowserTab, row: Str, column: Str) { tab.click(css(cell_at(tab, row, column))) }

// The headings of the selected figure's column and row.
pub fn selection(tab: BrowserTab) -> List<Text> { tab.texts(css("#grid th.current")) }

pub fn is_marked(tab: BrowserTab, row: Str, column: Str, mark: Str) -> Bool {
  tab.count(css("{cell_at(tab, row, column)}.{mark}")) == 1
}

// Selects a figure, types over it a key at a time, and presses Enter.
pub fn type_over(tab: BrowserTab, row: Str, column: Str, text: Str) {
  if selection(tab) != [column, row] { select(tab, row, column) }
  tab.focus(css("#grid"))
  for key in text.chars { tab.press("{key}") }
  tab.press("enter")
}

// Fills in a field of bookings or places, and presses Enter.
pub fn enter(tab: BrowserTab, field: Str, text: Str) {
  tab.type(field, text)
  tab.press_in(field, "enter")
}

// Japan's January, February and March, as they're shown.
pub fn japan(tab: BrowserTab) -> List<Int> {
  ["Jan", "Feb", "Mar"].map(month => figure_at(tab, "Japan", month))
}

// The stage, the figure's name and the numbers at the top of the side panel.
pub fn summary(tab: BrowserTab) -> Text {
  tab.texts(css(".stage, .summary h2, .amount > *")).join(" | ")
}

// Chooses a file for Import or for Update.
pub fn choose_file(tab: BrowserTab, button: Str, name: Str, bytes: [u8]) {
  tab.add_file(name, "text/csv", bytes)
  tab.type(css("[aria-label={button}] + input[type=file]"), name)
}

// Chooses week.csv for Update, with these lines under its first.
pub fn choose_update(tab: BrowserTab, lines: [Str]) {
  text = "Destination,Branch,Month,Booked,Places\n{lines.join("\n")}"
  choose_file(tab, "Update", "week.csv", text.bytes)
}

// The rows of one of the panel's lists, which has this many columns.
pub fn rows_of(tab: BrowserTab, list: Str, columns: Size) -> List<Text> {
  tab.texts(css("{list} tbody td")).chunks(columns).map(row => row.join(" "))
}

// The rows of the panel's lists of cells that move, and of bookings and places that change.
pub fn moved(tab: BrowserTab) -> List<Text> { rows_of(tab, ".changes", 4) }

pub fn new_limits(tab: BrowserTab) -> List<Text> { rows_of(tab, ".new-limits", 4) }

// The names in the panel's list of locks.
pub fn locks(tab: BrowserTab) -> List<Text> { tab.texts(css(".locks .link")) }

pub const sample_locks: List<Text> = ["Hainan · Q1", "Singapore · Jul"]

// The text of each toast that's up, from the newest.
pub fn notices(tab: BrowserTab) -> List<Text> { tab.texts(css(".toast > span")) }

pub const use_a_button = "Accept or discard the preview first. Use its Accept or Discard button, as Enter won't accept it now."
