// Ways to read the page back, for its tests.
import test_tabs { BrowserTab, css }

pub fn number(text: Str) -> Int {
  text.replace(",", "").to_int() else panic("{text} isn't a number")
}

pub fn row_names(tab: BrowserTab) -> List<Text> { tab.texts(css("#grid tbody th")) }

pub fn column_names(tab: BrowserTab) -> List<Text> { tab.texts(css("#grid thead th")) }

// Every figure in the grid, row by row.
pub fn figures(tab: BrowserTab) -> List<List<Int>> {
  numbers = tab.texts(css("#grid td b")).map(text => number(text))
  numbers.chunks(column_names(tab).size).map(row => row.map(it => it))
}

// The selector of the cell that a person would find by these two headings.
pub fn cell_at(tab: BrowserTab, row: Str, column: Str) -> Text {
  down = row_names(tab).find_where(it => it == row) else panic("there's no row {row}")
  across = column_names(tab).find_where(it => it == column) else panic("there's no column {column}")
  "#grid tbody tr:nth-child({down + 1}) td:nth-of-type({across + 1})"
}

pub fn figure_at(tab: BrowserTab, row: Str, column: Str) -> Int {
  number(tab.texts(css("{cell_at(tab, row, column)} b"))[0])
}

pub fn small_print_at(tab: BrowserTab, row: Str, column: Str) -> Text {
  tab.texts(css("{cell_at(tab, row, column)} small")).join("")
}

pub fn select(tab: BrowserTab, row: Str, column: Str) { tab.click(css(cell_at(tab, row, column))) }

// The headings of the selected figure's column and row.
pub fn selection(tab: BrowserTab) -> List<Text> { tab.texts(css("#grid th.current")) }
