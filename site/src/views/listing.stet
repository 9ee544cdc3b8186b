// The panel's lists of figures. Each row has a link to its figure, and then that list's own facts.
import fields
import extra/data_table { Column, Width }
import ../rules/scope { Scope }
import ../state/cursor

// `at` is the row's place before any sorting.
pub data Row<T> { at: Int, name: Text, facts: T }
pub Row<T: fields.Fields> is fields.Fields

const facts_prefix = "facts."

// `names` is the heading over the links, and `figure_at` says where each one leads, given its row's
// `at`. `cell` draws one of a row's facts, given that field's name.
pub view Listing<T: fields.Fields + Owned + Copy>(
  title: Str,
  label: Str,
  names: Str,
  rows: List<Row<T>>,
  figure_at: fn(Int) -> Scope,
  columns: [Column],
  cell: view(Row<T>, Str),
  ...section,
) {
  // The names are given no width, so they take whatever the others and the scroll bars leave.
  live all_columns = [data_table.column("name", names, cell_class: "wrap")] + columns
  live table = data_table.table(rows, row => "{row.at}", @all_columns, is_paged: false)

  <section class="listing" ...>
    <h3>{title}</h3>
    <data_table.Table table={@table} label={label} cards={false}>
      view cell(row, field) {
        if field.strip_prefix(facts_prefix) is some(fact) {
          cell(row, fact)
        } else {
          <button class="link" on.click={cursor.show(figure_at(row.at))}>{row.name}</button>
        }
      }
    </data_table.Table>
  </section>
}

// These are in pixels, and follow `.listing` and `.reason` in panel.css.
const digit_width = 7
const letter_width = 8
const sort_arrows_width = 20
const padding = 8
const last_padding = 16
const reason_width = 62
const button_width = 26

// A data table allows no less.
const least_width = 48

// A column that keeps each of these numbers on one line.
pub fn number_column(field: Str, heading: Str, numbers: [Text], is_last: Bool = false) -> Column {
  width = width_of(numbers) + if is_last { last_padding } else { padding }
  fact_column(field, heading, width, false)
}

// The same with room for its heading beside the arrows, even as the last column.
pub fn sortable_column(field: Str, heading: Str, numbers: [Text]) -> Column {
  heading_width = heading.char_count() * letter_width + sort_arrows_width
  fact_column(field, heading, max(width_of(numbers), heading_width) + last_padding, true)
}

// A column of words such as Booked and Places.
pub fn reason_column(field: Str, heading: Str, has_buttons: Bool = false) -> Column {
  fact_column(field, heading, reason_width + if has_buttons { button_width } else { 0 }, true)
}

fn width_of(numbers: [Text]) -> Int {
  (numbers.map(it => it.char_count()).max() else 0) * digit_width
}

fn fact_column(field: Str, heading: Str, width: Int, is_sortable: Bool) -> Column {
  data_table.column(
    "{facts_prefix}{field}",
    heading,
    sortable: is_sortable,
    width: Width(max(width, least_width)),
  )
}
