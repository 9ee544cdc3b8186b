// Which way the grid is turned, what's folded away, and which figure is selected.
import extra/data_table/cells { Move }
import ./catalog { Catalog, Heading }
import ./scope { Dimension, Scope, Span }

// How many rows Page Up and Page Down move.
const page_rows = 8

// The grid shows two dimensions, and one slice of the third, which is the selected figure's.
pub type Pivot {
  pub readonly catalog: Catalog,
  pub readonly rows: Dimension = :destination,
  pub readonly columns: Dimension = :month,
  pub readonly selected: Scope,
  folded: List<(Dimension, Span)> = [],
}
  claim @rows != @columns

pub fn Pivot.new(catalog: Catalog) -> Pivot { Pivot { catalog, selected: catalog.everything() } }

pub table third_of(rows: Dimension, columns: Dimension) -> Dimension {
  :destination or :month  | :destination or :month  => :branch
  :destination or :branch | :destination or :branch => :month
  _                       | _                       => :destination
}

pub fn Pivot.sliced(self) -> Dimension { third_of(@rows, @columns) }

// The figure in the grid's top left corner, which has all that the grid shows beneath it.
pub fn Pivot.corner(self) -> Scope {
  @catalog.everything().with_span(@sliced(), @selected.along(@sliced()))
}

// A dimension's headings, without those inside a folded group.
pub fn Pivot.headings(self, dimension: Dimension) -> List<Heading> {
  @catalog.headings(dimension).filter(
    heading => not @folded.any(
      ((along, group)) => along == dimension and hides(group, heading.span)
    )
  )
}

// Returns the smallest figure in the grid that stands for this one, which may be folded away or be
// just one branch of it. It's none if the figure is in another slice.
pub fn Pivot.stand_in(self, scope: Scope) -> Scope? {
  var shown = @corner()
  if not shown.overlaps(scope) { return none }
  for dimension in [@rows, @columns] {
    heading = try @headings(dimension).last_where(it => it.span.contains(scope.along(dimension)))
    shown = shown.with_span(dimension, heading.span)
  }

  shown
}

fn hides(group: Span, span: Span) -> Bool { group != span and group.contains(span) }

// Puts these dimensions down the side and along the top. If that brings a new one to the slice, it
// starts out whole, so that turning the grid never narrows what it adds up.
pub fn Pivot.turn(edit self, rows: Dimension, columns: Dimension) {
  if rows == columns { return }
  sliced = third_of(rows, columns)
  if sliced != @sliced() {
    @selected = @selected.with_span(sliced, @catalog.everything().along(sliced))
  }

  (@rows, @columns) = (rows, columns)
}

// Selects a figure, and unfolds whatever hides it.
pub fn Pivot.select(edit self, scope: Scope) {
  @selected = scope
  @folded.retain(((dimension, group)) => not hides(group, scope.along(dimension)))
}

pub fn Pivot.is_folded(self, dimension: Dimension, group: Span) -> Bool {
  @folded.has((dimension, group))
}

pub fn Pivot.toggle_fold(edit self, dimension: Dimension, group: Span) {
  if @is_folded(dimension, group) { return @folded.retain(it => it != (dimension, group)) }
  @folded.push((dimension, group))
  if group.contains(@selected.along(dimension)) {
    @selected = @selected.with_span(dimension, group)
  }
}

pub fn Pivot.move(edit self, move: Move) {
  (rows, columns) = (@headings(@rows), @headings(@columns))
  from = cells.Cell { line: @place_in(rows, @rows), column: @place_in(columns, @columns) }
  to = from.after(move, cells.Cell { line: rows.size - 1, column: columns.size - 1 }, page_rows)
  @selected =
    @selected.with_span(@rows, rows[to.line].span).with_span(@columns, columns[to.column].span)
}

fn Pivot.place_in(self, headings: [Heading], dimension: Dimension) -> Size {
  headings.find_where(heading => heading.span == @selected.along(dimension))
    else panic("the selected figure is never folded away")
}
