// How the grid is being looked at.
import extra/data_table/cells { Move }
import ../rules/pivot { Pivot }
import ../rules/scope { Dimension, Scope, Span }
import ./planner

var chosen = Pivot(planner.plan.catalog)

// Another plan may have other destinations and branches, and then the grid starts afresh.
pub live pivot = if @chosen.catalog == planner.plan.catalog {
  @chosen
} else {
  Pivot(planner.plan.catalog)
}

pub live selected = @pivot.selected

pub fn figure_id(scope: Scope) -> HtmlName {
  (where_to, who, when) = (scope.destinations, scope.branches, scope.months)
  "figure-{where_to.from}-{where_to.to}-{who.from}-{who.to}-{when.from}-{when.to}"
}

fn adjust(change: fn(edit Pivot)) {
  var next = @pivot
  change(edit next)
  @chosen = next
}

pub fn select(scope: Scope) { adjust((edit it) => it.select(scope)) }

// Brings a figure that's named elsewhere on the page into view, and hands it the keys.
pub fn show(scope: Scope) {
  select(scope)
  Window.focus("grid")
  Window.scroll_into_view(figure_id(scope))
}

pub fn move(step: Move) {
  adjust((edit it) => it.move(step))
  Window.scroll_into_view(figure_id(@selected))
}

pub fn toggle_fold(dimension: Dimension, group: Span) {
  adjust((edit it) => it.toggle_fold(dimension, group))
}

pub fn turn(rows: Dimension, columns: Dimension) { adjust((edit it) => it.turn(rows, columns)) }

// Choosing the dimension that's on the other side swaps the two.
pub fn set_rows(rows: Dimension) {
  turn(rows, if rows == @pivot.columns { @pivot.rows } else { @pivot.columns })
}

pub fn set_columns(columns: Dimension) {
  turn(if columns == @pivot.rows { @pivot.columns } else { @pivot.rows }, columns)
}
