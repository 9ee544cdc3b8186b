// What the side panel says about an update.
import fields
import extra/data_table
import ../rules/catalog { month_names }
import ../rules/changes { LimitChange, limit_changes_between }
import ../rules/plan { Plan }
import ../rules/scope { Scope }
import ../rules/update { Update }
import ../state/cursor
import ../state/planner
import ../state/proposal
import ./listing { width_for }
import ./preview_details { PreviewDetails }
import ./words { signed }

pub view UpdateSummary(file_name: Str) {
  <h2>"Update from {file_name}"</h2>
  if proposal.preview is some(after) {
    everything = after.catalog.everything()
    (from, to) = (planner.plan.total(everything), after.total(everything))
    <p class="amount">
      <b>{to.with_commas()}</b>
      <span>
        "Grand total, {if to == from { "unchanged" } else { signed(to - from) }}"
        " from {from.with_commas()}"
      </span>
    </p>
  }
}

pub view UpdateDetails(after: Plan, update: Update) {
  live misfits = update.misfits(planner.plan)
  live changes = limit_changes_between(planner.plan, after)

  <PreviewDetails after={after} changed={@misfits}/>
  <LimitList changes={@changes}/>
}

data Row { name: Text, kind: Text, from: Int, to: Int, at: Int }
Row is fields.Fields

fn columns_for(rows: [Row]) -> List<data_table.Column> {
  kind = 62
  (from, to) = (
    width_for(rows.map(row => row.from.with_commas()), 8),
    width_for(rows.map(row => row.to.with_commas()), 16),
  )
  [
    data_table.column("name", "Figure", cell_class: "wrap"),
    data_table.column("kind", "What", width: kind),
    data_table.column("from", "From", sortable: false, width: from),
    data_table.column("to", "To", sortable: false, width: to),
  ]
}

view LimitList(changes: [LimitChange]) {
  live rows = rows_for(planner.plan, changes)
  live columns = columns_for(@rows)
  live table = data_table.table(@rows, row => "{row.at}", @columns, is_paged: false)

  <section class="listing new-limits">
    <h3>"{changes.size.with_noun("change", "changes")} to bookings and places"</h3>
    <data_table.Table table={@table} label="Bookings and places that change" cards={false}>
      view cell(row, field) {
        change = changes.get(row.at) else return
        match field {
          "name" => <button class="link" on.click={cursor.show(figure_of(change))}>
            {row.name}
          </button>
          "kind" => <span class="reason {if change.limit is :booked(_) { "is-booked" } else { "is-places" }}">
            {row.kind}
          </span>
          "from" => "{row.from.with_commas()}"
          else => <b>{row.to.with_commas()}</b>
        }
      }
    </data_table.Table>
  </section>
}

fn figure_of(change: LimitChange) -> Scope {
  match change.limit {
    :booked(cell) => Scope.only(cell)
    :places(pool) => pool
  }
}

fn rows_for(plan: Plan, changes: [LimitChange]) -> List<Row> {
  (destinations, branches) = (plan.catalog.destinations(), plan.catalog.branches)
  List.filled_by(changes.size, at => {
    LimitChange { limit, from, to } = changes[at]
    (name, kind) = match limit {
      :booked(cell) => (
        "{destinations[cell.destination]} · {branches[cell.branch]} · {month_names[cell.month]}",
        "Booked",
      )
      :places(pool) =>
        ("{destinations[pool.destinations.from]} · {month_names[pool.months.from]}", "Places")
    }

    Row { name, kind, from, to, at }
  })
}
