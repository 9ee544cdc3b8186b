// What the side panel says about a preview: why it isn't plain proportion, and every cell that
// moves.
import fields
import icons { Icon }
import extra/data_table
import ../rules/catalog { month_names }
import ../rules/changes { Change, Remark, remarks_on }
import ../rules/plan { Plan }
import ../rules/scope { Scope }
import ../rules/weight { Guide }
import ../state/cursor
import ../state/planner
import ../state/proposal
import ./listing { width_for }
import ./words { signed }

pub view PreviewDetails(after: Plan, changed: [Scope]) {
  live guide: Guide = if proposal.reshaped is none { :targets } else { :history }
  live remarks = remarks_on(planner.plan, after, changed, @guide)

  if not @remarks.is_empty() {
    <ul class="remarks">
      for at, remark in @remarks key at {
        <li>
          match remark {
            :fills(_) => <Icon class="ceiling" name={icons.arrow_up_to_line}/>
            :stops_at_bookings(_) => <Icon class="floor" name={icons.arrow_down_to_line}/>
            :makes_up_for_lock(_) | :adds_lock(_) => <Icon class="lock" name={icons.lock}/>
            :borrows(_, _) => <Icon name={icons.history}/>
          }
          {sentence(remark, @guide)}
        </li>
      }
    </ul>
  }
  if proposal.changes.is_empty() {
    <section class="changes"><h3>"No target moves"</h3></section>
  } else {
    <ChangeList changes={proposal.changes}/>
  }
}

fn sentence(remark: Remark, guide: Guide) -> Text {
  borrower = if guide == :targets { "empty cell" } else { "cell" }
  match remark {
    :fills(pools) =>
      "{pools.with_noun("destination's month fills", "destinations' months fill")} up."
    :stops_at_bookings(cells) =>
      "{cells.with_noun("cell stops", "cells stop")} at confirmed bookings."
    :makes_up_for_lock(cells) =>
      "{cells.with_noun("other cell moves", "other cells move")} to keep a locked total."
    :adds_lock(lock) =>
      "Accepting also locks {planner.name(lock.scope)} at {lock.travelers.with_commas()}."
    :borrows(:even, cells) =>
      "{cells.with_noun("{borrower} has", "{borrower}s have")} no history, so the spread is even."
    :borrows(basis, cells) => {
      whose = match basis {
        :last_year => "last year's shape"
        :destination => "the destination's shape from last year"
        else => "the region's shape from last year"
      }

      "{cells.with_noun("{borrower} borrows", "{borrower}s borrow")} {whose}."
    }
  }
}

data Row { name: Text, from: Int, to: Int, change: Int, at: Int }
Row is fields.Fields

fn columns_for(rows: [Row]) -> List<data_table.Column> {
  count = width_for(rows.map(row => max(row.from, row.to).with_commas()), 8)
  change = width_for(rows.map(row => signed(row.change)), 16, heading: "By")
  [
    data_table.column("name", "Cell", cell_class: "wrap"),
    data_table.column("from", "From", sortable: false, width: count),
    data_table.column("to", "To", sortable: false, width: count),
    data_table.column("change", "By", width: change),
  ]
}

view ChangeList(changes: [Change]) {
  live rows = rows_for(planner.plan, changes)
  live columns = columns_for(@rows)
  live table = data_table.table(@rows, row => "{row.at}", @columns, is_paged: false)

  <section class="listing changes">
    <h3>"{changes.size.with_noun("cell moves", "cells move")}"</h3>
    <data_table.Table table={@table} label="Cells that move" cards={false}>
      view cell(row, field) {
        match field {
          "name" => <button class="link" on.click={cursor.show(Scope.only(changes[row.at].cell))}>
            {row.name}
          </button>
          "from" => "{row.from.with_commas()}"
          "to" => "{row.to.with_commas()}"
          else => <b class={if row.change > 0 { "rises" } else { "falls" }}>
            {signed(row.change)}
          </b>
        }
      }
    </data_table.Table>
  </section>
}

fn rows_for(plan: Plan, changes: [Change]) -> List<Row> {
  (destinations, branches) = (plan.catalog.destinations(), plan.catalog.branches)
  List.filled_by(changes.size, at => {
    Change { cell, from, to } = changes[at]
    name = "{destinations[cell.destination]} · {branches[cell.branch]} · {month_names[cell.month]}"
    Row { name, from, to, change: to - from, at }
  })
}
