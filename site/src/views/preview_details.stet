// What the side panel says about a preview: why it isn't plain proportion, and every cell that
// moves.
import fields
import icons { Icon }
import extra/data_table { Column }
import ../rules/catalog { FullNames }
import ../rules/changes { Change, Remark, remarks_on }
import ../rules/plan { Plan }
import ../rules/scope { Scope }
import ../rules/weight { Guide }
import ../state/planner
import ../state/proposal
import ./listing { Listing, Row, number_column, sortable_column }
import ./words { signed }

pub view PreviewDetails(after: Plan, changed: [Scope]) {
  live guide: Guide = if proposal.reshaped is none { :targets } else { :history }
  live remarks = remarks_on(planner.plan, after, changed, @guide)

  if not @remarks.is_empty() {
    <ul class="remarks">
      for at, remark in @remarks key at {
        <li>
          match remark {
            :fills(_) => <Icon class="ceiling" name={icons.arrow_up_to_line}/>
            :stops_at_bookings(_) => <Icon class="floor" name={icons.arrow_down_to_line}/>
            :makes_up_for_lock(_) | :adds_lock(_) => <Icon class="lock" name={icons.lock}/>
            :borrows(_, _) => <Icon name={icons.history}/>
          }
          {sentence(remark, @guide)}
        </li>
      }
    </ul>
  }
  if proposal.changes.is_empty() {
    <section class="changes"><h3>"No target moves"</h3></section>
  } else {
    <ChangeList changes={proposal.changes}/>
  }
}

fn sentence(remark: Remark, guide: Guide) -> Text {
  borrower = if guide == :targets { "empty cell" } else { "cell" }
  match remark {
    :fills(pools) =>
      "{pools.with_noun("destination's month fills", "destinations' months fill")} up."
    :stops_at_bookings(cells) =>
      "{cells.with_noun("cell stops", "cells stop")} at confirmed bookings."
    :makes_up_for_lock(cells) =>
      "{cells.with_noun("other cell moves", "other cells move")} to keep a locked total."
    :adds_lock(lock) =>
      "Accepting also locks {planner.name(lock.scope)} at {lock.travelers.with_commas()}."
    :borrows(:even, cells) =>
      "{cells.with_noun("{borrower} has", "{borrower}s have")} no history, so the spread is even."
    :borrows(basis, cells) => {
      whose = match basis {
        :last_year => "last year's shape"
        :destination => "the destination's shape from last year"
        else => "the region's shape from last year"
      }

      "{cells.with_noun("{borrower} borrows", "{borrower}s borrow")} {whose}."
    }
  }
}

data Move { from: Int, to: Int, change: Int }
Move is fields.Fields

fn rows_for(names: FullNames, changes: [Change]) -> List<Row<Move>> {
  List.filled_by(changes.size, at => {
    Change { cell, from, to } = changes[at]
    Row { at, name: names.of_cell(cell), facts: Move { from, to, change: to - from } }
  })
}

fn columns_for(changes: [Change]) -> List<Column> {
  longest = [(changes.map(it => max(it.from, it.to)).max() else 0).with_commas()]
  [
    number_column("from", "From", longest),
    number_column("to", "To", longest),
    sortable_column("change", "By", changes.map(it => signed(it.to - it.from))),
  ]
}

view ChangeList(changes: [Change]) {
  live rows = rows_for(planner.plan.catalog.full_names(), changes)
  live columns = columns_for(changes)

  <Listing
    class="changes"
    title={changes.size.with_noun("cell moves", "cells move")}
    label="Cells that move"
    names="Cell"
    rows={@rows}
    figure_at={at => Scope.only(changes[at].cell)}
    columns={@columns}
  >
    view cell(row, field) {
      Move { from, to, change } = row.facts
      match field {
        "from" => "{from.with_commas()}"
        "to" => "{to.with_commas()}"
        else => <b class={if change > 0 { "rises" } else { "falls" }}>
          {signed(change)}
        </b>
      }
    }
  </Listing>
}
