// What the side panel says about an update.
import fields
import ../rules/catalog { FullNames }
import ../rules/changes { LimitChange, limit_changes_between }
import ../rules/plan { Plan }
import ../rules/scope { Scope }
import ../rules/update { Update }
import ../state/planner
import ../state/proposal
import ./listing { Listing, Row, number_column, reason_column }
import ./preview_details { PreviewDetails }
import ./words { signed }

pub view UpdateSummary(file_name: Str) {
  <h2>"Update from {file_name}"</h2>
  if proposal.preview is some(after) {
    everything = after.catalog.everything()
    (from, to) = (planner.plan.total(everything), after.total(everything))
    <p class="amount">
      <b>{to.with_commas()}</b>
      <span>
        "Grand total, {if to == from { "unchanged" } else { signed(to - from) }}"
        " from {from.with_commas()}"
      </span>
    </p>
  }
}

pub view UpdateDetails(after: Plan, update: Update) {
  live misfits = update.misfits(planner.plan)
  live changes = limit_changes_between(planner.plan, after)

  <PreviewDetails after={after} changed={@misfits}/>
  <LimitList changes={@changes}/>
}

data NewLimit { kind: Text, from: Int, to: Int }
NewLimit is fields.Fields

fn rows_for(names: FullNames, changes: [LimitChange]) -> List<Row<NewLimit>> {
  List.filled_by(changes.size, at => {
    LimitChange { limit, from, to } = changes[at]
    (name, kind) = match limit {
      :booked(cell) => (names.of_cell(cell), "Booked")
      :places(pool) => (names.of_pool(pool), "Places")
    }

    Row { at, name, facts: NewLimit { kind, from, to } }
  })
}

view LimitList(changes: [LimitChange]) {
  live rows = rows_for(planner.plan.catalog.full_names(), changes)
  live columns = [
    reason_column("kind", "What"),
    number_column("from", "From", changes.map(it => it.from.with_commas())),
    number_column("to", "To", changes.map(it => it.to.with_commas()), is_last: true),
  ]

  <Listing
    class="new-limits"
    title="{changes.size.with_noun("change", "changes")} to bookings and places"
    label="Bookings and places that change"
    names="Figure"
    rows={@rows}
    figure_at={at => figure_of(changes[at])}
    columns={@columns}
  >
    view cell(row, field) {
      change = changes.get(row.at) else return
      match field {
        "kind" => <span class="reason {if change.limit is :booked(_) { "is-booked" } else { "is-places" }}">
          {row.facts.kind}
        </span>
        "from" => "{row.facts.from.with_commas()}"
        else => <b>{row.facts.to.with_commas()}</b>
      }
    }
  </Listing>
}

fn figure_of(change: LimitChange) -> Scope {
  match change.limit {
    :booked(cell) => Scope.only(cell)
    :places(pool) => pool
  }
}
