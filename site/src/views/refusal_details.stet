// What the side panel says about a change that can't be placed.
import fields
import icons { Icon }
import extra/data_table
import ../rules/refusal { Blocker, Refusal }
import ../rules/request { Request }
import ../rules/update { Overbooking }
import ../state/cursor
import ../state/planner
import ../state/proposal
import ./listing { width_for }

const no_way = "No way was found to fit this between the locked totals in whole travelers."

pub view RefusalDetails(refusal: Refusal, request: Request) {
  live is_too_many = request.travelers > planner.plan.total(request.scope)

  <section class="verdict" role="alert">
    <p>
      <strong>"Nothing has moved. "</strong>
      if proposal.outcome is some(:unsolved) {
        {no_way}
      } else if refusal.nearest is some(nearest) and not refusal.is_firm {
        "The nearest value that was found to fit is {nearest.with_commas()}."
      } else if refusal.nearest is some(nearest) {
        "The {if @is_too_many { "most" } else { "least" }} it can be is {nearest.with_commas()}, "
        "which is {(request.travelers - nearest).abs().with_commas()} "
        if @is_too_many { "fewer" } else { "more" }
        " than you asked for."
      }
    </p>
  </section>
  <BlockerList blockers={refusal.blockers}/>
}

// The present targets are always one way, so this is only for a search that gave up.
pub view ShapeRefusal() {
  <section class="verdict" role="alert">
    <p><strong>"Nothing has moved. "</strong> {no_way}</p>
  </section>
}

pub view UpdateRefusal() {
  live is_overbooked = not proposal.overbookings.is_empty()

  <section class="verdict" role="alert">
    <p>
      <strong>"Nothing has changed. "</strong>
      if @is_overbooked {
        "There would be more bookings than places."
      } else if proposal.outcome is some(:unsolved) {
        {no_way}
      } else {
        "The locks can't all hold with the file's bookings and places."
      }
    </p>
  </section>
  if @is_overbooked {
    <OverbookingList months={proposal.overbookings}/>
  } else {
    <BlockerList blockers={proposal.blockers}/>
  }
}

data MonthRow { name: Text, booked: Int, places: Int, at: Int }
MonthRow is fields.Fields

fn month_columns_for(rows: [MonthRow]) -> List<data_table.Column> {
  count = width_for(rows.map(row => row.booked.with_commas()), 16, heading: "Booked")
  [
    data_table.column("name", "Month", cell_class: "wrap"),
    data_table.column("booked", "Booked", width: count),
    data_table.column("places", "Places", width: count),
  ]
}

view OverbookingList(months: [Overbooking]) {
  live rows = List.filled_by(months.size, at => {
    Overbooking { pool, booked, places } = months[at]
    MonthRow { name: planner.name(pool), booked, places, at }
  })

  live columns = month_columns_for(@rows)
  live table = data_table.table(@rows, row => "{row.at}", @columns, is_paged: false)

  <section class="listing overbooked">
    <h3>"{months.size.with_noun("month", "months")} would be overbooked"</h3>
    <data_table.Table table={@table} label="Overbooked months" cards={false}>
      view cell(row, field) {
        month = months.get(row.at) else return
        match field {
          "name" => <button class="link" on.click={cursor.show(month.pool)}>{row.name}</button>
          "booked" => "{row.booked.with_commas()}"
          else => "{row.places.with_commas()}"
        }
      }
    </data_table.Table>
  </section>
}

data Row { name: Text, reason: Text, travelers: Int, at: Int }
Row is fields.Fields

fn columns_for(rows: [Row]) -> List<data_table.Column> {
  (reason, at) = (88, width_for(rows.map(row => row.travelers.with_commas()), 16, heading: "At"))
  [
    data_table.column("name", "Figure", cell_class: "wrap"),
    data_table.column("reason", "Why", width: reason),
    data_table.column("travelers", "At", width: at),
  ]
}

view BlockerList(blockers: [Blocker]) {
  live rows = List.filled_by(blockers.size, at => {
    Blocker { scope, reason, travelers } = blockers[at]
    Row { name: planner.name(scope), reason: reason.label, travelers, at }
  })

  live columns = columns_for(@rows)
  live table = data_table.table(@rows, row => "{row.at}", @columns, is_paged: false)

  <section class="listing blockers">
    <h3>"{blockers.size.with_noun("figure is", "figures are")} in the way"</h3>
    <data_table.Table table={@table} label="Figures in the way" cards={false}>
      view cell(row, field) {
        blocker = blockers.get(row.at) else return
        match field {
          "name" => <button class="link" on.click={cursor.show(blocker.scope)}>{row.name}</button>
          "reason" => <Why blocker={blocker} name={row.name}/>
          else => "{row.travelers.with_commas()}"
        }
      }
    </data_table.Table>
  </section>
}

view Why(blocker: Blocker, name: Str) {
  <span class="reason is-{blocker.reason.name}">{blocker.reason.label}</span>
  if blocker.reason == :locked {
    <button
      class="ghost icon small"
      data-tip="Unlock it, and try again"
      aria-label="Unlock {name}"
      on.click={
        proposal.toggle_lock(blocker.scope)
        Window.focus("grid")
      }
    >
      <Icon name={icons.lock_open}/>
    </button>
  }
}
