// What the side panel says about a change that can't be placed.
import fields
import icons { Icon }
import ../rules/refusal { Blocker, Refusal }
import ../rules/request { Request }
import ../rules/update { Overbooking }
import ../state/planner
import ../state/proposal
import ./listing { Listing, Row, reason_column, sortable_column }

const no_way = "No way was found to fit this between the locked totals in whole travelers."

pub view RefusalDetails(refusal: Refusal, request: Request) {
  live is_too_many = request.travelers > planner.plan.total(request.scope)

  <section class="verdict" role="alert">
    <p>
      <strong>"Nothing has moved. "</strong>
      if proposal.outcome is some(:unsolved) {
        {no_way}
      } else if refusal.nearest is some(nearest) and not refusal.is_firm {
        "The nearest value that was found to fit is {nearest.with_commas()}."
      } else if refusal.nearest is some(nearest) {
        "The {if @is_too_many { "most" } else { "least" }} it can be is {nearest.with_commas()}, "
        "which is {(request.travelers - nearest).abs().with_commas()} "
        if @is_too_many { "fewer" } else { "more" }
        " than you asked for."
      }
    </p>
  </section>
  <BlockerList blockers={refusal.blockers}/>
}

// The present targets are always one way, so this is only for a search that gave up.
pub view ShapeRefusal() {
  <section class="verdict" role="alert">
    <p><strong>"Nothing has moved. "</strong> {no_way}</p>
  </section>
}

pub view UpdateRefusal() {
  live is_overbooked = not proposal.overbookings.is_empty()

  <section class="verdict" role="alert">
    <p>
      <strong>"Nothing has changed. "</strong>
      if @is_overbooked {
        "There would be more bookings than places."
      } else if proposal.outcome is some(:unsolved) {
        {no_way}
      } else {
        "The locks can't all hold with the file's bookings and places."
      }
    </p>
  </section>
  if @is_overbooked {
    <OverbookingList months={proposal.overbookings}/>
  } else {
    <BlockerList blockers={proposal.blockers}/>
  }
}

data Excess { booked: Int, places: Int }
Excess is fields.Fields

view OverbookingList(months: [Overbooking]) {
  live rows = List.filled_by(months.size, at => {
    Overbooking { pool, booked, places } = months[at]
    Row { at, name: planner.name(pool), facts: Excess { booked, places } }
  })

  // The bookings are the longer numbers, so they set both widths.
  live counts = months.map(it => it.booked.with_commas())
  live columns = [
    sortable_column("booked", "Booked", @counts),
    sortable_column("places", "Places", @counts),
  ]

  <Listing
    class="overbooked"
    title="{months.size.with_noun("month", "months")} would be overbooked"
    label="Overbooked months"
    names="Month"
    rows={@rows}
    figure_at={at => months[at].pool}
    columns={@columns}
  >
    view cell(row, field) {
      match field {
        "booked" => "{row.facts.booked.with_commas()}"
        else => "{row.facts.places.with_commas()}"
      }
    }
  </Listing>
}

data Block { reason: Text, travelers: Int }
Block is fields.Fields

view BlockerList(blockers: [Blocker]) {
  live rows = List.filled_by(blockers.size, at => {
    Blocker { scope, reason, travelers } = blockers[at]
    Row { at, name: planner.name(scope), facts: Block { reason: reason.label, travelers } }
  })

  live columns = [
    reason_column("reason", "Why", has_buttons: true),
    sortable_column("travelers", "At", blockers.map(it => it.travelers.with_commas())),
  ]

  <Listing
    class="blockers"
    title="{blockers.size.with_noun("figure is", "figures are")} in the way"
    label="Figures in the way"
    names="Figure"
    rows={@rows}
    figure_at={at => blockers[at].scope}
    columns={@columns}
  >
    view cell(row, field) {
      blocker = blockers.get(row.at) else return
      match field {
        "reason" => <Why blocker={blocker} name={row.name}/>
        else => "{row.facts.travelers.with_commas()}"
      }
    }
  </Listing>
}

view Why(blocker: Blocker, name: Str) {
  <span class="reason is-{blocker.reason.name}">{blocker.reason.label}</span>
  if blocker.reason == :locked {
    <button
      class="ghost icon small"
      data-tip="Unlock it, and try again"
      aria-label="Unlock {name}"
      on.click={
        proposal.toggle_lock(blocker.scope)
        Window.focus("grid")
      }
    >
      <Icon name={icons.lock_open}/>
    </button>
  }
}
