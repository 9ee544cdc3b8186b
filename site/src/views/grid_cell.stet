// One figure in the grid. In a preview, it shows what it would become.
import icons { Icon }
import ../rules/figure { Figure }
import ../rules/scope { Scope }
import ../state/cursor
import ../state/proposal
import ../state/typing
import ./editor { Editor }
import ./toolbar { Detail }
import ./words { percent_change, signed }

// The figures in the grid that are, or hide, the ones that block a change.
live blocking = Set.of(
  (proposal.blockers.map(it => it.scope) + proposal.overbookings.map(it => it.pool)).filter_map(
    scope => cursor.pivot.stand_in(scope)
  )
)

pub view GridCell(scope: Scope, now: Figure, detail: Detail, ...td) {
  live is_selected = cursor.selected == scope
  live shown = if proposal.preview is some(after) { Figure.of(after, scope) } else { now }
  live is_blocking = @blocking.has(scope)
  live change = @shown.travelers - now.travelers
  // Whether cells beneath it move, and cancel out.
  live trades = @change == 0 and proposal.changes.any(it => scope.has(it.cell))

  // The first click selects the figure, and the next types over it.
  fn click() {
    if not @is_selected { return cursor.select(scope) }
    if typing.text is none and not proposal.holds_up(scope) { typing.begin() }
  }

  <td
    id={cursor.figure_id(scope)}
    role="gridcell"
    aria-selected={@is_selected}
    class.locked={@shown.is_locked}
    class.full={@shown.is_full()}
    class.floored={@shown.is_at_floor()}
    class.zero={@shown.travelers == 0}
    class.rises={@change > 0}
    class.falls={@change < 0}
    class.blocking={@is_blocking}
    class.typed={proposal.request?.scope == scope}
    class.reshaped={proposal.reshaped == scope}
    style.--strength="{strength(now.travelers, @change)}%"
    on.click={click()}
    ...
  >
    <b>{@shown.travelers.with_commas()}</b>
    <small>
      if @shown.is_locked { <Icon name={icons.lock}/> }
      if @shown.is_locked and not @trades {
        "held"
      } else if @is_blocking {
        "blocks"
      } else if proposal.preview is none {
        {detail_text(now, detail)}
      } else if proposal.is_update and detail != :last_year {
        {detail_text(@shown, detail)}
      } else if @change != 0 {
        {signed(@change)}
      } else if @trades {
        "±0"
      }
    </small>
    if @is_selected and typing.text is some(text) { <Editor text={text} current={now.travelers}/> }
  </td>
}

// How strongly to color a change. Even the smallest shows, and a fifth is as strong as it gets.
fn strength(from: Int, change: Int) -> Int { 8 + min(change.abs() * 90 / max(from, 1), 18) }

fn detail_text(figure: Figure, detail: Detail) -> Text {
  match detail {
    :last_year => percent_change(figure.last_year, figure.travelers)
    :booked => figure.booked.with_commas()
    :room => if figure.is_full() { "full" } else { figure.room.with_commas() }
  }
}
