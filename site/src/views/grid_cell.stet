// One figure in the grid.
import icons { Icon }
import ../rules/figure { Figure }
import ../rules/scope { Scope }
import ../state/cursor
import ./toolbar { Detail }
import ./words { percent_change }

pub view GridCell(scope: Scope, figure: Figure, detail: Detail, ...td) {
  live is_selected = cursor.selected == scope

  <td
    id={cursor.figure_id(scope)}
    role="gridcell"
    aria-selected={@is_selected}
    class.locked={figure.is_locked}
    class.full={figure.is_full()}
    class.floored={figure.is_at_floor()}
    class.zero={figure.travelers == 0}
    on.click={cursor.select(scope)}
    ...
  >
    if figure.is_locked {
      <Icon name={icons.lock}/> <span class="sr-only">"Locked at "</span>
    }
    <b>{figure.travelers.with_commas()}</b>
    <small>{detail_text(figure, detail)}</small>
  </td>
}

fn detail_text(figure: Figure, detail: Detail) -> Text {
  match detail {
    :last_year => percent_change(figure.last_year, figure.travelers)
    :booked => figure.booked.with_commas()
    :room => if figure.is_full() { "full" } else { figure.room.with_commas() }
  }
}
