// The grid of figures. It keeps the focus itself, and tells screen readers which figure is
// selected.
import icons { Icon }
import extra/data_table/cells
import ../rules/catalog { Heading }
import ../rules/figure { Figure }
import ../rules/scope { Dimension, Scope }
import ../state/cursor
import ../state/proposal
import ../state/typing
import ./grid_cell { GridCell }
import ./toolbar { Detail }

pub view Grid(detail: Detail) {
  live down = cursor.pivot.rows
  live across = cursor.pivot.columns
  live rows = cursor.pivot.headings(@down)
  live columns = cursor.pivot.headings(@across)
  live corner = cursor.pivot.corner()

  <div class="sheet">
    <table
      id="grid"
      role="grid"
      class.has-proposal={proposal.is_open}
      tabindex="0"
      autofocus
      aria-label="Travelers by {@down.name} and {@across.name}"
      aria-activedescendant={cursor.figure_id(cursor.selected)}
      on.keydown={if event.target_is_self and press(event) { event.prevent_default() }}
    >
      <thead>
        <tr>
          <td class="corner">"Travelers"</td>
          for column in @columns key column.span {
            <HeadingCell scope="col" dimension={@across} heading={column}/>
          }
        </tr>
      </thead>
      <tbody>
        for row in @rows key row.span {
          <tr class={kind_of(row)}>
            <HeadingCell scope="row" dimension={@down} heading={row}/>
            <Figures
              whole={@corner.with_span(@down, row.span)}
              across={@across}
              columns={@columns}
              detail={detail}
            />
          </tr>
        }
      </tbody>
    </table>
  </div>
}

// Returns whether the key meant something to the grid. Typing is left to `commands.press`.
fn press(event: KeyEvent) -> Bool {
  is_jump = event.ctrl or event.meta
  if cells.move_for(event.key, is_jump, false) is some(step) {
    cursor.move(step)
    return true
  }

  match event.key {
    // Holding Enter down mustn't accept a preview before it has been seen.
    "Enter" if event.repeat => {}
    "Enter" if proposal.preview is none => typing.begin()
    "Enter" if proposal.needs_button => typing.remind()
    "Enter" => proposal.accept_in_grid(event.time_stamp)
    else => return false
  }

  true
}

fn kind_of(heading: Heading) -> Literal {
  if heading.depth == 0 { "whole" } else if heading.span.size() > 1 { "group" } else { "member" }
}

view HeadingCell(dimension: Dimension, heading: Heading, ...th) {
  live is_folded = cursor.pivot.is_folded(dimension, heading.span)

  <th class={kind_of(heading)} class.current={cursor.selected.along(dimension) == heading.span} ...>
    if heading.depth > 0 and heading.span.size() > 1 {
      <button
        class="plain"
        aria-expanded={not @is_folded}
        on.click={
          cursor.toggle_fold(dimension, heading.span)
          // After a real click, the keys go on working in the grid.
          if event.click_count > 0 { Window.focus("grid") }
        }
      >
        <Icon name={if @is_folded { icons.chevron_right } else { icons.chevron_down }}/>
        {heading.label}
      </button>
    } else {
      {heading.label}
    }
  </th>
}

// One row's figures. The finest are shaded against the row's peak, which shows its season.
view Figures(whole: Scope, across: Dimension, columns: [Heading], detail: Detail) {
  live figures =
    columns.map(it => Figure.of(proposal.starting_plan, whole.with_span(across, it.span)))
  live peak = List
      .filled_by(columns.size, at => if columns[at].span.size() == 1 {
        @figures[at].travelers
      } else {
        0
      })
      .max()
    else 0

  for at, column in columns key column.span {
    figure = @figures.get(at) else continue
    <GridCell
      scope={whole.with_span(across, column.span)}
      now={figure}
      detail={detail}
      class={kind_of(column)}
      style.--heat="{figure.travelers * 100 / max(@peak, 1)}%"
    />
  }
}
