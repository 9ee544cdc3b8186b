// The controls that turn and slice the grid.
import icons { Icon }
import ../rules/scope { Dimension }
import ../state/commands
import ../state/cursor
import ../state/planner
import ../state/proposal

// What's written in small under each figure.
pub table Detail | label: Str {
  last_year      | "Growth"
  booked         | "Booked"
  room           | "Places left"
}

pub view Toolbar(edit detail: Detail) {
  <div class="toolbar">
    <DimensionChoice label="Rows" chosen={cursor.pivot.rows} on.choose={cursor.set_rows(value)}/>
    <button
      class="ghost icon"
      aria-label="Swap rows and columns"
      data-tip="Swap rows and columns"
      on.click={cursor.set_rows(cursor.pivot.columns)}
    >
      <Icon name={icons.arrow_left_right}/>
    </button>
    <DimensionChoice
      label="Columns"
      chosen={cursor.pivot.columns}
      on.choose={cursor.set_columns(value)}
    />
    <SliceChoice/>
    <LockButton/>
    <div class="segmented end" role="group" aria-label="Shown under each figure">
      for choice in Detail.all {
        <button class="small" aria-pressed={choice == @detail} on.click={@detail = choice}>
          {choice.label}
        </button>
      }
    </div>
  </div>
}

view DimensionChoice(label: Str, chosen: Dimension, on.choose: Dimension) {
  <label>
    {label}
    <select value={chosen} on.change={on.choose(value)}>
      for dimension in Dimension.all {
        <option value={dimension.name}>{dimension.label}</option>
      }
    </select>
  </label>
}

view SliceChoice() {
  live sliced = cursor.pivot.sliced()
  live headings = cursor.pivot.catalog.headings(@sliced)
  live chosen: Int = @headings.find_where(it => it.span == cursor.selected.along(@sliced)) else 0

  <label>
    "Showing"
    <select
      value={@chosen}
      on.change={cursor.select(cursor.selected.with_span(@sliced, @headings[value].span))}
    >
      for at, heading in @headings key at { <option value="{at}">{heading.label}</option> }
    </select>
  </label>
}

view LockButton() {
  live is_locked = proposal.starting_plan.is_locked(cursor.selected)

  <button
    class="lock-button"
    data-tip="{if @is_locked { "Let go of" } else { "Hold" }} {planner.name(cursor.selected)}"
    data-tip-keys="L"
    on.click={
      commands.run(:lock, event.time_stamp)
      Window.focus("grid")
    }
  >
    <Icon name={if @is_locked { icons.lock_open } else { icons.lock }}/>
    if @is_locked { "Unlock" } else { "Lock" }
  </button>
}
