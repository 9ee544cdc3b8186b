// The places and bookings of one destination in one month.
import browser
import ../rules/entry { read_value }
import ../rules/scope { Scope }
import ../state/limits
import ../state/planner

// It draws nothing for a figure that spans several destinations or months.
pub view LimitsForm(scope: Scope) {
  live pool = planner.plan.ceilings.find_where(ceiling => ceiling.scope.contains(scope))

  at = @pool else return
  ceiling = planner.plan.ceilings[at]

  <section class="limits" key={at}>
    <h3>"Limits for {planner.name(ceiling.scope)}"</h3>
    <CountField
      label="Places, for all branches"
      count={ceiling.places}
      on.enter={limits.set_places(at, value)}
    />
    for position, cell in planner.plan.cells key position {
      if not ceiling.scope.has(cell) { continue }
      <CountField
        label="Booked by {planner.plan.catalog.branches[cell.branch]}"
        count={planner.plan.booked[position]}
        on.enter={limits.set_booked(position, value)}
      />
    }
  </section>
}

view CountField(label: Str, count: Int, on.enter: Text) {
  <label>
    {label}
    <input
      inputmode="numeric"
      autocomplete="off"
      value={count.with_commas()}
      on.change={on.enter(value)}
      on.keydown.escape={cancel_edit(event, count)}
    />
  </label>
}

// Puts the saved count back. The page's own Escape only gets the key if the field already had it.
fn cancel_edit(event: KeyEvent, saved: Int) {
  field =
    browser.event_of(event.handle)?.target?.as<HTMLInputElement>() else panic("it's a field's key")
  is_saved = (read_value(field.value) == saved) catch _ { false }
  field.value = saved.with_commas()
  if not is_saved { event.stop_propagation() }
}
