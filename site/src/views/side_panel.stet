// The panel beside the grid. It's about the change that's being considered, or else the selection.
import icons { Icon }
import ../rules/figure { Figure }
import ../rules/plan { Plan }
import ../rules/request { Request }
import ../rules/scope { Scope }
import ../state/cursor
import ../state/planner
import ../state/proposal
import ../state/typing
import ./limits_form { LimitsForm }
import ./lock_list { LockList }
import ./preview_details { PreviewDetails }
import ./refusal_details { RefusalDetails, ShapeRefusal, UpdateRefusal }
import ./season_chart { SeasonChart }
import ./suggestions { Suggestions }
import ./update_details { UpdateDetails, UpdateSummary }
import ./words { percent_change, signed }

table Stage | title: Str {
  selected  | "Selected figure"
  preview   | "Preview"
  blocked   | "Can't be placed"
}

pub view SidePanel() {
  live scope = proposal.figure else cursor.selected
  live figure = Figure.of(planner.plan, @scope)
  live stage: Stage = match proposal.outcome {
    none => :selected
    some(:placed(_)) => :preview
    some(_) => :blocked
  }

  <aside class="panel stage-{@stage.name}" aria-label="Details">
    <div class="summary">
      <div role="status">
        <p class="stage">{@stage.title}</p>
        if proposal.asked is :update(_, name) {
          <UpdateSummary file_name={name}/>
        } else {
          <h2>{planner.name(@scope)}</h2>
          <Amount figure={@figure}/>
        }
      </div>
      if not proposal.is_update { <Slider scope={@scope} figure={@figure}/> }
      // The buttons are away during typing, so that one click can't both end an entry and accept
      // it.
      <div class="row actions">
        if typing.text is none {
          <Actions stage={@stage} scope={@scope} figure={@figure}/>
        }
      </div>
    </div>
    if @stage != :blocked and not proposal.is_update { <SeasonChart scope={@scope}/> }
    if proposal.preview is some(after) { <Details after={after} scope={@scope}/> }
    if @stage == :blocked { <Obstacles/> }
    if @stage != :preview { <LimitsForm scope={cursor.selected}/> }
    if @stage == :selected {
      <Suggestions/>
      <LockList/>
    }
  </aside>
}

view Details(after: Plan, scope: Scope) {
  match proposal.asked {
    :nothing => {}
    :typed(_, _) | :shape(_) => <PreviewDetails after={after} changed={[scope]}/>
    :update(update, _) => <UpdateDetails after={after} update={update}/>
  }
}

view Obstacles() {
  match proposal.asked {
    :nothing => {}
    :typed(request, _) => if proposal.refusal is some(refusal) {
      <RefusalDetails refusal={refusal} request={request}/>
    }
    :shape(_) => <ShapeRefusal/>
    :update(_, _) => <UpdateRefusal/>
  }
}

view Amount(figure: Figure) {
  <p class="amount">
    <b>{(proposal.request?.travelers else figure.travelers).with_commas()}</b>
    <span>
      match proposal.asked {
        :typed(request, _) => {
          {signed(request.travelers - figure.travelers)}
          if figure.travelers > 0 { " ({percent_change(figure.travelers, request.travelers)})" }
          " from {figure.travelers.with_commas()}"
        }
        :shape(_) => "Last year's shape, at the same total"
        _ if figure.last_year == 0 => "None last year"
        else => "{percent_change(figure.last_year, figure.travelers)} on last year's {figure.last_year.with_commas()}"
      }
    </span>
  </p>
}

// Dragging previews each value between the figure's bookings and its places.
view Slider(scope: Scope, figure: Figure) {
  live travelers: Int = proposal.request?.travelers else figure.travelers

  <div class="slider">
    <input
      type="range"
      aria-label="Target"
      key={(scope, figure.booked, figure.ceiling())}
      min={figure.booked}
      max={figure.ceiling()}
      value={@travelers.clamp(figure.booked, figure.ceiling())}
      disabled={figure.is_locked}
      on.input={
        // The panel goes back to the selection when the thumb passes the plan's own value.
        cursor.select(scope)
        proposal.propose(Request { scope, travelers: value })
      }
      on.keydown.enter={if not event.repeat { proposal.accept(event.time_stamp) }}
    />
    <span class="floor">"Floor " <b>{figure.booked.with_commas()}</b></span>
    <span class="ceiling">"Ceiling " <b>{figure.ceiling().with_commas()}</b></span>
  </div>
}

view Actions(stage: Stage, scope: Scope, figure: Figure) {
  // Discard, last year's shape and the offer of the nearest value can't change the plan.
  claim never uses planner.go_to except [AcceptButton]

  match stage {
    :selected => {
      <button disabled={figure.is_locked} on.click={typing.begin()}>
        <Icon name={icons.pencil}/>
        "Type a new target"
      </button>
      <button
        on.click={
          proposal.propose_shape(scope)
          Window.focus("grid")
        }
      >
        "Last year's shape"
      </button>
    }
    :preview => {
      <AcceptButton
        and_lock={false}
        class="primary"
        data-tip="Accept"
        data-tip-keys={if proposal.needs_button { none } else { "Enter" }}
      />
      if not proposal.is_update { <AcceptButton and_lock={true}/> }
    }
    :blocked => if proposal.refusal?.nearest is some(nearest) and nearest != figure.travelers {
      <button
        class="primary"
        on.click={
          proposal.propose(Request { scope, travelers: nearest }, locks_total: proposal.locks_total)
          Window.focus("grid")
        }
      >
        "Preview {nearest.with_commas()} instead"
      </button>
    }
  }
  if stage != :selected {
    <button
      class="ghost"
      on.click={
        proposal.discard()
        Window.focus("grid")
      }
    >
      "Discard"
    </button>
  }
}

view AcceptButton(and_lock: Bool, ...button) {
  // A click is only stamped when the pointer or Space is let go. A screen reader's has no press.
  var pressed_at: F64? = none

  <button
    on.pointerdown={@pressed_at = event.time_stamp}
    on.keydown={if not event.repeat { @pressed_at = event.time_stamp }}
    on.blur={@pressed_at = none}
    on.click={
      proposal.accept(@pressed_at else event.time_stamp, and_lock: and_lock)
      @pressed_at = none

      // The button goes away with the preview, so the focus goes back to the grid.
      if proposal.preview is none { Window.focus("grid") }
    }
    ...
  >
    if and_lock { "Accept and lock" } else { "Accept" }
  </button>
}
