// The change that's being considered. Nothing moves in the plan until it's accepted.
import browser
import widgets/toasts
import ../rules/asked { Asked, with_total_locked }
import ../rules/catalog { Catalog }
import ../rules/changes { Change, changes_between }
import ../rules/plan { Plan }
import ../rules/refusal { Blocker, Refusal, blockers_of, explain }
import ../rules/request { Request }
import ../rules/scope { Scope }
import ../rules/update { Overbooking, Update }
import ./notice { show_notice }
import ./planner

data Proposal {
  asked: Asked,
  // A figure is only a position. These are the names that it had when the change was asked for.
  catalog: Catalog,
  // Whether typing has been turned away since then. An Enter in the grid may be meant for that
  // typing, so it no longer accepts.
  needs_button: Bool = false,
}

// It's only ever replaced whole. Editing one field makes Stet watch for edits to maps like an
// update's, which the solver has too, and that slowed a large refusal by a tenth.
var latest = Proposal { asked: :nothing, catalog: planner.plan.catalog }

// Each change starts afresh, so nothing lingers from the one before.
fn ask(take asked: Asked) { @latest = Proposal { asked, catalog: planner.plan.catalog } }

// Redo, or another tab, may have opened a plan that has other destinations or branches.
pub live asked: Asked = if @latest.catalog == planner.plan.catalog {
  @latest.asked
} else {
  :nothing
}

pub live needs_button = @latest.needs_button
pub live is_open = @asked is not :nothing
pub live is_update = @asked is :update(_, _)
pub live locks_total = @asked is :typed(_, true)
pub live request: Request? = if @asked is :typed(it, _) { it } else { none }
pub live reshaped: Scope? = if @asked is :shape(scope) { scope } else { none }

// The figure that was typed over, or that's being given last year's shape.
pub live figure: Scope? = if @request is some(it) { it.scope } else { @reshaped }

// The plan that the change is spread over. It's the saved one, with any lock that the change
// brings.
pub live starting_plan = if @locks_total { with_total_locked(planner.plan) } else { planner.plan }

// This follows the plan, so a preview is never out of date. Locking a figure spreads it again.
pub live outcome = @asked.outcome(planner.plan)

pub live preview: Plan? = if @outcome is some(:placed(after)) { after } else { none }
pub live changes: List<Change> = @preview.map(after => changes_between(planner.plan, after)) else []

pub live refusal: Refusal? = if @request is some(it) and @preview is none {
  explain(@starting_plan, it)
} else {
  none
}

pub live overbookings: List<Overbooking> = if @asked is :update(it, _) and @preview is none {
  it.overbookings(planner.plan)
} else {
  []
}

pub live blockers: List<Blocker> = if @asked is :update(it, _)
    and @preview is none
    and @overbookings.is_empty() {
  blockers_of(planner.plan, it)
} else {
  @refusal?.blockers else []
}

// A preview, and when it had reached the screen, on the clock of an event's `time_stamp`.
data Drawing { preview: Plan, time: F64 }

var drawn: Drawing? = none

task note_drawing {
  restart on @preview, planner.plan

  @drawn = none
  shown = copy @preview else return
  await next_draw()

  // A frame is laid out and painted after it begins, so only the next shows that it's done. That
  // one's own time may be from while the page was still busy, so this asks the clock.
  for _ in 0..2 { _ = await Window.next_frame() }
  @drawn = Drawing { preview: shown, time: window.performance.now() }
}

pub fn propose(request: Request, locks_total: Bool = false) {
  claim never uses planner.go_to

  is_same = request.travelers == planner.plan.total(request.scope)
  ask(if is_same { :nothing } else { :typed(request, locks_total) })
}

pub fn propose_shape(scope: Scope) {
  claim never uses planner.go_to

  say_nothing_moves.stop()
  ask(:shape(scope))
  if @preview == planner.plan {
    discard()
    say_nothing_moves(planner.name(scope))
  }
}

action say_nothing_moves(name: Text) {
  restart if running

  await show_notice(
    "Nothing would move. {name} is as near to last year's shape as it can be.",
    duration: 5s,
  )
}

pub fn propose_update(update: Update, file_name: Str) {
  claim never uses planner.go_to

  ask(:update(update, file_name))
}

pub fn insist_on_button() { @latest = Proposal { ..@latest, needs_button: true } }

pub fn discard() {
  claim never uses planner.go_to

  ask(:nothing)
}

// Lifting the lock that the change brings spreads it again, and leaves nothing to save.
pub fn toggle_lock(scope: Scope) {
  claim before planner.toggle_lock(toggled) { toggled == scope }

  // What's shown as locked is never saved as a new lock.
  claim before planner.toggle_lock(_) {
    (old planner.plan).is_locked(scope) or not (old @starting_plan).is_locked(scope)
  }

  is_only_proposed = @starting_plan.is_locked(scope) and not planner.plan.is_locked(scope)
  if scope == planner.plan.catalog.everything() and @latest.asked is :typed(typed, true) {
    @latest = Proposal { ..@latest, asked: :typed(typed, false) }
  }

  if not is_only_proposed { planner.toggle_lock(scope) }
}

// Typing over another figure would throw the preview or the file away, so it waits for an answer.
pub fn holds_up(scope: Scope) -> Bool { @is_update or (@preview is not none and @figure != scope) }

fn was_drawn_by(time: F64) -> Bool {
  @drawn is some(drawing) and @preview == drawing.preview and drawing.time <= time
}

// The grid's one way to accept, which is closed once typing has been turned away.
pub fn accept_in_grid(pressed_at: F64) {
  proved require not @needs_button

  accept(pressed_at)
}

// `pressed_at` is when the key or the button went down. A busy page hears of that much later.
// `and_lock` locks the change's figure too, and an update has none.
pub fn accept(pressed_at: F64, and_lock: Bool = false) {
  // This very preview had been drawn by then.
  claim before planner.save(_, _) {
    old @drawn is some(drawing) and old @preview == drawing.preview and drawing.time <= pressed_at
  }

  // What's saved is the preview, and at most a lock. A refusal has none, so it saves nothing.
  claim before planner.save(next, _) {
    old @preview is some(shown)
      and next.targets == shown.targets
      and (next == shown or (and_lock and not old @is_update))
  }

  // It's one step for Undo.
  claim planner.save.calls.size <= 1

  // It never goes to another plan's cells that happen to be in the same positions.
  claim before planner.save(next, _) { next.catalog == old @latest.catalog }

  // It does what was asked to the plan as it is now, so it can't bring back an older lock or limit.
  claim before planner.save(next, _) {
    (old @asked).is_answered_by(old planner.plan, next, and_lock)
  }

  var after = copy @preview else return
  if not was_drawn_by(pressed_at) { return }
  if and_lock and @figure is some(scope) { after.lock(scope) }

  (change, news) = @asked.words(after.catalog)
  if not planner.save(after, change) { return }
  discard()
  toasts.show(news, kind: :success, duration: 3s)
}
