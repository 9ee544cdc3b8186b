// The change that's being considered. Nothing moves in the plan until it's accepted.
import browser
import widgets/toasts
import ../rules/changes { Change, changes_between }
import ../rules/placing { Outcome }
import ../rules/plan { Plan }
import ../rules/refusal { Blocker, Refusal, blockers_of, explain }
import ../rules/request { Request }
import ../rules/reshape { only_reshapes, reshape }
import ../rules/scope { Scope, sum_beneath }
import ../rules/spread { spread }
import ../rules/update { Overbooking, Update, fit }
import ./notice { show_notice }
import ./planner

type Asked = nothing | typed(Request) | shape(Scope) | update(Update, file_name: Text)

var asked = Asked.nothing
var asked_for_same_total = false

// Whether typing has been turned away since the change was asked for. An Enter in the grid may
// then be meant for that typing, so it no longer accepts.
pub var needs_button = false

// A figure is only a position. These are the names that it had when the change was asked for.
var asked_under = planner.plan.catalog

// Redo, or another tab, may have opened a plan that has other destinations or branches.
live current: Asked = if @asked_under == planner.plan.catalog { @asked } else { :nothing }

pub live is_open = @current is not :nothing
pub live request: Request? = if @current is :typed(it) { it } else { none }
pub live reshaped: Scope? = if @current is :shape(scope) { scope } else { none }
pub live update: Update? = if @current is :update(it, _) { it } else { none }
pub live file_name: Text? = if @current is :update(_, name) { name } else { none }

// The figure that was typed over, or that's being given last year's shape.
pub live figure: Scope? = if @request is some(it) { it.scope } else { @reshaped }

// Whether the change brings a lock on the grand total, which is only saved along with it.
pub live locks_total = @request is not none and @asked_for_same_total

// The plan that the change is spread over. It's the saved one, with any lock that the change
// brings.
pub live starting_plan = if @locks_total { with_total_locked(planner.plan) } else { planner.plan }

fn with_total_locked(take plan: Plan) -> Plan {
  plan.lock(plan.catalog.everything())
  plan
}

// This follows the plan, so a preview is never out of date. Locking a figure spreads it again.
pub live outcome: Outcome? = match @current {
  :nothing => none
  :typed(it) => spread(@starting_plan, it)
  :shape(scope) => reshape(planner.plan, scope)
  :update(it, _) => fit(planner.plan, it)
}

pub live preview: Plan? = if @outcome is some(:placed(after)) { after } else { none }
pub live changes: List<Change> = @preview.map(after => changes_between(planner.plan, after)) else []

pub live refusal: Refusal? = if @request is some(it) and @preview is none {
  explain(@starting_plan, it)
} else {
  none
}

pub live overbookings: List<Overbooking> = if @update is some(it) and @preview is none {
  it.overbookings(planner.plan)
} else {
  []
}

pub live blockers: List<Blocker> = if @update is some(it)
    and @preview is none
    and @overbookings.is_empty() {
  blockers_of(planner.plan, it)
} else {
  @refusal?.blockers else []
}

// A preview, and when it had reached the screen, on the clock of an event's `time_stamp`.
data Drawing { preview: Plan, time: F64 }

var drawn: Drawing? = none

task note_drawing {
  restart on @preview, planner.plan

  @drawn = none
  shown = copy @preview else return
  await next_draw()

  // A frame is laid out and painted after it begins, so only the next shows that it's done. That
  // one's own time may be from while the page was still busy, so this asks the clock.
  for _ in 0..2 { _ = await Window.next_frame() }
  @drawn = Drawing { preview: shown, time: window.performance.now() }
}

pub fn propose(request: Request, locks_total: Bool = false) {
  claim never uses planner.go_to

  is_same = request.travelers == planner.plan.total(request.scope)
  @asked = if is_same { :nothing } else { :typed(request) }
  @asked_under = planner.plan.catalog
  @asked_for_same_total = locks_total
  @needs_button = false
}

pub fn propose_shape(scope: Scope) {
  claim never uses planner.go_to

  say_nothing_moves.stop()
  @asked = :shape(scope)
  @asked_under = planner.plan.catalog
  @needs_button = false
  if @preview == planner.plan {
    discard()
    say_nothing_moves(planner.name(scope))
  }
}

action say_nothing_moves(name: Text) {
  restart if running

  await show_notice(
    "Nothing would move. {name} is as near to last year's shape as it can be.",
    duration: 5s,
  )
}

pub fn propose_update(update: Update, file_name: Str) {
  claim never uses planner.go_to

  @asked = :update(update, file_name)
  @asked_under = planner.plan.catalog
  @needs_button = false
}

pub fn insist_on_button() { @needs_button = true }

pub fn discard() {
  claim never uses planner.go_to

  @asked = :nothing
}

// Lifting the lock that the change brings spreads it again, and leaves nothing to save.
pub fn toggle_lock(scope: Scope) {
  claim before planner.toggle_lock(toggled) { toggled == scope }

  // What's shown as locked is never saved as a new lock.
  claim before planner.toggle_lock(_) {
    (old planner.plan).is_locked(scope) or not (old @starting_plan).is_locked(scope)
  }

  is_only_proposed = @starting_plan.is_locked(scope) and not planner.plan.is_locked(scope)
  if scope == planner.plan.catalog.everything() { @asked_for_same_total = false }
  if not is_only_proposed { planner.toggle_lock(scope) }
}

// Typing over another figure would throw the preview or the file away, so it waits for an answer.
pub fn holds_up(scope: Scope) -> Bool {
  @update is not none or (@preview is not none and @figure != scope)
}

fn was_drawn_by(time: F64) -> Bool {
  @drawn is some(drawing) and @preview == drawing.preview and drawing.time <= time
}

// `pressed_at` is when the key or the button went down. A busy page hears of that much later.
pub fn accept(pressed_at: F64, and_lock: Bool = false) {
  claim before accept_request(time, locks) { identical(time, pressed_at) and locks == and_lock }
  claim before accept_shape(time, locks) { identical(time, pressed_at) and locks == and_lock }
  claim before accept_update(time) { identical(time, pressed_at) }

  match @current {
    :nothing => {}
    :typed(_) => accept_request(pressed_at, and_lock)
    :shape(_) => accept_shape(pressed_at, and_lock)
    :update(_, _) => accept_update(pressed_at)
  }
}

// The grid's one way to accept, which is closed once typing has been turned away.
pub fn accept_in_grid(pressed_at: F64) {
  proved require not @needs_button

  accept(pressed_at)
}

fn accept_request(pressed_at: F64, and_lock: Bool) {
  // This very preview had been drawn by then.
  claim before planner.save(_, _) {
    old @drawn is some(drawing) and old @preview == drawing.preview and drawing.time <= pressed_at
  }

  // What's saved is the preview that was shown. A refusal has none, so it saves nothing.
  claim before planner.save(next, _) {
    old @preview is some(shown) and next.targets == shown.targets and (and_lock or next == shown)
  }

  // It starts from the plan as it is now, so a preview can't bring back an older lock or limit.
  claim before planner.save(next, _) {
    next.locks.starts_with(old planner.plan.locks)
      and next.booked == old planner.plan.booked
      and next.ceilings == old planner.plan.ceilings
  }

  // It adds no lock but those that were asked for.
  claim before planner.save(next, _) {
    every lock in next.locks {
      (old planner.plan).locks.has(lock)
        or (old @locks_total and lock.scope == next.catalog.everything())
        or (and_lock and lock.scope == (old @request)?.scope)
    }
  }

  claim before planner.save(next, _) {
    old @request is some(typed)
      and sum_beneath(next.cells, next.targets, typed.scope) == typed.travelers
  }

  // The number never goes to another plan's figure that happens to be in the same position.
  claim before planner.save(next, _) { next.catalog == old @asked_under }

  Request { scope, travelers } = @request else return
  var after = copy @preview else return
  if not was_drawn_by(pressed_at) { return }
  if and_lock { after.lock(scope) }

  name = planner.name(scope)
  if not planner.save(after, "setting {name} to {travelers.with_commas()}") { return }
  discard()
  toasts.show("{name} is now {travelers.with_commas()}.", kind: :success, duration: 3s)
}

fn accept_shape(pressed_at: F64, and_lock: Bool) {
  // What's saved is the preview, and it had been drawn by then.
  claim before planner.save(next, _) {
    old @drawn is some(drawing)
      and old @preview == drawing.preview
      and drawing.time <= pressed_at
      and next.targets == drawing.preview.targets
  }

  // It has the totals of the plan as it is now, and moves nothing outside the figure.
  claim before planner.save(next, _) {
    old @reshaped is some(scope) and only_reshapes(old planner.plan, scope, next.targets)
  }

  // It keeps the present locks and limits, and adds no lock but the one that was asked for.
  claim before planner.save(next, _) {
    next.locks.starts_with(old planner.plan.locks)
      and next.booked == old planner.plan.booked
      and next.ceilings == old planner.plan.ceilings
      and every lock in next.locks {
        (old planner.plan).locks.has(lock) or (and_lock and lock.scope == old @reshaped)
      }
  }

  // The shape never goes to another plan's figure that happens to be in the same position.
  claim before planner.save(next, _) { next.catalog == old @asked_under }

  // It's one step for Undo.
  claim planner.save.calls.size <= 1

  scope = @reshaped else return
  var after = copy @preview else return
  if not was_drawn_by(pressed_at) { return }
  if and_lock { after.lock(scope) }

  name = planner.name(scope)
  if not planner.save(after, "giving {name} last year's shape") { return }
  discard()
  toasts.show("{name} is now in last year's shape.", kind: :success, duration: 3s)
}

fn accept_update(pressed_at: F64) {
  // What's saved is the whole preview, and it had been drawn by then.
  claim before planner.save(next, _) {
    old @preview == next
      and old @drawn is some(drawing)
      and drawing.preview == next
      and drawing.time <= pressed_at
  }

  // It has the file's numbers, and the plan's present locks and other numbers.
  claim before planner.save(next, _) {
    old @update is some(update) and update.is_taken_in(old planner.plan, next)
  }

  // The numbers never go to another plan's cells that happen to be in the same positions.
  claim before planner.save(next, _) { next.catalog == old @asked_under }

  // It's one step for Undo.
  claim planner.save.calls.size <= 1

  name = copy @file_name else return
  after = copy @preview else return
  if not was_drawn_by(pressed_at) { return }

  if not planner.save(after, "the update from {name}") { return }
  discard()
  toasts.show("The plan is now up to date with {name}.", kind: :success, duration: 3s)
}
