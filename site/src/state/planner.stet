// The plan, the ways to change it, and its history for Undo.
import extra/undo
import widgets/toasts
import ../rules/plan { Draft, Plan }
import ../rules/scope { Scope }
import ./other_tabs
import ./saved_plan

pub live plan =
  Plan.of(saved_plan.slot.value) else panic("only a draft that makes a plan is read or saved")

// A plan as it once was, and the change that led to it.
data Version { draft: Draft, change: Text }

var history = undo.History<Version>.new(max_steps: 200)
var last_change = ""

pub live can_undo = @history.can_undo()
pub live can_redo = @history.can_redo()

pub fn name(scope: Scope) -> Text { @plan.catalog.name(scope) }

fn version() -> Version {
  Version { draft: saved_plan.slot.value, change: @last_change }
}

fn go_to(version: Version) {
  saved_plan.slot.set(version.draft)
  other_tabs.announce_save()
  @last_change = version.change
}

// Another tab has saved the plan. Undoing a step from before that would erase its change.
pub fn note_outside_change() {
  @history.clear()
  other_tabs.note_their_save()
}

// Saves a plan that was made from this tab's, or returns false if another tab has changed that.
// `change` describes it, as in "locking Japan".
pub fn save(next: Plan, change: Str) -> Bool {
  claim before overwrite(saved, _) { saved == next and last other_tabs.admit_change returned true }
  claim result == overwrite called

  if not other_tabs.admit_change(change) { return false }
  overwrite(next, change)
  true
}

// Saves the plan in place of whatever is there.
pub fn overwrite(next: Plan, change: Str) {
  claim before go_to(version) { version.draft == next.draft() }
  claim next == old @plan or go_to called

  if next == @plan { return }
  @history.record(version())
  go_to(Version { draft: next.draft(), change })
}

pub fn undo() {
  claim before go_to(_) { last other_tabs.admit_change returned true }

  if not @can_undo or not other_tabs.admit_change("the undo") { return }
  var target = version()
  if not @history.undo(edit target) { return }
  toasts.show("Undid {@last_change}.")
  go_to(target)
}

pub fn redo() {
  claim before go_to(_) { last other_tabs.admit_change returned true }

  if not @can_redo or not other_tabs.admit_change("the redo") { return }
  var target = version()
  if not @history.redo(edit target) { return }
  go_to(target)
  toasts.show("Redid {@last_change}.")
}

pub fn toggle_lock(scope: Scope) {
  claim before save(next, _) { next.differs_only_in_lock(old @plan, scope) }
  claim before save(next, _) { next.is_locked(scope) != (old @plan).is_locked(scope) }

  var next = copy @plan
  was_locked = next.is_locked(scope)
  if was_locked { next.unlock(scope) } else { next.lock(scope) }
  _ = save(next, "{if was_locked { "unlocking" } else { "locking" }} {name(scope)}")
}
