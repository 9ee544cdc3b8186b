// The plan, which is saved in the browser, and its history.
import json
import storage
import extra/undo
import widgets/toasts
import ../rules/plan { Draft, Plan }
import ../rules/sample { sample_plan }
import ../rules/scope { Scope }
import ./notice { show_notice }
import ./other_tabs

// Earlier versions of the page saved the plan in `:local`. That one is used until the next change.
var earlier_text: Text? = if Storage.get(:unsent, "plan") is none {
  Storage.get(:local, "plan")
} else {
  none
}

live earlier: Draft? = if @earlier_text is some(text) { read_draft(text) } else { none }

// The area `:unsent` is the one that outlasts a crash of the browser.
live saved = storage.slot(
  "plan",
  @earlier else sample_plan().draft(),
  from_text: read_draft,
  area: :unsent,
  on.outside_change: @history.clear(),
)

pub live plan = Plan.of(@saved.value) else panic("only a draft that makes a plan is read or saved")

// Whether what's saved can't be used, so that the sample is standing in for it.
pub live is_unreadable =
  @saved.is_unreadable or (@saved.found is none and @earlier_text is not none and @earlier is none)

fn read_draft(text: Str) -> Draft? {
  draft = try json.try_decode<Draft>(text)
  if Plan.of(draft) is none { none } else { draft }
}

// A plan as it once was, and the change that led to it.
data Version { draft: Draft, change: Text }

var history = undo.History<Version>.new(max_steps: 200)
var last_change = ""

pub live can_undo = @history.can_undo()
pub live can_redo = @history.can_redo()

pub fn name(scope: Scope) -> Text { @plan.catalog.name(scope) }

fn version() -> Version { Version { draft: @saved.value, change: @last_change } }

fn go_to(version: Version) {
  @saved.set(version.draft)
  other_tabs.announce_save()
  @last_change = version.change
}

// Whether the plan here is the newest. If it isn't, this says that the change wasn't saved.
fn may_save(change: Str) -> Bool {
  seen = copy @saved.value
  @saved.read_again()
  is_newest = @saved.value == seen and not other_tabs.are_ahead()
  if is_newest { say_not_saved.stop_for(change) } else { say_not_saved(change) }
  is_newest
}

action say_not_saved(change: Text) {
  skip if running for change

  await show_notice("Another tab changed the plan first, so {change} wasn't saved.", kind: :warning)
}

// Saves a plan that was made from this tab's, or returns false if another tab has changed that.
// `change` describes it, as in "locking Japan".
pub fn save(next: Plan, change: Str) -> Bool {
  claim before overwrite(saved, _) { saved == next }
  claim result == overwrite called

  if not may_save(change) { return false }
  overwrite(next, change)
  true
}

// Saves the plan in place of whatever is there.
pub fn overwrite(next: Plan, change: Str) {
  claim before go_to(version) { version.draft == next.draft() }
  claim next == old @plan or go_to called

  if next == @plan { return }
  @history.record(version())
  go_to(Version { draft: next.draft(), change })
}

pub fn undo() {
  if not @can_undo or not may_save("the undo") { return }
  var target = version()
  if not @history.undo(edit target) { return }
  toasts.show("Undid {@last_change}.")
  go_to(target)
}

pub fn redo() {
  if not @can_redo or not may_save("the redo") { return }
  var target = version()
  if not @history.redo(edit target) { return }
  go_to(target)
  toasts.show("Redid {@last_change}.")
}

pub fn toggle_lock(scope: Scope) {
  claim before save(next, _) { next.differs_only_in_lock(old @plan, scope) }
  claim before save(next, _) { next.is_locked(scope) != (old @plan).is_locked(scope) }

  var next = copy @plan
  was_locked = next.is_locked(scope)
  if was_locked { next.unlock(scope) } else { next.lock(scope) }
  _ = save(next, "{if was_locked { "unlocking" } else { "locking" }} {name(scope)}")
}
