// The plan, which is saved in the browser, and its history.
import json
import storage
import extra/undo
import widgets/toasts
import ../rules/plan { Draft, Plan }
import ../rules/sample { sample_plan }
import ../rules/scope { Scope }

// Earlier versions of the page saved the plan in `:local`. That one is used until the next change.
var earlier_text: Text? = if Storage.get(:unsent, "plan") is none {
  Storage.get(:local, "plan")
} else {
  none
}

live earlier: Draft? = if @earlier_text is some(text) { read_draft(text) } else { none }

// The area `:unsent` is the one that outlasts a crash of the browser.
live saved = storage.slot(
  "plan",
  @earlier else sample_plan().draft(),
  from_text: read_draft,
  area: :unsent,
  on.outside_change: @history.clear(),
)

pub live plan = Plan.of(@saved.value) else panic("only a draft that makes a plan is read or saved")

// Whether what's saved can't be used, so that the sample is standing in for it.
pub live is_unreadable =
  @saved.is_unreadable or (@saved.found is none and @earlier_text is not none and @earlier is none)

fn read_draft(text: Str) -> Draft? {
  draft = try json.try_decode<Draft>(text)
  if Plan.of(draft) is none { none } else { draft }
}

// A plan as it once was, and the change that led to it.
data Version { draft: Draft, change: Text }

var history = undo.History<Version>.new(max_steps: 200)
var last_change = ""

pub live can_undo = @history.can_undo()
pub live can_redo = @history.can_redo()

pub fn name(scope: Scope) -> Text { @plan.catalog.name(scope) }

fn version() -> Version { Version { draft: @saved.value, change: @last_change } }

fn go_to(version: Version) {
  @saved.set(version.draft)
  @last_change = version.change
}

// Every change to the plan goes through here. `change` describes it, as in "locking Japan".
pub fn save(next: Plan, change: Str) {
  claim before go_to(version) { version.draft == next.draft() }
  claim next == old @plan or go_to called

  if next == @plan { return }
  @history.record(version())
  go_to(Version { draft: next.draft(), change })
}

pub fn undo() {
  var target = version()
  if not @history.undo(edit target) { return }
  toasts.show("Undid {@last_change}.")
  go_to(target)
}

pub fn redo() {
  var target = version()
  if not @history.redo(edit target) { return }
  go_to(target)
  toasts.show("Redid {@last_change}.")
}

pub fn toggle_lock(scope: Scope) {
  claim before save(next, _) { next.differs_only_in_lock(old @plan, scope) }
  claim before save(next, _) { next.is_locked(scope) != (old @plan).is_locked(scope) }

  var next = copy @plan
  was_locked = next.is_locked(scope)
  if was_locked { next.unlock(scope) } else { next.lock(scope) }
  save(next, "{if was_locked { "unlocking" } else { "locking" }} {name(scope)}")
}
