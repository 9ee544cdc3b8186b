// The plan, which is saved in the browser, and its history.
import browser
import json
import storage
import extra/undo
import widgets/toasts
import ../rules/plan { Draft, Plan }
import ../rules/sample { sample_plan }
import ../rules/scope { Scope }
import ./notice { show_notice }
import ./other_tabs

// Earlier versions of the page saved the plan in `:local`. That one is used until the next change.
var earlier_text: Text? = if stored_text() is none { Storage.get(:local, "plan") } else { none }

live earlier: Draft? = if @earlier_text is some(text) { read_draft(text) } else { none }

// The area `:unsent` is the one that outlasts a crash of the browser.
live saved = storage.slot(
  "plan",
  @earlier else sample_plan().draft(),
  from_text: read_draft,
  area: :unsent,
  on.outside_change: note_outside_change(),
)

fn stored_text() -> Text? { Storage.get(:unsent, "plan") }

// What storage held when this tab last saved, or heard of another's save.
var known_text = stored_text()

fn note_outside_change() {
  @history.clear()
  @known_text = stored_text()
  note_showing()
}

// When the page had worked out another tab's last save, on the clock of an event's `time_stamp`.
var shown_at = 0.0

action note_showing() {
  restart if running

  await next_draw()
  @shown_at = window.performance.now()
}

pub live plan = Plan.of(@saved.value) else panic("only a draft that makes a plan is read or saved")

// Whether what's saved can't be used, so that the sample is standing in for it.
pub live is_unreadable =
  @saved.is_unreadable or (@saved.found is none and @earlier_text is not none and @earlier is none)

fn read_draft(text: Str) -> Draft? {
  draft = try json.try_decode<Draft>(text)
  if Plan.of(draft) is none { none } else { draft }
}

// A plan as it once was, and the change that led to it.
data Version { draft: Draft, change: Text }

var history = undo.History<Version>.new(max_steps: 200)
var last_change = ""

pub live can_undo = @history.can_undo()
pub live can_redo = @history.can_redo()

pub fn name(scope: Scope) -> Text { @plan.catalog.name(scope) }

fn version() -> Version { Version { draft: @saved.value, change: @last_change } }

fn go_to(version: Version) {
  @saved.set(version.draft)
  other_tabs.announce_save()
  @known_text = stored_text()
  @last_change = version.change
}

var is_behind = false

// The changes that were turned away, until each is made again or their notice is closed.
var turned_away = List<Text>()

// Whether the plan here is the newest. If it isn't, the change is turned away.
fn may_save(change: Str) -> Bool {
  @is_behind = stored_text() != @known_text or other_tabs.are_ahead()
  allow_if(not @is_behind, change)
}

// Whether another tab's last save had been shown by then. If not, the change is turned away.
pub fn was_shown_by(pressed_at: F64, change: Str) -> Bool {
  allow_if(@shown_at <= pressed_at, change)
}

fn allow_if(is_allowed: Bool, change: Str) -> Bool {
  @turned_away.retain(it => it != change)
  if not is_allowed { @turned_away.push(change) }
  is_allowed
}

// A tab that was frozen is never told of the saves that it missed.
task catch_up {
  run while @is_behind

  @saved.read_again()
  @known_text = stored_text()
  @is_behind = false
}

task say_not_saved {
  run while not @turned_away.is_empty()
  restart on @turned_away

  (changes, verb) =
    (@turned_away.join(" and "), if @turned_away.size == 1 { "wasn't" } else { "weren't" })
  await show_notice(
    "Another tab changed the plan first, so {changes} {verb} saved.",
    kind: :warning,
  )
  @turned_away.clear()
}

// Saves a plan that was made from this tab's, or returns false if another tab has changed that.
// `change` describes it, as in "locking Japan".
pub fn save(next: Plan, change: Str) -> Bool {
  claim before overwrite(saved, _) { saved == next and last may_save returned true }
  claim result == overwrite called

  if not may_save(change) { return false }
  overwrite(next, change)
  true
}

// Saves the plan in place of whatever is there.
pub fn overwrite(next: Plan, change: Str) {
  claim before go_to(version) { version.draft == next.draft() }
  claim next == old @plan or go_to called

  if next == @plan { return }
  @history.record(version())
  go_to(Version { draft: next.draft(), change })
}

pub fn undo() {
  claim before go_to(_) { last may_save returned true }

  if not @can_undo or not may_save("the undo") { return }
  var target = version()
  if not @history.undo(edit target) { return }
  toasts.show("Undid {@last_change}.")
  go_to(target)
}

pub fn redo() {
  claim before go_to(_) { last may_save returned true }

  if not @can_redo or not may_save("the redo") { return }
  var target = version()
  if not @history.redo(edit target) { return }
  go_to(target)
  toasts.show("Redid {@last_change}.")
}

pub fn toggle_lock(scope: Scope) {
  claim before save(next, _) { next.differs_only_in_lock(old @plan, scope) }
  claim before save(next, _) { next.is_locked(scope) != (old @plan).is_locked(scope) }

  var next = copy @plan
  was_locked = next.is_locked(scope)
  if was_locked { next.unlock(scope) } else { next.lock(scope) }
  _ = save(next, "{if was_locked { "unlocking" } else { "locking" }} {name(scope)}")
}
