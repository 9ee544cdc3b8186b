// Keeps this tab from saving over a change that another tab has made.
//
// The browser tells a tab when another has saved, and the plan here then follows. But that news can
// come too late in three ways, and each needs its own check:
//
// 1. A tab that was frozen is never told. So the stored text is compared with `known_text`.
// 2. Chromium gives each tab a copy of storage, and a tab that has been busy handles the keys that
//    are waiting before it updates that copy. So the text looks unchanged, but a cookie is read
//    afresh. Saves are counted in both, and a tab whose storage has the lower count is behind.
// 3. A tab that has been told may take a long time to work out what to show. A press from meanwhile
//    was meant for the old plan, though the tab is up to date by the time that it's handled. So its
//    time is compared with `shown_at`.
//
// Every change is checked for the first two. Only L and Lock need the third, since they would lift
// a lock that they were meant to set. Accept has its own such check, in proposal.stet.
import browser
import ./notice { show_notice }
import ./saved_plan

// Lets a change go ahead, or else turns it away with a notice and brings this tab up to date.
pub fn admit_change(change: Str) -> Bool {
  @is_behind = is_text_new() or is_cookie_ahead()
  set_turned_away(change, @is_behind)
  not @is_behind
}

// Lets a press go ahead, or else turns it away with a notice, if it came before another tab's last
// save was shown.
pub fn admit_press(pressed_at: F64, change: Str) -> Bool {
  is_in_time = @shown_at <= pressed_at
  set_turned_away(change, not is_in_time)
  is_in_time
}

// Call this just after the plan is saved, so that a tab that has the count has the plan too.
pub fn announce_save() {
  count_save()
  @known_text = saved_plan.stored_text()
}

// Call this when the browser tells of another tab's save.
pub fn note_their_save() {
  @known_text = saved_plan.stored_text()
  note_showing()
}

// 1. The stored text

// What storage held when this tab last saved, or heard of another's save.
var known_text = saved_plan.stored_text()

fn is_text_new() -> Bool { saved_plan.stored_text() != @known_text }

// 2. The count of saves

const count_key = "saves"

// A tab that has just opened isn't behind, even if a crash left the cookie ahead of storage.
var count_at_opening = announced_count()

fn is_cookie_ahead() -> Bool {
  count = announced_count()
  count > stored_count() and count != @count_at_opening
}

fn count_save() {
  count = max(announced_count(), stored_count()) + 1
  if Storage.set(:local, count_key, "{count}") {
    document.cookie = "{cookie_prefix()}{count}; path=/; samesite=strict"
  }
}

fn stored_count() -> Int { Storage.get(:local, count_key)?.to_int() else 0 }

fn announced_count() -> Int {
  prefix = cookie_prefix()
  cookies = document.cookie catch _ { return 0 }
  for cookie in cookies.split_text("; ") {
    if cookie.strip_prefix(prefix) is some(count) { return count.to_int() else 0 }
  }

  0
}

// Storage is kept apart for each port, and cookies aren't.
fn cookie_prefix() -> Text { "target-grid-saves-{window.location.port}=" }

// 3. The time of showing

// When the page had worked out another tab's last save, on the clock of an event's `time_stamp`.
var shown_at = 0.0

action note_showing() {
  restart if running

  await next_draw()
  @shown_at = window.performance.now()
}

// What follows when a change is turned away. It's left to tasks, since reading the plan again or
// starting an action may run any handler, and then nothing could be proved about a save.

var is_behind = false

// The changes that were turned away, until each is made again or their notice is closed.
var turned_away = List<Text>()

fn set_turned_away(change: Str, is_turned_away: Bool) {
  @turned_away.retain(it => it != change)
  if is_turned_away { @turned_away.push(change) }
}

task catch_up {
  run while @is_behind

  saved_plan.slot.read_again()
  @known_text = saved_plan.stored_text()
  @is_behind = false
}

task say_not_saved {
  run while not @turned_away.is_empty()
  restart on @turned_away

  (changes, verb) =
    (@turned_away.join(" and "), if @turned_away.size == 1 { "wasn't" } else { "weren't" })
  await show_notice(
    "Another tab changed the plan first, so {changes} {verb} saved.",
    kind: :warning,
  )
  @turned_away.clear()
}
