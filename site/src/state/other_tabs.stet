// Whether another tab has saved something that hasn't reached this one.
//
// Chromium gives each tab a copy of storage, and a tab that has been busy handles the keys that are
// waiting before it updates that copy. A cookie is read afresh. So saves are counted in both, and a
// tab whose storage has a lower count than the cookie is behind.
import browser

const count_key = "saves"

// A tab that has just opened isn't behind, even if a crash left the cookie ahead of storage.
var count_at_opening = announced_count()

// Storage is kept apart for each port, and cookies aren't.
fn cookie_prefix() -> Text { "target-grid-saves-{window.location.port}=" }

fn announced_count() -> Int {
  prefix = cookie_prefix()
  cookies = document.cookie catch _ { return 0 }
  for cookie in cookies.split_text("; ") {
    if cookie.strip_prefix(prefix) is some(count) { return count.to_int() else 0 }
  }

  0
}

fn stored_count() -> Int { Storage.get(:local, count_key)?.to_int() else 0 }

pub fn are_ahead() -> Bool {
  count = announced_count()
  count > stored_count() and count != @count_at_opening
}

// Call this just after the plan is saved, so that a tab that has the count has the plan too.
pub fn announce_save() {
  count = max(announced_count(), stored_count()) + 1
  if Storage.set(:local, count_key, "{count}") {
    document.cookie = "{cookie_prefix()}{count}; path=/; samesite=strict"
  }
}
