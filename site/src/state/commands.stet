// The keys that work anywhere on the page, which are typing and the shortcuts.
import widgets/shortcuts { Command }
import widgets/toasts
import ./cursor
import ./other_tabs
import ./planner
import ./proposal
import ./typing

pub type Action = lock | discard | undo | redo | help

pub const commands: List<Command<Action>> = [
  Command { id: :lock, label: "Lock or unlock the selected figure", keys: "l" },
  Command { id: :discard, label: "Discard the preview", keys: "escape" },
  Command { id: :undo, label: "Undo", keys: "mod+z" },
  Command { id: :redo, label: "Redo", keys: "mod+shift+z" },
  Command { id: :help, label: "Show this help", keys: "?" },
]

pub var shows_help = false

var listener = shortcuts.Listener()

pub fn press(event: KeyEvent) {
  if typed_by(event) is some(typed) {
    event.prevent_default()
    return typing.begin_by_key(typed)
  }

  action = @listener.press(event, commands) else return

  // Holding L down mustn't unlock what it has just locked.
  if action != :lock or not event.repeat { run(action, event.time_stamp) }
}

// What the key begins an entry with, if it's typing. A dialog's keys never come here.
fn typed_by(event: KeyEvent) -> Text? {
  if event.in_text_field { return none }
  match event.key {
    "F2" => ""
    "Delete" | "Backspace" => "0"
    _ if event.ctrl or event.meta => none
    key => if key.size == 1 and "0123456789+-=.".contains(key) { key } else { none }
  }
}

pub fn run(action: Action, pressed_at: F64) {
  // Neither way of dropping a preview or a refusal touches the plan.
  claim before planner.go_to(_) {
    action != :discard and (action != :undo or not old proposal.is_open)
  }

  match action {
    :lock => toggle_lock(pressed_at)
    :discard => proposal.discard()
    // A preview is the latest thing that she did, so it's the first to be undone.
    :undo => if proposal.is_open { proposal.discard() } else { planner.undo() }
    :redo => planner.redo()
    :help => @shows_help = true
  }
}

fn toggle_lock(pressed_at: F64) {
  // A press that was meant to lock would lift a lock that another tab has set meanwhile.
  change = "the change to the lock on {planner.name(cursor.selected)}"
  if not other_tabs.admit_press(pressed_at, change) { return }

  // A lock holds the plan's value. On the figure that was just typed, that's never what was meant.
  if proposal.preview is not none and proposal.request?.scope == cursor.selected {
    return toasts.show("To hold the new value, choose “Accept and lock”.")
  }

  proposal.toggle_lock(cursor.selected)
}

pub fn close_help() { @shows_help = false }
