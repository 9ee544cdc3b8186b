// The shortcuts that work anywhere on the page.
import widgets/shortcuts { Command }
import ./cursor
import ./planner

pub type Action = lock | undo | redo

pub const commands: List<Command<Action>> = [
  Command { id: :lock, label: "Lock or unlock the selected figure", keys: "l" },
  Command { id: :undo, label: "Undo", keys: "mod+z" },
  Command { id: :redo, label: "Redo", keys: "mod+shift+z" },
]

var listener = shortcuts.Listener()

pub fn press(event: KeyEvent) {
  if @listener.press(event, commands) is some(action) { run(action) }
}

pub fn run(action: Action) {
  match action {
    :lock => planner.toggle_lock(cursor.selected)
    :undo => planner.undo()
    :redo => planner.redo()
  }
}
