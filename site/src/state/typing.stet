// What's being typed over the selected figure.
import widgets/toasts
import ../rules/entry { Mistake, read_entry }
import ../rules/request { Request, Total }
import ./cursor
import ./notice { show_notice }
import ./planner
import ./proposal

pub type Reading = nothing | value(Total) | mistake(Mistake)

pub var text: Text? = none

// A mistake is only marked once Enter has been pressed, since half of a number often is one.
pub var was_refused = false

// How often an entry has been begun or turned away.
pub var attempts = 0

pub live reading = read(@text else "", planner.plan.total(cursor.selected))

fn read(typed: Str, current: Int) -> Reading {
  if typed.is_blank() { return :nothing }
  :value(read_entry(typed, current) catch mistake { return :mistake(mistake) })
}

// Opens an empty entry, for a click or for Enter.
pub fn begin() { _ = try_to_begin("") }

// Opens an entry for a key that types. Enter usually follows, whether or not the key was taken, so
// the focus can't be left on a button or the slider.
pub fn begin_by_key(typed: Str) {
  claim @text == typed or proposal.needs_button
  claim @text == typed or Window.focus(id: "grid") called

  if try_to_begin(typed) { return }
  Window.focus("grid")
  proposal.insist_on_button()
}

fn try_to_begin(typed: Str) -> Bool {
  @attempts += 1
  if proposal.holds_up(cursor.selected) {
    remind()
    return false
  }

  if proposal.starting_plan.is_locked(cursor.selected) {
    say_locked(planner.name(cursor.selected))
    return false
  }

  set_text(typed)
  true
}

action say_locked(name: Text) {
  skip if running for name

  await show_notice("{name} is locked. Unlock it to type over it.", duration: 5s)
}

// How to answer the change that's holding up the keys.
live reminder: Str? = if proposal.preview is not none and proposal.needs_button {
  "Accept or discard the preview first. Use its Accept or Discard button, as Enter won't accept it now."
} else if proposal.preview is none and proposal.is_update {
  "Discard the update first."
} else {
  none
}

var is_reminding = false

pub fn remind() {
  say_locked.stop()
  @is_reminding = true
}

// There's one notice for any number of keys, and it goes when it's no longer true.
task show_reminder {
  run while @is_reminding
  restart on @reminder

  if @reminder is some(words) { await show_notice(words) }
  @is_reminding = false
}

pub fn set_text(typed: Str) {
  @text = typed
  @was_refused = false
}

// Enter previews the entry, or keeps the field open if it has a mistake.
pub fn submit() {
  claim never uses planner.go_to

  if @reading is :mistake(_) {
    @was_refused = true
    return
  }

  leave()
  Window.focus("grid")
}

// Leaving the field previews the entry too, as a spreadsheet would keep it.
pub fn leave() {
  claim never uses planner.go_to

  match @reading {
    :nothing => {}
    :value(travelers) => proposal.propose(Request { scope: cursor.selected, travelers })
    :mistake(mistake) => toasts.show("Nothing changed. {mistake.message}", kind: :warning)
  }

  @text = none
}

pub fn cancel() {
  @text = none
  Window.focus("grid")
}
