// What's being typed over the selected figure.
import widgets/toasts
import ../rules/entry { Mistake, read_entry }
import ../rules/request { Request, Total }
import ./cursor
import ./planner
import ./proposal

pub type Reading = nothing | value(Total) | mistake(Mistake)

pub var text: Text? = none

// A mistake is only marked once Enter has been pressed, since half of a number often is one.
pub var was_refused = false

pub live reading = read(@text else "", planner.plan.total(cursor.selected))

fn read(typed: Str, current: Int) -> Reading {
  if typed.is_blank() { return :nothing }
  :value(read_entry(typed, current) catch mistake { return :mistake(mistake) })
}

pub fn begin(first_key: Str = "") {
  if proposal.holds_up(cursor.selected) {
    answer = if proposal.preview is none {
      "Discard the update"
    } else {
      "Accept or discard the preview"
    }

    return toasts.show("{answer} first.")
  }

  if proposal.starting_plan.is_locked(cursor.selected) {
    return toasts.show("{planner.name(cursor.selected)} is locked. Unlock it to type over it.")
  }

  set_text(first_key)
}

pub fn set_text(typed: Str) {
  @text = typed
  @was_refused = false
}

// Enter previews the entry, or keeps the field open if it has a mistake.
pub fn submit() {
  claim never uses planner.go_to

  if @reading is :mistake(_) {
    @was_refused = true
    return
  }

  leave()
  Window.focus("grid")
}

// Leaving the field previews the entry too, as a spreadsheet would keep it.
pub fn leave() {
  claim never uses planner.go_to

  match @reading {
    :nothing => {}
    :value(travelers) => proposal.propose(Request { scope: cursor.selected, travelers })
    :mistake(mistake) => toasts.show("Nothing changed. {mistake.message}", kind: :warning)
  }

  @text = none
}

pub fn cancel() {
  @text = none
  Window.focus("grid")
}
