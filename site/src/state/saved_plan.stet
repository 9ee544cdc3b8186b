// Where the browser keeps the plan.
import json
import storage
import ../rules/plan { Draft, Plan }
import ../rules/sample { sample_plan }
import ./planner

// Earlier versions of the page saved the plan in `:local`. That one is used until the next change.
var earlier_text: Text? = if stored_text() is none { Storage.get(:local, "plan") } else { none }

live earlier: Draft? = if @earlier_text is some(text) { read_draft(text) } else { none }

// The plan as this tab has it. The area `:unsent` is the one that outlasts a crash of the browser.
pub live slot = storage.slot(
  "plan",
  @earlier else sample_plan().draft(),
  from_text: read_draft,
  area: :unsent,
  on.outside_change: planner.note_outside_change(),
)

// Whether what's saved can't be used, so that the sample is standing in for it.
pub live is_unreadable =
  @slot.is_unreadable or (@slot.found is none and @earlier_text is not none and @earlier is none)

// What's in storage now, which the slot may not have caught up with.
pub fn stored_text() -> Text? { Storage.get(:unsent, "plan") }

fn read_draft(text: Str) -> Draft? {
  draft = try json.try_decode<Draft>(text)
  if Plan.of(draft) is none { none } else { draft }
}
