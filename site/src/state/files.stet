// Bringing a whole plan or an update in, and taking the plan out.
import browser
import widgets/dialog
import widgets/toasts
import ../rules/plan { Plan }
import ../rules/sample { sample_plan }
import ../rules/spreadsheet { read_csv, read_update, write_csv }
import ./notice { show_notice }
import ./planner
import ./proposal
import ./typing

// The largest plan's file is far smaller than this.
const max_file_bytes = 2_000_000

const wrong_encoding = "Save it as \"CSV UTF-8\", and try again."

pub fn export_plan() {
  Files.download(File([write_csv(planner.plan)], "targets.csv"))
}

pub fn import_plan(file: File) { open_import(file, note_choice()) }

pub fn update_plan(file: File) {
  claim never uses planner.go_to

  open_update(file, note_choice(), typing.attempts)
}

// Files are numbered as they're chosen, since one may still be being read when the next comes.
var last_choice = 0

fn note_choice() -> Int {
  show_refusal.stop()
  @last_choice += 1
  @last_choice
}

fn refuse(choice: Int, words: Str) {
  if choice == @last_choice { show_refusal(words) }
}

action show_refusal(words: Text) {
  restart if running

  await show_notice(words, kind: :error)
}

action open_import(file: File, choice: Int) {
  queue if running

  name = Files.name(file)
  refused = "{name} wasn't imported."
  if Files.size(file) > max_file_bytes {
    return refuse(choice, "{refused} It's too large to be a plan.")
  }

  text = await Files.read_text(file) else return refuse(choice, "{refused} {wrong_encoding}")
  plan = read_csv(text) catch unusable { return refuse(choice, "{refused} {unusable.reason}") }
  await offer(plan, name)
}

action open_update(file: File, choice: Int, attempts_before: Int) {
  queue if running

  name = Files.name(file)
  refused = "Nothing was updated from {name}."
  proposal.discard()
  text = await Files.read_text(file) else return refuse(choice, "{refused} {wrong_encoding}")
  update = read_update(text, planner.plan.catalog) catch unusable {
    return refuse(choice, "{refused} {unusable.reason}")
  }

  if update.changes_nothing(planner.plan) {
    return toasts.show("{name} changes nothing. The plan already has its numbers.")
  }

  // What was typed since the file was chosen gives way to it, but its Enters may still come.
  drops_typing = typing.text is not none or typing.attempts > attempts_before
  typing.cancel()
  proposal.propose_update(update, name)
  if drops_typing {
    proposal.insist_on_button()
    typing.remind()
  }
}

pub action restore_sample() {
  skip if running

  await offer(sample_plan(), "the sample")
}

fn offer(plan: Plan, name: Str) {
  is_wanted = await dialog.confirm(
    "Replace the plan with {name}?",
    detail: "Your targets, limits and locks will go. Undo brings them back, until you reload or close this page.",
    accept: "Replace",
    is_destructive: true,
  )
  if is_wanted { replace_plan(plan, name) }
}

fn replace_plan(plan: Plan, name: Str) {
  claim before planner.overwrite(next, _) { next == plan }

  proposal.discard()
  planner.overwrite(plan, "opening {name}")
}
