// Bringing a whole plan or an update in, and taking the plan out.
import browser
import widgets/dialog
import widgets/toasts
import ../rules/plan { Plan }
import ../rules/sample { sample_plan }
import ../rules/spreadsheet { read_csv, read_update, write_csv }
import ./planner
import ./proposal
import ./typing

// The largest plan's file is far smaller than this.
const max_file_bytes = 2_000_000

const wrong_encoding = "Save it as \"CSV UTF-8\", and try again."

pub fn export_plan() {
  Files.download(File([write_csv(planner.plan)], "targets.csv"))
}

pub action import_plan(file: File) {
  queue if running

  name = Files.name(file)
  if Files.size(file) > max_file_bytes { return refuse(name, "It's too large to be a plan.") }
  text = await Files.read_text(file) else return refuse(name, wrong_encoding)
  plan = read_csv(text) catch unusable { return refuse(name, unusable.reason) }
  await offer(plan, name)
}

pub action update_plan(file: File) {
  queue if running

  claim never uses planner.go_to

  name = Files.name(file)
  proposal.discard()
  text = await Files.read_text(file) else return refuse_update(name, wrong_encoding)
  update = read_update(text, planner.plan.catalog) catch unusable {
    return refuse_update(name, unusable.reason)
  }

  if update.changes_nothing(planner.plan) {
    return toasts.show("{name} changes nothing. The plan already has its numbers.")
  }

  // What was typed while the file was being read gives way to it, but its Enters may still come.
  drops_typing = typing.text is not none or proposal.is_open
  typing.cancel()
  proposal.propose_update(update, name)
  if drops_typing {
    proposal.insist_on_button()
    typing.remind()
  }
}

fn refuse_update(name: Str, reason: Str) {
  toasts.show("Nothing was updated from {name}. {reason}", kind: :error, duration: 0s)
}

pub action restore_sample() {
  skip if running

  await offer(sample_plan(), "the sample")
}

fn refuse(name: Str, reason: Str) {
  toasts.show("{name} wasn't imported. {reason}", kind: :error, duration: 0s)
}

fn offer(plan: Plan, name: Str) {
  is_wanted = await dialog.confirm(
    "Replace the plan with {name}?",
    detail: "Your targets, limits and locks will go. Undo brings them back, until you reload or close this page.",
    accept: "Replace",
    is_destructive: true,
  )
  if is_wanted { replace_plan(plan, name) }
}

fn replace_plan(plan: Plan, name: Str) {
  claim before planner.save(next, _) { next == plan }

  proposal.discard()
  planner.save(plan, "opening {name}")
}
