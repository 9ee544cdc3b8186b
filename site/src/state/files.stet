// Bringing a whole plan in, and taking it out.
import browser
import widgets/dialog
import widgets/toasts
import ../rules/plan { Plan }
import ../rules/sample { sample_plan }
import ../rules/spreadsheet { read_csv, write_csv }
import ./planner
import ./proposal

// The largest plan's file is far smaller than this.
const max_file_bytes = 2_000_000

pub fn export_plan() {
  Files.download(File([write_csv(planner.plan)], "targets.csv"))
}

pub action import_plan(file: File) {
  queue if running

  name = Files.name(file)
  if Files.size(file) > max_file_bytes { return refuse(name, "It's too large to be a plan.") }
  text =
    await Files.read_text(file) else return refuse(name, "Save it as \"CSV UTF-8\", and try again.")
  plan = read_csv(text) catch unusable { return refuse(name, unusable.reason) }
  await offer(plan, name)
}

pub action restore_sample() {
  skip if running

  await offer(sample_plan(), "the sample")
}

fn refuse(name: Str, reason: Str) {
  toasts.show("{name} wasn't imported. {reason}", kind: :error, duration: 0s)
}

fn offer(plan: Plan, name: Str) {
  is_wanted = await dialog.confirm(
    "Replace the plan with {name}?",
    detail: "Your targets, limits and locks will go. Undo brings them back, until you reload or close this page.",
    accept: "Replace",
    is_destructive: true,
  )
  if is_wanted { replace_plan(plan, name) }
}

fn replace_plan(plan: Plan, name: Str) {
  claim before planner.save(next, _) { next == plan }

  proposal.discard()
  planner.save(plan, "opening {name}")
}
