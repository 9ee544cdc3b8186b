// Changes to the floors and ceilings themselves. They never move a target.
import widgets/toasts
import ../rules/entry { read_entry }
import ../rules/scope { Count, Scope, max_count }
import ./planner

fn refuse(reason: Str) { toasts.show("Nothing changed. {reason}", kind: :warning) }

fn read_count(text: Str, current: Int) -> Count? {
  number = read_entry(text, current) catch mistake {
    refuse(mistake.message)
    return none
  }

  if number > max_count { refuse("The most is {max_count.with_commas()}.") }
  Count.of(number)
}

// `at` is the cell's position in the plan.
pub fn set_booked(at: Size, text: Str) {
  claim before planner.save(saved, _) { saved.differs_only_in_booking(old planner.plan, at) }

  var next = copy planner.plan
  booked = read_count(text, next.booked[at]) else return
  name = planner.name(Scope.only(next.cells[at]))
  if not next.set_booked(at, booked) {
    return refuse("{name} has a target of {next.targets[at].with_commas()}, so raise that first.")
  }

  _ = planner.save(next, "setting the bookings of {name} to {booked.with_commas()}")
}

// `at` is the ceiling's position in the plan.
pub fn set_places(at: Size, text: Str) {
  claim before planner.save(saved, _) { saved.differs_only_in_places(old planner.plan, at) }

  var next = copy planner.plan
  pool = next.ceilings[at].scope
  places = read_count(text, next.ceilings[at].places) else return
  name = planner.name(pool)
  if not next.set_places(at, places) {
    return refuse("{name} has a target of {next.total(pool).with_commas()}, so lower that first.")
  }

  _ = planner.save(next, "setting the places of {name} to {places.with_commas()}")
}
