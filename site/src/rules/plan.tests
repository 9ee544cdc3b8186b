import ./helpers { checked, figure, small_draft, totals }
import ./scope { Span }

test "a draft that crosses a floor or a ceiling isn't a plan" {
  expect Plan.of(small_draft([("", 10)], booked: [("", 10)], places: [("", 20)])) is not none
  expect Plan.of(small_draft([("", 10)], booked: [("Italy/Beijing/May", 11)])) is none
  expect Plan.of(small_draft([("", 10)], places: [("Italy//May", 19)])) is none
}

test "a draft that doesn't fit its catalog isn't a plan" {
  draft = small_draft([("", 10)])
  expect Plan.of(Draft { ..draft, targets: draft.targets[1..] }) is none
  expect Plan.of(Draft { ..draft, places: [] }) is none
  off_the_grid = figure("").with_span(:month, Span { from: 1, to: 3 })
  expect Plan.of(Draft { ..draft, locks: [off_the_grid] }) is none
}

test "a plan gives back the draft that it was made from" {
  draft = small_draft([("Asia", 9)], booked: [("Japan", 2)], last_year: [("", 4)], locks: ["//Q2"])
  expect checked(draft).draft() == draft
}

test "the cells beneath a locked total may trade, as long as it holds" {
  var plan = checked(small_draft([("", 10)], locks: ["Asia"]))
  expect not plan.set_targets(small_draft([("", 10), ("Japan", 11)]).targets)
  expect totals(plan, ["Japan", "Asia"]) == [240, 480]
  expect plan.set_targets(small_draft([("", 10), ("Japan", 11), ("Thailand", 9)]).targets)
  expect totals(plan, ["Japan", "Asia"]) == [264, 480]
}

test "locking twice makes one lock, and unlocking leaves the others" {
  var plan = checked(small_draft([("", 10)], locks: ["Asia", "//Q1", "Asia"]))
  expect plan.locks.map(lock => lock.travelers) == [480, 240]
  plan.unlock(figure("Asia"))
  expect plan.locks == [Lock { scope: figure("//Q1"), travelers: 240 }]
}

test "a floor can rise to the target, and a ceiling can fall to it" {
  var plan = checked(small_draft([("", 10)]))
  expect plan.set_booked(0, 10) and not plan.set_booked(0, 11)
  expect plan.set_places(0, 20) and not plan.set_places(0, 19)
  expect (plan.booked[0], plan.ceilings[0].places) == (10, 20)
}
