import ./refusal { explain }
import ./request { Request }
import ./spread { spread }

fn figure(destination: Str = "", branch: Str = "", month: Str = "") -> Scope {
  sample_catalog().find(destination, branch, month) else panic("it's in the sample")
}

test "the sample has an empty row, a full month and two locks" {
  plan = sample_plan()
  expect plan.cells.size == 576 and plan.locks.size == 2
  expect plan.total(figure("Iceland")) == 0
  april = figure("Japan", month: "Apr")
  expect plan.ceilings.any(it => it.scope == april and it.places == plan.total(april))
}

test "at full size, a small change reaches every destination and month in proportion" {
  var plan = sample_plan()
  plan.unlock(figure("Hainan", month: "Q1"))
  plan.unlock(figure("Singapore", month: "Jul"))
  before = plan.total(figure())
  :placed(after) =
    spread(plan, Request { scope: figure(), travelers: before - 100 }) else panic("it fits")
  for scope in Tour.all.map(it => figure(it.label)) + branches.map(it => figure(branch: it)) {
    moved = plan.total(scope) - after.total(scope)
    expect (moved * before - plan.total(scope) * 100).abs() < before
  }
}

test "at full size, a figure goes as far as it can with every edge of the cube locked" {
  var plan = sample_plan()
  for tour in Tour.all { plan.lock(figure(tour.label)) }
  for branch in branches { plan.lock(figure(branch: branch)) }
  for quarter in 1..=4 { plan.lock(figure(month: "Q{quarter}")) }
  scope = figure("East Asia", "Shanghai", "Q3")
  nearest = explain(plan, Request { scope, travelers: 999_999 }).nearest else 0
  expect nearest > plan.total(scope)
  expect spread(plan, Request { scope, travelers: nearest }) is :placed(_)
  expect spread(plan, Request { scope, travelers: nearest + 1 }) is :impossible
}
