import ./helpers {
  after_typing, by_branch, figure, is_rounded_from, sample_figure, total_of, totals,
}
import ./refusal { explain }
import ./request { Request, Total }
import ./spread { spread }
import ./spreadsheet { read_csv, write_csv }

test "the sample has an empty row, a full month and two locks" {
  plan = sample_plan()
  expect plan.cells.size == 576 and plan.locks.size == 2
  expect total_of(plan, "Iceland") == 0
  april = sample_figure("Japan//Apr")
  expect plan.ceilings.any(it => it.scope == april and it.places == plan.total(april))
}

test "at full size, a small change reaches every destination and month in proportion" {
  var plan = sample_plan()
  plan.unlock(sample_figure("Hainan//Q1"))
  plan.unlock(sample_figure("Singapore//Jul"))
  before = total_of(plan, "")
  :placed(after) = spread(plan, Request { scope: sample_figure(""), travelers: before - 100 })
    else panic("it fits")
  for scope in Tour.all.map(it => sample_figure(it.label))
      + branches.map(it => sample_figure("/{it}")) {
    moved = plan.total(scope) - after.total(scope)
    expect (moved * before - plan.total(scope) * 100).abs() < before
  }
}

test "at full size, a figure goes as far as it can with every edge of the cube locked" {
  var plan = sample_plan()
  for tour in Tour.all { plan.lock(sample_figure(tour.label)) }
  for branch in branches { plan.lock(sample_figure("/{branch}")) }
  for quarter in 1..=4 { plan.lock(sample_figure("//Q{quarter}")) }
  scope = sample_figure("East Asia/Shanghai/Q3")
  nearest = explain(plan, Request { scope, travelers: 999_999 }).nearest else 0
  expect nearest > plan.total(scope)
  expect spread(plan, Request { scope, travelers: nearest }) is :placed(_)
  expect spread(plan, Request { scope, travelers: nearest + 1 }) is :impossible
}

test "an empty month goes by last year's branches, up to and including its last place" {
  expect by_branch(after_typing(sample_plan(), "Iceland//Jul", 259), "Iceland", "Jul")
    == [97, 106, 37, 19]
  full = after_typing(sample_plan(), "Iceland//Jul", 260)
  expect is_rounded_from(by_branch(full, "Iceland", "Jul"), [97.01, 106.07, 37.51, 19.40])
}

test "an empty quarter that's filled to its places goes by last year's branches" {
  after = after_typing(sample_plan(), "Iceland//Q3", 620)
  expect totals(after, ["Iceland//Jul", "Iceland//Aug", "Iceland//Sep"]) == [260, 220, 140]
  expect is_rounded_from(by_branch(after, "Iceland", "Aug"), [80.93, 90.05, 31.92, 17.10])
}

test "a branch that's locked at nothing leaves a full month to the others, by their last year" {
  var plan = sample_plan()
  plan.lock(sample_figure("Iceland/Beijing/Jul"))
  after = after_typing(plan, "Iceland//Jul", 260)
  expect is_rounded_from(by_branch(after, "Iceland", "Jul"), [0.0, 169.21, 59.84, 30.95])
}

test "an empty row is filled the same way through its region, with the other destinations locked" {
  var plan = sample_plan()
  for name in ["Italy", "Egypt", "New Zealand"] { plan.lock(sample_figure(name)) }
  after = after_typing(plan, "Long haul", 14_767)
  expect is_rounded_from(by_branch(after, "Iceland", ""), [661.004, 765.98, 255.18, 137.84])
  expect after.targets == after_typing(plan, "Iceland", 1820).targets
}

test "an empty row is filled the same way when it makes up for a cut under locked quarters" {
  var plan = sample_plan()
  for name in ["Egypt", "New Zealand"] { plan.lock(sample_figure(name)) }
  for quarter in 1..=4 { plan.lock(sample_figure("Long haul//Q{quarter}")) }
  after = after_typing(plan, "Italy", total_of(plan, "Italy") - 1820)
  expect is_rounded_from(by_branch(after, "Iceland", ""), [661.004, 765.98, 255.18, 137.84])
  expect is_rounded_from(by_branch(after, "Iceland", "Jul"), [97.01, 106.07, 37.51, 19.40])
}

// The sample's file, with a fifth branch that has no targets and no last year but for these lines.
pub fn xian_file(lines: [Text] = []) -> Text {
  "{write_csv(sample_plan())}Within China,Xinjiang,Xi'an,Jan,0,0,0,\n{lines.join("\n")}"
}

// Types over a destination's branch, and returns those of its months that are in the period.
fn months_after_typing(file: Str, name: Str, travelers: Total) -> List<Int> {
  plan = read_csv(file)
  (scope, after) = (figure(name, catalog: plan.catalog), after_typing(plan, name, travelers))
  plan.cells.filter(cell => scope.has(cell)).map(cell => after.total(Scope.only(cell)))
}

test "a new branch borrows its destination's season, whatever it sold elsewhere in the region" {
  winter: List<Text> = [
    "Within China,Hainan,Xi'an,Jan,0,0,300,",
    "Within China,Hainan,Xi'an,Feb,0,0,400,",
  ]
  file = if each(false, true) { xian_file(winter) } else { xian_file() }
  expect is_rounded_from(months_after_typing(file, "Xinjiang/Xi'an", 936), [
    21.3, 26.0, 11.7, 37.0, 72.4, 125.7, 175.5, 178.1, 143.2, 110.7, 15.9, 18.5,
  ])
}

test "a borrowed season stops at the places" {
  expect months_after_typing(xian_file(), "Xinjiang/Xi'an/Q3", 700) == [252, 240, 208]
}

test "a new destination borrows its region's season, for its branch or else for them all" {
  file = xian_file(List.filled_by(12, at => "Within China,Tibet,Xi'an,{at + 1},0,0,0,1000"))
  expect is_rounded_from(months_after_typing(file, "Tibet/Beijing/Q1", 300), [99.05, 126.92, 74.03])
  expect is_rounded_from(months_after_typing(file, "Tibet/Xi'an/Q1", 300), [96.07, 130.46, 73.47])
}
