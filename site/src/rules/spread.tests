import random
import ./helpers {
  Percent, Pick, after_typing, checked, figure, random_draft, request_for, small_catalog,
  small_draft, tangled_draft, totals,
}
import ./plan { Draft }
import ./refusal { explain }
import ./request { Total }
import ./scope { Scope }

fn try_typing(plan: Plan, name: Str, travelers: Total) -> Outcome {
  spread(plan, request_for(plan, name, travelers))
}

const first_quarter: List<Text> = ["Japan//Jan", "Japan//Feb", "Japan//Mar"]
const rising: [(Str, Count)] = [("", 5), ("Japan//Jan", 10), ("Japan//Feb", 20), ("Japan//Mar", 30)]

test "a quarter spreads over its months in proportion, and nothing else moves" {
  after = after_typing(checked(small_draft(rising)), "Japan//Q1", 180)
  expect totals(after, first_quarter) == [30, 60, 90]
  expect totals(after, ["Japan/Beijing/Jan", "Japan//Q2", "Thailand"]) == [15, 30, 120]
}

test "a destination's months are rounded to the nearest, before their branches are" {
  // The months' shares are 26.67, 53.33 and 80. By the branch, they'd round to 13 + 13 and 27 + 27.
  expect totals(after_typing(checked(small_draft(rising)), "Japan//Q1", 160), first_quarter)
    == [27, 53, 80]
}

test "a locked cell holds, and the others take all of the change" {
  after = after_typing(checked(small_draft(rising, locks: ["Japan//Feb"])), "Japan//Q1", 200)
  expect totals(after, first_quarter) == [40, 40, 120]
}

test "a cut stops at confirmed bookings" {
  after = after_typing(checked(small_draft(rising, booked: [("Japan//Mar", 24)])), "Japan//Q1", 60)
  expect totals(after, first_quarter) == [4, 8, 48]
}

test "a rise stops at the places, which the branches share" {
  plan = checked(small_draft(rising, places: [("Japan//Mar", 66)]))
  expect totals(after_typing(plan, "Japan//Q1", 186), first_quarter) == [40, 80, 66]
  expect totals(after_typing(plan, "Japan/Beijing/Q1", 96), first_quarter) == [30, 60, 66]
  expect try_typing(plan, "Japan/Beijing/Mar", 37) is :impossible
}

test "a change beneath a locked total is made up by the rest of it" {
  after = after_typing(checked(small_draft(rising, locks: ["Japan//Q1"])), "Japan//Jan", 70)
  expect totals(after, first_quarter) == [70, 20, 30]
}

test "a locked total that crosses the typed one holds too" {
  after = after_typing(checked(small_draft([("", 10)], locks: ["//Jan"])), "Asia//Q1", 160)
  expect totals(after, ["//Jan", "Asia//Q1", "Europe//Feb", "//Q2"]) == [80, 160, 40, 240]
  expect totals(after, ["Asia//Jan", "Europe//Jan"]) == [47, 33]
}

test "a lock that has nothing to do with the change isn't raided for places" {
  plan = checked(small_draft([("", 10)], places: [("Japan//Jan", 20)], locks: ["/Shanghai"]))
  expect try_typing(plan, "Japan/Beijing/Jan", 11) is :impossible
}

test "a locked figure can't be typed over" {
  expect try_typing(checked(small_draft(rising, locks: ["Asia"])), "Asia", 500) is :impossible
}

const summer: [(Str, Count)] = [("Iceland//Jun", 10), ("Iceland//Jul", 30), ("Italy//May", 8)]

test "an empty row borrows last year's shape" {
  after = after_typing(checked(small_draft([("Italy", 9)], last_year: summer)), "Iceland", 200)
  expect totals(after, ["Iceland//Jun", "Iceland//Jul", "Iceland/Beijing"]) == [50, 150, 100]
}

test "an empty row with no history borrows its region's, or failing that is spread evenly" {
  plan = checked(small_draft([], last_year: [("Italy//May", 1), ("Italy//Oct", 3)]))
  expect totals(after_typing(plan, "Iceland", 80), ["Iceland//May", "Iceland//Oct"]) == [20, 60]
  expect totals(after_typing(plan, "Japan//Q1", 60), first_quarter) == [20, 20, 20]
}

test "an empty row stays empty until its neighbors are full" {
  plan = checked(small_draft([("Italy", 10)], last_year: summer, places: [("Italy", 30)]))
  expect totals(after_typing(plan, "Europe", 360), ["Italy", "Iceland"]) == [360, 0]
  expect totals(after_typing(plan, "Europe", 440), ["Iceland//Jun", "Iceland//Jul"]) == [20, 60]
}

test "an empty row that has to make up for crossing locks still goes by last year's shape" {
  quarters: List<Str> = ["Europe//Q1", "Europe//Q2", "Europe//Q3", "Europe//Q4"]
  after = after_typing(
    checked(small_draft([("Italy", 100)], last_year: summer, locks: quarters)),
    "Italy",
    2392,
  )
  expect totals(after, ["Iceland//Jun", "Iceland//Jul"]) == [2, 6]
}

test "a plan of the largest counts is spread exactly" {
  plan = checked(small_draft([("", 3_000_000), ("Japan", 1)], places: [("", 9_999_999)], locks: [
    "//Q1",
  ]))
  after = after_typing(plan, "Europe", 200_000_001)
  expect totals(after, ["Europe", "//Q1", "Japan//Q2"]) == [200_000_001, 54_000_006, 6]
  expect try_typing(plan, "", 9_999_999_999) is :impossible
}

test "locks that leave only halves of travelers place nothing" {
  plan = checked(tangled_draft())
  expect try_typing(plan, "Asia//Jan", 41) is :unsolved
  expect totals(after_typing(plan, "Asia//Jan", 42), ["Japan/Shanghai/Jan"]) == [11]
}

fn added_up(plan: Plan, scope: Scope) -> Int {
  var sum = 0
  for at, cell in plan.cells {
    if scope.has(cell) { sum += plan.targets[at] }
  }

  sum
}

test "with nothing in the way, each cell is its exact share, rounded up or down" (
  seed: u32,
  pick: Pick,
  percent: Percent,
) {
  plan = checked(random_draft(seed, 5000, false))
  before = added_up(plan, pick.scope())
  if before == 0 { return }
  travelers = before * percent / 100
  :placed(after) = spread(plan, Request { scope: pick.scope(), travelers }) else panic("it fits")
  for at, cell in plan.cells {
    share = plan.targets[at] * if pick.scope().has(cell) { travelers } else { before }
    expect (after.targets[at] * before - share).abs() < before
  }
}

// Some figures are emptied, and some lose their last year, so that cells go by every basis.
fn thinned_draft(seed: u32, empty: [Pick], no_history: [Pick]) -> Draft {
  var draft = random_draft(seed, 300, false)
  for at, cell in small_catalog.cells() {
    if empty.any(it => it.scope().has(cell)) { draft.targets[at] = 0 }
    if no_history.any(it => it.scope().has(cell)) { draft.last_year[at] = 0 }
  }

  draft
}

// What a cell could go by, best first: its target, its last year, its destination's, its region's
// for its branch, its region's for all branches, or evenly.
pub fn sizes_of(plan: Plan, at: Size) -> [Int; 6] {
  cell = plan.cells[at]
  var in_destination = 0, in_branch = 0, in_region = 0
  for index, other in plan.cells {
    if other.month != cell.month or other.destination / 2 != cell.destination / 2 { continue }
    in_region += plan.last_year[index]
    if other.destination == cell.destination { in_destination += plan.last_year[index] }
    if other.branch == cell.branch { in_branch += plan.last_year[index] }
  }

  [plan.targets[at], plan.last_year[at], in_destination, in_branch, in_region, 1]
}

// The cells of one destination's month that a rise may go to, and the places that they can have.
pub data OpenMonth { cells: List<Size>, places: Int }

pub fn open_months(plan: Plan, scope: Scope) -> List<OpenMonth> {
  all = List.filled_by(plan.cells.size, at => Size(at))
  free = all.filter(
    at => scope.has(plan.cells[at]) and not plan.locks.any(it => it.scope.has(plan.cells[at]))
  )
  months = plan.ceilings.map(pool => {
    cells = free.filter(at => pool.scope.has(plan.cells[at]))
    others = added_up(plan, pool.scope) - cells.sum(at => Int(plan.targets[at]))
    OpenMonth { cells, places: pool.places - others }
  })

  months.filter(month => not month.cells.is_empty())
}

// A plain model of a rise, where only figures that are empty are locked. The months that have the
// best basis go first. Each takes its share or fills up, and only then does the next basis get any.
fn shares_of_rise(plan: Plan, scope: Scope, travelers: Int) -> List<F64> {
  var shares = plan.targets.map(target => F64(target))
  var waiting = open_months(plan, scope), left = F64(travelers)
  for basis in 0..6 {
    sizes = List.filled_by(shares.size, at => F64(sizes_of(plan, at)[basis]))
    months = waiting
      .map(month => (month.cells.sum(at => sizes[at]), month))
      .filter(((size, _)) => size > 0.0)
    waiting.retain(month => month.cells.all(at => sizes[at] == 0.0))

    var size_left = months.sum(((size, _)) => size)
    for (size, month) in months.sorted_by(((size, month)) => F64(month.places) / size) {
      taken = min(left * size / size_left, F64(month.places))
      for at in month.cells { shares[at] = taken * sizes[at] / size }
      (left, size_left) = (left - taken, size_left - size)
    }
  }

  shares
}

fn expect_shares_of_rise(plan: Plan, scope: Scope, percent: Percent) {
  before = added_up(plan, scope)
  most = open_months(plan, scope).sum(month => month.places)
  for travelers in [before + (most - before) * percent / 200, max(most - 1, before), most] {
    :placed(after) = spread(plan, Request { scope, travelers }) else panic("it fits")
    for at, share in shares_of_rise(plan, scope, travelers) {
      expect (F64(after.targets[at]) - share).abs() < 1.0
    }
  }
}

test "up to and including the last place, each cell of a rise is its share, rounded up or down" (
  seed: u32,
  pick: Pick,
  empty: [Pick; 2],
  no_history: [Pick; 2],
  is_locked: Bool,
  percent: Percent,
) {
  var plan = checked(thinned_draft(seed, empty, no_history))
  if is_locked { plan.lock(empty[0].scope()) }
  expect_shares_of_rise(plan, pick.scope(), percent)
}

test "where few cells have a target or a last year, each goes by the best source that it has" (
  seed: u32,
  pick: Pick,
  percent: Percent,
) {
  var draft = random_draft(seed, 300, false), rng = random.new(seed)
  for edit target in draft.targets {
    if rng.below(10) > 0 { target = 0 }
  }

  for edit last_year in draft.last_year {
    if rng.below(4) > 0 { last_year = 0 }
  }

  expect_shares_of_rise(checked(draft), pick.scope(), percent)
}

fn expect_shape_after_cut(seed: u32, no_history: [Pick], is_locked: [Bool], percent: Percent) {
  // Italy is so much larger than Iceland that it's mostly Iceland's places that stop the cut.
  var draft = thinned_draft(seed, [], no_history)
  for at, cell in small_catalog.cells() {
    if figure("Italy").has(cell) { draft.targets[at] *= 20 }
    if figure("Iceland").has(cell) { draft.targets[at] = 0 }
  }

  for at, pool in small_catalog.pools() {
    if figure("Italy").contains(pool) { draft.places[at] = 5000 }
  }

  unlocked = checked(draft)
  draft.locks.push(figure("Europe"))
  for at, is_held in is_locked {
    if is_held { draft.locks.push(figure("Europe//Q{at + 1}")) }
  }

  (plan, italy) = (checked(draft), figure("Italy"))
  before = added_up(plan, italy)
  least = explain(plan, Request { scope: italy, travelers: 0 }).nearest else panic("it has one")
  for travelers in [before - (before - least) * percent / 200, least + 1, least] {
    :placed(after) = spread(plan, Request { scope: italy, travelers }) else panic("it fits")
    for period in small_catalog.headings(:month).filter(it => it.depth > 0) {
      scope = figure("Iceland//{period.label}")
      for at, share in shares_of_rise(unlocked, scope, added_up(after, scope)) {
        // The cell has been rounded, and so has each month of the total that's given to the model.
        rounding_error = F64(1 + period.span.size())
        expect not scope.has(plan.cells[at])
          or (F64(after.targets[at]) - share).abs() < rounding_error
      }
    }
  }
}

test "an empty row that makes up for a cut under locked quarters has the shape of a plain rise" (
  seed: u32,
  no_history: [Pick; 2],
  is_locked: [Bool; 4],
  percent: Percent,
) {
  expect_shape_after_cut(seed, no_history, is_locked, percent)
}

test "an empty row keeps its shape when the cut empties one locked quarter beside it altogether" {
  expect_shape_after_cut(8, [], [true, true, true, false], 0)
}

test "with no locks, a figure can be anything between its bookings and its places" (
  seed: u32,
  pick: Pick,
  percent: Percent,
) {
  (plan, scope) = (checked(random_draft(seed, 20, true)), pick.scope())
  before = added_up(plan, scope)
  var least = 0, most = before
  for at, cell in plan.cells {
    if scope.has(cell) { least += plan.booked[at] }
  }

  for pool in plan.ceilings {
    if pool.scope.overlaps(scope) { most += pool.places - added_up(plan, pool.scope) }
  }

  for travelers in [max(least - 1, 0), least, before * percent / 100, most, most + 1] {
    outcome = spread(plan, Request { scope, travelers })
    expect (outcome is :impossible) == not (least <= travelers <= most)
    if outcome is :impossible { continue }
    :placed(after) = outcome else panic("only crossing locks can leave a change unsolved")

    // A rise never lowers a cell, and a cut never raises one.
    for at, target in after.targets {
      expect if travelers >= before {
        target >= plan.targets[at]
      } else {
        target <= plan.targets[at]
      }
    }
  }
}

test "under any locks, a total that some plan has is placed, and the locks hold" (
  seed: u32,
  pick: Pick,
  locks: [Pick; 4],
  percent: Percent,
) {
  plan = checked(Draft { ..random_draft(seed, 20, true), locks: locks.map(it => it.scope()) })
  (scope, before) = (pick.scope(), added_up(plan, pick.scope()))
  expect spread(plan, Request { scope, travelers: before }) == :placed(plan)

  outcome = spread(plan, Request { scope, travelers: before * (300 + percent) / 400 })
  expect outcome is not :unsolved
  :placed(after) = outcome else return
  for lock in locks {
    expect added_up(after, lock.scope()) == added_up(plan, lock.scope())
  }

  expect spread(after, Request { scope, travelers: before }) is :placed(_)
}
