// Spreads, updates and last year's shape, at the largest size that a plan can have. No plain model
// is quick enough here, so the test of proportion is only that like cells are scaled alike.
//
// The trials stop at 62 locks. With over a hundred crossing ones, 2 of 123 drawn plans had a spread
// that took 30 to 60 s as native code, which is about four times as fast as the page.
import json
import random
import ./catalog { Catalog, Region, max_branches, max_destinations, month_names }
import ./evenness {
  expect_like_cells_scaled_alike, expect_reshaped_alike, expect_update_scaled_alike,
}
import ./helpers { checked, figure, request_for }
import ./plan { Draft, Plan }
import ./refusal { blockers_of, explain }
import ./request { Total }
import ./reshape { reshape }
import ./scope { Count, Dimension, Scope, total }
import ./spread { spread }
import ./spreadsheet { read_update }
import ./update { fit }

// The last destination is empty, and so is one other cell in twelve. `spare` bounds a pool's free
// places.
fn largest_draft(seed: u32, regions: Size, spare: Int, booked_percent: Int) -> Draft {
  catalog = Catalog {
    regions: List.filled_by(regions, region => Region {
      name: "Region {region}",
      destinations: List.filled_by(max_destinations / regions, at => "Place {region}.{at}"),
    }),
    branches: List.filled_by(max_branches, at => "Branch {at}"),
  }

  cells = catalog.cells()
  var rng = random.new(seed), targets = List<Count>(), last_year = List<Count>()
  for cell in cells {
    is_empty = cell.destination == max_destinations - 1 or rng.below(12) == 0
    targets.push(if is_empty { 0 } else { rng.below(400) })
    last_year.push(rng.below(300))
  }

  Draft {
    catalog,
    targets,
    booked: targets.map(target => Count(target * booked_percent / 100)),
    last_year,
    places: catalog.pools().map(pool => Count(total(cells, targets, pool) + rng.below(spare))),
  }
}

// Locks each heading that's at the given depth of its dimension.
fn with_locks(draft: Draft, depths: [(Dimension, Int)]) -> Plan {
  locks = depths.flat_map(
    ((dimension, depth)) => draft.catalog.headings(dimension)
      .filter(heading => heading.depth == depth)
      .map(heading => draft.catalog.everything().with_span(dimension, heading.span))
  )
  checked(Draft { ..draft, locks })
}

table Locking | depths: List<(Dimension, Int)> {
  unlocked    | []
  crossing    | [(:destination, 1), (:branch, 1)]
  every_edge  | [(:destination, 2), (:branch, 1), (:month, 2)]
}

// test/largest.mjs limits how long each of these may take. With 8 regions, `crossing` is 18
// locks, and `every_edge` is 62. `fits` is what was typed, or else the nearest value to it.
table Trial            | locking: Locking | figure: Str    | typed: Total | fits: Total {
  plain_rise           | :unlocked        | ""             | 900_000      | 900_000
  plain_refusal        | :unlocked        | ""             | 9_000_000    | 926_132
  crossing_rise        | :crossing        | "Region 1//Q1" | 30_000       | 30_000
  crossing_deep_cut    | :crossing        | "//Feb"        | 11_152       | 11_152
  crossing_deepest_cut | :crossing        | "//Feb"        | 10_521       | 10_521
  crossing_refusal     | :crossing        | "//Feb"        | 0            | 10_521
  edged_rise           | :every_edge      | "Region 1//Q1" | 30_000       | 30_000
  edged_deepest_cut    | :every_edge      | "Region 1//Q1" | 23_414       | 23_414
  edged_refusal        | :every_edge      | "Region 1//Q1" | 0            | 23_414
}

fn Trial.plan(self) -> Plan { with_locks(largest_draft(0, 8, 300, 0), @locking.depths) }

// Does all that the page waits for, and returns the value that it would preview or offer.
fn Trial.run(self) -> Int? {
  plan = @plan()
  request = request_for(plan, @figure, @typed)
  match spread(plan, request) {
    :placed(after) => after.total(request.scope)
    else => explain(plan, request).nearest
  }
}

// What the script needs, to try the same thing on the built page.
fn Trial.as_json(self) -> Text {
  plan = @plan()
  scope = figure(@figure, catalog: plan.catalog)
  json.encode((plan.draft(), scope, Int(@typed), Int(@fits)))
}

test "at the largest size, each trial is placed, or is offered the nearest value that fits" {
  trial = each(Trial.all)
  expect trial.run() == trial.fits
}

test "at the largest size, like cells are scaled alike" {
  trial = each(Trial.all.filter(it => it.typed == it.fits))
  plan = trial.plan()
  request = request_for(plan, trial.figure, trial.typed)
  :placed(after) = spread(plan, request) else panic("it fits")
  expect_like_cells_scaled_alike(plan, request.scope, after)
}

test "a change that fits is placed, though the first search for whole travelers runs out" {
  plan = with_locks(largest_draft(5, 4, 3000, 25), [(:destination, 1), (:branch, 1), (:month, 1)])
  expect spread(plan, request_for(plan, "Place 0.1", 40_198)) is :placed(_)
}

test "with every destination, branch and month locked, a figure with no bookings can be emptied" {
  plan = with_locks(largest_draft(0, 4, 300, 0), Locking.every_edge.depths)
  expect spread(plan, request_for(plan, "Region 1/Branch 2", 0)) is :placed(_)
}

// test/largest.mjs limits how long each of these may take too. `sold_out` is the percentage of
// cells that are booked past their targets, and `cut` of months that lose up to a tenth of their
// travelers. `clashes` is how many destinations lose that in every month, so that their own locks
// can't hold.
table Week      | locking: Locking | sold_out: Int | cut: Int | clashes: Int {
  plain_week    | :unlocked        | 5             | 10       | 0
  plain_rush    | :unlocked        | 100           | 0        | 0
  crossing_week | :crossing        | 5             | 10       | 0
  edged_week    | :every_edge      | 5             | 10       | 0
  edged_rush    | :every_edge      | 40            | 15       | 0
  edged_clashes | :every_edge      | 5             | 10       | 39
}

fn Week.plan(self) -> Plan { with_locks(largest_draft(0, 8, 300, 0), @locking.depths) }

// It has a line for every cell, and changes nearly every count.
fn Week.file(self, plan: Plan, seed: u32 = 1) -> Text {
  var rng = random.new(seed), booked = List<Count>(), places = Map<Scope, Int>()
  for target in plan.targets {
    is_sold_out = target > 0 and rng.below(100) < @sold_out
    booked.push(if is_sold_out { target + 1 + target / 50 } else { target / 2 })
  }

  for pool in plan.ceilings {
    is_cut = pool.scope.destinations.from < @clashes or rng.below(100) < @cut
    offered = if is_cut { plan.total(pool.scope) * 9 / 10 } else { pool.places + 100 }
    places[pool.scope] = max(offered, total(plan.cells, booked, pool.scope))
  }

  destinations = plan.catalog.destinations()
  var text = "Destination,Branch,Month,Booked,Places\n"
  for at, cell in plan.cells {
    shared = places.get(plan.catalog.pool_of(cell)) else panic("every cell has a ceiling")
    text.add("{destinations[cell.destination]},Branch {cell.branch},{month_names[cell.month]},")
    text.add("{booked[at]},{shared}\n")
  }

  text
}

// Does all that the page waits for, and returns the plan that it would preview.
fn Week.outcome(self, seed: u32 = 1) -> Plan? {
  plan = @plan()
  update = read_update(@file(plan, seed: seed), plan.catalog) catch _ { panic("the file is sound") }
  if fit(plan, update) is :placed(after) { return after }
  expect update.overbookings(plan).is_empty() and not blockers_of(plan, update).is_empty()
  none
}

fn Week.run(self) -> Bool { @outcome() is not none }

fn Week.as_json(self) -> Text {
  plan = @plan()
  json.encode((plan.draft(), @file(plan), @clashes == 0))
}

test "at the largest size, an update is placed with like cells scaled alike, unless it clashes" {
  set_time_limit(120s)
  week = each(Week.all)
  outcome = week.outcome()
  expect (outcome is none) == (week.clashes > 0)
  if outcome is some(after) { expect_update_scaled_alike(week.plan(), after) }
}

// test/largest.mjs limits how long each of these may take too. `history` is the percentage of cells
// that have a last year.
table Shaping     | locking: Locking | figure: Str | booked_percent: Int | history: Int {
  plain_shape     | :unlocked        | ""          | 0                   | 100
  borrowed_shape  | :unlocked        | ""          | 50                  | 10
  crossing_shape  | :crossing        | ""          | 50                  | 100
  edged_shape     | :every_edge      | ""          | 50                  | 100
  edged_quarter   | :every_edge      | "//Q1"      | 50                  | 100
  edged_borrowing | :every_edge      | ""          | 50                  | 10
}

fn Shaping.plan(self, seed: u32 = 0) -> Plan {
  var draft = largest_draft(seed, 8, 300, @booked_percent), rng = random.new(seed + 1)
  for edit last_year in draft.last_year {
    if rng.below(100) >= @history { last_year = 0 }
  }

  with_locks(draft, @locking.depths)
}

fn Shaping.scope(self, plan: Plan) -> Scope { figure(@figure, catalog: plan.catalog) }

fn Shaping.run(self, seed: u32 = 0) -> Bool {
  plan = @plan(seed: seed)
  reshape(plan, @scope(plan)) is :placed(_)
}

fn Shaping.as_json(self) -> Text {
  plan = @plan()
  json.encode((plan.draft(), @scope(plan)))
}

test "at the largest size, last year's shape is found, with like cells scaled alike" {
  set_time_limit(120s)
  shaping = each(Shaping.all)
  plan = shaping.plan()
  expect_reshaped_alike(plan, shaping.scope(plan))
}
