// Spreads at the largest size that a plan can have.
import json
import random
import ./catalog { Catalog, Region, max_branches, max_destinations }
import ./evenness { expect_like_cells_scaled_alike }
import ./helpers { checked }
import ./plan { Draft, Plan }
import ./refusal { explain }
import ./request { Request, Total }
import ./scope { Count, Dimension, total }
import ./spread { spread }

// The last destination is empty, and so is one other cell in twelve. `spare` bounds a pool's free
// places.
fn largest_draft(seed: u32, regions: Size, spare: Int, booked_percent: Int) -> Draft {
  catalog = Catalog {
    regions: List.filled_by(regions, region => Region {
      name: "Region {region}",
      destinations: List.filled_by(max_destinations / regions, at => "Place {region}.{at}"),
    }),
    branches: List.filled_by(max_branches, at => "Branch {at}"),
  }

  cells = catalog.cells()
  var rng = random.new(seed), targets = List<Count>(), last_year = List<Count>()
  for cell in cells {
    is_empty = cell.destination == max_destinations - 1 or rng.below(12) == 0
    targets.push(if is_empty { 0 } else { rng.below(400) })
    last_year.push(rng.below(300))
  }

  Draft {
    catalog,
    targets,
    booked: targets.map(target => Count(target * booked_percent / 100)),
    last_year,
    places: catalog.pools().map(pool => Count(total(cells, targets, pool) + rng.below(spare))),
  }
}

// Locks each heading that's at the given depth of its dimension.
fn with_locks(draft: Draft, depths: [(Dimension, Int)]) -> Plan {
  locks = depths.flat_map(
    ((dimension, depth)) => draft.catalog.headings(dimension)
      .filter(heading => heading.depth == depth)
      .map(heading => draft.catalog.everything().with_span(dimension, heading.span))
  )
  checked(Draft { ..draft, locks })
}

// Reads a name such as "Region 0//Q1".
fn asking(plan: Plan, name: Str, travelers: Total) -> Request {
  parts = "{name}//".split('/').list()
  scope = plan.catalog.find(parts[0], parts[1], parts[2]) else panic("there's no figure {name}")
  Request { scope, travelers }
}

table Locking | depths: List<(Dimension, Int)> {
  unlocked    | []
  crossing    | [(:destination, 1), (:branch, 1)]
  every_edge  | [(:destination, 2), (:branch, 1), (:month, 2)]
}

// test/largest.mjs limits how long each of these may take. With 8 regions, `crossing` is 18
// locks, and `every_edge` is 62. `fits` is what was typed, or else the nearest value to it.
table Trial            | locking: Locking | figure: Str    | typed: Total | fits: Total {
  plain_rise           | :unlocked        | ""             | 900_000      | 900_000
  plain_refusal        | :unlocked        | ""             | 9_000_000    | 926_132
  crossing_rise        | :crossing        | "Region 1//Q1" | 30_000       | 30_000
  crossing_deep_cut    | :crossing        | "//Feb"        | 11_152       | 11_152
  crossing_deepest_cut | :crossing        | "//Feb"        | 10_521       | 10_521
  crossing_refusal     | :crossing        | "//Feb"        | 0            | 10_521
  edged_rise           | :every_edge      | "Region 1//Q1" | 30_000       | 30_000
  edged_deepest_cut    | :every_edge      | "Region 1//Q1" | 23_414       | 23_414
  edged_refusal        | :every_edge      | "Region 1//Q1" | 0            | 23_414
}

fn Trial.plan(self) -> Plan { with_locks(largest_draft(0, 8, 300, 0), @locking.depths) }

// Does all that the page waits for, and returns the value that it would preview or offer.
fn Trial.run(self) -> Int? {
  plan = @plan()
  request = asking(plan, @figure, @typed)
  match spread(plan, request) {
    :placed(after) => after.total(request.scope)
    else => explain(plan, request).nearest
  }
}

// What the script needs, to try the same thing on the built page.
fn Trial.as_json(self) -> Text {
  plan = @plan()
  scope = asking(plan, @figure, @typed).scope
  json.encode((plan.draft(), scope, Int(@typed), Int(@fits)))
}

test "at the largest size, each trial is placed, or is offered the nearest value that fits" {
  trial = each(Trial.all)
  expect trial.run() == trial.fits
}

test "at the largest size, like cells are scaled alike" {
  trial = each(Trial.all.filter(it => it.typed == it.fits))
  plan = trial.plan()
  request = asking(plan, trial.figure, trial.typed)
  :placed(after) = spread(plan, request) else panic("it fits")
  expect_like_cells_scaled_alike(plan, request.scope, after)
}

test "a change that fits is placed, though the first search for whole travelers runs out" {
  plan = with_locks(largest_draft(5, 4, 3000, 25), [(:destination, 1), (:branch, 1), (:month, 1)])
  expect spread(plan, asking(plan, "Place 0.1", 40_198)) is :placed(_)
}

test "with every destination, branch and month locked, a figure with no bookings can be emptied" {
  plan = with_locks(largest_draft(0, 4, 300, 0), Locking.every_edge.depths)
  expect spread(plan, asking(plan, "Region 1/Branch 2", 0)) is :placed(_)
}
