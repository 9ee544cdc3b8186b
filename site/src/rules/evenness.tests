// Compares spreads, updates and last year's shape with plain models of proportion, where they meet
// bookings and crossing locks.
import random
import ./helpers {
  Depth, Percent, Pick, checked, figure, figures_at, random_draft, random_update, small_catalog,
  small_draft, totals,
}
import ./plan { Ceiling, Plan }
import ./reach { is_within, reach_of }
import ./refusal { explain }
import ./request { Request, Total }
import ./reshape { reshaped }
import ./scope { Count, Dimension, Scope, Span }
import ./spread { spread }
import ./update { Update, fit }
import ./weight { Guide, source_of }

fn positions(plan: Plan, scope: Scope) -> List<Size> {
  List.filled_by(plan.cells.size, at => Size(at)).filter(at => scope.has(plan.cells[at]))
}

fn expect_shares(plan: Plan, request: Request, shares: [F64]) {
  :placed(after) = spread(plan, request) else panic("it fits")
  for at, share in shares { expect (F64(after.targets[at]) - share).abs() < 1.0 }
}

// The cells that are most booked stop first, and the rest share what's left by their targets.
fn shares_of_cut(plan: Plan, cells: [Size], travelers: Int) -> List<F64> {
  var shares = plan.targets.map(target => F64(target))
  var left = F64(travelers), size_left = cells.sum(at => shares[at])
  for at in cells.sorted_by(at => -F64(plan.booked[at]) / shares[at]) {
    size = shares[at]
    shares[at] = max(left * size / size_left, F64(plan.booked[at]))
    (left, size_left) = (left - shares[at], size_left - size)
  }

  shares
}

test "down to and including its bookings, each cell of a cut is its share, rounded up or down" (
  seed: u32,
  pick: Pick,
  held: Pick,
  percent: Percent,
) {
  var plan = checked(random_draft(seed, 20, true))
  scope = pick.scope()
  var cells = positions(plan, scope).filter(at => plan.targets[at] > 0)

  // Locked cells sit the cut out.
  for at in positions(plan, held.scope()).filter(at => at % 3 == 0) {
    plan.lock(Scope.only(plan.cells[at]))
    cells.retain(other => other != at)
  }

  (most, least) = (cells.sum(at => Int(plan.targets[at])), cells.sum(at => Int(plan.booked[at])))
  for kept in [most - (most - least) * percent / 200, min(least + 1, most), least] {
    request = Request { scope, travelers: plan.total(scope) - most + kept }
    expect_shares(plan, request, shares_of_cut(plan, cells, kept))
  }
}

// A total, and the one factor by which it scales all the cells beneath it that may move.
data Scaler { cells: List<Size>, travelers: F64, is_ceiling: Bool, factor: F64 = 1.0 }

fn scalers_for(plan: Plan, reach: [Scope], typed: [Request], ceilings: [Ceiling]) -> List<Scaler> {
  all = typed.map(it => (it.scope, Int(it.travelers), false))
    + plan.locks.map(it => (it.scope, it.travelers, false))
    + ceilings.map(it => (it.scope, Int(it.places), true))
  scalers = all.map(((scope, travelers, is_ceiling)) => {
    cells = positions(plan, scope).filter(at => is_within(reach, plan.cells[at]))
    others = plan.total(scope) - cells.sum(at => Int(plan.targets[at]))
    Scaler { cells, travelers: F64(travelers - others), is_ceiling }
  })

  scalers.filter(scaler => not scaler.cells.is_empty())
}

// What proportion means under any locks. Each cell is its size times the factors of the totals
// that it's beneath, or its bookings if that's more, and only a full month has a factor below 1.
// This nudges one factor at a time for as long as it takes, and has none of the solver's shortcuts.
fn plain_shares(sizes: [Count], bookings: [Count], take scalers: List<Scaler>) -> List<F64> {
  floors = bookings.map(booked => F64(booked))
  var scaled = sizes.map(size => F64(size))
  loop {
    var furthest = 0.0
    for edit scaler in scalers {
      sum = scaler.cells.sum(at => max(scaled[at], floors[at]))
      var nudge = scaler.travelers / sum
      if scaler.is_ceiling { nudge = min(nudge, 1.0 / scaler.factor) }
      scaler.factor *= nudge
      for at in scaler.cells { scaled[at] *= nudge }
      furthest = max(furthest, (sum * nudge - sum).abs())
    }

    if furthest < 1e-7 {
      return List.filled_by(floors.size, at => max(scaled[at], floors[at]))
    }
  }
}

fn expect_plain_shares(plan: Plan, scope: Scope, travelers: Total) {
  request = Request { scope, travelers }
  scalers = scalers_for(plan, reach_of(plan, [scope]), [request], plan.ceilings)
  expect_shares(plan, request, plain_shares(plan.targets, plan.booked, scalers))
}

type Locks = List<Pick> where it.size <= 4

// `edges` are the dimensions whose regions, branches or quarters are all locked.
data Crossing {
  seed: u32,
  locks: Locks,
  edges: [Bool; 3],
  is_tight: Bool,
  has_bookings: Bool,
  is_large: Bool,
}

// Every cell has a target, and at least one booking, so the model never has to scale one to zero.
fn Crossing.plan(self) -> Plan {
  var draft = random_draft(@seed, if @is_tight { 20 } else { 300 }, @has_bookings)

  // In a large plan, rounding can't hide a share that's a little off.
  scale = if @is_large { 1000 } else { 1 }
  for edit count in draft.targets { count = max(count, 1) * scale }
  for edit count in draft.booked { count = max(count, 1) * scale }
  for edit count in draft.places { count *= scale }

  draft.locks = @locks.map(pick => pick.scope())
  for at, dimension in Dimension.all {
    for heading in small_catalog.headings(dimension) {
      if @edges[at] and heading.depth == 1 {
        draft.locks.push(figure("").with_span(dimension, heading.span))
      }
    }
  }

  checked(draft)
}

test "under crossing locks, as far as it can go, each cell is its share, rounded up or down" (
  crossing: Crossing,
  pick: Pick,
  is_rise: Bool,
  percent: Percent,
) {
  (plan, scope) = (crossing.plan(), pick.scope())
  before = plan.total(scope)
  too_far = Request { scope, travelers: if is_rise { 1_000_000_000 } else { 0 } }
  furthest = explain(plan, too_far).nearest else panic("it has one")
  expect_plain_shares(plan, scope, before + (furthest - before) * percent / 200)
  expect_plain_shares(plan, scope, furthest)
}

// The cells that rise to their bookings, and the months that are then above their places.
fn forced_by(before: Plan, after: Plan) -> List<Scope> {
  var forced = List<Scope>()
  for pool in after.ceilings {
    var travelers = 0
    for at in positions(before, pool.scope) {
      if after.booked[at] > before.targets[at] { forced.push(Scope.only(before.cells[at])) }
      travelers += max(after.booked[at], before.targets[at])
    }

    if travelers > pool.places { forced.push(pool.scope) }
  }

  forced
}

test "under crossing locks, each cell of an update is its share, rounded up or down" (
  crossing: Crossing,
  seed: u32,
  is_busy: Bool,
) {
  plan = crossing.plan()
  outcome = fit(plan, random_update(seed, plan, if is_busy { 8 } else { 40 }))
  expect outcome is not :unsolved
  :placed(after) = outcome else return
  scalers = scalers_for(plan, reach_of(plan, forced_by(plan, after)), [], after.ceilings)
  for at, share in plain_shares(plan.targets, after.booked, scalers) {
    expect (F64(after.targets[at]) - share).abs() < 1.0
  }
}

fn destinations_in(scope: Scope) -> List<Scope> {
  List.filled_by(
    scope.destinations.size(),
    at => scope.with_span(:destination, Span.only(scope.destinations.from + u16(at))),
  )
}

test "under crossing locks, each cell of last year's shape is its share, rounded up or down" (
  crossing: Crossing,
  pick: Pick,
) {
  var draft = crossing.plan().draft()
  for edit count in draft.last_year { count += 1 }
  (plan, scope) = (checked(draft), pick.scope())
  parts = destinations_in(scope).map(it => Request { scope: it, travelers: plan.total(it) })
  shares =
    plain_shares(plan.last_year, plan.booked, scalers_for(plan, [scope], parts, plan.ceilings))
  after = reshaped(plan, scope)
  for at in positions(plan, scope) { expect (F64(after.targets[at]) - shares[at]).abs() < 1.0 }
}

test "a rise to the most that fits keeps its proportion where Newton's method alone fell short" {
  // Its cells were once up to 229 travelers from their shares.
  asia = Crossing {
    seed: 41_807,
    locks: [
      Pick { destination: :italy, branch: :shanghai, month: :year },
      Pick { destination: :anywhere, branch: :shanghai, month: :year },
    ],
    edges: [false, false, true],
    is_tight: true,
    has_bookings: true,
    is_large: true,
  }

  expect_plain_shares(asia.plan(), figure("Asia"), 2_075_000)

  shanghai = Crossing {
    ..asia,
    seed: 3,
    locks: [
      Pick { destination: :italy, branch: :anyone, month: :january },
      Pick { destination: :japan, branch: :anyone, month: :first },
    ],
    is_tight: false,
  }

  expect_plain_shares(shanghai.plan(), figure("/Shanghai"), 2_771_000)
}

test "empty cells that make up for crossing locks go by last year, beside cells of any size" {
  draft = small_draft(
    [
      ("Japan/Shanghai/Nov", 44), ("Thailand/Shanghai/Nov", 27_000), ("Italy/Beijing/Oct", 8000),
      ("Italy/Beijing/Nov", 50), ("Italy/Shanghai/Nov", 63), ("Italy/Shanghai/Dec", 83_000),
      ("Iceland/Beijing/Dec", 67_000), ("Iceland/Shanghai/Nov", 44),
    ],
    booked: [
      ("Japan/Shanghai/Nov", 37), ("Thailand/Shanghai/Nov", 9000), ("Italy/Beijing/Oct", 3000),
      ("Italy/Beijing/Nov", 7), ("Italy/Shanghai/Nov", 1), ("Iceland/Beijing/Dec", 46_000),
    ],
    last_year: [("", 20)],
    places: [("", 500_000)],
    locks: ["Italy//Q4", "Europe//Q4", "//Nov"],
  )
  request = Request { scope: figure("/Beijing"), travelers: 49_007 }
  :placed(after) = spread(checked(draft), request) else panic("it fits")

  // Iceland has 21,000 to make up. November's lock lets it have 18,112 of them there.
  expect totals(after, ["Iceland//Nov", "Iceland//Oct", "Iceland/Shanghai/Dec"])
    == [18_156, 1444, 1444]
}

// What proportion means for any plan, with no model to wait for. Cells that are beneath the same
// totals, and that no ceiling sets apart, are scaled alike or else stay at their bookings. Each may
// be off by less than two travelers, since crossing locks can rule out the nearest whole numbers.
pub fn expect_like_cells_scaled_alike(plan: Plan, typed: Scope, after: Plan) {
  reach = reach_of(plan, [typed])
  expect_scaled_alike(plan, reach, reach, after)
}

pub fn expect_update_scaled_alike(plan: Plan, after: Plan) {
  reach = reach_of(plan, forced_by(plan, after))
  expect_scaled_alike(plan, reach, plan.locks.map(it => it.scope), after)
}

// It also has to be the end of the matter, so that a second press moves nothing.
pub fn expect_reshaped_alike(plan: Plan, scope: Scope) {
  after = reshaped(plan, scope)
  expect_scaled_alike(
    plan,
    [scope],
    destinations_in(scope) + plan.locks.map(it => it.scope),
    after,
    guide: :history,
  )
  expect reshaped(after, scope) == after
}

fn expect_scaled_alike(
  plan: Plan,
  reach: [Scope],
  held: [Scope],
  after: Plan,
  guide: Guide = :targets,
) {
  var alike = Map<(List<Bool>, Scope?), List<Size>>()
  for pool in after.ceilings {
    is_full = pool.places - after.total(pool.scope) < 2 * plan.catalog.branches.size
    for at in positions(plan, pool.scope).filter(at => is_within(reach, plan.cells[at])) {
      totals_over = held.map(scope => scope.has(plan.cells[at]))
      alike.get_or_insert((totals_over, if is_full { pool.scope } else { none }), []).push(at)
    }
  }

  weights = List.filled_by(plan.cells.size, at => source_of(plan, at, guide: guide).weight())
  for _, cells in alike {
    most_scale = cells.map(at => F64(after.targets[at] + 2) / weights[at]).min() else continue
    for at in cells {
      expect F64(after.targets[at] - 2) < max(most_scale * weights[at], F64(after.booked[at]))
    }
  }
}

fn any_figure(edit rng: random.Rng) -> Scope {
  figures = figures_at(small_catalog, [Depth(rng.below(3)), rng.below(3), rng.below(3)])
  figures[rng.below(figures.size)]
}

// A quarter of the cells are emptied, and half of the rest are a thousand times the others.
fn lopsided_plan(edit rng: random.Rng) -> Plan {
  var draft = random_draft(u32(rng.below(1_000_000)), 300, true)
  for at in 0..draft.targets.size {
    scale = if rng.below(4) == 0 { 0 } else if rng.below(2) == 0 { 1 } else { 1000 }
    draft.targets[at] *= scale
    draft.booked[at] *= scale
  }

  for edit places in draft.places { places *= 1000 }
  for _ in 0..8 + rng.below(12) { draft.locks.push(any_figure(edit rng)) }
  checked(draft)
}

// Takes three figures as far as they can go, each way.
fn expect_alike_at_limits(plan: Plan, edit rng: random.Rng) {
  for _ in 0..3 {
    scope = any_figure(edit rng)
    for too_far in [0, 1_000_000_000] {
      travelers =
        explain(plan, Request { scope, travelers: too_far }).nearest else panic("it has one")
      :placed(after) = spread(plan, Request { scope, travelers }) else panic("it's on offer")
      expect_like_cells_scaled_alike(plan, scope, after)
    }
  }
}

test "under many locks, with empty cells and uneven ones, like cells are scaled alike" (seed: u32) {
  set_time_limit(120s)
  var rng = random.new(seed)
  plan = lopsided_plan(edit rng)
  expect_alike_at_limits(plan, edit rng)
}

// Most cells have no last year, so the empty ones go by every source. The shares come from a
// limited iteration. Of 480,000 spreads that were drawn in this way, one stopped short, by less
// than a traveler.
fn expect_alike_with_little_history(seed: u32) {
  var rng = random.new(seed)
  var draft = lopsided_plan(edit rng).draft()
  for edit last_year in draft.last_year {
    if rng.below(4) > 0 { last_year = 0 }
  }

  expect_alike_at_limits(checked(draft), edit rng)
}

test "under many locks, cells that borrow from any source are scaled alike" (seed: u32) {
  set_time_limit(120s)
  expect_alike_with_little_history(seed)
}

test "cells that borrow are scaled alike where the fitting takes hundreds of steps" {
  expect_alike_with_little_history(each(1875, 3801, 12_681))
}

fn expect_alike_after_reshaping(seed: u32) {
  var rng = random.new(seed)
  var draft = lopsided_plan(edit rng).draft()
  rarity = 1 + rng.below(6)
  for edit last_year in draft.last_year {
    if rng.below(rarity) > 0 { last_year = 0 }
  }

  for scope in [figure(""), any_figure(edit rng), any_figure(edit rng)] {
    expect_reshaped_alike(checked(draft), scope)
  }
}

test "under many locks, last year's shape is found, with like cells scaled alike" (seed: u32) {
  set_time_limit(120s)
  expect_alike_after_reshaping(seed)
}

// The update's floors and ceilings close in on other targets that keep the locks, so there's a way.
fn expect_alike_after_update(seed: u32) {
  var rng = random.new(seed)
  var plan = lopsided_plan(edit rng)
  plan.lock(figure(""))
  request = Request { scope: any_figure(edit rng), travelers: rng.below(2) * 1_000_000_000 }
  travelers = explain(plan, request).nearest else panic("it has one")
  :placed(way) = spread(plan, Request { ..request, travelers }) else panic("it's on offer")

  var update = Update {}
  for at, cell in plan.cells {
    if rng.below(4) == 0 { update.booked[cell] = way.targets[at] }
  }

  for pool in plan.ceilings {
    if rng.below(4) == 0 { update.places[pool.scope] = way.total(pool.scope) }
  }

  :placed(after) = fit(plan, update) else panic("there's a way")
  expect_update_scaled_alike(plan, after)
}

test "under many locks, an update that has a way is placed, with like cells scaled alike" (
  seed: u32,
) {
  set_time_limit(120s)
  expect_alike_after_update(seed)
}
