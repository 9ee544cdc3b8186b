// What the tests of the rules share, starting with a plan that's small enough to work out by hand.
import random
import ./catalog { Catalog, Region }
import ./plan { Draft, Plan }
import ./request { Request, Total }
import ./sample { sample_catalog }
import ./scope { Count, Dimension, Scope }
import ./spread { spread }
import ./update { Update }

pub const small_catalog = Catalog {
  regions: [
    Region { name: "Asia", destinations: ["Japan", "Thailand"] },
    Region { name: "Europe", destinations: ["Italy", "Iceland"] },
  ],
  branches: ["Beijing", "Shanghai"],
}

// Reads a name such as "Japan//Q1", which has the destination, the branch and the month.
pub fn figure(name: Str, catalog: Catalog = small_catalog) -> Scope {
  parts = "{name}//".split('/').list()
  catalog.find(parts[0], parts[1], parts[2]) else panic("there's no figure {name}")
}

pub fn sample_figure(name: Str) -> Scope { figure(name, catalog: sample_catalog()) }

// Gives each cell beneath a named figure that count. Later names win, and the rest get 0.
fn counts(settings: [(Str, Count)]) -> List<Count> {
  small_catalog.cells().map(cell => settings.last_where(it => figure(it.0).has(cell))?.1 else 0)
}

// Each pool has 1,000 places unless it's named.
pub fn small_draft(
  targets: [(Str, Count)],
  booked: [(Str, Count)] = [],
  last_year: [(Str, Count)] = [],
  places: [(Str, Count)] = [],
  locks: [Str] = [],
) -> Draft {
  Draft {
    catalog: small_catalog,
    targets: counts(targets),
    booked: counts(booked),
    last_year: counts(last_year),
    places: small_catalog.pools()
      .map(pool => places.last_where(it => figure(it.0).contains(pool))?.1 else 1000),
    locks: locks.map(name => figure(name)),
  }
}

// Three cells can move, and "Asia//Jan" and two locks each cover two of them. So that figure can
// only change by an even number.
pub fn tangled_draft() -> Draft {
  frozen: List<Str> = [
    "Japan/Beijing/Jan", "Japan/Beijing/Mar", "Japan/Shanghai/Mar", "Thailand/Beijing/Feb",
    "Thailand/Beijing/Mar", "Thailand/Shanghai/Jan", "Japan/Shanghai/Feb",
  ]
  small_draft([("", 10)], locks: frozen + ["Japan//Q1", "Asia/Beijing/Q1"])
}

// A ring of locks makes Japan's two January cells move together, so their 20 can only change by an
// even number. They have 23 places.
pub fn ringed_draft() -> Draft {
  frozen: List<Str> = ["Japan/Shanghai/Mar", "Japan/Beijing/Feb", "Thailand/Shanghai/Jan"]
  ring: List<Str> = [
    "Japan/Shanghai/Q1", "Asia/Shanghai/Feb", "Thailand/Shanghai/Q1", "Thailand//Mar",
    "Asia/Beijing/Mar", "Japan/Beijing/Q1",
  ]
  small_draft([("", 10)], places: [("Japan//Jan", 23)], locks: frozen + ring)
}

pub fn checked(draft: Draft) -> Plan { Plan.of(draft) else panic("the draft breaks a rule") }

pub fn total_of(plan: Plan, name: Str) -> Int { plan.total(figure(name, catalog: plan.catalog)) }

pub fn totals(plan: Plan, names: [Str]) -> List<Int> { names.map(name => total_of(plan, name)) }

pub fn by_branch(plan: Plan, destination: Str, month: Str) -> List<Int> {
  plan.catalog.branches.map(branch => total_of(plan, "{destination}/{branch}/{month}"))
}

pub fn request_for(plan: Plan, name: Str, travelers: Total) -> Request {
  Request { scope: figure(name, catalog: plan.catalog), travelers }
}

pub fn after_typing(plan: Plan, name: Str, travelers: Total) -> Plan {
  :placed(after) =
    spread(plan, request_for(plan, name, travelers)) else panic("{name} wasn't placed")
  after
}

// Whether each count is its share, rounded up or down.
pub fn is_rounded_from(counts: [Int], shares: [F64]) -> Bool {
  List.filled_by(shares.size, at => (F64(counts[at]) - shares[at]).abs()).all(gap => gap < 1.0)
}

// Generated plans. Few figures are on offer, so that they often overlap.

pub table Where | label: Str {
  anywhere      | ""
  asia          | "Asia"
  japan         | "Japan"
  italy         | "Italy"
}

pub table Who | label: Str {
  anyone      | ""
  beijing     | "Beijing"
  shanghai    | "Shanghai"
}

pub table When | label: Str {
  year         | ""
  first        | "Q1"
  second       | "Q2"
  january      | "Jan"
}

pub data Pick { destination: Where, branch: Who, month: When }

pub fn Pick.scope(self) -> Scope {
  figure("{@destination.label}/{@branch.label}/{@month.label}")
}

// How far down each dimension a figure is, such as a region, for one branch, in a month.
pub type Depth = Int where 0 <= it <= 2

// Every figure that's that far down, or as far as its dimension goes.
pub fn figures_at(catalog: Catalog, depths: [Depth; 3]) -> List<Scope> {
  var scopes: List<Scope> = [catalog.everything()]
  for at, dimension in Dimension.all {
    headings = catalog.headings(dimension)
      .filter(it => it.depth == depths[at] or (it.depth < depths[at] and it.span.size() == 1))
    scopes = scopes.flat_map(scope => headings.map(it => scope.with_span(dimension, it.span)))
  }

  scopes
}

pub type Percent = Int where 0 <= it <= 200

// About one cell in six is empty. `spare` bounds a pool's free places.
pub fn random_draft(seed: u32, spare: Int, has_bookings: Bool) -> Draft {
  var rng = random.new(seed), draft = small_draft([])
  for at in 0..draft.targets.size {
    target = if rng.below(6) == 0 { 0 } else { rng.below(90) }
    draft.targets[at] = target
    draft.booked[at] = if has_bookings { rng.below(target + 1) } else { 0 }
    draft.last_year[at] = rng.below(30)
  }

  plan = checked(draft)
  draft.places = plan.ceilings.map(it => Count(plan.total(it.scope) + spare / 2 + rng.below(spare)))
  draft
}

// Gives each cell beneath a named figure those bookings, and each pool beneath one those places.
pub fn small_update(booked: [(Str, Count)] = [], places: [(Str, Count)] = []) -> Update {
  var update = Update {}
  for cell in small_catalog.cells() {
    if booked.last_where(it => figure(it.0).has(cell)) is some(it) { update.booked[cell] = it.1 }
  }

  for pool in small_catalog.pools() {
    if places.last_where(it => figure(it.0).contains(pool)) is some(it) {
      update.places[pool] = it.1
    }
  }

  update
}

// New numbers for about one cell and one pool in `rarity`, on either side of their targets. No
// month is overbooked.
pub fn random_update(seed: u32, plan: Plan, rarity: Int) -> Update {
  var rng = random.new(seed), update = Update {}
  for pool in plan.ceilings {
    var booked = 0
    for at, cell in plan.cells {
      if not pool.scope.has(cell) { continue }
      if rng.below(rarity) == 0 {
        update.booked[cell] = 1 + rng.below(plan.targets[at] * 3 / 2 + 5)
      }

      booked += update.booked.get(cell) else plan.booked[at]
    }

    if rng.below(rarity) == 0 or booked > pool.places {
      update.places[pool.scope] = booked + rng.below(plan.total(pool.scope) + 1)
    }
  }

  update
}
