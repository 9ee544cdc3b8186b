// The plan, and the rules that every plan keeps.
import json { Json }
import ./catalog { Catalog }
import ./scope { Cell, Count, Scope, sum_beneath, total }

// The branches share a destination's places for a month.
pub data Ceiling { scope: Scope, places: Count }

// A figure that holds at its value. The cells beneath a locked total may still trade travelers.
pub data Lock { scope: Scope, travelers: Int }

// A plan's numbers as they're saved or imported, before they've been checked. `places` follows the
// catalog's pools, and the other counts follow its cells.
pub data Draft is Json {
  catalog: Catalog,
  targets: List<Count>,
  booked: List<Count>,
  last_year: List<Count>,
  places: List<Count>,
  locks: List<Scope> = [],
}

// Other files can't write these fields, so no handler can make a plan that breaks a rule.
pub type Plan {
  pub readonly catalog: Catalog,
  pub readonly cells: List<Cell>,
  pub readonly targets: List<Count>,
  pub readonly booked: List<Count>,
  pub readonly last_year: List<Count>,
  pub readonly ceilings: List<Ceiling>,
  pub readonly locks: List<Lock>,
}
  // It has each of the catalog's cells, and a ceiling for each of its destinations' months.
  claim @cells == @catalog.cells()
  claim @ceilings.map(ceiling => ceiling.scope) == @catalog.pools()
  claim @targets.size == @cells.size and @booked.size == @cells.size
  claim @last_year.size == @cells.size
  // Only a figure that's in the grid is locked, and only once. Another lock couldn't be reloaded.
  claim every lock in @locks { @catalog.has(lock.scope) }
  claim @locks.all_distinct(lock => lock.scope)
  // No cell is below its confirmed bookings.
  claim every at in 0..@cells.size { @targets[at] >= @booked[at] }
  // No destination has more travelers in a month than it has places.
  claim every ceiling in @ceilings {
    sum_beneath(@cells, @targets, ceiling.scope) <= ceiling.places
  }
  // Every locked figure has the value that it was locked at.
  claim every lock in @locks { sum_beneath(@cells, @targets, lock.scope) == lock.travelers }

// No cell goes uncapped. One ceiling is over it, with just its destination's month beneath it.
pub proof fn has_one_ceiling(plan: Plan, cell: Cell) {
  require plan.catalog.has_cell(cell)
  claim plan.cells.has(cell)
  claim plan.ceilings.count(ceiling => ceiling.scope.has(cell)) == 1
  claim every ceiling in plan.ceilings {
    every other in plan.cells {
      if ceiling.scope.has(cell) {
        ceiling.scope.has(other)
          == (other.destination == cell.destination and other.month == cell.month)
      }
    }
  }
}

// Whether the draft's numbers fit its catalog, and cross no floor or ceiling.
pub spec fn Draft.is_sound(self) -> Bool {
  (cells, pools) = (@catalog.cells(), @catalog.pools())
  @targets.size == cells.size
    and @booked.size == cells.size
    and @last_year.size == cells.size
    and @places.size == pools.size
    and (every at in 0..cells.size { @targets[at] >= @booked[at] })
    and (every at in 0..pools.size { sum_beneath(cells, @targets, pools[at]) <= @places[at] })
    and (every scope in @locks { @catalog.has(scope) })
}

// Whether the plan has all of the draft's numbers, and just its locks.
pub spec fn Plan.comes_from(self, draft: Draft) -> Bool {
  @catalog == draft.catalog
    and @targets == draft.targets
    and @booked == draft.booked
    and @last_year == draft.last_year
    and @ceilings.map(ceiling => ceiling.places) == draft.places
    and (every scope in draft.locks { @is_locked(scope) })
    and (every lock in @locks { draft.locks.has(lock.scope) })
    and if draft.locks.all_distinct(scope => scope) {
      @locks.map(lock => lock.scope) == draft.locks
    }
}

pub fn Plan.of(draft: Draft) -> Plan? {
  claim if result is some(plan) { plan.comes_from(draft) }
  claim (result is not none) == draft.is_sound()

  Draft { catalog, targets, booked, last_year, places, .. } = draft
  (cells, pools) = (catalog.cells(), catalog.pools())
  if targets.size != cells.size or booked.size != cells.size { return none }
  if last_year.size != cells.size or places.size != pools.size { return none }
  if not draft.locks.all(scope => catalog.has(scope)) { return none }

  ceilings = List.filled_by(pools.size, at => Ceiling { scope: pools[at], places: places[at] })
  if not is_above_floors(targets, booked) { return none }
  if not is_below_ceilings(cells, targets, ceilings) { return none }

  var plan = Plan { catalog, cells, targets, booked, last_year, ceilings, locks: [] }
  for scope in draft.locks { plan.lock(scope) }
  plan
}

pub fn Plan.draft(self) -> Draft {
  Draft {
    catalog: @catalog,
    targets: @targets,
    booked: @booked,
    last_year: @last_year,
    places: @ceilings.map(ceiling => ceiling.places),
    locks: @locks.map(lock => lock.scope),
  }
}

// A reload gives back the very plan that was saved, with its places and its locks.
pub proof fn reloads_unchanged(plan: Plan) {
  claim json.try_decode<Draft>(json.encode(plan.draft())) == plan.draft()
  claim if Plan.of(plan.draft()) returns reloaded { reloaded == plan }
}

fn is_above_floors(targets: [Count], booked: [Count]) -> Bool {
  require targets.size == booked.size
  claim result == every at in 0..targets.size { targets[at] >= booked[at] }

  for at, target in targets {
    if target < booked[at] { return false }
  }

  true
}

fn is_below_ceilings(cells: [Cell], targets: [Count], ceilings: [Ceiling]) -> Bool {
  ceilings.all(ceiling => total(cells, targets, ceiling.scope) <= ceiling.places)
}

pub fn Plan.total(self, scope: Scope) -> Int { total(@cells, @targets, scope) }

// Whether the plan could have these targets, and keep its floors, its ceilings and its locks.
pub spec fn Plan.allows(self, targets: [Count]) -> Bool {
  targets.size == @cells.size
    and (every at in 0..@cells.size { targets[at] >= @booked[at] })
    and (every it in @ceilings { sum_beneath(@cells, targets, it.scope) <= it.places })
    and (every it in @locks { sum_beneath(@cells, targets, it.scope) == it.travelers })
}

pub spec fn Plan.differs_only_in_targets(self, other: Plan) -> Bool {
  self == Plan { ..other, targets: @targets }
}

pub spec fn Plan.differs_only_in_booking(self, other: Plan, at: Size) -> Bool {
  @booked.get(at) is some(booked)
    and at < other.booked.size
    and self == Plan { ..other, booked: @booked }
    and @booked == other.booked.with_item_at(at, booked)
}

pub spec fn Plan.differs_only_in_places(self, other: Plan, at: Size) -> Bool {
  @ceilings.get(at) is some(ceiling)
    and at < other.ceilings.size
    and self == Plan { ..other, ceilings: @ceilings }
    and @ceilings == other.ceilings.with_item_at(at, ceiling)
}

// Whether all that may differ is whether this figure is locked.
pub spec fn Plan.differs_only_in_lock(self, other: Plan, scope: Scope) -> Bool {
  self == Plan { ..other, locks: @locks }
    and @locks.filter(it => it.scope != scope) == other.locks.filter(it => it.scope != scope)
}

// This is the only way to change a target. It takes all of the new ones, or none of them.
pub fn Plan.set_targets(edit self, targets: [Count]) -> Bool {
  claim result == (old self).allows(targets)
  claim if result { @targets == targets } else { self == old self }
  claim @differs_only_in_targets(old self)

  if targets.size != @cells.size or not is_above_floors(targets, @booked) { return false }
  if not is_below_ceilings(@cells, targets, @ceilings) { return false }
  if not @locks.all(lock => total(@cells, targets, lock.scope) == lock.travelers) { return false }
  @targets = targets
  true
}

pub fn Plan.is_locked(self, scope: Scope) -> Bool { @locks.any(lock => lock.scope == scope) }

pub fn Plan.lock(edit self, scope: Scope) {
  spec added = Lock { scope, travelers: old @total(scope) }
  require @catalog.has(scope)
  claim @locks == if (old self).is_locked(scope) { old @locks } else { old @locks + [added] }
  claim @is_locked(scope) and self == Plan { ..old self, locks: @locks }

  if not @is_locked(scope) { @locks.push(Lock { scope, travelers: @total(scope) }) }
}

pub fn Plan.unlock(edit self, scope: Scope) {
  claim @locks == (old @locks).filter(lock => lock.scope != scope)
  claim not @is_locked(scope) and self == Plan { ..old self, locks: @locks }

  @locks.retain(lock => lock.scope != scope)
}

// Returns false, and changes nothing, if that would put the cell's floor above its target.
pub fn Plan.set_booked(edit self, at: Size, booked: Count) -> Bool {
  require at < @cells.size
  claim result == (booked <= @targets[at])
  claim if result { @booked == (old @booked).with_item_at(at, booked) } else { self == old self }
  claim self == Plan { ..old self, booked: @booked }

  if booked > @targets[at] { return false }
  @booked[at] = booked
  true
}

// Returns false, and changes nothing, if that would put the ceiling below the targets beneath it.
pub fn Plan.set_places(edit self, at: Size, places: Count) -> Bool {
  require at < @ceilings.size
  claim result == (places >= sum_beneath(@cells, @targets, @ceilings[at].scope))
  claim if result {
    @ceilings == (old @ceilings).with_item_at(at, Ceiling { ..old @ceilings[at], places })
  } else {
    self == old self
  }

  claim self == Plan { ..old self, ceilings: @ceilings }

  if places < @total(@ceilings[at].scope) { return false }
  @ceilings[at].places = places
  true
}
