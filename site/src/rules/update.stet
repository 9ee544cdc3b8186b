// Fits the targets to the week's bookings and places. As in a spread, proved checks decide.
import ../solver/problem { Problem }
import ./placing { Outcome, fair_answer, problem_within }
import ./plan { Ceiling, Draft, Plan }
import ./reach { is_within, reach_of, stays_within }
import ./scope { Cell, Count, Scope, sum_beneath, total }

// The numbers that a file gave. `places` is by pool. The rest stay as the plan has them.
pub data Update { booked: Map<Cell, Count> = Map(), places: Map<Scope, Count> = Map() }

// The bookings that each of the plan's cells would have.
pub fn Update.floors(self, plan: Plan) -> List<Count> {
  List.filled_by(plan.cells.size, at => @booked.get(plan.cells[at]) else plan.booked[at])
}

pub fn Update.ceilings(self, plan: Plan) -> List<Ceiling> {
  plan.ceilings.map(it => Ceiling { ..it, places: @places.get(it.scope) else it.places })
}

pub fn Update.changes_nothing(self, plan: Plan) -> Bool {
  claim result == @is_taken_in(plan, plan)

  @floors(plan) == plan.booked and @ceilings(plan) == plan.ceilings
}

// Whether these targets keep the new floors and ceilings, and the plan's locks.
pub spec fn Update.allows(self, plan: Plan, targets: [Count]) -> Bool {
  targets.size == plan.cells.size
    and (every at in 0..plan.cells.size { targets[at] >= @floors(plan)[at] })
    and (every it in @ceilings(plan) { sum_beneath(plan.cells, targets, it.scope) <= it.places })
    and (every it in plan.locks { sum_beneath(plan.cells, targets, it.scope) == it.travelers })
}

// Whether `after` has every number that the file gave, and is otherwise `before` but for its
// targets.
pub spec fn Update.is_taken_in(self, before: Plan, after: Plan) -> Bool {
  after.catalog == before.catalog
    and after.last_year == before.last_year
    and after.locks == before.locks
    and after.booked.size == before.cells.size
    and after.ceilings.size == before.ceilings.size
    and (every at, cell in before.cells {
      after.booked[at] == (@booked.get(cell) else before.booked[at])
    })
    and every at, it in before.ceilings {
      after.ceilings[at] == Ceiling { ..it, places: @places.get(it.scope) else it.places }
    }
}

pub data Overbooking { pool: Scope, booked: Int, places: Count }

// Every destination's month that would have more bookings than places.
pub fn Update.overbookings(self, plan: Plan) -> List<Overbooking> {
  claim every ceiling in @ceilings(plan) {
    booked = sum_beneath(plan.cells, @floors(plan), ceiling.scope)
    booked <= ceiling.places
      or result.any(
        it => it.pool == ceiling.scope and it.booked == booked and it.places == ceiling.places
      )
  }

  claim every it in result {
    @ceilings(plan).has(Ceiling { scope: it.pool, places: it.places })
      and it.booked == sum_beneath(plan.cells, @floors(plan), it.pool)
      and it.booked > it.places
  }

  // No targets can mend that.
  claim every targets: List<Count> { result.is_empty() or not @allows(plan, targets) } by {
    if result.first() is some(it) and @allows(plan, targets) {
      prove sum_beneath(plan.cells, @floors(plan), it.pool)
        <= sum_beneath(plan.cells, targets, it.pool)
    }
  }

  floors = @floors(plan)
  @ceilings(plan)
    .map(it => Overbooking {
      pool: it.scope,
      booked: total(plan.cells, floors, it.scope),
      places: it.places,
    })
    .filter(it => it.booked > it.places)
}

// The targets, with each that's below its new bookings raised to them.
fn Update.risen(self, plan: Plan) -> List<Count> {
  claim result.size == plan.cells.size
  claim every at, cell in plan.cells {
    result[at] == max(plan.targets[at], @booked.get(cell) else plan.booked[at])
  }

  floors = @floors(plan)
  List.filled_by(floors.size, at => max(plan.targets[at], floors[at]))
}

// The figures that have to move. They're each cell that's below its new bookings, and each month
// that's above its new places once those cells have risen.
pub fn Update.misfits(self, plan: Plan) -> List<Scope> {
  claim every scope in result {
    (any at, cell in plan.cells { scope.is_just(cell) and plan.targets[at] < @floors(plan)[at] })
      or any it in @ceilings(plan) {
        it.scope == scope and sum_beneath(plan.cells, @risen(plan), scope) > it.places
      }
  }

  claim every at, cell in plan.cells {
    plan.targets[at] >= @floors(plan)[at] or result.any(scope => scope.is_just(cell))
  }

  claim every it in @ceilings(plan) {
    sum_beneath(plan.cells, @risen(plan), it.scope) <= it.places or result.has(it.scope)
  }

  claim if @allows(plan, plan.targets) { result.is_empty() }

  risen = @risen(plan)
  prove if @allows(plan, plan.targets) { risen == plan.targets }
  cells = List.filled_by(risen.size, at => Size(at)).filter(at => plan.targets[at] < risen[at])
  pools = @ceilings(plan).filter(it => total(plan.cells, risen, it.scope) > it.places)
  cells.map(at => Scope.only(plan.cells[at])) + pools.map(it => it.scope)
}

// States the update for the solver.
pub fn Update.problem(self, plan: Plan, reach: [Scope]) -> Problem {
  claim every targets: List<Count> {
    if @allows(plan, targets) and stays_within(plan, reach, targets) {
      result.is_solved_by(targets)
    }
  }

  problem_within(plan, reach, @floors(plan), @ceilings(plan))
}

pub fn fit(plan: Plan, update: Update) -> Outcome {
  spec reach = reach_of(plan, update.misfits(plan))

  // The plan gets all of the file's numbers, and loses nothing else. Its type keeps the other
  // rules.
  claim if result is :placed(after) { update.is_taken_in(plan, after) }

  // No figure that was locked has another value.
  claim if result is :placed(after) {
    every lock in plan.locks {
      sum_beneath(plan.cells, after.targets, lock.scope)
        == sum_beneath(plan.cells, plan.targets, lock.scope)
    }
  }

  // Only the misfits move, and the cells that locks tie to them.
  claim if result is :placed(after) { stays_within(plan, reach, after.targets) }

  // A cancellation or an added place moves nothing. Nor do any numbers that the targets still fit.
  claim if result is :placed(after) and update.allows(plan, plan.targets) {
    after.targets == plan.targets
  }

  // An update is only called impossible if there's no way at all to place it.
  claim if result is :impossible {
    every targets: List<Count> {
      not (update.allows(plan, targets) and stays_within(plan, reach, targets))
    }
  }

  if not update.overbookings(plan).is_empty() { return :impossible }

  movable = reach_of(plan, update.misfits(plan))
  problem = update.problem(plan, movable)
  match fair_answer(plan, problem, movable) {
    :impossible(weights) if problem.shortfall(weights) > 0 => :impossible
    :solved(counts) if updated(plan, update, movable, counts) is some(after) => :placed(after)
    else => :unsolved
  }
}

// Returns the plan with the file's numbers and the solver's counts, if they really do go together.
fn updated(plan: Plan, update: Update, reach: [Scope], counts: [Int]) -> Plan? {
  claim if result is some(after) {
    update.is_taken_in(plan, after) and stays_within(plan, reach, after.targets)
  }

  after = try Plan.of(Draft {
    ..plan.draft(),
    targets: counts.filter_map(count => Count.of(count)),
    booked: update.floors(plan),
    places: update.ceilings(plan).map(it => it.places),
  })

  if after.locks != plan.locks { return none }
  for at, cell in plan.cells {
    if after.targets[at] != plan.targets[at] and not is_within(reach, cell) { return none }
  }

  after
}
