// Explains a change that can't be placed: how far it could have gone, and what stops it there.
import ../solver/problem { Constraint, Problem, weight_of_cell }
import ../solver/simplex
import ./placing { search }
import ./plan { Ceiling, Plan }
import ./reach { reach_of, stays_within }
import ./request { Request, Total, granted, grants, problem_for }
import ./scope { Cell, Count, Scope, sum_beneath }
import ./update { Update }

const max_attempts = 40

pub table Reason | label: Str {
  locked         | "Locked"
  places         | "Places"
  booked         | "Booked"
}

// `travelers` is the locked value, the places or the bookings.
pub data Blocker { scope: Scope, reason: Reason, travelers: Int }

spec fn Blocker.is_floor(self, cell: Cell, booked: Int) -> Bool {
  @reason == :booked and @scope.is_just(cell) and @travelers == booked
}

// Whether it's one of the plan's own locks, or of these floors or ceilings, at its value there.
spec fn Blocker.is_in(self, plan: Plan, floors: [Count], ceilings: [Ceiling]) -> Bool {
  match @reason {
    :locked => plan.locks.any(it => it.scope == @scope and it.travelers == @travelers)
    :places => ceilings.any(it => it.scope == @scope and it.places == @travelers)
    :booked => any at, cell in plan.cells { floors.get(at) is some(it) and @is_floor(cell, it) }
  }
}

spec fn Blocker.is_kept_by(self, cells: [Cell], targets: [Count]) -> Bool {
  match @reason {
    :locked => sum_beneath(cells, targets, @scope) == @travelers
    :places => sum_beneath(cells, targets, @scope) <= @travelers
    :booked => every at, cell in cells {
      not @scope.is_just(cell) or (targets.get(at) else 0) >= @travelers
    }
  }
}

// Whether the targets move only what's in reach, and keep these blockers. They may break any other
// lock, floor or ceiling.
spec fn gets_by(blockers: [Blocker], plan: Plan, reach: [Scope], targets: [Count]) -> Bool {
  stays_within(plan, reach, targets) and every it in blockers { it.is_kept_by(plan.cells, targets) }
}

// `nearest` is the closest value that was found to fit. It `is_firm` if there's evidence that the
// blockers allow nothing past it, which there is unless the search left a value unsolved.
pub data Refusal { nearest: Total?, is_firm: Bool, blockers: List<Blocker> }

pub fn explain(plan: Plan, request: Request) -> Refusal {
  spec reach = reach_of(plan, [request.scope])
  spec is_too_many = request.travelers > sum_beneath(plan.cells, plan.targets, request.scope)

  claim every blocker in result.blockers { blocker.is_in(plan, plan.booked, plan.ceilings) }

  // There's a way to place the nearest value.
  claim if result.nearest is some(travelers) {
    any targets: List<Count> {
      grants(plan, Request { ..request, travelers }, reach, targets)
    }
  }

  // There's no way past it, even with every limit lifted but the blockers.
  claim if result.is_firm {
    result.nearest is some(nearest) and every targets: List<Count> {
      travelers = sum_beneath(plan.cells, targets, request.scope)
      if gets_by(result.blockers, plan, reach, targets)
          or (plan.allows(targets) and stays_within(plan, reach, targets)) {
        if is_too_many { travelers <= nearest } else { travelers >= nearest }
      }
    }
  }

  movable = reach_of(plan, [request.scope])
  toward_plan = if request.travelers > plan.total(request.scope) { -1 } else { 1 }
  (nearest, evidence) = back_off(plan, request, movable, toward_plan)
  if nearest == request.travelers { return Refusal { nearest, is_firm: false, blockers: [] } }

  // The evidence is checked again, against the first value that it has to rule out.
  too_far = nearest.map(it => it - toward_plan) else request.travelers
  problem = problem_for(plan, Request { ..request, travelers: too_far }, movable)
  weights = evidence
    else return Refusal { nearest, is_firm: false, blockers: locks_in(plan, movable) }
  Refusal {
    nearest,
    is_firm: nearest is not none
      and weights[0] * toward_plan > 0
      and problem.shortfall(weights) > 0,
    blockers: blockers_named_by(problem, weights, 1),
  }
}

// The solver's weights name the constraints that rule the request out, and say by how much. Asking
// for that much less may leave only halves of travelers, so this goes on until something can be
// placed. It returns that value and the last weights.
fn back_off(
  plan: Plan,
  request: Request,
  reach: [Scope],
  toward_plan: Int,
) -> (Total?, List<Int>?) {
  claim if result.0 is some(travelers) {
    any targets: List<Count> {
      grants(plan, Request { ..request, travelers }, reach, targets)
    }
  }

  var asked = request, evidence: List<Int>? = none
  for _ in 0..max_attempts {
    problem = problem_for(plan, asked, reach)
    step = match search(plan, problem).0 {
      :solved(counts) if granted(plan, asked, reach, counts) is not none =>
        return (asked.travelers, evidence)
      :impossible(weights) => {
        evidence = weights
        problem.shortfall(weights).ceil_div(weights[0].abs())
      }
      else => 1
    }

    asked.travelers += step * toward_plan
  }

  (none, evidence)
}

// What's in the way of an update that overbooks no month. The solver's evidence is about one clash.
// So the locks in that are lifted, and it's asked again, until what's left can be placed.
pub fn blockers_of(plan: Plan, update: Update) -> List<Blocker> {
  spec floors = update.floors(plan)
  spec ceilings = update.ceilings(plan)

  claim every it in result { it.is_in(plan, floors, ceilings) }

  movable = reach_of(plan, update.misfits(plan))
  whole = update.problem(plan, movable)
  var blockers = Set<Blocker>()
  for _ in plan.locks {
    invariant every it in blockers { it.is_in(plan, floors, ceilings) }

    constraints = whole.constraints.filter(it => it.is_ceiling or not blockers.has(blocker_for(it)))
    problem = Problem { cells: copy whole.cells, ranges: copy whole.ranges, constraints }
    weights = simplex.evidence_against(problem, plan.targets.map(it => Int(it))) else break
    named = blockers_named_by(problem, weights, 0)
    prove every it in named { it.is_in(plan, floors, ceilings) }
    for blocker in named { blockers.add(blocker) }
  }

  if blockers.is_empty() { locks_in(plan, movable) } else { blockers.keys() }
}

// The constraints before `first` are what was asked for, so they aren't in the way.
fn blockers_named_by(problem: Problem, weights: [Int], first: Size) -> List<Blocker> {
  require weights.size == problem.constraints.size

  // Each is one of the problem's constraints or floors.
  claim every it in result {
    (any at in first..problem.constraints.size { it == blocker_for(problem.constraints[at]) })
      or any at, range in problem.ranges {
        range.least != range.most and it.is_floor(problem.cells[at], range.least)
      }
  }

  // No constraint or floor that the weights lean on is left out.
  claim every at in first..problem.constraints.size {
    weights[at] == 0 or result.has(blocker_for(problem.constraints[at]))
  }

  claim every at, range in problem.ranges {
    if range.least != range.most and range.least > 0 and weight_of_cell(problem, weights, at) > 0 {
      any it in result { it.is_floor(problem.cells[at], range.least) }
    }
  }

  var blockers = List<Blocker>()
  for at, constraint in problem.constraints {
    if at >= first and weights[at] != 0 { blockers.push(blocker_for(constraint)) }
  }

  // A cell with no bookings stops at zero too, but nobody needs to be told that.
  for at, range in problem.ranges {
    if range.is_fixed() or range.least == 0 or problem.cell_weight(weights, at) <= 0 { continue }
    blockers.push(Blocker {
      scope: Scope.only(problem.cells[at]),
      reason: :booked,
      travelers: range.least,
    })
  }

  blockers
}

fn locks_in(plan: Plan, reach: [Scope]) -> List<Blocker> {
  plan.locks
    .filter(lock => reach.has(lock.scope))
    .map(lock => Blocker { scope: lock.scope, reason: :locked, travelers: lock.travelers })
}

fn blocker_for(constraint: Constraint) -> Blocker {
  reason = if constraint.is_ceiling { Reason.places } else { Reason.locked }
  Blocker { scope: constraint.scope, reason, travelers: constraint.range.most }
}
