// What it means to type a number over a figure, and which cells that may move.
import ../solver/problem { Constraint, Problem, Range }
import ./plan { Ceiling, Plan }
import ./scope { Cell, Count, Scope, max_count, sum_beneath }

pub const max_total = 9_999_999_999

pub type Total = Int where 0 <= it <= max_total

// The planner wants this figure to be this many travelers.
pub data Request { scope: Scope, travelers: Total }

// The figures whose cells a change may move. They're the changed ones, each locked total that
// overlaps one and so has to make up the difference, each that overlaps one of those, and so on.
pub fn reach_of(plan: Plan, changed: [Scope]) -> List<Scope> {
  claim never panics
  claim terminates

  // It starts with the changed figures, and each of the others is a lock that overlaps an earlier
  // one.
  claim result.starts_with(changed)
  claim result.is_empty() == changed.is_empty()
  claim every at in changed.size..result.size {
    plan.is_locked(result[at]) and any earlier in 0..at { result[earlier].overlaps(result[at]) }
  }

  // No lock that could give way is left out, since that would refuse a change that can be placed.
  claim every lock in plan.locks {
    every scope in result {
      if scope.overlaps(lock.scope) { result.has(lock.scope) }
    }
  }

  var reach: List<Scope> = changed
  while plan.locks.first_where(lock => is_tied(lock.scope, reach)) is some(lock) {
    decreases plan.locks.count(it => not reach.has(it.scope))

    reach.push(lock.scope)
  }

  reach
}

fn is_tied(scope: Scope, reach: [Scope]) -> Bool {
  not reach.has(scope) and reach.any(other => other.overlaps(scope))
}

pub fn is_within(reach: [Scope], cell: Cell) -> Bool { reach.any(scope => scope.has(cell)) }

// Whether these targets keep the plan's rules, give the figure what was asked, and leave alone
// every cell that's out of reach.
pub spec fn grants(plan: Plan, request: Request, reach: [Scope], targets: [Count]) -> Bool {
  plan.allows(targets)
    and sum_beneath(plan.cells, targets, request.scope) == request.travelers
    and stays_within(plan, reach, targets)
}

pub spec fn stays_within(plan: Plan, reach: [Scope], targets: [Count]) -> Bool {
  targets.size == plan.cells.size and every at in 0..plan.cells.size {
    is_within(reach, plan.cells[at]) or targets[at] == plan.targets[at]
  }
}

// Whether the constraint is one of the plan's locks or ceilings.
pub spec fn is_constraint_of(plan: Plan, constraint: Constraint) -> Bool {
  if constraint.is_ceiling {
    plan.ceilings.any(
      it => it.scope == constraint.scope
        and constraint.range.least == 0
        and constraint.range.most == it.places
    )
  } else {
    plan.locks.any(
      it => it.scope == constraint.scope and constraint.range == Range.only(it.travelers)
    )
  }
}

// Whether the problem has the plan's cells, floors, ceilings and locks, apart from its first
// constraint.
pub spec fn is_drawn_from(problem: Problem, plan: Plan, reach: [Scope]) -> Bool {
  problem.cells == plan.cells
    and (every at in 1..problem.constraints.size {
      is_constraint_of(plan, problem.constraints[at])
    })
    and every at, range in problem.ranges {
      if is_within(reach, plan.cells[at]) {
        range.least == plan.booked[at] and range.most > max_count
      } else {
        range == Range.only(plan.targets[at])
      }
    }
}

// States a request for the solver. The first constraint is the typed figure.
pub fn problem_for(plan: Plan, request: Request, reach: [Scope]) -> Problem {
  claim every targets: List<Count> {
    if grants(plan, request, reach, targets) { result.is_solved_by(targets) }
  }

  claim result.constraints.first()
    == Constraint { scope: request.scope, range: Range.only(request.travelers) }
  claim is_drawn_from(result, plan, reach)

  problem = problem_within(plan, reach, plan.booked, plan.ceilings)
  typed = Constraint { scope: request.scope, range: Range.only(request.travelers) }
  Problem { ..problem, constraints: [typed] + problem.constraints }
}

// Asks the solver to keep the plan's locks, and these floors and ceilings, by moving what's in
// reach.
pub fn problem_within(plan: Plan, reach: [Scope], floors: [Count], ceilings: [Ceiling]) -> Problem {
  require floors.size == plan.cells.size

  // A cell's top is past any ceiling, so that it's the ceiling that gets blamed for a refusal.
  ranges = List.filled_by(plan.cells.size, at => if is_within(reach, plan.cells[at]) {
    Range { least: floors[at], most: max_count + 1 }
  } else {
    Range.only(plan.targets[at])
  })

  locks =
    plan.locks.map(lock => Constraint { scope: lock.scope, range: Range.only(lock.travelers) })
  places = ceilings.map(it => Constraint {
    scope: it.scope,
    range: Range { least: 0, most: it.places },
    is_ceiling: true,
  })

  constraints =
    (locks + places).filter(constraint => reach.any(scope => scope.overlaps(constraint.scope)))
  Problem { cells: plan.cells, ranges, constraints }
}
