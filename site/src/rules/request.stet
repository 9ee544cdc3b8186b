// What it means to ask for a figure to have a certain total.
import ../solver/problem { Constraint, Problem, Range }
import ./placing { problem_within }
import ./plan { Plan }
import ./reach { is_within, stays_within }
import ./scope { Count, Scope, max_count, sum_beneath }

pub const max_total = 9_999_999_999

pub type Total = Int where 0 <= it <= max_total

// The planner wants this figure to be this many travelers.
pub data Request { scope: Scope, travelers: Total }

// Whether these targets keep the plan's rules, give the figure what was asked, and leave alone
// every cell that's out of reach.
pub spec fn grants(plan: Plan, request: Request, reach: [Scope], targets: [Count]) -> Bool {
  plan.allows(targets)
    and sum_beneath(plan.cells, targets, request.scope) == request.travelers
    and stays_within(plan, reach, targets)
}

// Whether the constraint is one of the plan's locks or ceilings.
pub spec fn is_constraint_of(plan: Plan, constraint: Constraint) -> Bool {
  if constraint.is_ceiling {
    plan.ceilings.any(
      it => it.scope == constraint.scope
        and constraint.range.least == 0
        and constraint.range.most == it.places
    )
  } else {
    plan.locks.any(
      it => it.scope == constraint.scope and constraint.range == Range.only(it.travelers)
    )
  }
}

// Whether the problem has the plan's cells, floors, ceilings and locks, apart from its first
// constraint.
pub spec fn is_drawn_from(problem: Problem, plan: Plan, reach: [Scope]) -> Bool {
  problem.cells == plan.cells
    and (every at in 1..problem.constraints.size {
      is_constraint_of(plan, problem.constraints[at])
    })
    and every at, range in problem.ranges {
      if is_within(reach, plan.cells[at]) {
        range.least == plan.booked[at] and range.most > max_count
      } else {
        range == Range.only(plan.targets[at])
      }
    }
}

// States a request for the solver. The first constraint is the typed figure.
pub fn problem_for(plan: Plan, request: Request, reach: [Scope]) -> Problem {
  claim every targets: List<Count> {
    if grants(plan, request, reach, targets) { result.is_solved_by(targets) }
  }

  claim result.constraints.first()
    == Constraint { scope: request.scope, range: Range.only(request.travelers) }
  claim is_drawn_from(result, plan, reach)

  problem = problem_within(plan, reach, plan.booked, plan.ceilings)
  typed = Constraint { scope: request.scope, range: Range.only(request.travelers) }
  Problem { ..problem, constraints: [typed] + problem.constraints }
}

// Returns the plan with the solver's counts, if they really do grant the request.
pub fn granted(plan: Plan, request: Request, reach: [Scope], counts: [Int]) -> Plan? {
  claim if result is some(after) {
    grants(plan, request, reach, after.targets) and after.differs_only_in_targets(plan)
  }

  var after = copy plan
  if not after.set_targets(counts.filter_map(count => Count.of(count))) { return none }
  if after.total(request.scope) != request.travelers { return none }
  for at, cell in plan.cells {
    if after.targets[at] != plan.targets[at] and not is_within(reach, cell) { return none }
  }

  after
}
