// Gives a figure last year's shape again. As in a spread, proved checks decide.
import ../solver/problem { Constraint, Problem, Range }
import ./placing { Outcome, fair_answer, problem_within }
import ./plan { Plan }
import ./request { Request, granted }
import ./scope { Count, Scope, Span, sum_beneath }

// Whether the figure and each destination's part of it have the plan's totals, and every cell
// outside it has the plan's target.
pub spec fn only_reshapes(plan: Plan, scope: Scope, targets: [Count]) -> Bool {
  targets.size == plan.cells.size
    and sum_beneath(plan.cells, targets, scope) == sum_beneath(plan.cells, plan.targets, scope)
    and (every destination in scope.destinations.from..scope.destinations.to {
      part = Scope { ..scope, destinations: Span { from: destination, to: destination + 1 } }
      sum_beneath(plan.cells, targets, part) == sum_beneath(plan.cells, plan.targets, part)
    })
    and every at, cell in plan.cells { scope.has(cell) or targets[at] == plan.targets[at] }
}

// The solver is told the totals to keep, and not the targets beneath them. So asking again gives
// the same answer.
pub fn reshape(plan: Plan, scope: Scope) -> Outcome {
  claim if result is :placed(after) { only_reshapes(plan, scope, after.targets) }

  // No lock, floor or ceiling is broken, or is dropped or altered to make it fit.
  claim if result is :placed(after) {
    plan.allows(after.targets) and after.differs_only_in_targets(plan)
  }

  // The present targets are always one way.
  claim result is not :impossible

  parts =
    parts_of(scope).map(part => Constraint { scope: part, range: Range.only(plan.total(part)) })
  within = problem_within(plan, [scope], plan.booked, plan.ceilings)
  problem = Problem { ..within, constraints: parts + within.constraints }
  :solved(counts) = fair_answer(plan, problem, [scope], guide: :history) else return :unsolved

  same_total = Request { scope, travelers: plan.total(scope) }
  after = granted(plan, same_total, [scope], counts) else return :unsolved
  if parts.all(part => part.range.has(after.total(part.scope))) {
    :placed(after)
  } else {
    :unsolved
  }
}

// Each destination's part of a figure.
fn parts_of(scope: Scope) -> List<Scope> {
  claim every destination in scope.destinations.from..scope.destinations.to {
    result.has(Scope { ..scope, destinations: Span { from: destination, to: destination + 1 } })
  }

  var parts = List<Scope>()
  for destination in scope.destinations.from..scope.destinations.to {
    parts.push(Scope { ..scope, destinations: Span.only(destination) })
  }

  parts
}
