// Gives a figure last year's shape again. As in a spread, proved checks decide.
import ../solver/problem { Limit, Problem, Range }
import ./plan { Plan }
import ./request { Request, problem_within }
import ./scope { Scope, Span }
import ./spread { Outcome, accepted, fair_answer }

// The solver is told the totals to keep, and not the targets beneath them. So asking again gives
// the same answer.
pub fn reshape(plan: Plan, scope: Scope) -> Outcome {
  parts = parts_of(scope).map(part => Limit { scope: part, range: Range.only(plan.total(part)) })
  within = problem_within(plan, [scope], plan.booked, plan.ceilings)
  problem = Problem { ..within, limits: parts + within.limits }
  :solved(counts) = fair_answer(plan, problem, [scope], guide: :history) else return :unsolved

  same_total = Request { scope, travelers: plan.total(scope) }
  after = accepted(plan, same_total, [scope], counts) else return :unsolved
  if parts.all(part => part.range.has(after.total(part.scope))) {
    :placed(after)
  } else {
    :unsolved
  }
}

// Each destination's part of a figure.
fn parts_of(scope: Scope) -> List<Scope> {
  var parts = List<Scope>()
  for destination in scope.destinations.from..scope.destinations.to {
    parts.push(Scope { ..scope, destinations: Span.only(destination) })
  }

  parts
}
