// Explains a change that can't be placed: how far it could have gone, and what stops it there.
import ../solver/problem { Limit, Problem }
import ../solver/rounding
import ./plan { Plan }
import ./request { Request, Total, problem_for, reach_of }
import ./scope { Scope }
import ./spread { fitting_for }

const max_attempts = 40

pub table Reason | label: Str {
  locked         | "Locked"
  places         | "Places"
  booked         | "Booked"
}

// `travelers` is the locked value, the places or the bookings.
pub data Blocker { scope: Scope, reason: Reason, travelers: Int }

// `nearest` is the closest value that can be placed, if one was found.
pub data Refusal { nearest: Total?, blockers: List<Blocker> }

// The solver's weights name some limits that rule the request out, and say by how much. Asking for
// that much less may run into others, so this goes on until something can be placed. The last
// limits that it ran into are the ones that matter.
pub fn explain(plan: Plan, request: Request) -> Refusal {
  reach = reach_of(plan, request.scope)
  toward_plan = if request.travelers > plan.total(request.scope) { -1 } else { 1 }
  var asked = request.travelers, blockers = List<Blocker>()
  for _ in 0..max_attempts {
    problem = problem_for(plan, Request { ..request, travelers: asked }, reach)
    step = match rounding.nearest(problem, fitting_for(plan, problem).amounts) {
      :solved(_) => return Refusal { nearest: asked, blockers }
      :impossible(weights) => {
        blockers = blockers_named_by(problem, weights)
        problem.shortfall(weights).ceil_div(weights[0].abs())
      }
      :unknown => {
        if blockers.is_empty() { blockers = locks_in(problem) }
        1
      }
    }

    asked += step * toward_plan
  }

  Refusal { nearest: none, blockers }
}

fn blockers_named_by(problem: Problem, weights: [Int]) -> List<Blocker> {
  var blockers = List<Blocker>()
  for at, limit in problem.limits {
    if at > 0 and weights[at] != 0 { blockers.push(blocker_for(limit)) }
  }

  // A cell with no bookings stops at zero too, but nobody needs to be told that.
  for at, range in problem.ranges {
    if range.is_fixed() or range.least == 0 or problem.cell_weight(weights, at) <= 0 { continue }
    blockers.push(Blocker {
      scope: Scope.only(problem.cells[at]),
      reason: :booked,
      travelers: range.least,
    })
  }

  blockers
}

fn locks_in(problem: Problem) -> List<Blocker> {
  problem.limits[1..].filter(limit => not limit.is_ceiling).map(blocker_for)
}

fn blocker_for(limit: Limit) -> Blocker {
  reason = if limit.is_ceiling { Reason.places } else { Reason.locked }
  Blocker { scope: limit.scope, reason, travelers: limit.range.most }
}
