// Spreads a typed figure over the cells beneath it. The solver proposes, and proved checks decide.
import ./placing { Outcome, fair_answer }
import ./plan { Plan }
import ./reach { reach_of }
import ./request { Request, granted, grants, problem_for }
import ./scope { Count }

pub fn spread(plan: Plan, request: Request) -> Outcome {
  spec reach = reach_of(plan, [request.scope])

  // The figure gets what was typed, no rule is broken, and no cell that's out of reach moves.
  claim if result is :placed(after) { grants(plan, request, reach, after.targets) }

  // No lock, floor or ceiling is dropped or altered to make it fit, and nor is anything else.
  claim if result is :placed(after) { after.differs_only_in_targets(plan) }

  // A cell elsewhere only moves to make up for a lock. So it's beneath one, and a lock has to
  // overlap the typed figure too.
  claim if result is :placed(after) {
    every at, cell in plan.cells {
      if after.targets[at] != plan.targets[at] and not request.scope.has(cell) {
        plan.locks.any(lock => lock.scope.has(cell))
          and plan.locks.any(lock => lock.scope.overlaps(request.scope))
      }
    }
  }

  // A change is only called impossible if there's no way at all to place it.
  claim if result is :impossible {
    every targets: List<Count> { not grants(plan, request, reach, targets) }
  }

  movable = reach_of(plan, [request.scope])
  prove if movable.size > 1 {
    plan.is_locked(movable[1]) and movable[1].overlaps(request.scope)
  }

  problem = problem_for(plan, request, movable)
  match fair_answer(plan, problem, movable) {
    :impossible(weights) if problem.shortfall(weights) > 0 => :impossible
    :solved(counts) if granted(plan, request, movable, counts) is some(after) => :placed(after)
    else => :unsolved
  }
}
