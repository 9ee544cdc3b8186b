// Spreads a typed figure over the cells beneath it. The solver proposes, and proved checks decide.
import ../solver/problem { Problem }
import ../solver/proportion { Fitting }
import ../solver/rounding
import ../solver/simplex
import ./plan { Plan }
import ./request { Request, grants, is_within, problem_for, reach_of }
import ./scope { Count, Dimension, Scope }
import ./weight { Guide, source_of }

pub type Outcome =
  | placed(after: Plan)
  | impossible
  // No way was found, but none was ruled out. It takes locked totals that cross in all three
  // directions, and leave only answers with fractions of a traveler.
  | unsolved

pub fn spread(plan: Plan, request: Request) -> Outcome {
  spec reach = reach_of(plan, [request.scope])

  // The figure gets what was typed, no rule is broken, and no cell that's out of reach moves.
  claim if result is :placed(after) { grants(plan, request, reach, after.targets) }

  // No lock, floor or ceiling is dropped or altered to make it fit, and nor is anything else.
  claim if result is :placed(after) { after.differs_only_in_targets(plan) }

  // A cell elsewhere only moves to make up for a lock. So it's beneath one, and a lock has to
  // overlap the typed figure too.
  claim if result is :placed(after) {
    every at, cell in plan.cells {
      if after.targets[at] != plan.targets[at] and not request.scope.has(cell) {
        plan.locks.any(lock => lock.scope.has(cell))
          and plan.locks.any(lock => lock.scope.overlaps(request.scope))
      }
    }
  }

  // A change is only called impossible if there's no way at all to place it.
  claim if result is :impossible {
    every targets: List<Count> { not grants(plan, request, reach, targets) }
  }

  movable = reach_of(plan, [request.scope])
  prove if movable.size > 1 {
    plan.is_locked(movable[1]) and movable[1].overlaps(request.scope)
  }

  problem = problem_for(plan, request, movable)
  match fair_answer(plan, problem, movable) {
    :impossible(weights) if problem.shortfall(weights) > 0 => :impossible
    :solved(counts) if granted(plan, request, movable, counts) is some(after) => :placed(after)
    else => :unsolved
  }
}

// Counts that are in proportion to the guide, or evidence that there are none. The caller has to
// check either.
pub fn fair_answer(
  plan: Plan,
  problem: Problem,
  reach: [Scope],
  guide: Guide = :targets,
) -> simplex.Answer {
  (answer, shares) = search(plan, problem, guide: guide)
  :solved(counts) = answer else return answer
  :solved(rounding.round(problem, shares, subtotals(plan, reach)) else counts)
}

// Its amounts are what each cell would get if travelers could be cut into fractions.
fn fitting_for(plan: Plan, problem: Problem, guide: Guide) -> Fitting {
  weights = List.filled_by(plan.cells.size, at => if problem.ranges[at].is_fixed() {
    1.0
  } else {
    source_of(plan, at, guide: guide).weight()
  })

  proportion.fit(problem, weights)
}

// Finds some way to place a change, or else evidence that there's none, and each cell's share.
pub fn search(
  plan: Plan,
  problem: Problem,
  guide: Guide = :targets,
) -> (simplex.Answer, List<F64>) {
  fitting = fitting_for(plan, problem, guide)
  var shares = copy fitting.amounts
  if fitting.has_stopped_short() {
    // The fitting may have left any lock or ceiling broken. The plan's own targets break only what
    // has been changed, so evidence that starts from them has what's in the way of that.
    if simplex.evidence_against(problem, plan.targets.map(it => Int(it))) is some(weights) {
      return (:impossible(weights), shares)
    }

    // Rounding shares that miss their totals would take far longer than this.
    shares = fitting.settled_amounts()
  }

  (rounding.nearest(problem, shares), shares)
}

// Rounding keeps these close to their shares too, so that small errors don't pile up in one place.
fn subtotals(plan: Plan, reach: [Scope]) -> List<Scope> {
  all = plan.catalog.everything()
  edges = Dimension.all.flat_map(
    dimension => plan.catalog.headings(dimension)
      .map(heading => all.with_span(dimension, heading.span))
  )
  edges.filter(it => reach.any(scope => scope.overlaps(it)))
}

// Returns the plan with the solver's counts, if they really do grant the request.
pub fn granted(plan: Plan, request: Request, reach: [Scope], counts: [Int]) -> Plan? {
  claim if result is some(after) {
    grants(plan, request, reach, after.targets) and after.differs_only_in_targets(plan)
  }

  var after = copy plan
  if not after.set_targets(counts.filter_map(count => Count.of(count))) { return none }
  if after.total(request.scope) != request.travelers { return none }
  for at, cell in plan.cells {
    if after.targets[at] != plan.targets[at] and not is_within(reach, cell) { return none }
  }

  after
}
