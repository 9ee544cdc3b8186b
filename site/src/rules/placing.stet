// Asks the solver to place a change, whether that's a spread, an update or last year's shape.
import ../solver/problem { Constraint, Problem, Range }
import ../solver/proportion { Fitting }
import ../solver/rounding
import ../solver/simplex
import ./plan { Ceiling, Plan }
import ./reach { is_within }
import ./scope { Count, Dimension, Scope, max_count }
import ./weight { Guide, source_of }

pub type Outcome =
  | placed(after: Plan)
  | impossible
  // No way was found, but none was ruled out. It takes locked totals that cross in all three
  // directions, and leave only answers with fractions of a traveler.
  | unsolved

// Asks the solver to keep the plan's locks, and these floors and ceilings, by moving what's in
// reach.
pub fn problem_within(plan: Plan, reach: [Scope], floors: [Count], ceilings: [Ceiling]) -> Problem {
  require floors.size == plan.cells.size

  // A cell's top is past any ceiling, so that it's the ceiling that gets blamed for a refusal.
  ranges = List.filled_by(plan.cells.size, at => if is_within(reach, plan.cells[at]) {
    Range { least: floors[at], most: max_count + 1 }
  } else {
    Range.only(plan.targets[at])
  })

  locks =
    plan.locks.map(lock => Constraint { scope: lock.scope, range: Range.only(lock.travelers) })
  places = ceilings.map(it => Constraint {
    scope: it.scope,
    range: Range { least: 0, most: it.places },
    is_ceiling: true,
  })

  constraints =
    (locks + places).filter(constraint => reach.any(scope => scope.overlaps(constraint.scope)))
  Problem { cells: plan.cells, ranges, constraints }
}

// Counts that are in proportion to the guide, or evidence that there are none. The caller has to
// check either.
pub fn fair_answer(
  plan: Plan,
  problem: Problem,
  reach: [Scope],
  guide: Guide = :targets,
) -> simplex.Answer {
  (answer, shares) = search(plan, problem, guide: guide)
  :solved(counts) = answer else return answer
  :solved(rounding.round(problem, shares, subtotals(plan, reach)) else counts)
}

// Its amounts are what each cell would get if travelers could be cut into fractions.
fn fitting_for(plan: Plan, problem: Problem, guide: Guide) -> Fitting {
  weights = List.filled_by(plan.cells.size, at => if problem.ranges[at].is_fixed() {
    1.0
  } else {
    source_of(plan, at, guide: guide).weight()
  })

  proportion.fit(problem, weights)
}

// Finds some way to place a change, or else evidence that there's none, and each cell's share.
pub fn search(
  plan: Plan,
  problem: Problem,
  guide: Guide = :targets,
) -> (simplex.Answer, List<F64>) {
  fitting = fitting_for(plan, problem, guide)
  var shares = copy fitting.amounts
  if fitting.has_stopped_short() {
    // The fitting may have left any lock or ceiling broken. The plan's own targets break only what
    // has been changed, so evidence that starts from them has what's in the way of that.
    if simplex.evidence_against(problem, plan.targets.map(it => Int(it))) is some(weights) {
      return (:impossible(weights), shares)
    }

    // Rounding shares that miss their totals would take far longer than this.
    shares = fitting.settled_amounts()
  }

  (rounding.nearest(problem, shares), shares)
}

// Rounding keeps these close to their shares too, so that small errors don't pile up in one place.
fn subtotals(plan: Plan, reach: [Scope]) -> List<Scope> {
  all = plan.catalog.everything()
  edges = Dimension.all.flat_map(
    dimension => plan.catalog.headings(dimension)
      .map(heading => all.with_span(dimension, heading.span))
  )
  edges.filter(it => reach.any(scope => scope.overlaps(it)))
}
