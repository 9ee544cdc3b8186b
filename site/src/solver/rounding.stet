// Turns fractional shares into whole travelers that still meet every constraint.
import ../rules/scope { Cell, Scope, max_count }
import ./problem { Constraint, Problem, Range }
import ./simplex

// A share that's this close to a whole number is taken to be that number.
const snap = 0.0001

// It tries to round each cell, each pool and each of the `subtotals` to a whole number next to its
// share. Crossing locks can rule that out, and then it asks for less and less. Every cell that can
// move has to be beneath a ceiling.
pub fn round(problem: Problem, shares: [F64], subtotals: [Scope]) -> List<Int>? {
  pools = problem.constraints.filter(it => it.is_ceiling).map(it => it.scope)
  if rounded_pools(problem, shares, subtotals, pools) is some(totals) {
    // A subtotal that's made of whole pools has been settled along with them.
    unsettled =
      subtotals.filter(it => pools.any(pool => it.overlaps(pool) and not it.contains(pool)))
    strict = strictly(problem, shares, unsettled)
    pinned = Problem {
      ..strict,
      constraints: totals + strict.constraints.filter(it => not it.is_ceiling),
    }

    if nearest_counts(pinned, shares) is some(counts) { return counts }
  }

  if nearest_counts(strictly(problem, shares, pools + subtotals), shares) is some(counts) {
    return counts
  }

  var slack = 0
  while slack <= max_count {
    if nearest_counts(narrowed(problem, shares, slack), shares) is some(counts) { return counts }
    slack = slack * 3 + 1
  }

  none
}

// A destination's months are what the planner would check by hand, so they're rounded before their
// branches are. That's the same puzzle again, with one cell standing for each pool.
fn rounded_pools(
  problem: Problem,
  shares: [F64],
  subtotals: [Scope],
  pools: [Scope],
) -> List<Constraint>? {
  cells = pools.map(pool => Cell {
    destination: pool.destinations.from,
    branch: 0,
    month: pool.months.from,
  })

  ranges = List.filled(pools.size, Range { least: 0, most: max_count })
  pool_shares = pools.map(pool => share_beneath(problem, shares, pool))
  goals = problem.constraints.filter(it => not it.is_ceiling).map(it => it.scope)
  coarse = strictly(Problem { cells, ranges, constraints: [] }, pool_shares, subtotals + goals)
  totals = try nearest_counts(coarse, pool_shares)
  List.filled_by(pools.size, at => Constraint { scope: pools[at], range: Range.only(totals[at]) })
}

fn strictly(problem: Problem, shares: [F64], subtotals: [Scope]) -> Problem {
  var strict = narrowed(problem, shares, 0)
  for scope in subtotals {
    strict.constraints.push(Constraint {
      scope,
      range: around(share_beneath(problem, shares, scope), 0),
    })
  }

  strict
}

fn share_beneath(problem: Problem, shares: [F64], scope: Scope) -> F64 {
  var sum = 0.0
  for at, cell in problem.cells {
    if scope.has(cell) { sum += shares[at] }
  }

  sum
}

fn around(share: F64, slack: Int) -> Range {
  Range { least: whole((share + snap).floor()) - slack, most: whole((share - snap).ceil()) + slack }
}

fn whole(number: F64) -> Int {
  number.to_int() else panic("shares are bounded by the ceilings")
}

fn narrowed(problem: Problem, shares: [F64], slack: Int) -> Problem {
  ranges = List.filled_by(shares.size, at => {
    (allowed, near) = (problem.ranges[at], around(shares[at], slack))
    Range { least: max(allowed.least, near.least), most: min(allowed.most, near.most) }
  })

  Problem { ..problem, ranges }
}

// Each cell starts at its nearest whole number, and those that were nearest to a half move first.
// For a single total, that's the method of largest remainders.
pub fn nearest(problem: Problem, shares: [F64]) -> simplex.Answer {
  guess = shares.map(share => whole(share.round()))
  order = List
    .filled_by(shares.size, at => Size(at))
    .sorted_by(at => -whole((shares[at] - shares[at].round()).abs() / snap))
  answer = simplex.solve(problem, guess, order)

  // A search can chase one half traveler from cell to cell until it gives up. Another that starts
  // from the other end seldom does the same.
  if answer is :unknown { simplex.solve(problem, guess, order.reversed()) } else { answer }
}

fn nearest_counts(problem: Problem, shares: [F64]) -> List<Int>? {
  :solved(counts) = nearest(problem, shares) else return none
  counts
}
