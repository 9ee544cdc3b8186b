// Turns fractional shares into whole travelers that still meet every limit.
import ../rules/scope { Scope, max_count }
import ./problem { Limit, Problem, Range }
import ./simplex

// A share that's this close to a whole number is taken to be that number.
const snap = 0.0001

// It first tries to round each cell and each of the `subtotals` to a whole number next to its
// share. Crossing locks can rule that out, and then the cells may stray further and further.
pub fn round(problem: Problem, shares: [F64], subtotals: [Scope]) -> List<Int>? {
  var strict = narrowed(problem, shares, 0)
  for scope in subtotals {
    var share = 0.0
    for at, cell in problem.cells {
      if scope.has(cell) { share += shares[at] }
    }

    strict.limits.push(Limit { scope, range: around(share, 0) })
  }

  if nearest_answer(strict, shares) is some(counts) { return counts }

  var slack = 0
  while slack <= max_count {
    if nearest_answer(narrowed(problem, shares, slack), shares) is some(counts) { return counts }
    slack = slack * 3 + 1
  }

  none
}

fn around(share: F64, slack: Int) -> Range {
  Range { least: whole((share + snap).floor()) - slack, most: whole((share - snap).ceil()) + slack }
}

fn whole(number: F64) -> Int {
  number.to_int() else panic("shares are bounded by the ceilings")
}

fn narrowed(problem: Problem, shares: [F64], slack: Int) -> Problem {
  ranges = List.filled_by(shares.size, at => {
    (allowed, near) = (problem.ranges[at], around(shares[at], slack))
    Range { least: max(allowed.least, near.least), most: min(allowed.most, near.most) }
  })

  Problem { ..problem, ranges }
}

// Each cell starts at its nearest whole number, and those that were nearest to a half move first.
// For a single total, that's the method of largest remainders.
fn nearest_answer(problem: Problem, shares: [F64]) -> List<Int>? {
  guess = shares.map(share => whole(share.round()))
  order = List
    .filled_by(shares.size, at => Size(at))
    .sorted_by(at => -whole((shares[at] - shares[at].round()).abs() / snap))
  :solved(counts) = simplex.solve(problem, guess, order) else return none
  counts
}
