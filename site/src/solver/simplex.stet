// Finds whole numbers that solve a problem, or the weights that show that none do.
//
// Locked totals can cross in three directions, so handing travelers down a tree isn't enough. This
// is the simplex method as Dutertre and de Moura give it. It starts from a guess, and mends one
// broken limit at a time. Nothing here is proved, since the caller checks either kind of answer.
import ./equation { Equation }
import ./problem { Problem, Range }

// The search gives up after this many pivots, or this many splits of a fraction.
const max_pivots = 20_000
const max_splits = 60

// Coefficients are nearly always 1 or -1. Giving up at this size keeps the sums from overflowing.
const max_coefficient = 10_000

pub type Answer = solved(counts: List<Int>) | impossible(weights: List<Int>) | unknown

// The variables are the cells, in the order in which they're asked to move, and then the totals of
// the limits. `values` is only kept for those that aren't the subject of an equation.
type Tableau { ranges: List<Range>, values: List<Int>, equations: List<Equation> }

type Budget { pivots: Int = max_pivots, splits: Int = max_splits }

// An equation is `stuck` if its subject is out of range, and none of its variables can help.
type Ending = met | stuck(Equation, needs_more: Bool) | gave_up

// `guess` has a count for each cell. `order` lists every cell, and the earlier ones move first.
pub fn solve(problem: Problem, guess: [Int], order: [Size]) -> Answer {
  var tableau = Tableau.start(problem, guess, order), budget = Budget {}
  match tableau.mend(edit budget) {
    :gave_up => :unknown
    :stuck(equation, needs_more) => :impossible(List.filled_by(problem.limits.size, at => {
      coefficient = equation.terms.get(order.size + at) else 0
      if needs_more { -coefficient } else { coefficient }
    }))
    :met => {
      values = tableau.whole_values(edit budget) else return :unknown
      var counts = List.filled(order.size, 0)
      for variable, cell in order { counts[cell] = values[variable] }
      :solved(counts)
    }
  }
}

fn Tableau.start(problem: Problem, guess: [Int], order: [Size]) -> Tableau {
  var ranges = order.map(cell => problem.ranges[cell])
  var values = List.filled_by(order.size, at => nearest_in(ranges[at], guess[order[at]]))
  var equations = List<Equation>()
  cells = order.map(cell => problem.cells[cell])
  for limit in problem.limits {
    // A cell that can't move is left out of the equation, and taken off the limit's range.
    var free = List<Size>(), fixed = 0
    for variable, cell in cells {
      if not limit.scope.has(cell) { continue }
      if ranges[variable].is_fixed() { fixed += values[variable] } else { free.push(variable) }
    }

    equations.push(Equation.sum(ranges.size, free))
    ranges.push(Range { least: limit.range.least - fixed, most: limit.range.most - fixed })
    values.push(0)
  }

  for edit equation in equations { equation.evaluate(values) }
  Tableau { ranges, values, equations }
}

fn nearest_in(range: Range, value: Int) -> Int { max(range.least, min(value, range.most)) }

// Brings every variable into its range, though perhaps to a fraction. It always picks the first
// variable that will do, which is Bland's rule, and keeps it from going round in circles.
fn Tableau.mend(edit self, edit budget: Budget) -> Ending {
  while budget.pivots > 0 {
    budget.pivots -= 1
    at = @first_broken() else return :met
    needs_more = @is_too_low(@equations[at])
    helper =
      @first_helper(@equations[at], needs_more) else return :stuck(@equations[at], needs_more)
    if @equations[at].terms.any((_, it) => it.abs() > max_coefficient) { break }

    subject = @equations[at].subject
    @values[subject] = if needs_more { @ranges[subject].least } else { @ranges[subject].most }
    @pivot(at, helper)
  }

  :gave_up
}

fn Tableau.is_too_low(self, equation: Equation) -> Bool {
  equation.numerator < @ranges[equation.subject].least * equation.denominator()
}

fn Tableau.is_too_high(self, equation: Equation) -> Bool {
  equation.numerator > @ranges[equation.subject].most * equation.denominator()
}

fn Tableau.first_broken(self) -> Size? {
  var found: Size? = none
  for at, equation in @equations {
    if found is some(best) and @equations[best].subject < equation.subject { continue }
    if @is_too_low(equation) or @is_too_high(equation) { found = at }
  }

  found
}

// Returns the first variable that has room to move the equation's subject the right way.
fn Tableau.first_helper(self, equation: Equation, needs_more: Bool) -> Size? {
  var found: Size? = none
  for variable, coefficient in equation.terms {
    if variable == equation.subject or (found is some(best) and best < variable) { continue }
    has_to_rise = (coefficient < 0) == needs_more
    end = if has_to_rise { @ranges[variable].most } else { @ranges[variable].least }
    if @values[variable] != end { found = variable }
  }

  found
}

fn Tableau.pivot(edit self, at: Size, variable: Size) {
  var solved = @equations.swap_remove(at)
  solved.solve_for(variable)
  solved.evaluate(@values)
  for edit equation in @equations {
    if not equation.terms.has(variable) { continue }
    equation.substitute(solved)
    equation.evaluate(@values)
  }

  @equations.push(solved)
}

// Where a mended tableau has a fraction of a traveler, tries the whole numbers on either side.
fn Tableau.whole_values(self, edit budget: Budget) -> List<Int>? {
  fraction = @equations.first_where(equation => not equation.is_whole()) else {
    var values = copy @values
    for equation in @equations { values[equation.subject] = equation.rounded_down() }
    return values
  }

  (range, below) = (@ranges[fraction.subject], fraction.rounded_down())
  for side in [Range { ..range, most: below }, Range { ..range, least: below + 1 }] {
    if budget.splits == 0 { break }
    budget.splits -= 1
    var narrowed = copy self
    narrowed.ranges[fraction.subject] = side
    if narrowed.mend(edit budget) is :met and narrowed.whole_values(edit budget) is some(values) {
      return values
    }
  }

  none
}
