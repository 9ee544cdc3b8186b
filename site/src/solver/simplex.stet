// Finds whole numbers that solve a problem, or the weights that show that none do.
//
// Locked totals can cross in three directions, so handing travelers down a tree isn't enough. This
// is the first phase of the simplex method. It starts from a guess, and mends one broken constraint
// at a time without breaking another. Nothing here is proved, since the caller checks either
// answer.
import ./equation { Equation }
import ./problem { Problem, Range }
import ./terms { Term }

// The search gives up after this many steps, or this many splits of a fraction.
const max_steps = 50_000
const max_splits = 60

// Coefficients are nearly always 1 or -1. Giving up at this size keeps the sums from overflowing.
const max_coefficient = 10_000

pub type Answer = solved(counts: List<Int>) | impossible(weights: List<Int>) | unknown

// The variables are the cells, in the order in which they're asked to move, and then the totals of
// the constraints. `values` is only kept for those that aren't the subject of an equation.
type Tableau { ranges: List<Range>, values: List<Int>, equations: List<Equation> }

type Budget { steps: Int = max_steps, splits: Int = max_splits }

// An equation is `stuck` if its subject is out of range, and none of its variables can help.
type Ending = met | stuck(Equation, needs_more: Bool) | gave_up

// `guess` has a count for each cell. `order` lists every cell, and the earlier ones move first.
pub fn solve(problem: Problem, guess: [Int], order: [Size]) -> Answer {
  var tableau = Tableau.start(problem, guess, order), budget = Budget {}
  match tableau.mend(edit budget) {
    :gave_up => :unknown
    :stuck(equation, needs_more) => :impossible(weights_in(problem, equation, needs_more))
    :met => {
      values = tableau.whole_values(edit budget) else return :unknown
      var counts = List.filled(order.size, 0)
      for variable, cell in order { counts[cell] = values[variable] }
      :solved(counts)
    }
  }
}

// Returns the weights that show that a problem has no answer, if it has none even in fractions.
// No constraint that the guess meets is broken on the way. So if it meets all but one, the weights
// show just how far that one can go.
pub fn evidence_against(problem: Problem, guess: [Int]) -> List<Int>? {
  order = List.filled_by(guess.size, at => Size(at))
  var tableau = Tableau.start(problem, guess, order), budget = Budget {}
  :stuck(equation, needs_more) = tableau.mend(edit budget) else return none
  weights_in(problem, equation, needs_more)
}

fn weights_in(problem: Problem, stuck: Equation, needs_more: Bool) -> List<Int> {
  List.filled_by(problem.constraints.size, at => {
    coefficient = stuck.terms.get(problem.cells.size + at) else 0
    if needs_more { -coefficient } else { coefficient }
  })
}

fn Tableau.start(problem: Problem, guess: [Int], order: [Size]) -> Tableau {
  var ranges = order.map(cell => problem.ranges[cell])
  var values = List.filled_by(order.size, at => nearest_in(ranges[at], guess[order[at]]))
  var equations = List<Equation>()
  cells = order.map(cell => problem.cells[cell])
  for constraint in problem.constraints {
    // A cell that can't move is left out of the equation, and taken off the constraint's range.
    var free = List<Size>(), fixed = 0
    for variable, cell in cells {
      if not constraint.scope.has(cell) { continue }
      if ranges[variable].is_fixed() { fixed += values[variable] } else { free.push(variable) }
    }

    equations.push(Equation.sum(ranges.size, free, values))
    ranges.push(Range {
      least: constraint.range.least - fixed,
      most: constraint.range.most - fixed,
    })

    values.push(0)
  }

  Tableau { ranges, values, equations }
}

fn nearest_in(range: Range, value: Int) -> Int { max(range.least, min(value, range.most)) }

// Brings every variable into its range, though perhaps to a fraction. It always picks the first
// variable that will do, which is Bland's rule, and keeps it from going round in circles.
fn Tableau.mend(edit self, edit budget: Budget) -> Ending {
  while budget.steps > 0 {
    budget.steps -= 1
    at = @first_broken() else return :met
    needs_more = @is_too_low(@equations[at])
    (helper, direction) =
      @first_helper(@equations[at], needs_more) else return :stuck(@equations[at], needs_more)
    stop = @first_stop(helper, direction, at)
    if max(stop.per, @equations[at].denominator) > max_coefficient { break }
    @advance(helper, stop)
  }

  :gave_up
}

fn Tableau.is_too_low(self, equation: Equation) -> Bool {
  equation.numerator < @ranges[equation.subject].least * equation.denominator
}

fn Tableau.is_too_high(self, equation: Equation) -> Bool {
  equation.numerator > @ranges[equation.subject].most * equation.denominator
}

fn Tableau.first_broken(self) -> Size? {
  var found: Size? = none
  for at, equation in @equations {
    if found is some(best) and @equations[best].subject < equation.subject { continue }
    if @is_too_low(equation) or @is_too_high(equation) { found = at }
  }

  found
}

// Returns the first variable that has room to move the equation's subject the right way, and which
// way that is, as 1 or -1.
fn Tableau.first_helper(self, equation: Equation, needs_more: Bool) -> (Size, Int)? {
  var first = @values.size, direction = 0
  for Term { variable, coefficient } in equation.terms.list() {
    if variable > first or variable == equation.subject { continue }
    way = if (coefficient < 0) == needs_more { 1 } else { -1 }
    if @values[variable] != end_of(@ranges[variable], way) { (first, direction) = (variable, way) }
  }

  if direction == 0 { none } else { (first, direction) }
}

fn end_of(range: Range, direction: Int) -> Int {
  if direction > 0 { range.most } else { range.least }
}

// As the helper moves, `variable` gets to `value` once it has gone `distance / per`. That's the
// subject of the equation at `row`, or else the helper itself.
data Stop { variable: Size, value: Int, distance: Int, per: Int = 1, row: Size? = none }

fn Stop.is_before(self, other: Stop) -> Bool {
  (@distance * other.per, @variable) < (other.distance * @per, other.variable)
}

// The helper moves until the broken equation is mended, or until anything else would break.
fn Tableau.first_stop(self, helper: Size, direction: Int, broken: Size) -> Stop {
  end = end_of(@ranges[helper], direction)
  var first = Stop { variable: helper, value: end, distance: (end - @values[helper]).abs() }
  for row, equation in @equations {
    coefficient = equation.terms.get(helper) else continue
    way = if coefficient < 0 { direction } else { -direction }
    value = end_of(@ranges[equation.subject], if row == broken { -way } else { way })
    distance = (value * equation.denominator - equation.numerator) * way
    stop = Stop { variable: equation.subject, value, distance, per: coefficient.abs(), row }
    if distance >= 0 and stop.is_before(first) { first = stop }
  }

  first
}

fn Tableau.advance(edit self, helper: Size, stop: Stop) {
  was = @values[helper]
  @values[stop.variable] = stop.value
  row = stop.row else {
    for edit equation in @equations { equation.shift(helper, stop.value - was) }
    return
  }

  var solved = @equations.swap_remove(row)
  solved.solve_for(helper, @values)
  solved.substitute_in(edit @equations, was)
  @equations.push(solved)
}

// Where a mended tableau has a fraction of a traveler, tries the whole numbers on either side.
fn Tableau.whole_values(self, edit budget: Budget) -> List<Int>? {
  fraction = @equations.first_where(equation => not equation.is_whole()) else {
    var values = copy @values
    for equation in @equations { values[equation.subject] = equation.rounded_down() }
    return values
  }

  (range, below) = (@ranges[fraction.subject], fraction.rounded_down())
  for side in [Range { ..range, most: below }, Range { ..range, least: below + 1 }] {
    if budget.splits == 0 { break }
    budget.splits -= 1
    var narrowed = copy self
    narrowed.ranges[fraction.subject] = side
    if narrowed.mend(edit budget) is :met and narrowed.whole_values(edit budget) is some(values) {
      return values
    }
  }

  none
}
