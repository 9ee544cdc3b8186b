// A spread as a puzzle in whole numbers, and the check on a claim that it has no answer.
import ../rules/scope { Cell, Count, Scope, share_of, sum_beneath }

part weighing

pub data Range { least: Int, most: Int }

pub fn Range.only(value: Int) -> Range { Range { least: value, most: value } }

pub fn Range.has(self, value: Int) -> Bool { @least <= value <= @most }

pub fn Range.is_fixed(self) -> Bool { @least == @most }

// The total of a scope has to be in this range, as for a typed figure, a lock or a ceiling. A
// ceiling only has a top, and no two overlap.
pub data Constraint { scope: Scope, range: Range, is_ceiling: Bool = false }

pub spec fn Constraint.is_met(self, cells: [Cell], counts: [Count]) -> Bool {
  @range.least <= sum_beneath(cells, counts, @scope) <= @range.most
}

// Each cell needs a count that's in its own range, such that every constraint is met.
pub data Problem { cells: List<Cell>, ranges: List<Range>, constraints: List<Constraint> }
  where ranges.size == cells.size

pub spec fn Problem.is_solved_by(self, counts: [Count]) -> Bool {
  counts.size == @cells.size
    and (every at in 0..@cells.size { @ranges[at].has(counts[at]) })
    and (every constraint in @constraints { constraint.is_met(@cells, counts) })
}

// Whether the counts keep those ends of the ranges that these weights lean on. An end that has no
// weight against it is no part of the argument.
pub spec fn Problem.is_heeded_by(self, counts: [Count], weights: [Int]) -> Bool {
  counts.size == @cells.size
    and weights.size == @constraints.size
    and (every at in 0..@cells.size {
      @ranges[at].bears(counts[at], -weight_of_cell(self, weights, at))
    })
    and (every at, constraint in @constraints {
      constraint.range.bears(sum_beneath(@cells, counts, constraint.scope), weights[at])
    })
}

// A positive weight leans on the top of a range, and a negative one on its bottom.
pub spec fn Range.bears(self, value: Int, weight: Int) -> Bool {
  (weight <= 0 or value <= @most) and (weight >= 0 or value >= @least)
}

// An argument that a problem has no answer is a weight for each constraint. Weighing the
// constraints' totals and adding them up has to give the same as weighing the cells, each by the
// constraints that it's beneath. So if the cells must come to more than the constraints can,
// there's no answer.
//
// This returns by how much they must. The solver isn't trusted, and only this decides a refusal.
pub fn Problem.shortfall(self, weights: [Int]) -> Int {
  require weights.size == @constraints.size
  claim every counts: List<Count> {
    if result > 0 {
      not @is_heeded_by(counts, weights) and not @is_solved_by(counts)
    }
  } by {
    if @is_heeded_by(counts, weights) { weighing_is_sound(self, weights, counts) }
  }

  var least = 0, most = 0
  for at, range in @ranges {
    invariant least == range_list(0, at).sum(i => least_of_cell(self, weights, i))

    weight = @cell_weight(weights, at)
    least += weight * if weight > 0 { range.least } else { range.most }
  }

  for at, constraint in @constraints {
    // These are the two sums that `weighing_is_sound` compares.
    invariant most == range_list(0, at).sum(j => most_of_constraint(self, weights, j))

    most += weights[at]
      * if weights[at] > 0 { constraint.range.most } else { constraint.range.least }
  }

  least - most
}

// The sum of the weights of the constraints that a cell is beneath.
pub fn Problem.cell_weight(self, weights: [Int], cell: Size) -> Int {
  require weights.size == @constraints.size and cell < @cells.size
  claim result == weight_of_cell(self, weights, cell)

  var sum = 0
  for at, constraint in @constraints {
    if constraint.scope.has(@cells[cell]) { sum += weights[at] }
  }

  sum
}

pub spec fn weight_on_cell(problem: Problem, weights: [Int], constraint: Int, cell: Int) -> Int {
  if problem.constraints.get(constraint) is some(it)
      and problem.cells.get(cell) is some(place)
      and it.scope.has(place) {
    weights.get(constraint) else 0
  } else {
    0
  }
}

pub spec fn weight_of_cell(problem: Problem, weights: [Int], cell: Int) -> Int {
  range_list(0, problem.constraints.size)
    .sum(constraint => weight_on_cell(problem, weights, constraint, cell))
}
