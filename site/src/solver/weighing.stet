// The proof that a positive shortfall rules out every answer.
part of problem

spec fn least_of_cell(problem: Problem, weights: [Int], at: Int) -> Int {
  range = problem.ranges.get(at) else return 0
  weight = weight_of_cell(problem, weights, at)
  weight * if weight > 0 { range.least } else { range.most }
}

spec fn most_of_constraint(problem: Problem, weights: [Int], at: Int) -> Int {
  constraint = problem.constraints.get(at) else return 0
  weight = weights.get(at) else return 0
  weight * if weight > 0 { constraint.range.most } else { constraint.range.least }
}

// Picture a table with a row for each constraint and a column for each cell. This is one entry.
spec fn entry(
  problem: Problem,
  weights: [Int],
  counts: [Count],
  constraint: Int,
  cell: Int,
) -> Int {
  weight_on_cell(problem, weights, constraint, cell) * Int(counts.get(cell) else 0)
}

spec fn row_sum(problem: Problem, weights: [Int], counts: [Count], constraint: Int) -> Int {
  range_list(0, problem.cells.size).sum(cell => entry(problem, weights, counts, constraint, cell))
}

spec fn column_sum(problem: Problem, weights: [Int], counts: [Count], cell: Int) -> Int {
  range_list(0, problem.constraints.size)
    .sum(constraint => entry(problem, weights, counts, constraint, cell))
}

proof fn row_is_bounded(problem: Problem, weights: [Int], counts: [Count], constraint: Int) {
  require problem.is_heeded_by(counts, weights) and 0 <= constraint < weights.size
  claim row_sum(problem, weights, counts, constraint)
    <= most_of_constraint(problem, weights, constraint)

  sum_scaled(
    range_list(0, problem.cells.size),
    weights[constraint],
    cell => share_of(problem.cells, counts, problem.constraints[constraint].scope, cell),
    cell => entry(problem, weights, counts, constraint, cell),
  )
}

proof fn column_is_bounded(problem: Problem, weights: [Int], counts: [Count], cell: Int) {
  require problem.is_heeded_by(counts, weights) and 0 <= cell < problem.cells.size
  claim column_sum(problem, weights, counts, cell) >= least_of_cell(problem, weights, cell)

  sum_scaled(
    range_list(0, problem.constraints.size),
    counts[cell],
    constraint => weight_on_cell(problem, weights, constraint, cell),
    constraint => entry(problem, weights, counts, constraint, cell),
  )
}

// The table adds up to the same by its rows as by its columns.
proof fn weighing_is_sound(problem: Problem, weights: [Int], counts: [Count]) {
  spec (constraints, cells) =
    (range_list(0, problem.constraints.size), range_list(0, problem.cells.size))

  require problem.is_heeded_by(counts, weights)

  claim cells.sum(at => least_of_cell(problem, weights, at))
    <= constraints.sum(at => most_of_constraint(problem, weights, at))

  prove every at in constraints {
    row_sum(problem, weights, counts, at) <= most_of_constraint(problem, weights, at)
  } by {
    row_is_bounded(problem, weights, counts, at)
  }

  prove every at in cells {
    column_sum(problem, weights, counts, at) >= least_of_cell(problem, weights, at)
  } by {
    column_is_bounded(problem, weights, counts, at)
  }

  sum_by_rows_or_columns(
    constraints,
    cells,
    (constraint, cell) => entry(problem, weights, counts, constraint, cell),
    constraint => row_sum(problem, weights, counts, constraint),
    cell => column_sum(problem, weights, counts, cell),
  )
}
