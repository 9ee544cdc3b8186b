// The proof that a positive shortfall rules out every answer.
part of problem

spec fn least_of_cell(problem: Problem, weights: [Int], at: Int) -> Int {
  range = problem.ranges.get(at) else return 0
  weight = weight_of_cell(problem, weights, at)
  weight * if weight > 0 { range.least } else { range.most }
}

spec fn most_of_limit(problem: Problem, weights: [Int], at: Int) -> Int {
  limit = problem.limits.get(at) else return 0
  weight = weights.get(at) else return 0
  weight * if weight > 0 { limit.range.most } else { limit.range.least }
}

// Picture a table with a row for each limit and a column for each cell. This is one entry.
spec fn entry(problem: Problem, weights: [Int], counts: [Count], limit: Int, cell: Int) -> Int {
  weight_on_cell(problem, weights, limit, cell) * Int(counts.get(cell) else 0)
}

spec fn row_sum(problem: Problem, weights: [Int], counts: [Count], limit: Int) -> Int {
  range_list(0, problem.cells.size).sum(cell => entry(problem, weights, counts, limit, cell))
}

spec fn column_sum(problem: Problem, weights: [Int], counts: [Count], cell: Int) -> Int {
  range_list(0, problem.limits.size).sum(limit => entry(problem, weights, counts, limit, cell))
}

proof fn row_is_bounded(problem: Problem, weights: [Int], counts: [Count], limit: Int) {
  require problem.is_heeded_by(counts, weights) and 0 <= limit < weights.size
  claim row_sum(problem, weights, counts, limit) <= most_of_limit(problem, weights, limit)

  sum_scaled(
    range_list(0, problem.cells.size),
    weights[limit],
    cell => share_of(problem.cells, counts, problem.limits[limit].scope, cell),
    cell => entry(problem, weights, counts, limit, cell),
  )
}

proof fn column_is_bounded(problem: Problem, weights: [Int], counts: [Count], cell: Int) {
  require problem.is_heeded_by(counts, weights) and 0 <= cell < problem.cells.size
  claim column_sum(problem, weights, counts, cell) >= least_of_cell(problem, weights, cell)

  sum_scaled(
    range_list(0, problem.limits.size),
    counts[cell],
    limit => weight_on_cell(problem, weights, limit, cell),
    limit => entry(problem, weights, counts, limit, cell),
  )
}

// The table adds up to the same by its rows as by its columns.
proof fn weighing_is_sound(problem: Problem, weights: [Int], counts: [Count]) {
  spec (limits, cells) = (range_list(0, problem.limits.size), range_list(0, problem.cells.size))

  require problem.is_heeded_by(counts, weights)

  claim cells.sum(at => least_of_cell(problem, weights, at))
    <= limits.sum(at => most_of_limit(problem, weights, at))

  prove every at in limits {
    row_sum(problem, weights, counts, at) <= most_of_limit(problem, weights, at)
  } by {
    row_is_bounded(problem, weights, counts, at)
  }

  prove every at in cells {
    column_sum(problem, weights, counts, at) >= least_of_cell(problem, weights, at)
  } by {
    column_is_bounded(problem, weights, counts, at)
  }

  sum_by_rows_or_columns(
    limits,
    cells,
    (limit, cell) => entry(problem, weights, counts, limit, cell),
    limit => row_sum(problem, weights, counts, limit),
    cell => column_sum(problem, weights, counts, cell),
  )
}
