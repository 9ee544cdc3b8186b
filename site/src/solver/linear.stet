// Solves linear equations by Gaussian elimination.

// Returns the values that give each row its total. It never swaps rows, so they have to make a
// square matrix that's symmetric and positive definite.
pub fn solve(take rows: List<List<F64>>, take totals: List<F64>) -> List<F64> {
  for pivot in 0..rows.size {
    for row in 0..rows.size {
      factor = rows[row][pivot] / rows[pivot][pivot]
      if row == pivot or factor == 0.0 { continue }
      for column in pivot..rows.size { rows[row][column] -= factor * rows[pivot][column] }
      totals[row] -= factor * totals[pivot]
    }
  }

  List.filled_by(rows.size, at => totals[at] / rows[at][at])
}

expect solve([[2.0, 1.0, 0.0], [1.0, 4.5, 2.0], [0.0, 2.0, 3.0]], [0.0, -2.0, 5.0])
  == [1.0, -2.0, 3.0]
