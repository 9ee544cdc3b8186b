import ../rules/helpers { figure, small_catalog }

// Every cell has at least 2, so Japan has at least 48.
fn asking(thailand: Int) -> Problem {
  cells = small_catalog.cells()
  Problem {
    cells,
    ranges: List.filled(cells.size, Range { least: 2, most: 50 }),
    constraints: [
      Constraint { scope: figure("Thailand"), range: Range.only(thailand) },
      Constraint { scope: figure("Asia"), range: Range.only(200) },
    ],
  }
}

test "Asia less Thailand has to leave Japan its floors" {
  expect asking(160).shortfall([-1, 1]) == 8
  expect asking(152).shortfall([-1, 1]) == 0
}

test "no weights show that a problem with an answer has none" (first: i8, second: i8) {
  expect asking(152).shortfall([first, second]) <= 0
}
