import ../rules/scope { Cell, Span }

const cells = List.filled_by(6, at => Cell { destination: 0, branch: 0, month: u16(at) })

fn months(from: u16, to: u16) -> Scope {
  Scope { destinations: Span.only(0), branches: Span.only(0), months: Span { from, to } }
}

fn adding_up_to(total: Int) -> Problem {
  ceilings = cells.map(cell => Constraint {
    scope: Scope.only(cell),
    range: Range { least: 0, most: 99 },
    is_ceiling: true,
  })

  Problem {
    cells,
    ranges: List.filled(6, Range { least: 0, most: 99 }),
    constraints: [Constraint { scope: months(0, 6), range: Range.only(total) }] + ceilings,
  }
}

test "the largest remainders are rounded up" {
  expect round(adding_up_to(23), [1.3, 2.4, 3.45, 4.35, 5.5, 6.0], []) == [1, 2, 4, 4, 6, 6]
  expect round(adding_up_to(25), [1.7, 2.6, 3.55, 4.65, 5.5, 7.0], []) == [2, 3, 3, 5, 5, 7]
}

test "a subtotal isn't shortchanged because its cells are small" {
  shares = [0.3, 0.3, 0.4, 0.6, 0.7, 0.7]
  expect round(adding_up_to(3), shares, []) == [0, 0, 0, 1, 1, 1]
  expect round(adding_up_to(3), shares, [months(0, 3)]) == [0, 0, 1, 0, 1, 1]
}

test "shares that miss the total are all moved a little, and not one a lot" {
  expect round(adding_up_to(66), [10.0; 6], []) == [11, 11, 11, 11, 11, 11]
}

test "there's no rounding of a total that can't be reached" {
  expect round(adding_up_to(600), [99.0; 6], []) is none
}
