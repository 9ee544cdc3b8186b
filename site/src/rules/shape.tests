import ./helpers { checked, figure, small_draft }

test "a cell goes by its target, or else its last year, or else its region's, or else evenly" {
  plan = checked(small_draft([("Italy//Jan", 5)], last_year: [
    ("Asia", 100), ("Italy//Q1", 7), ("Italy/Shanghai", 9),
  ]))
  shapes = [
    "Italy/Beijing/Jan", "Italy/Beijing/Feb", "Iceland/Beijing/Feb", "Iceland/Beijing/May",
  ].map(name => shape_of(plan, plan.cells.find_where(it => figure(name).has(it)) else 0))
  expect shapes == [
    Shape { basis: :target, size: 5 },
    Shape { basis: :last_year, size: 7 },
    Shape { basis: :region_last_year, size: 7 },
    Shape { basis: :even, size: 1 },
  ]
}
