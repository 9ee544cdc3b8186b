import ./helpers { checked, figure, small_draft }

test "a cell goes by the first source that isn't zero in its month" {
  plan = checked(small_draft([("Italy//Jan", 5)], last_year: [
    ("Asia", 100), ("Italy//Q1", 7), ("Italy/Shanghai/Q1", 9), ("Italy/Shanghai/Apr", 4),
    ("Iceland/Shanghai/Mar", 2),
  ]))
  shapes = [
    "Italy/Beijing/Jan", "Italy/Beijing/Feb", "Iceland/Beijing/Mar", "Iceland/Beijing/Feb",
    "Iceland/Beijing/Apr", "Iceland/Beijing/May",
  ].map(name => shape_of(plan, plan.cells.find_where(it => figure(name).has(it)) else 0))
  expect shapes == [
    Shape { basis: :target, size: 5 },
    Shape { basis: :last_year, size: 7 },
    Shape { basis: :destination, size: 2 },
    Shape { basis: :region_for_branch, size: 7 },
    Shape { basis: :region, size: 4 },
    Shape { basis: :even, size: 1 },
  ]
}
