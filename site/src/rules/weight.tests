import ./helpers { checked, figure, small_draft }

test "a cell goes by the first source that isn't zero in its month" {
  plan = checked(small_draft([("Italy//Jan", 5)], last_year: [
    ("Asia", 100), ("Italy//Q1", 7), ("Italy/Shanghai/Q1", 9), ("Italy/Shanghai/Apr", 4),
    ("Iceland/Shanghai/Mar", 2),
  ]))
  sources = [
    "Italy/Beijing/Jan", "Italy/Beijing/Feb", "Iceland/Beijing/Mar", "Iceland/Beijing/Feb",
    "Iceland/Beijing/Apr", "Iceland/Beijing/May",
  ].map(name => source_of(plan, plan.cells.find_where(it => figure(name).has(it)) else 0))
  expect sources == [
    Source { basis: :target, size: 5 },
    Source { basis: :last_year, size: 7 },
    Source { basis: :destination, size: 2 },
    Source { basis: :region_for_branch, size: 7 },
    Source { basis: :region, size: 4 },
    Source { basis: :even, size: 1 },
  ]
}
