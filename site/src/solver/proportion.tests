import ../rules/scope { Cell, Scope, Span }
import ./problem { Range }

// Two branches sell one destination for two months. Both of the first month's cells come first.
const cells =
  List.filled_by(4, at => Cell { destination: 0, branch: u16(at % 2), month: u16(at / 2) })

const everything = Scope {
  destinations: Span.only(0),
  branches: Span { from: 0, to: 2 },
  months: Span { from: 0, to: 2 },
}

fn month(at: u16) -> Scope { everything.with_span(:month, Span.only(at)) }

fn branch(at: u16) -> Scope { everything.with_span(:branch, Span.only(at)) }

fn fitted(
  goals: [(Scope, Int)],
  floors: [Int] = [0, 0, 0, 0],
  places: Int = 1000,
  weights: [F64] = [10.0, 30.0, 20.0, 40.0],
) -> Text {
  ceilings = [0, 1].map(at => Constraint {
    scope: month(u16(at)),
    range: Range { least: 0, most: places },
    is_ceiling: true,
  })

  problem = Problem {
    cells,
    ranges: floors.map(least => Range { least, most: 9999 }),
    constraints: goals.map(((scope, total)) => Constraint { scope, range: Range.only(total) })
      + ceilings,
  }

  fit(problem, weights).amounts.map(amount => amount.to_fixed(2)).join(" ")
}

test "with nothing in the way, every cell is scaled alike" {
  expect fitted([(everything, 125)]) == "12.50 37.50 25.00 50.00"
  expect fitted([(everything, 0)]) == "0.00 0.00 0.00 0.00"
}

test "a cell stops at its floor, and the rest share what it couldn't give" {
  expect fitted([(everything, 50)], floors: [0, 0, 0, 38]) == "2.00 6.00 4.00 38.00"
}

test "a pool stops at its ceiling, and the rest share what it couldn't take" {
  expect fitted([(everything, 170)], places: 90) == "20.00 60.00 30.00 60.00"
}

test "weights keep their ratios, however far they have to be stretched" {
  expect fitted([(everything, 130)], places: 90, weights: [1e-200, 3e-200, 20.0, 40.0])
    == "10.00 30.00 30.00 60.00"
}

test "the rest of a locked total gives way in proportion" {
  expect fitted([(month(0), 70), (everything, 100)]) == "17.50 52.50 10.00 20.00"
}

test "where totals cross, the cells keep the ratio of their ratios" {
  // With x in the first cell, x * (20 + x) / ((40 - x) * (40 - x)) is still 2/3, so x is 13.69.
  expect fitted([(branch(0), 40), (month(0), 40), (month(1), 60)]) == "13.69 26.31 26.31 33.69"
}
