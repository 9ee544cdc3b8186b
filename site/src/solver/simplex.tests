import ../rules/scope { Cell, Scope, Span }
import ./problem { Constraint }

// These tests use a cube of two by two by two, where every answer can be tried.
const cube = List.filled_by(8, at => Cell {
  destination: u16(at / 4),
  branch: u16(at / 2 % 2),
  month: u16(at % 2),
})

const in_order: List<Size> = [0, 1, 2, 3, 4, 5, 6, 7]

table Side | span: Span {
  first    | Span { from: 0, to: 1 }
  second   | Span { from: 1, to: 2 }
  both     | Span { from: 0, to: 2 }
}

type Small = Int where 0 <= it <= 2

fn box(destinations: Side, branches: Side, months: Side) -> Scope {
  Scope { destinations: destinations.span, branches: branches.span, months: months.span }
}

fn sum_in(scope: Scope, counts: [Int]) -> Int {
  in_order.sum(at => if scope.has(cube[at]) { counts[at] } else { 0 })
}

fn fits(problem: Problem, counts: [Int]) -> Bool {
  in_order.all(at => problem.ranges[at].has(counts[at]))
    and problem.constraints.all(
      constraint => constraint.range.has(sum_in(constraint.scope, counts))
    )
}

fn has_answer(problem: Problem) -> Bool {
  var counts = List.filled(8, 0)
  for number in 0..3.pow(8) {
    var digits = number
    for edit count in counts { (count, digits) = (digits % 3, digits / 3) }
    if fits(problem, counts) { return true }
  }

  false
}

test "it solves whatever can be solved, and its weights show when nothing can" (
  near: [Small; 8],
  guess: [Small; 8],
  boxes: [(Side, Side, Side); 6],
  nudge: Small,
  fixed: Small,
) {
  var constraints = boxes.map(((a, b, c)) => Constraint {
    scope: box(a, b, c),
    range: Range.only(sum_in(box(a, b, c), near)),
  })

  constraints[0].range = Range.only(constraints[0].range.most + nudge)
  constraints[1].range.least = 0
  ranges =
    in_order.map(at => if at < fixed { Range.only(near[at]) } else { Range { least: 0, most: 2 } })
  problem = Problem { cells: cube, ranges, constraints }
  answer = solve(problem, guess.map(it => Int(it)), in_order)
  expect (answer is :solved(_)) == has_answer(problem)
  if answer is :solved(counts) { expect fits(problem, counts) }
  if answer is :impossible(weights) { expect problem.shortfall(weights) > 0 }
}

test "the cells that come first in the order are the ones that move" {
  problem = Problem {
    cells: cube,
    ranges: List.filled(8, Range { least: 0, most: 1 }),
    constraints: [Constraint { scope: box(:both, :both, :both), range: Range.only(3) }],
  }

  expect solve(problem, [0; 8], [6, 1, 4, 0, 2, 3, 5, 7]) == :solved([0, 1, 0, 0, 1, 0, 1, 0])
}

// Three cells are free, and each pair of them has to add up to `sum`.
fn triangle(sum: Int) -> Problem {
  Problem {
    cells: cube,
    ranges: in_order.map(at => Range { least: 0, most: if at is 1 | 2 | 4 { 2 } else { 0 } }),
    constraints: [
      box(:first, :both, :both), box(:both, :first, :both), box(:both, :both, :first),
    ].map(scope => Constraint { scope, range: Range.only(sum) }),
  }
}

test "half a traveler is never an answer" {
  expect solve(triangle(2), [0; 8], in_order) == :solved([0, 1, 1, 0, 1, 0, 0, 0])
  expect solve(triangle(1), [0; 8], in_order) == :unknown

  // With a fourth cell, which is beneath all three constraints, there's a whole answer beside the
  // halves.
  var roomier = triangle(1)
  roomier.ranges[0].most = 2
  expect solve(roomier, [0; 8], [1, 2, 4, 0, 3, 5, 6, 7]) == :solved([1, 0, 0, 0, 0, 0, 0, 0])
}
