import ./helpers { checked, figure, small_draft }

test "a branch's ceiling is what the other branches leave of the places" {
  plan = checked(
    small_draft(
      [("/Beijing", 10), ("/Shanghai", 15)],
      booked: [("", 4)],
      last_year: [("", 7)],
      places: [("", 30)],
      locks: ["Japan//Q1"],
    )
  )
  expect Figure.of(plan, figure("Japan//Q1"))
    == Figure { travelers: 75, booked: 24, last_year: 42, room: 15, is_locked: true }
  expect Figure.of(plan, figure("Japan/Beijing/Q1")).ceiling() == 45
}
