import ./changes { changes_between }
import ./helpers {
  by_branch, checked, is_rounded_from, random_draft, random_update, sample_figure, small_draft,
  small_update, total_of, totals,
}
import ./sample { sample_catalog, sample_plan }
import ./spreadsheet { read_update }

fn placed(plan: Plan, update: Update) -> Plan {
  :placed(after) = fit(plan, update) else panic("the update wasn't placed")
  after
}

// An update to the sample, from the lines under the first.
pub fn file_of(lines: [Str]) -> Update {
  text = "Destination,Branch,Month,Booked,Places\n{lines.join("\n")}"
  read_update(text, sample_catalog()) catch unusable { panic("{unusable.reason}") }
}

fn moves_only(after: Plan, scope: Scope) -> Bool {
  changes_between(sample_plan(), after).all(change => scope.has(change.cell))
}

test "numbers that still fit move no target" {
  plan = sample_plan()
  after =
    placed(plan, file_of(["Japan,Beijing,Mar,300,", "Egypt,Chengdu,1月,60,", "Italy,,10,,900"]))
  expect after.targets == plan.targets and after.locks == plan.locks
  expect total(after.cells, after.booked, sample_figure("")) == 39_957
}

test "a cell rises to its bookings, even an empty one" {
  after = placed(sample_plan(), file_of(["Japan,Shanghai,Mar,760,", "Iceland,Beijing,Mar,2,"]))
  expect changes_between(sample_plan(), after).map(it => "{it.from} to {it.to}")
    == ["705 to 760", "0 to 2"]
  expect total_of(after, "") == 119_950
}

test "in a full month, one branch's bookings take the others' unbooked places" {
  after = placed(sample_plan(), file_of(["Japan,Shanghai,Apr,1200,"]))
  april = sample_figure("Japan//Apr")
  expect is_rounded_from(by_branch(after, "Japan", "Apr"), [662.75, 1200.0, 337.45, 260.8])
  expect after.total(april) == 2461 and moves_only(after, april)
}

test "a month comes down to its places, and under a locked grand total the rest makes that up" {
  var plan = sample_plan()
  update = file_of(["Thailand,,Feb,,1970"])
  after = placed(plan, update)
  expect by_branch(after, "Thailand", "Feb") == [364, 505, 597, 504]
  expect total_of(after, "") == 119_549

  plan.lock(sample_figure(""))
  held = placed(plan, update)
  expect by_branch(held, "Thailand", "Feb") == [364, 505, 597, 504]
  expect totals(held, ["", "Iceland", "Japan//Apr"]) == [119_893, 0, 2461]
}

test "a locked quarter's other months make up for the places that one loses" {
  after = placed(sample_plan(), file_of(["Hainan,,Feb,,2500"]))
  quarter = sample_figure("Hainan//Q1")
  expect is_rounded_from(by_branch(after, "Hainan", "Jan"), [944.38, 574.18, 301.12, 507.26])
  expect is_rounded_from(by_branch(after, "Hainan", "Feb"), [893.69, 616.71, 369.31, 620.29])
  expect is_rounded_from(by_branch(after, "Hainan", "Mar"), [641.1, 388.54, 233.13, 344.29])
  expect total_of(after, "Hainan//Feb") == 2500
  expect after.total(quarter) == 6434 and moves_only(after, quarter)
}

test "a month that's locked above its new places can't be placed until it's unlocked" {
  var plan = sample_plan()
  update = file_of(["Singapore,,Jul,,1200", "Japan,Beijing,Mar,300,"])
  expect fit(plan, update) is :impossible and update.overbookings(plan).is_empty()

  plan.unlock(sample_figure("Singapore//Jul"))
  after = placed(plan, update)
  expect is_rounded_from(by_branch(after, "Singapore", "Jul"), [261.85, 355.76, 426.19, 156.21])
  expect total_of(after, "") == 119_764
}

test "every month that would have more bookings than places is found" {
  (plan, update) = (sample_plan(), file_of(["Italy,Beijing,Oct,750,", "Egypt,,Jan,,390"]))
  expect fit(plan, update) is :impossible
  expect update.overbookings(plan) == [
    Overbooking { pool: sample_figure("Italy//Oct"), booked: 803, places: 793 },
    Overbooking { pool: sample_figure("Egypt//Jan"), booked: 400, places: 390 },
  ]
}

test "a month can be booked to its last place, or lose them all if it has no bookings" {
  update = small_update(booked: [("Japan/Beijing/Jan", 25), ("Japan/Shanghai/Jan", 0)], places: [
    ("Japan//Jan", 25), ("Italy//May", 0),
  ])
  after = placed(checked(small_draft([("", 10)], booked: [("Japan", 10)])), update)
  expect totals(after, ["Japan/Beijing/Jan", "Japan/Shanghai/Jan", "Italy//May"]) == [25, 0, 0]
}

test "a locked month holds below its places, though the new bookings alone would overfill it" {
  plan = checked(small_draft([("", 10)], places: [("", 22)], locks: ["Japan//Jan"]))
  after = placed(plan, small_update(booked: [("Japan/Beijing/Jan", 16)]))
  expect totals(after, ["Japan/Beijing/Jan", "Japan/Shanghai/Jan"]) == [16, 4]
}

test "a cell that rises to its bookings also takes its share for a lock, by its old target" {
  plan = checked(small_draft([("", 100)], locks: ["Japan//Q1"]))
  for (booked, january) in [(110, [150, 150]), (180, [180, 140])] {
    update = small_update(booked: [("Japan/Beijing/Jan", booked)], places: [("Japan//Feb", 0)])
    expect totals(placed(plan, update), ["Japan/Beijing/Jan", "Japan/Shanghai/Jan"]) == january
  }
}

test "a cell that helps to keep a locked quarter can end above its new bookings" {
  after = placed(sample_plan(), file_of(["Hainan,,Feb,,2500", "Hainan,Beijing,Jan,880,"]))
  cell = sample_figure("Hainan/Beijing/Jan")
  expect sample_plan().total(cell) == 875 and after.total(cell) is 944 | 945
  expect total_of(after, "Hainan//Q1") == 6434
}

test "an empty row makes up for a lock only when its neighbors are full, and by last year" {
  plan = checked(
    small_draft(
      [("Italy", 10)],
      last_year: [("Iceland//Jun", 10), ("Iceland//Jul", 30)],
      places: [("Italy", 21)],
      locks: ["Europe"],
    )
  )
  names: List<Str> = ["Italy", "Iceland//Jun", "Iceland//Jul"]
  expect totals(placed(plan, small_update(places: [("Italy//Jan", 9)])), names) == [240, 0, 0]
  expect totals(placed(plan, small_update(places: [("Italy//Jan", 1)])), names) == [232, 2, 6]
}

test "a branch's lock takes no unbooked places from another branch in a month that still fits" {
  plan = checked(small_draft([("", 10)], places: [("", 21)], locks: ["Japan/Beijing/Q1"]))
  after = placed(plan, small_update(places: [("Japan//Jan", 8)]))
  expect totals(after, ["Japan/Beijing/Jan", "Japan/Beijing/Feb", "Japan/Beijing/Mar"])
    == [8, 11, 11]
  expect totals(after, ["Japan/Shanghai/Jan", "Japan/Shanghai/Q1"]) == [0, 20]
  expect fit(plan, small_update(places: [("Japan//Jan", 7)])) is :impossible
}

// A plain model of one destination's month, where nothing is locked. Each cell rises to its
// bookings, and then the month comes down to its places.
fn shares_in(plan: Plan, update: Update, pool: Ceiling) -> List<(Size, F64)> {
  cells =
    List.filled_by(plan.cells.size, at => Size(at)).filter(at => pool.scope.has(plan.cells[at]))
  booked = List.filled_by(
    plan.cells.size,
    at => F64(update.booked.get(plan.cells[at]) else plan.booked[at]),
  )
  risen = cells.map(at => (at, max(F64(plan.targets[at]), booked[at])))
  var left = F64(update.places.get(pool.scope) else pool.places)
  if risen.sum(it => it.1) <= left { return risen }

  // The branches that are most booked stop first, and the rest share what's left by their targets.
  var shares = List<(Size, F64)>(), size_left = cells.sum(at => F64(plan.targets[at]))
  for at in cells.sorted_by(at => -booked[at] / max(F64(plan.targets[at]), 1e-9)) {
    size = F64(plan.targets[at])
    share = max(left * size / max(size_left, 1.0), booked[at])
    shares.push((at, share))
    (left, size_left) = (left - share, size_left - size)
  }

  shares
}

test "with no locks, each cell is its share of its month, or its bookings, rounded up or down" (
  seed: u32,
  update_seed: u32,
) {
  plan = checked(random_draft(seed, 20, true))
  update = random_update(update_seed, plan, 3)
  after = placed(plan, update)
  for pool in plan.ceilings {
    shares = shares_in(plan, update, pool)
    expect (F64(after.total(pool.scope)) - shares.sum(it => it.1)).abs() < 0.001
    for (at, share) in shares { expect (F64(after.targets[at]) - share).abs() < 0.999 }
  }

  expect update.changes_nothing(after) and fit(after, update) == :placed(after)
}
