import random
import ./changes { changes_between }
import ./helpers {
  Pick, after_typing, checked, figure, random_draft, sample_figure, small_draft, total_of, totals,
}
import ./sample { sample_plan }
import ./scope { Count }
import ./spread { open_months, sizes_of }

pub fn reshaped(plan: Plan, scope: Scope) -> Plan {
  :placed(after) = reshape(plan, scope) else panic("the present targets are one way")
  after
}

test "a row that one typed cell has spoiled gets last year's shape back" {
  plan = after_typing(after_typing(sample_plan(), "Iceland/Beijing/Mar", 2), "Iceland", 300)
  expect total_of(plan, "Iceland/Beijing/Mar") == 120
    and total_of(plan, "Iceland/Shanghai/Mar") == 0
  after = reshaped(plan, sample_figure("Iceland"))
  expect total_of(after, "Iceland") == 300 and total_of(after, "") == 120_193
  expect total_of(after, "Iceland/Beijing/Mar") is 6 | 7
  expect total_of(after, "Iceland/Shanghai/Mar") is 7 | 8
  expect total_of(after, "Iceland/Shanghai/Jul") is 17 | 18
}

test "in a region's month, each destination keeps its part, even if that's nothing" {
  plan = sample_plan()
  after = reshaped(plan, sample_figure("Long haul//Sep"))
  expect ["Italy", "Egypt", "New Zealand", "Iceland"].map(it => total_of(after, "{it}//Sep"))
    == [550, 200, 144, 0]
  expect total_of(plan, "Italy/Beijing/Sep") == 205
    and total_of(after, "Italy/Beijing/Sep") is 192 | 193
  expect total_of(plan, "Italy/Shanghai/Sep") == 198
    and total_of(after, "Italy/Shanghai/Sep") is 207 | 208
  expect changes_between(plan, after)
    .all(change => sample_figure("Long haul//Sep").has(change.cell))
}

test "nothing moves where each destination's part is one cell, or is empty" {
  scope = sample_figure(each("Japan/Beijing/Mar", "East Asia/Beijing/Mar", "Iceland"))
  expect reshape(sample_plan(), scope) == :placed(sample_plan())
}

// Last year, Japan's first quarter went 1 : 2 : 3 in each branch.
const rising: [(Str, Count)] = [("Japan//Jan", 1), ("Japan//Feb", 2), ("Japan//Mar", 3)]

// Reshapes a figure in a plan that has 20 in every cell, and returns Japan's first three months.
fn months_after(
  name: Str,
  booked: [(Str, Count)] = [],
  places: [(Str, Count)] = [],
  locks: [Str] = [],
) -> List<Int> {
  draft = small_draft([("", 20)], booked: booked, last_year: rising, places: places, locks: locks)
  totals(reshaped(checked(draft), figure(name)), ["Japan//Jan", "Japan//Feb", "Japan//Mar"])
}

test "bookings, places and locks hold, and the other cells share what's left" {
  expect months_after("Japan//Q1") == [20, 40, 60]
  expect months_after("Japan//Q1", booked: [("Japan//Jan", 15)]) == [30, 36, 54]
  expect months_after("Japan//Q1", places: [("Japan//Mar", 45)]) == [25, 50, 45]
  expect months_after("Japan//Q1", locks: ["Japan//Jan"]) == [40, 32, 48]
}

test "a locked figure is reshaped, and so is one beneath a locked total" {
  expect months_after("Japan//Q1", locks: [each("Japan//Q1", "Japan", "")]) == [20, 40, 60]
}

test "no cell outside the figure makes up for a lock, or gives up its places" {
  expect months_after("Japan//Q1", locks: ["//Jan"]) == [40, 32, 48]
  expect months_after("Japan/Beijing/Q1", places: [("Japan//Mar", 44)], locks: ["Japan"])
    == [32, 44, 44]
}

test "a branch with no last year keeps only its bookings, until the other's months are full" {
  history: [(Str, Count)] = [("Japan/Beijing/Jan", 1), ("Thailand/Shanghai/Feb", 1)]
  draft = small_draft(
    [("Japan//Q1", 10)],
    booked: [("Japan/Shanghai/Jan", 4)],
    last_year: history,
    places: [("Japan//Jan", each(1000, 50))],
  )
  cells = ["Japan/Beijing/Jan", "Japan/Shanghai/Jan", "Japan/Shanghai/Feb"]
  expect totals(reshaped(checked(draft), figure("Japan")), cells)
    == if draft.places[0] == 50 { [46, 4, 10] } else { [56, 4, 0] }
}

test "a destination with no history at all, nor any in its region, is shared out evenly" {
  plan = checked(small_draft([("Italy/Beijing/Jan", 48)], last_year: rising))
  expect totals(reshaped(plan, figure("")), ["Italy/Beijing/Jan", "Italy/Shanghai/Dec"]) == [2, 2]
}

// The scale at which `amount_at` comes to `wanted`, or one that's past any need if it never does.
fn scale_for(wanted: F64, amount_at: fn(F64) -> F64) -> F64 {
  var low = 0.0, high = 1e9
  for _ in 0..70 {
    middle = (low + high) / 2.0
    if amount_at(middle) < wanted { low = middle } else { high = middle }
  }

  high
}

// A plain model of one destination's part, where nothing is locked. Its cells start at
// their bookings. Those with the best source are scaled up together, and stop as their months fill.
// Only what they can't take goes to the next source.
fn plain_shape(plan: Plan, part: Scope) -> Map<Size, F64> {
  months = open_months(plan, part)
  cells = months.flat_map(month => month.cells)
  var shares = Map.of(cells, at => (at, F64(plan.booked[at])))
  for source in 1..6 {
    sizes = Map.of(cells, at => {
      own = sizes_of(plan, at)
      (at, if own[1..source].all(it => it == 0) { F64(own[source]) } else { 0.0 })
    })

    scale = scale_for(
      F64(plan.total(part)),
      it => months.sum(
        month => min(F64(month.places), month.cells.sum(at => max(shares[at], sizes[at] * it)))
      ),
    )

    for month in months {
      full =
        scale_for(F64(month.places), it => month.cells.sum(at => max(shares[at], sizes[at] * it)))
      for at in month.cells { shares[at] = max(shares[at], sizes[at] * min(scale, full)) }
    }
  }

  shares
}

type Rarity = Int where 1 <= it <= 8

test "each cell is its share of its destination's part, by its best source, rounded up or down" (
  seed: u32,
  pick: Pick,
  rarity: Rarity,
  is_tight: Bool,
  has_bookings: Bool,
  is_large: Bool,
) {
  var draft = random_draft(seed, if is_tight { 20 } else { 3000 }, has_bookings)
  var rng = random.new(seed)
  for edit last_year in draft.last_year {
    if rng.below(rarity) > 0 { last_year = 0 }
  }

  scale = if is_large { 2000 } else { 1 }
  for edit count in draft.targets { count *= scale }
  for edit count in draft.booked { count *= scale }
  for edit count in draft.places { count *= scale }

  (plan, scope) = (checked(draft), pick.scope())
  after = reshaped(plan, scope)
  for destination in scope.destinations.from..scope.destinations.to {
    for at, share in plain_shape(plan, scope.with_span(:destination, Span.only(destination))) {
      expect (F64(after.targets[at]) - share).abs() < 1.0
    }
  }

  expect reshaped(after, scope) == after
}
