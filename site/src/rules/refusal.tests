import ./helpers {
  Depth, Pick, checked, figure, figures_at, random_draft, random_update, ringed_draft,
  small_catalog, small_draft, small_update, tangled_draft,
}
import ./plan { Draft }
import ./reach { is_within }
import ./request { max_total }
import ./spread { spread }
import ./update { fit }

fn explained(draft: Draft, name: Str, travelers: Total) -> Text {
  refusal = explain(checked(draft), Request { scope: figure(name), travelers })
  "{refusal.nearest else -1}: {described(refusal.blockers).join(", ")}"
}

fn described(blockers: [Blocker]) -> List<Text> {
  blockers.map(it => "{small_catalog.name(it.scope)} {it.reason.name} {it.travelers}")
}

test "too many are blocked by the full months and the locked one" {
  draft = small_draft([("", 10)], places: [("Japan", 30)], locks: ["Japan//Feb", "Italy"])
  expect explained(draft, "Japan//Q1", 500)
    == "80: Japan · Feb locked 20, Japan · Jan places 30, Japan · Mar places 30"
}

test "too few are blocked by the cells that have bookings" {
  draft = small_draft([("", 10)], booked: [
    ("Japan/Beijing/Jan", 7), ("Japan/Shanghai/Mar", 4), ("Italy", 1),
  ])
  expect explained(draft, "Japan", 3)
    == "11: Japan · Beijing · Jan booked 7, Japan · Shanghai · Mar booked 4"
}

test "a blocker can be outside the typed figure, if a locked total ties them together" {
  draft = small_draft([("", 10)], booked: [("Thailand/Beijing/Jan", 9)], locks: ["Asia//Jan"])
  expect explained(draft, "Japan//Jan", 5000)
    == "31: Asia · Jan locked 40, Thailand · Beijing · Jan booked 9"
}

test "where a lock and a month's places stop a change at the same value, one of them is named" {
  draft = small_draft([("", 10), ("Japan/Shanghai/Jan", 21)], places: [("Japan//Jan", 51)], locks: [
    "Asia//Jan",
  ])
  expect explained(draft, "Japan//Jan", 500) == "51: Asia · Jan locked 51"
}

test "a locked figure is its own blocker" {
  expect explained(small_draft([("", 10)], locks: ["Asia"]), "Asia", 1) == "480: Asia locked 480"
}

test "where only halves would fit, the locks are named, with the next value that's whole" {
  expect explained(tangled_draft(), "Asia//Jan", 43).starts_with("42: Japan · Beijing · Jan locked")
}

test "a nearest value isn't firm if the one past it was only left unsolved" {
  refusal = explain(checked(ringed_draft()), Request { scope: figure("Japan//Jan"), travelers: 30 })
  expect refusal.nearest == 22 and not refusal.is_firm
}

test "the nearest value is exact where each extra traveler costs another cell two" {
  var draft = tangled_draft()
  draft.locks.retain(scope => scope != figure("Thailand/Shanghai/Jan"))
  draft.locks.push(figure("Asia//Jan"))
  expect explained(draft, "Japan/Shanghai/Jan", 18).starts_with("15: ")
}

test "the nearest value can be placed, one more can't, and the blockers alone are why" (
  seed: u32,
  pick: Pick,
  locks: [Pick; 3],
  is_rise: Bool,
) {
  draft = Draft { ..random_draft(seed, 20, true), locks: locks.map(it => it.scope()) }
  (plan, scope) = (checked(draft), pick.scope())
  request = Request { scope, travelers: if is_rise { 1_000_000 } else { 0 } }
  if spread(plan, request) is :placed(_) { return }

  refusal = explain(plan, request)
  nearest = refusal.nearest else panic("there's always the value that it has now")
  too_far = Request { scope, travelers: if is_rise { nearest + 1 } else { nearest - 1 } }
  :placed(after) = spread(plan, Request { scope, travelers: nearest }) else panic("it's on offer")
  expect refusal.is_firm and spread(plan, too_far) is :impossible

  // The blockers have no room left between them, except for one traveler where the next takes two.
  expect refusal.blockers.sum(it => (after.total(it.scope) - it.travelers).abs()) <= 1

  // With every other floor and ceiling taken away, it still can't go further.
  var loosened = copy draft
  for at, cell in plan.cells {
    if not is_named(refusal, Scope.only(cell), :booked) { loosened.booked[at] = 0 }
  }

  for at, pool in plan.ceilings {
    if not is_named(refusal, pool.scope, :places) { loosened.places[at] = 1_000_000 }
  }

  expect spread(checked(loosened), too_far) is :impossible
}

fn is_named(refusal: Refusal, scope: Scope, reason: Reason) -> Bool {
  refusal.blockers.any(blocker => blocker.scope == scope and blocker.reason == reason)
}

test "with every destination's month locked, a branch is offered the most, and each lock is named" {
  plan =
    checked(Draft { ..small_draft([("", 10)], places: [("", 25)]), locks: small_catalog.pools() })
  refusal = explain(plan, Request { scope: figure("/Beijing"), travelers: 1500 })
  expect refusal.nearest == 48 * 20 and refusal.is_firm
  expect refusal.blockers.map(it => it.scope) == small_catalog.pools()
}

test "a number with far too many digits is offered the most, and each full month is named" {
  plan = checked(small_draft([("", 10)], places: [("", 21)]))
  refusal = explain(plan, Request { scope: figure(""), travelers: 9_000_000_000 })
  expect refusal.nearest == 48 * 21 and refusal.is_firm
  expect refusal.blockers.map(it => it.scope) == small_catalog.pools()
}

test "under any number of locks, and however far out it is, a refusal offers the last value that fits" (
  seed: u32,
  locked: [Depth; 3],
) {
  plan = checked(Draft { ..random_draft(seed, 20, true), locks: figures_at(small_catalog, locked) })
  for name in ["", "/Beijing", "Asia", "//Q1", "Asia/Shanghai"] {
    (scope, before) = (figure(name), plan.total(figure(name)))
    for travelers in [0, before * 3, max_total] {
      if spread(plan, Request { scope, travelers }) is :placed(_) { continue }
      refusal = explain(plan, Request { scope, travelers })
      nearest = refusal.nearest else panic("there's always the value that it has now")
      too_far = if travelers > before { nearest + 1 } else { nearest - 1 }
      expect spread(plan, Request { scope, travelers: nearest }) is :placed(_)
      expect spread(plan, Request { scope, travelers: too_far }) is :impossible
      expect refusal.is_firm and not refusal.blockers.is_empty()
    }
  }
}

test "an update is blocked by a lock and the floors beneath it, at the file's values" {
  plan = checked(small_draft([("", 10)], booked: [("", 4)], locks: ["Japan//Jan", "Italy"]))
  update = small_update(booked: [("Japan/Beijing/Jan", 17), ("Italy/Beijing/Jan", 17)])
  expect described(blockers_of(plan, update)) == [
    "Japan · Jan locked 20",
    "Japan · Beijing · Jan booked 17",
    "Japan · Shanghai · Jan booked 4",
  ]
}

test "an update that clashes with two locks shows both" {
  plan =
    checked(small_draft([("", 10)], places: [("", 21)], locks: ["Japan//Q1", "Italy//May", ""]))
  update = small_update(places: [("Japan//Feb", 17), ("Italy//May", 19)])
  expect described(blockers_of(plan, update)).sorted() == [
    "Italy · May locked 20", "Italy · May places 19", "Japan · Feb places 17",
    "Japan · Jan places 21", "Japan · Mar places 21", "Japan · Q1 locked 60",
  ]
}

test "an update that leaves only halves of travelers isn't placed, and the locks are named" {
  var draft = tangled_draft()
  draft.locks.retain(scope => scope != figure("Japan/Shanghai/Mar"))
  draft.locks.push(figure("Asia//Jan"))
  plan = checked(draft)
  update = small_update(booked: [("Japan/Shanghai/Mar", 11)], places: [("Japan//Mar", 21)])
  expect fit(plan, update) is :unsolved
  expect described(blockers_of(plan, update)).has("Asia · Jan locked 40")
}

test "an update's blockers alone rule it out, and no other clash is left out" (
  seed: u32,
  locks: [Pick; 4],
  locked: [Depth; 3],
) {
  scopes = locks.map(it => it.scope()) + figures_at(small_catalog, locked)
  plan = checked(Draft { ..random_draft(seed, 20, true), locks: scopes })
  update = random_update(seed, plan, 20)
  if fit(plan, update) is :placed(_) { return }
  refusal = Refusal { nearest: none, is_firm: false, blockers: blockers_of(plan, update) }

  // Every other floor and ceiling is taken away.
  var loosened = Update {}
  for at, cell in plan.cells {
    is_blocker = is_named(refusal, Scope.only(cell), :booked)
    loosened.booked[cell] = if is_blocker { update.floors(plan)[at] } else { 0 }
  }

  for pool in update.ceilings(plan) {
    is_blocker = is_named(refusal, pool.scope, :places)
    loosened.places[pool.scope] = if is_blocker { pool.places } else { 1_000_000 }
  }

  expect fit(plan, loosened) is :impossible

  var unlocked = copy plan
  for blocker in refusal.blockers {
    if blocker.reason == :locked { unlocked.unlock(blocker.scope) }
  }

  // A lifted lock no longer ties its cells to the update, so those may stop giving way.
  expect fit(unlocked, update) is :placed(_)
    or count_movable(unlocked, update) < count_movable(plan, update)
}

fn count_movable(plan: Plan, update: Update) -> Int {
  reach = reach_of(plan, update.misfits(plan))
  plan.cells.count(cell => is_within(reach, cell))
}
