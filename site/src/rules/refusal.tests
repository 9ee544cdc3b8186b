import ./helpers {
  Depth, Pick, checked, figure, figures_at, random_draft, ringed_draft, small_catalog, small_draft,
  tangled_draft,
}
import ./plan { Draft }
import ./request { max_total }
import ./spread { spread }

fn explained(draft: Draft, name: Str, travelers: Total) -> Text {
  refusal = explain(checked(draft), Request { scope: figure(name), travelers })
  blockers =
    refusal.blockers.map(it => "{small_catalog.name(it.scope)} {it.reason.name} {it.travelers}")
  "{refusal.nearest else -1}: {blockers.join(", ")}"
}

test "too many are blocked by the full months and the locked one" {
  draft = small_draft([("", 10)], places: [("Japan", 30)], locks: ["Japan//Feb", "Italy"])
  expect explained(draft, "Japan//Q1", 500)
    == "80: Japan · Feb locked 20, Japan · Jan places 30, Japan · Mar places 30"
}

test "too few are blocked by the cells that have bookings" {
  draft = small_draft([("", 10)], booked: [
    ("Japan/Beijing/Jan", 7), ("Japan/Shanghai/Mar", 4), ("Italy", 1),
  ])
  expect explained(draft, "Japan", 3)
    == "11: Japan · Beijing · Jan booked 7, Japan · Shanghai · Mar booked 4"
}

test "a blocker can be outside the typed figure, if a locked total ties them together" {
  draft = small_draft([("", 10)], booked: [("Thailand/Beijing/Jan", 9)], locks: ["Asia//Jan"])
  expect explained(draft, "Japan//Jan", 5000)
    == "31: Asia · Jan locked 40, Thailand · Beijing · Jan booked 9"
}

test "where a lock and a month's places stop a change at the same value, one of them is named" {
  draft = small_draft([("", 10), ("Japan/Shanghai/Jan", 21)], places: [("Japan//Jan", 51)], locks: [
    "Asia//Jan",
  ])
  expect explained(draft, "Japan//Jan", 500) == "51: Asia · Jan locked 51"
}

test "a locked figure is its own blocker" {
  expect explained(small_draft([("", 10)], locks: ["Asia"]), "Asia", 1) == "480: Asia locked 480"
}

test "where only halves would fit, the locks are named, with the next value that's whole" {
  expect explained(tangled_draft(), "Asia//Jan", 43).starts_with("42: Japan · Beijing · Jan locked")
}

test "a nearest value isn't firm if the one past it was only left unsolved" {
  refusal = explain(checked(ringed_draft()), Request { scope: figure("Japan//Jan"), travelers: 30 })
  expect refusal.nearest == 22 and not refusal.is_firm
}

test "the nearest value is exact where each extra traveler costs another cell two" {
  var draft = tangled_draft()
  draft.locks.retain(scope => scope != figure("Thailand/Shanghai/Jan"))
  draft.locks.push(figure("Asia//Jan"))
  expect explained(draft, "Japan/Shanghai/Jan", 18).starts_with("15: ")
}

test "the nearest value can be placed, one more can't, and the blockers alone are why" (
  seed: u32,
  pick: Pick,
  locks: [Pick; 3],
  is_rise: Bool,
) {
  draft = Draft { ..random_draft(seed, 20, true), locks: locks.map(it => it.scope()) }
  (plan, scope) = (checked(draft), pick.scope())
  request = Request { scope, travelers: if is_rise { 1_000_000 } else { 0 } }
  if spread(plan, request) is :placed(_) { return }

  refusal = explain(plan, request)
  nearest = refusal.nearest else panic("there's always the value that it has now")
  too_far = Request { scope, travelers: if is_rise { nearest + 1 } else { nearest - 1 } }
  :placed(after) = spread(plan, Request { scope, travelers: nearest }) else panic("it's on offer")
  expect refusal.is_firm and spread(plan, too_far) is :impossible

  // The blockers have no room left between them, except for one traveler where the next takes two.
  expect refusal.blockers.sum(it => (after.total(it.scope) - it.travelers).abs()) <= 1

  // With every other floor and ceiling taken away, it still can't go further.
  var loosened = copy draft
  for at, cell in plan.cells {
    if not is_named(refusal, Scope.only(cell), :booked) { loosened.booked[at] = 0 }
  }

  for at, pool in plan.ceilings {
    if not is_named(refusal, pool.scope, :places) { loosened.places[at] = 1_000_000 }
  }

  expect spread(checked(loosened), too_far) is :impossible
}

fn is_named(refusal: Refusal, scope: Scope, reason: Reason) -> Bool {
  refusal.blockers.any(blocker => blocker.scope == scope and blocker.reason == reason)
}

test "with every destination's month locked, a branch is offered the most, and each lock is named" {
  plan =
    checked(Draft { ..small_draft([("", 10)], places: [("", 25)]), locks: small_catalog.pools() })
  refusal = explain(plan, Request { scope: figure("/Beijing"), travelers: 1500 })
  expect refusal.nearest == 48 * 20 and refusal.is_firm
  expect refusal.blockers.map(it => it.scope) == small_catalog.pools()
}

test "a number with far too many digits is offered the most, and each full month is named" {
  plan = checked(small_draft([("", 10)], places: [("", 21)]))
  refusal = explain(plan, Request { scope: figure(""), travelers: 9_000_000_000 })
  expect refusal.nearest == 48 * 21 and refusal.is_firm
  expect refusal.blockers.map(it => it.scope) == small_catalog.pools()
}

test "under any number of locks, and however far out it is, a refusal offers the last value that fits" (
  seed: u32,
  locked: [Depth; 3],
) {
  plan = checked(Draft { ..random_draft(seed, 20, true), locks: figures_at(small_catalog, locked) })
  for name in ["", "/Beijing", "Asia", "//Q1", "Asia/Shanghai"] {
    (scope, before) = (figure(name), plan.total(figure(name)))
    for travelers in [0, before * 3, max_total] {
      if spread(plan, Request { scope, travelers }) is :placed(_) { continue }
      refusal = explain(plan, Request { scope, travelers })
      nearest = refusal.nearest else panic("there's always the value that it has now")
      too_far = if travelers > before { nearest + 1 } else { nearest - 1 }
      expect spread(plan, Request { scope, travelers: nearest }) is :placed(_)
      expect spread(plan, Request { scope, travelers: too_far }) is :impossible
      expect refusal.is_firm and not refusal.blockers.is_empty()
    }
  }
}
