// What a spread or an update would change, for the preview.
import ./plan { Lock, Plan }
import ./reach { is_within }
import ./scope { Cell, Count, Scope }
import ./weight { Basis, Guide, source_of }

pub data Change { cell: Cell, from: Count, to: Count }

pub spec fn change_at(before: Plan, after: Plan, at: Int) -> Change {
  require 0 <= at < before.cells.size == after.cells.size

  Change { cell: before.cells[at], from: before.targets[at], to: after.targets[at] }
}

// Every cell that moves, and no other.
pub fn changes_between(before: Plan, after: Plan) -> List<Change> {
  require before.cells.size == after.cells.size
  claim every at in 0..before.cells.size {
    before.targets[at] == after.targets[at] or result.has(change_at(before, after, at))
  }

  claim every change in result {
    change.from != change.to
      and any at in 0..before.cells.size { change == change_at(before, after, at) }
  }

  all = List.filled_by(before.cells.size, at => Change {
    cell: before.cells[at],
    from: before.targets[at],
    to: after.targets[at],
  })

  all.filter(change => change.from != change.to)
}

pub type Limit = booked(Cell) | places(pool: Scope)

pub data LimitChange { limit: Limit, from: Count, to: Count }

spec fn booking_at(before: Plan, after: Plan, at: Int) -> LimitChange {
  require 0 <= at < before.cells.size == after.cells.size

  LimitChange { limit: :booked(before.cells[at]), from: before.booked[at], to: after.booked[at] }
}

spec fn places_at(before: Plan, after: Plan, at: Int) -> LimitChange {
  require 0 <= at < before.ceilings.size == after.ceilings.size

  (was, now) = (before.ceilings[at], after.ceilings[at])
  LimitChange { limit: :places(was.scope), from: was.places, to: now.places }
}

// Every count of bookings that changes, and then every count of places, and no other.
pub fn limit_changes_between(before: Plan, after: Plan) -> List<LimitChange> {
  require before.cells.size == after.cells.size and before.ceilings.size == after.ceilings.size
  claim every at in 0..before.cells.size {
    before.booked[at] == after.booked[at] or result.has(booking_at(before, after, at))
  }

  claim every at in 0..before.ceilings.size {
    before.ceilings[at].places == after.ceilings[at].places
      or result.has(places_at(before, after, at))
  }

  claim every change in result {
    change.from != change.to
      and ((any at in 0..before.cells.size { change == booking_at(before, after, at) })
        or any at in 0..before.ceilings.size { change == places_at(before, after, at) })
  }

  booked = List.filled_by(before.cells.size, at => LimitChange {
    limit: :booked(before.cells[at]),
    from: before.booked[at],
    to: after.booked[at],
  })

  places = List.filled_by(before.ceilings.size, at => LimitChange {
    limit: :places(before.ceilings[at].scope),
    from: before.ceilings[at].places,
    to: after.ceilings[at].places,
  })

  (booked + places).filter(change => change.from != change.to)
}

// The things about a spread that plain proportion wouldn't explain.
pub type Remark =
  | fills(pools: Int)
  | stops_at_bookings(cells: Int)
  | makes_up_for_lock(cells: Int)
  | adds_lock(lock: Lock)
  | borrows(basis: Basis, cells: Int)

// `changed` are the figures that were typed over or reshaped, or that an update has to move.
pub fn remarks_on(before: Plan, after: Plan, changed: [Scope], guide: Guide) -> List<Remark> {
  moved = List
    .filled_by(before.cells.size, at => Size(at))
    .filter(at => before.targets[at] != after.targets[at])
  filled = after.ceilings.count(
    it => after.total(it.scope) == it.places and before.total(it.scope) < it.places
  )
  floored = moved.count(at => after.booked[at] > 0 and after.targets[at] == after.booked[at])
  outside = moved.count(at => not is_within(changed, before.cells[at]))

  var remarks = List<Remark>()
  for lock in after.locks {
    if not before.is_locked(lock.scope) { remarks.push(:adds_lock(lock)) }
  }

  if filled > 0 { remarks.push(:fills(filled)) }
  if floored > 0 { remarks.push(:stops_at_bookings(floored)) }
  if outside > 0 { remarks.push(:makes_up_for_lock(outside)) }

  // The region's shape gets one remark, whether it's for one branch or for all of them. A cell that
  // has only its bookings has borrowed nothing.
  bases = moved
    .filter(at => after.targets[at] > after.booked[at])
    .map(at => source_of(before, at, guide: guide).basis)
    .map(basis => if basis == :region_for_branch { Basis.region } else { basis })
  own = if guide == :targets { Basis.target } else { Basis.last_year }
  for basis in Basis.all {
    count = bases.count(it => it == basis)
    if basis != own and count > 0 { remarks.push(:borrows(basis, count)) }
  }

  remarks
}
