// Which cells a change may move.
import ./plan { Plan }
import ./scope { Cell, Count, Scope }

// The figures whose cells a change may move. They're the changed ones, each locked total that
// overlaps one and so has to make up the difference, each that overlaps one of those, and so on.
pub fn reach_of(plan: Plan, changed: [Scope]) -> List<Scope> {
  claim never panics
  claim terminates

  // It starts with the changed figures, and each of the others is a lock that overlaps an earlier
  // one.
  claim result.starts_with(changed)
  claim result.is_empty() == changed.is_empty()
  claim every at in changed.size..result.size {
    plan.is_locked(result[at]) and any earlier in 0..at { result[earlier].overlaps(result[at]) }
  }

  // No lock that could give way is left out, since that would refuse a change that can be placed.
  claim every lock in plan.locks {
    every scope in result {
      if scope.overlaps(lock.scope) { result.has(lock.scope) }
    }
  }

  var reach: List<Scope> = changed
  while plan.locks.first_where(lock => is_tied(lock.scope, reach)) is some(lock) {
    decreases plan.locks.count(it => not reach.has(it.scope))

    reach.push(lock.scope)
  }

  reach
}

fn is_tied(scope: Scope, reach: [Scope]) -> Bool {
  not reach.has(scope) and reach.any(other => other.overlaps(scope))
}

pub fn is_within(reach: [Scope], cell: Cell) -> Bool { reach.any(scope => scope.has(cell)) }

pub spec fn stays_within(plan: Plan, reach: [Scope], targets: [Count]) -> Bool {
  targets.size == plan.cells.size and every at in 0..plan.cells.size {
    is_within(reach, plan.cells[at]) or targets[at] == plan.targets[at]
  }
}
