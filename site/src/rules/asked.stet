// The three kinds of change that get a preview, and all that differs between them on Accept.
import ./catalog { Catalog }
import ./placing { Outcome }
import ./plan { Plan }
import ./request { Request }
import ./reshape { only_reshapes, reshape }
import ./scope { Scope, sum_beneath }
import ./spread { spread }
import ./update { Update, fit }

pub type Asked =
  | nothing
  // A change that `locks_total` brings a lock on the grand total, which is only saved along with
  // it.
  | typed(Request, locks_total: Bool)
  | shape(Scope)
  | update(Update, file_name: Text)

// Whether `after` does what was asked to `before`. `and_lock` lets it lock the change's figure too.
pub spec fn Asked.is_answered_by(self, before: Plan, after: Plan, and_lock: Bool) -> Bool {
  match self {
    :nothing => false
    // The figure has what was typed, and no lock is added but those that were asked for.
    :typed(request, locks_total) => keeps_locks_and_limits(before, after)
      and sum_beneath(after.cells, after.targets, request.scope) == request.travelers
      and every lock in after.locks {
        before.locks.has(lock)
          or (locks_total and lock.scope == after.catalog.everything())
          or (and_lock and lock.scope == request.scope)
      }
    // The totals stay, nothing outside the figure moves, and only the figure's lock may be added.
    :shape(scope) => keeps_locks_and_limits(before, after)
      and only_reshapes(before, scope, after.targets)
      and every lock in after.locks { before.locks.has(lock) or (and_lock and lock.scope == scope) }
    // It has the file's numbers, and the plan's own locks and other numbers.
    :update(update, _) => update.is_taken_in(before, after)
  }
}

spec fn keeps_locks_and_limits(before: Plan, after: Plan) -> Bool {
  after.catalog == before.catalog
    and after.locks.starts_with(before.locks)
    and after.booked == before.booked
    and after.ceilings == before.ceilings
}

pub fn Asked.outcome(self, plan: Plan) -> Outcome? {
  claim if result is some(:placed(after)) { @is_answered_by(plan, after, false) }

  match self {
    :nothing => none
    :typed(request, true) => spread(with_total_locked(plan), request)
    :typed(request, false) => spread(plan, request)
    :shape(scope) => reshape(plan, scope)
    :update(update, _) => fit(plan, update)
  }
}

pub fn with_total_locked(take plan: Plan) -> Plan {
  plan.lock(plan.catalog.everything())
  plan
}

// What Undo calls a change, and what the page says once it's saved.
pub fn Asked.words(self, catalog: Catalog) -> (Text, Text) {
  match self {
    :nothing => panic("only a change that was asked for has a preview")
    :typed(request, _) => {
      (name, travelers) = (catalog.name(request.scope), request.travelers.with_commas())
      ("setting {name} to {travelers}", "{name} is now {travelers}.")
    }
    :shape(scope) => {
      name = catalog.name(scope)
      ("giving {name} last year's shape", "{name} is now in last year's shape.")
    }
    :update(_, name) => ("the update from {name}", "The plan is now up to date with {name}.")
  }
}
