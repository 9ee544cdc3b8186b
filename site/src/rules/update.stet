// The week's bookings and places.
import ./plan { Ceiling, Plan }
import ./scope { Cell, Count, Scope }

// The numbers that a file gave. `places` is by pool. The rest stay as the plan has them.
pub data Update { booked: Map<Cell, Count> = Map(), places: Map<Scope, Count> = Map() }

// The bookings that each of the plan's cells would have.
pub fn Update.floors(self, plan: Plan) -> List<Count> {
  List.filled_by(plan.cells.size, at => @booked.get(plan.cells[at]) else plan.booked[at])
}

pub fn Update.ceilings(self, plan: Plan) -> List<Ceiling> {
  plan.ceilings.map(it => Ceiling { ..it, places: @places.get(it.scope) else it.places })
}

pub fn Update.changes_nothing(self, plan: Plan) -> Bool {
  @floors(plan) == plan.booked and @ceilings(plan) == plan.ceilings
}
