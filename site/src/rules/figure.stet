// All that the page says about one figure.
import ./plan { Plan }
import ./scope { Scope, sum_beneath, total }

// `room` is how many more travelers its ceilings would take, with the other branches as they are.
pub data Figure { travelers: Int, booked: Int, last_year: Int, room: Int, is_locked: Bool }

pub fn Figure.of(plan: Plan, scope: Scope) -> Figure {
  claim result.travelers == sum_beneath(plan.cells, plan.targets, scope)
  claim result.booked == sum_beneath(plan.cells, plan.booked, scope)
  claim result.last_year == sum_beneath(plan.cells, plan.last_year, scope)

  var room = 0
  for ceiling in plan.ceilings {
    if ceiling.scope.overlaps(scope) { room += ceiling.places - plan.total(ceiling.scope) }
  }

  Figure {
    travelers: plan.total(scope),
    booked: total(plan.cells, plan.booked, scope),
    last_year: total(plan.cells, plan.last_year, scope),
    room,
    is_locked: plan.is_locked(scope),
  }
}

pub fn Figure.ceiling(self) -> Int { @travelers + @room }

pub fn Figure.is_full(self) -> Bool { @room == 0 }

pub fn Figure.is_at_floor(self) -> Bool { @booked > 0 and @travelers == @booked }
