// Decides what a spread is in proportion to.
import ./plan { Plan }
import ./scope { Cell, Scope, Span, total }

// Where a cell's weight comes from. The first of these that isn't zero is used.
pub type Basis = target | last_year | region_last_year | even

// Each basis counts for so much less than the one before, that it only gets travelers when every
// cell with a better one is full, or there's no such cell. So an empty row stays empty while its
// neighbors can take a change, and borrows last year's shape when the change has to go to it.
table strength(basis: Basis) -> F64 {
  :target           => 1.0
  :last_year        => 1e-24
  :region_last_year => 1e-48
  :even             => 1e-72
}

pub data Shape { basis: Basis, size: Int }

pub fn Shape.weight(self) -> F64 { F64(@size) * strength(@basis) }

pub fn shape_of(plan: Plan, at: Size) -> Shape {
  if plan.targets[at] > 0 { return Shape { basis: :target, size: plan.targets[at] } }
  if plan.last_year[at] > 0 { return Shape { basis: :last_year, size: plan.last_year[at] } }

  cell = plan.cells[at]
  in_region = Scope { ..Scope.only(cell), destinations: plan.catalog.region_of(cell.destination) }
  size = total(plan.cells, plan.last_year, in_region)
  if size > 0 { Shape { basis: :region_last_year, size } } else { Shape { basis: :even, size: 1 } }
}
