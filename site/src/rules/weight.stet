// Each cell's weight, which is what a change is spread in proportion to.
import ./plan { Plan }
import ./scope { Cell, Span }

// Where a cell's weight comes from. The first of these that isn't zero is used. The destination's
// and the region's are last year's too, in the cell's month.
pub type Basis = target | last_year | destination | region_for_branch | region | even

// Each basis counts for so much less than the one before, that it only gets travelers when every
// cell with a better one is full, or there's no such cell. So an empty row stays empty while its
// neighbors can take a change, and borrows last year's shape when the change has to go to it.
table strength(basis: Basis) -> F64 {
  :target            => 1.0
  :last_year         => 1e-24
  :destination       => 1e-48
  :region_for_branch => 1e-72
  :region            => 1e-96
  :even              => 1e-120
}

// The number that a cell goes by, and what kind of number it is.
pub data Source { basis: Basis, size: Int }

pub fn Source.weight(self) -> F64 { F64(@size) * strength(@basis) }

// What a change goes by. With `history`, every cell is taken to be empty.
pub type Guide = targets | history

pub fn source_of(plan: Plan, at: Size, guide: Guide = :targets) -> Source {
  if guide == :targets and plan.targets[at] > 0 {
    return Source { basis: :target, size: plan.targets[at] }
  }

  if plan.last_year[at] > 0 {
    return Source { basis: :last_year, size: plan.last_year[at] }
  }

  cell = plan.cells[at]
  (region, all_branches) =
    (plan.catalog.region_of(cell.destination), plan.catalog.everything().branches)
  lenders: [(Basis, Span, Span); 3] = [
    (:destination, Span.only(cell.destination), all_branches),
    (:region_for_branch, region, Span.only(cell.branch)),
    (:region, region, all_branches),
  ]
  for (basis, destinations, branches) in lenders {
    size = last_year_in(plan, destinations, branches, cell.month)
    if size > 0 { return Source { basis, size } }
  }

  Source { basis: :even, size: 1 }
}

// Every empty cell may ask for three of these, so it goes straight to the cells by their positions.
fn last_year_in(plan: Plan, destinations: Span, branches: Span, month: u16) -> Int {
  var sum = 0
  for destination in destinations.from..destinations.to {
    for branch in branches.from..branches.to {
      sum += plan.last_year[plan.catalog.position_of(Cell { destination, branch, month })]
    }
  }

  sum
}
