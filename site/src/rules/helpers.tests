// A plan that's small enough to work out by hand.
import ./catalog { Catalog, Region }
import ./plan { Draft, Plan }
import ./scope { Count, Scope }

pub const small_catalog = Catalog {
  regions: [
    Region { name: "Asia", destinations: ["Japan", "Thailand"] },
    Region { name: "Europe", destinations: ["Italy", "Iceland"] },
  ],
  branches: ["Beijing", "Shanghai"],
}

// Reads a name such as "Japan//Q1", which has the destination, the branch and the month.
pub fn figure(name: Str) -> Scope {
  parts = "{name}//".split('/').list()
  small_catalog.find(parts[0], parts[1], parts[2]) else panic("there's no figure {name}")
}

// Gives each cell beneath a named figure that count. Later names win, and the rest get 0.
fn counts(settings: [(Str, Count)]) -> List<Count> {
  small_catalog.cells().map(cell => settings.last_where(it => figure(it.0).has(cell))?.1 else 0)
}

// Each pool has 1,000 places unless it's named.
pub fn small_draft(
  targets: [(Str, Count)],
  booked: [(Str, Count)] = [],
  last_year: [(Str, Count)] = [],
  places: [(Str, Count)] = [],
  locks: [Str] = [],
) -> Draft {
  Draft {
    catalog: small_catalog,
    targets: counts(targets),
    booked: counts(booked),
    last_year: counts(last_year),
    places: small_catalog.pools()
      .map(pool => places.last_where(it => figure(it.0).contains(pool))?.1 else 1000),
    locks: locks.map(name => figure(name)),
  }
}

pub fn checked(draft: Draft) -> Plan { Plan.of(draft) else panic("the draft breaks a rule") }

pub fn totals(plan: Plan, names: [Str]) -> List<Int> { names.map(name => plan.total(figure(name))) }
