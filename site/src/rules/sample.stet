// A made-up tour operator's year, so that the page opens with something to try.
import ./catalog { Catalog, Region }
import ./plan { Draft, Plan }
import ./scope { Cell, Count, Scope }

const branches: List<Text> = ["Beijing", "Shanghai", "Guangzhou", "Chengdu"]

// `growth` is the plan as a percentage of last year, so Iceland, at 0, hasn't been planned yet.
// `mix` is each branch's percentage of the travelers.
table Tour    | label: Str    | region: Str      | growth: Int | mix: [Int; 4] {
  yunnan      | "Yunnan"      | "Within China"   | 106         | [24, 27, 18, 31]
  hainan      | "Hainan"      | "Within China"   | 103         | [38, 24, 15, 23]
  xinjiang    | "Xinjiang"    | "Within China"   | 114         | [26, 33, 25, 16]
  japan       | "Japan"       | "East Asia"      | 109         | [27, 44, 17, 12]
  korea       | "South Korea" | "East Asia"      | 112         | [41, 35, 14, 10]
  thailand    | "Thailand"    | "Southeast Asia" | 104         | [20, 25, 31, 24]
  singapore   | "Singapore"   | "Southeast Asia" | 108         | [22, 31, 34, 13]
  vietnam     | "Vietnam"     | "Southeast Asia" | 121         | [14, 21, 43, 22]
  italy       | "Italy"       | "Long haul"      | 107         | [34, 39, 17, 10]
  egypt       | "Egypt"       | "Long haul"      | 118         | [33, 29, 22, 16]
  new_zealand | "New Zealand" | "Long haul"      | 105         | [28, 38, 26, 8]
  iceland     | "Iceland"     | "Long haul"      | 0           | [36, 42, 14, 8]
}

// About how many went each month last year.
table season(tour: Tour) -> [Int; 12] {
  :yunnan      => [1180, 1720, 1090, 1260, 1410, 1220, 2150, 2240, 1130, 1830, 920, 980]
  :hainan      => [2050, 2680, 1420, 860, 790, 540, 910, 880, 470, 1150, 1380, 1910]
  :xinjiang    => [210, 260, 120, 380, 720, 1240, 1760, 1810, 1430, 1090, 160, 190]
  :japan       => [1240, 1690, 1580, 2210, 1170, 980, 1640, 1530, 940, 1870, 1390, 1120]
  :korea       => [610, 830, 560, 790, 740, 620, 980, 1010, 590, 940, 570, 600]
  :thailand    => [1760, 2340, 1310, 1420, 980, 810, 1390, 1450, 720, 1340, 1260, 1610]
  :singapore   => [640, 1020, 480, 510, 560, 610, 1180, 1130, 420, 780, 470, 590]
  :vietnam     => [590, 840, 560, 520, 450, 410, 660, 690, 330, 570, 480, 560]
  :italy       => [160, 340, 230, 390, 520, 560, 690, 610, 540, 720, 240, 150]
  :egypt       => [380, 560, 340, 270, 150, 60, 70, 80, 170, 450, 390, 410]
  :new_zealand => [470, 640, 330, 240, 130, 80, 170, 160, 140, 360, 340, 420]
  :iceland     => [90, 170, 80, 30, 50, 130, 210, 190, 110, 180, 70, 100]
}

// It's January, so the nearer a month is, the more of it has been booked.
const percent_booked: List<Int> = [92, 81, 58, 47, 33, 21, 17, 13, 7, 11, 3, 2]

// Spring Festival, the cherry blossom and Golden Week leave no places to spare.
table is_sold_out(tour: Tour, month: u16) -> Bool {
  :hainan or :thailand | 1 => true
  :japan               | 3 => true
  :yunnan or :italy    | 9 => true
  _                    | _ => false
}

pub fn sample_catalog() -> Catalog {
  var regions = List<Region>()
  for tour in Tour.all {
    if regions.last()?.name == tour.region {
      regions[regions.size - 1].destinations.push(tour.label)
    } else {
      regions.push(Region { name: tour.region, destinations: [tour.label] })
    }
  }

  Catalog { regions, branches }
}

pub fn sample_plan() -> Plan {
  catalog = sample_catalog()
  cells = catalog.cells()
  draft = Draft {
    catalog,
    targets: cells.map(target),
    booked: cells.map(booked),
    last_year: cells.map(last_year),
    places: catalog.pools().map(pool => places(cells.filter(cell => pool.has(cell)))),
    locks: [
      catalog.find("Hainan", month: "Q1"),
      catalog.find("Singapore", month: "Jul"),
    ].filter_map(scope => scope),
  }

  Plan.of(draft) else panic("the sample keeps the rules")
}

// A percentage near 100 that differs from cell to cell, so that the numbers don't look computed.
fn wobble(cell: Cell, salt: Int) -> Int {
  94 + (Int(cell.destination) * 31 + Int(cell.branch) * 17 + cell.month) * salt % 13
}

fn last_year(cell: Cell) -> Count {
  tour = Tour.all[cell.destination]
  season(tour)[cell.month] * tour.mix[cell.branch] * wobble(cell, 5) / 10_000
}

fn target(cell: Cell) -> Count {
  last_year(cell) * Tour.all[cell.destination].growth * wobble(cell, 7) / 10_000
}

fn booked(cell: Cell) -> Count {
  target(cell) * percent_booked[cell.month] * wobble(cell, 3) / 10_000
}

fn places(pool: [Cell]) -> Count {
  (tour, month) = (Tour.all[pool[0].destination], pool[0].month)
  planned = pool.sum(cell => Int(target(cell)))
  if is_sold_out(tour, month) { return planned }

  // There's less to spare in the high season.
  usual = max(planned, season(tour)[month])
  (usual + usual / 25 + season(tour).sum() / 60).round_up(20)
}
