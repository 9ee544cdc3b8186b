// A plan, or an update to one, as a CSV file with a line for each cell. The file has no locks.
import csv
import unicode
import ./catalog { Catalog, Region, max_branches, max_destinations, month_names }
import ./entry { read_value }
import ./plan { Draft, Plan }
import ./scope { Cell, Count, Scope, max_count, total }
import ./update { Update }

const columns: List<Text> = [
  "Region", "Destination", "Branch", "Month", "Target", "Booked", "Last year", "Places",
]

const repeats_cell = "repeats a destination, branch and month"

pub data Unusable { reason: Text }

pub fn write_csv(plan: Plan) -> Text {
  regions = plan.catalog.regions.flat_map(it => List.filled(it.destinations.size, it.name))
  destinations = plan.catalog.destinations()
  var out = csv.Writer.for_people(',')
  out.write_row(columns)
  for at, cell in plan.cells {
    places = plan.ceilings.first_where(it => it.scope.has(cell))?.places
      else panic("every cell has a ceiling")
    out.write_row([
      regions[cell.destination],
      destinations[cell.destination],
      plan.catalog.branches[cell.branch],
      month_names[cell.month],
      "{plan.targets[at]}",
      "{plan.booked[at]}",
      "{plan.last_year[at]}",
      "{places}",
    ])
  }

  // Without this mark, Excel would garble Chinese names.
  "\u{feff}{out.take_text()}"
}

data Line {
  number: Int,
  region: Text,
  destination: Text,
  branch: Text,
  month: u16,
  target: Count,
  booked: Count,
  last_year: Count,
  places: Count?,
}

// Lines may be in any order. A cell that has no line, or a count that's blank, is zero.
pub fn read_csv(text: Str) -> Plan fails Unusable {
  lines = read_lines(text) catch csv.ParseError(error) { fail malformed(error.line) }
  draft = draft_of(catalog_of(lines), lines)
  cells = draft.catalog.cells()
  for at, pool in draft.catalog.pools() {
    planned = total(cells, draft.targets, pool)
    if planned <= draft.places[at] { continue }
    fail Unusable {
      reason: "{draft.catalog.name(pool)} has a target of {planned}, but only {draft.places[at]} places.",
    }
  }

  Plan.of(draft) else panic("the floors and ceilings were checked above")
}

fn at_line(number: Int, problem: Str) -> Unusable {
  Unusable { reason: "Line {number} {problem}." }
}

fn malformed(number: Int) -> Unusable {
  at_line(number, "isn't valid CSV, or has the wrong number of columns")
}

fn no_column(name: Str) -> Unusable {
  Unusable { reason: "The first line has no column called {name}." }
}

// One line's cells, and the names of their columns in lower case.
data Row { number: Int, names: [Text], cells: [Text] }

fn Row.get(self, column: Str) -> Str {
  if @names.find_where(name => name == column) is some(at) { @cells[at] } else { "" }
}

fn column_name(heading: Str) -> Text { unicode.trim(heading).lower_ascii() }

fn check_present(names: [Text], needed: [Text]) {
  for column in needed {
    if not names.has(column.lower_ascii()) { fail no_column(column) }
  }
}

fn check_once_each(names: [Text], known: [Text]) {
  for column in known {
    if names.count(name => name == column.lower_ascii()) > 1 {
      fail Unusable { reason: "The first line has more than one column called {column}." }
    }
  }
}

// A file whose first line has been read and checked, and the names of its columns in lower case.
data Sheet { reader: csv.Reader, names: List<Text> }

// Import's reader is the strict one. It refuses any heading that's there twice, and even a blank
// line that has the wrong number of columns.
fn plan_sheet(text: Str) -> Sheet {
  var reader = csv.named_reader(text, csv.guess_separator(text))
  check_once_each(reader.names.map(heading => column_name(heading)), columns)
  reader.rename_columns(heading => column_name(heading))
  check_present(reader.names, columns)
  Sheet { names: reader.names, reader }
}

// Update ignores the columns that it doesn't know, even two that have the same heading.
fn update_sheet(text: Str) -> Sheet {
  var reader = csv.reader(text, csv.guess_separator(text))
  names = if reader.next() { reader.row.map(heading => column_name(heading)) } else { [] }
  check_present(names, ["Destination", "Branch", "Month"])
  if not names.has("booked") and not names.has("places") { fail no_column("Booked or Places") }
  check_once_each(names, ["Destination", "Branch", "Month", "Booked", "Places"])
  Sheet { reader, names }
}

// Moves to the next line that isn't blank, or returns false at the end. Reading no further than
// that means that a file is refused for its first faulty line.
fn Sheet.advance(edit self) -> Bool {
  while @reader.next() {
    if @reader.row.all(cell => cell.is_blank()) { continue }
    if @reader.row.size != @names.size { fail malformed(@reader.line) }
    return true
  }

  false
}

fn Sheet.row(self) -> Row {
  Row { number: @reader.line, names: @names, cells: @reader.row }
}

fn read_lines(text: Str) -> List<Line> {
  var sheet = plan_sheet(text), lines = List<Line>()
  while sheet.advance() {
    row = sheet.row()
    lines.push(Line {
      number: row.number,
      region: read_name(row, "region"),
      destination: read_name(row, "destination"),
      branch: read_name(row, "branch"),
      month: read_month(row),
      target: read_count(row, "target") else 0,
      booked: read_count(row, "booked") else 0,
      last_year: read_count(row, "last year") else 0,
      places: read_count(row, "places"),
    })
  }

  lines
}

fn read_name(row: Row, column: Str) -> Text {
  name = csv.unescape_formula(unicode.trim(row.get(column)))
  if name.is_empty() { fail at_line(row.number, "has no {column}") }
  name
}

fn read_month(row: Row) -> u16 {
  text = read_name(row, "month")
  digits = text.strip_suffix("月") else text
  if digits.to_int() is some(number) and 1 <= number <= 12 { return u16(number - 1) }
  at = month_names.find_where(name => name.equals_no_case_ascii(text))
    else fail at_line(row.number, "needs a month from Jan to Dec, or from 1 to 12")
  u16(at)
}

fn read_count(row: Row, column: Str) -> Count? {
  text = row.get(column)
  if text.is_blank() { return none }
  number = read_value(text) catch _ { -1 }
  if number < 0 or number > max_count {
    fail at_line(
      row.number,
      "needs a whole number from 0 to {max_count.with_commas()} for {column}",
    )
  }

  Count(number)
}

fn catalog_of(lines: [Line]) -> Catalog {
  var region_of = Map<Text, Text>(), branches = Set<Text>()
  for line in lines {
    branches.add(line.branch)
    if region_of.get_or_insert(line.destination, line.region) != line.region {
      fail at_line(line.number, "puts {line.destination} in a second region")
    }
  }

  if lines.is_empty() {
    fail Unusable { reason: "There's nothing under the first line." }
  }

  if region_of.size > max_destinations or branches.size > max_branches {
    fail Unusable {
      reason: "A plan can have up to {max_destinations} destinations and {max_branches} branches.",
    }
  }

  var regions = Map<Text, List<Text>>()
  for destination, region in region_of { regions.get_or_insert(region, []).push(destination) }
  Catalog {
    regions: regions.map((name, destinations) => Region { name, destinations }),
    branches: branches.keys(),
  }
}

fn draft_of(catalog: Catalog, lines: [Line]) -> Draft {
  destinations = catalog.destinations()
  zeros = List.filled(catalog.cells().size, Count(0))
  var targets = copy zeros, booked = copy zeros, last_year = copy zeros
  var places = Map<Scope, Count>(), seen = Set<Int>()
  for line in lines {
    destination = destinations.find(line.destination) else panic("the catalog came from the lines")
    branch = catalog.branches.find(line.branch) else panic("the catalog came from the lines")
    cell = Cell { destination: u16(destination), branch: u16(branch), month: line.month }
    at = catalog.position_of(cell)
    if seen.has(at) { fail at_line(line.number, repeats_cell) }

    if line.booked > line.target { fail at_line(line.number, "has more booked than its target") }
    seen.add(at)
    (targets[at], booked[at], last_year[at]) = (line.target, line.booked, line.last_year)

    given = line.places else continue
    if places.get_or_insert(catalog.pool_of(cell), given) != given {
      fail at_line(line.number, "disagrees with another branch about the places that they share")
    }
  }

  Draft {
    catalog,
    targets,
    booked,
    last_year,
    places: catalog.pools().map(pool => places.get(pool) else 0),
  }
}

// Reads the bookings and places that a file gives for this catalog's cells.
pub fn read_update(text: Str, catalog: Catalog) -> Update fails Unusable {
  read_update_lines(text, catalog) catch csv.ParseError(error) { fail malformed(error.line) }
}

fn read_update_lines(text: Str, catalog: Catalog) -> Update {
  destinations = catalog.destinations()
  var sheet = update_sheet(text), update = Update {}, seen = Set<Cell>()
  while sheet.advance() {
    row = sheet.row()
    has_branch = not unicode.trim(row.get("branch")).is_empty()

    // With no branch, this cell only stands for its pool.
    cell = Cell {
      destination: read_position(row, "destination", destinations),
      branch: if has_branch { read_position(row, "branch", catalog.branches) } else { 0 },
      month: read_month(row),
    }

    if has_branch {
      if seen.has(cell) { fail at_line(row.number, repeats_cell) }
      seen.add(cell)
    }

    if read_count(row, "booked") is some(booked) {
      if not has_branch { fail at_line(row.number, "has bookings, but no branch") }
      update.booked[cell] = booked
    }

    places = read_count(row, "places") else continue
    if update.places.get_or_insert(catalog.pool_of(cell), places) != places {
      fail at_line(row.number, "disagrees with an earlier line about that month's places")
    }
  }

  update
}

fn read_position(row: Row, column: Str, known: [Text]) -> u16 {
  name = read_name(row, column)
  at = known.find(name)
    else fail at_line(row.number, "has a {column} that isn't in the plan: {name}")
  u16(at)
}
