// A plan as a CSV file, with a line for each cell. The file has no locks.
import csv
import unicode
import ./catalog { Catalog, Region, max_branches, max_destinations, month_names }
import ./entry { read_value }
import ./plan { Draft, Plan }
import ./scope { Count, max_count, total }

const columns: List<Text> = [
  "Region", "Destination", "Branch", "Month", "Target", "Booked", "Last year", "Places",
]

pub data Unusable { reason: Text }

pub fn write_csv(plan: Plan) -> Text {
  regions = plan.catalog.regions.flat_map(it => List.filled(it.destinations.size, it.name))
  destinations = plan.catalog.destinations()
  var out = csv.Writer.for_people(',')
  out.write_row(columns)
  for at, cell in plan.cells {
    places = plan.ceilings.first_where(it => it.scope.has(cell))?.places
      else panic("every cell has a ceiling")
    out.write_row([
      regions[cell.destination],
      destinations[cell.destination],
      plan.catalog.branches[cell.branch],
      month_names[cell.month],
      "{plan.targets[at]}",
      "{plan.booked[at]}",
      "{plan.last_year[at]}",
      "{places}",
    ])
  }

  // Without this mark, Excel would garble Chinese names.
  "\u{feff}{out.take_text()}"
}

data Line {
  number: Int,
  region: Text,
  destination: Text,
  branch: Text,
  month: Size,
  target: Count,
  booked: Count,
  last_year: Count,
  places: Count?,
}

// Lines may be in any order. A cell that has no line, or a count that's blank, is zero.
pub fn read_csv(text: Str) -> Plan fails Unusable {
  lines = read_lines(text) catch csv.ParseError(error) {
    fail Unusable {
      reason: "Line {error.line} isn't valid CSV, or has the wrong number of columns.",
    }
  }

  draft = draft_of(catalog_of(lines), lines)
  cells = draft.catalog.cells()
  for at, pool in draft.catalog.pools() {
    planned = total(cells, draft.targets, pool)
    if planned <= draft.places[at] { continue }
    fail Unusable {
      reason: "{draft.catalog.name(pool)} has a target of {planned}, but only {draft.places[at]} places.",
    }
  }

  Plan.of(draft) else panic("the floors and ceilings were checked above")
}

fn at_line(number: Int, problem: Str) -> Unusable {
  Unusable { reason: "Line {number} {problem}." }
}

fn read_lines(text: Str) -> List<Line> {
  var reader = csv.named_reader(text, csv.guess_separator(text))
  reader.rename_columns(name => name.trim().lower_ascii())
  if columns.first_where(it => not reader.names.has(it.lower_ascii())) is some(missing) {
    fail Unusable { reason: "The first line has no column called {missing}." }
  }

  var lines = List<Line>()
  while reader.next() {
    if reader.row.all(cell => cell.is_blank()) { continue }
    lines.push(Line {
      number: reader.line,
      region: read_name(reader, "region"),
      destination: read_name(reader, "destination"),
      branch: read_name(reader, "branch"),
      month: read_month(reader),
      target: read_count(reader, "target") else 0,
      booked: read_count(reader, "booked") else 0,
      last_year: read_count(reader, "last year") else 0,
      places: read_count(reader, "places"),
    })
  }

  lines
}

fn read_name(reader: csv.Reader, column: Str) -> Text {
  name = csv.unescape_formula(unicode.trim(reader.get(column) else ""))
  if name.is_empty() { fail at_line(reader.line, "has no {column}") }
  name
}

fn read_month(reader: csv.Reader) -> Size {
  text = read_name(reader, "month")
  digits = text.strip_suffix("月") else text
  if digits.to_int() is some(number) and 1 <= number <= 12 { return number - 1 }
  month_names.find_where(name => name.equals_no_case_ascii(text))
    else fail at_line(reader.line, "needs a month from Jan to Dec, or from 1 to 12")
}

fn read_count(reader: csv.Reader, column: Str) -> Count? {
  text = reader.get(column) else ""
  if text.is_blank() { return none }
  number = read_value(text) catch _ { -1 }
  if number < 0 or number > max_count {
    fail at_line(
      reader.line,
      "needs a whole number from 0 to {max_count.with_commas()} for {column}",
    )
  }

  Count(number)
}

fn catalog_of(lines: [Line]) -> Catalog {
  var region_of = Map<Text, Text>(), branches = Set<Text>()
  for line in lines {
    branches.add(line.branch)
    if region_of.get_or_insert(line.destination, line.region) != line.region {
      fail at_line(line.number, "puts {line.destination} in a second region")
    }
  }

  if lines.is_empty() {
    fail Unusable { reason: "There's nothing under the first line." }
  }

  if region_of.size > max_destinations or branches.size > max_branches {
    fail Unusable {
      reason: "A plan can have up to {max_destinations} destinations and {max_branches} branches.",
    }
  }

  var regions = Map<Text, List<Text>>()
  for destination, region in region_of { regions.get_or_insert(region, []).push(destination) }
  Catalog {
    regions: regions.map((name, destinations) => Region { name, destinations }),
    branches: branches.keys(),
  }
}

fn draft_of(catalog: Catalog, lines: [Line]) -> Draft {
  (destinations, months) = (catalog.destinations(), month_names.size)
  zeros = List.filled(catalog.cells().size, Count(0))
  var targets = copy zeros, booked = copy zeros, last_year = copy zeros
  var places = Map<Size, Count>(), seen = Set<Size>()
  for line in lines {
    destination = destinations.find(line.destination) else panic("the catalog came from the lines")
    branch = catalog.branches.find(line.branch) else panic("the catalog came from the lines")
    at = (destination * catalog.branches.size + branch) * months + line.month
    if seen.has(at) {
      fail at_line(line.number, "repeats a destination, branch and month")
    }

    if line.booked > line.target { fail at_line(line.number, "has more booked than its target") }
    seen.add(at)
    (targets[at], booked[at], last_year[at]) = (line.target, line.booked, line.last_year)

    given = line.places else continue
    if places.get_or_insert(destination * months + line.month, given) != given {
      fail at_line(line.number, "disagrees with another branch about the places that they share")
    }
  }

  Draft {
    catalog,
    targets,
    booked,
    last_year,
    places: List.filled_by(destinations.size * months, at => places.get(at) else 0),
  }
}
