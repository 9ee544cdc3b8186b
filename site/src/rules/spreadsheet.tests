import ./entry { read_entry }
import ./figure { Figure }
import ./helpers { checked, random_draft, small_catalog }
import ./sample { sample_catalog, sample_plan }

const header = "Region,Destination,Branch,Month,Target,Booked,Last year,Places\n"

fn complaint(text: Str) -> Text {
  _ = read_csv(text) catch unusable { return unusable.reason }
  "none"
}

test "a plan reads back from its own file" (seed: u32) {
  plan = checked(random_draft(seed, 20, true))
  expect read_csv(write_csv(plan)) == plan
}

test "a file from a person can be sparse, out of order and in Chinese" {
  plan = read_csv(
    header.lower_ascii() + """
      国内,云南,北京,2,"1,200",300,1100,2000
      Asia,=Japan,上海,APR,50,,,60
      ,,,,,,,
      国内, 海南 ,北京,Jan,,,7,
      国内,云南,上海,Feb,500,0,0,
      """
  )
  expect plan.catalog.destinations() == ["云南", "海南", "=Japan"]
  expect plan.catalog.branches == ["北京", "上海"]
  february = plan.catalog.find("云南", month: "Feb") else panic("it's in the file")
  expect Figure.of(plan, february)
    == Figure { travelers: 1700, booked: 300, last_year: 1100, room: 300, is_locked: false }
  expect write_csv(plan).contains(`"Asia","'=Japan","上海","Apr","50","0","0","60"`)
  expect read_csv(write_csv(plan)) == plan
}

test "1月 to 12月 are months, and nothing else with 月 is" {
  for month in 1..=12 {
    expect read_csv(header + "Asia,Japan,Beijing,{month}月,5,1,4,9").targets.find(5) == month - 1
  }

  for month in ["0月", "13月", "月", "Jan月", "1月月"] {
    expect complaint(header + "Asia,Japan,Beijing,{month},5,1,4,9")
      == "Line 2 needs a month from Jan to Dec, or from 1 to 12."
  }
}

test "a file that can't be used says why" {
  good = "Asia,Japan,Beijing,Jan,5,1,4,9\n"
  for (line, reason) in [
    (good[..], "Line 3 repeats a destination, branch and month."),
    ("Europe,Japan,Beijing,Feb,5,1,4,9", "Line 3 puts Japan in a second region."),
    ("Asia,Japan,,Feb,5,1,4,9", "Line 3 has no branch."),
    ("Asia,Japan,Beijing,13,5,1,4,9", "Line 3 needs a month from Jan to Dec, or from 1 to 12."),
    (
      "Asia,Japan,Beijing,Feb,-5,0,4,9",
      "Line 3 needs a whole number from 0 to 9,999,999 for target.",
    ),
    ("Asia,Japan,Beijing,Feb,5,6,4,9", "Line 3 has more booked than its target."),
    (
      "Asia,Japan,Xi'an,Jan,1,1,4,8",
      "Line 3 disagrees with another branch about the places that they share.",
    ),
    ("Asia,Japan,Xi'an,Jan,5,1,4,9", "Jan has a target of 10, but only 9 places."),
    ("Asia,Japan", "Line 3 isn't valid CSV, or has the wrong number of columns."),
  ] {
    expect complaint(header + good + line) == reason
  }

  expect complaint("") == "The first line has no column called Region."
  expect complaint(header) == "There's nothing under the first line."
  many = List.filled_by(41, at => "Asia,Place {at},Beijing,Jan,0,0,0,0\n").join("")
  expect complaint(header + many) == "A plan can have up to 40 destinations and 10 branches."
}

test "a percentage isn't read as a count of none, though its sign is the wide one" {
  expect complaint(header + "Asia,Japan,Beijing,Jan,+5％,0,4,9")
    == "Line 2 needs a whole number from 0 to 9,999,999 for target."
}

test "a file's count is just what would give that same number if it were typed over any figure" {
  text = each("", "=", "+", "-", "＋", "−")
    + each("0", "5", "１２", "1.5")
    + each("", "k", "万", "%", "％")
  (over_few, over_many) =
    (read_entry(text, 1) catch _ { -1 }, read_entry(text, 100_000) catch _ { -1 })
  imported = Int(read_csv(header + "Asia,Japan,Beijing,Jan,0,0,{text},9").last_year[0]) catch _ {
    -1
  }

  expect imported == if over_few == over_many { over_few } else { -1 }
}

test "no text makes it panic" (cells: List<Text>) { _ = complaint(header + cells.join(",")) }

const update_header = "Destination,Branch,Month,Booked,Places\n"

// The numbers that a file gives for the sample, or else why it's refused.
fn given(text: Str) -> Text {
  catalog = sample_catalog()
  update = read_update(text, catalog) catch unusable { return unusable.reason }
  booked = update.booked.map((cell, count) => "{catalog.name(Scope.only(cell))} booked {count}")
  places = update.places.map((pool, count) => "{catalog.name(pool)} places {count}")
  (booked + places).join(", ")
}

test "an update gives just the counts that aren't blank, and places need no branch" {
  lines = """
    Japan,Beijing,Mar,300,
    Egypt,Chengdu,1月,0,
    Italy,,10,,900
    ,,,,
    Italy, Beijing ,OCT,,0.9k
    Italy,,Oct,,900
    Iceland,,Jan,,
    """
  expect given(update_header + lines)
    == "Japan · Beijing · Mar booked 300, Egypt · Chengdu · Jan booked 0, Italy · Oct places 900"
  expect given(update_header) == ""
}

test "an update may have Booked or Places alone, in any order, beside any other columns" {
  expect given(
    "\u{feff}Note; month ;BOOKED;Branch;Note;Destination;;\r\nx;2;1,200;Chengdu;-1;Japan;;"
  ) == "Japan · Chengdu · Feb booked 1200"
  expect given("Destination,Branch,Month,Places,Target\nJapan,,Feb,2万,lots")
    == "Japan · Feb places 20000"
}

test "an update that can't be used gives the line and the reason" {
  good = "Japan,Beijing,Mar,300,2000\n"
  for (line, reason) in [
    ("Jpan,Beijing,Mar,5,", "has a destination that isn't in the plan: Jpan"),
    ("East Asia,,Mar,,5", "has a destination that isn't in the plan: East Asia"),
    (",Beijing,Mar,5,", "has no destination"),
    ("Japan,All branches,Apr,,5", "has a branch that isn't in the plan: All branches"),
    ("Japan,,Apr,5,", "has bookings, but no branch"),
    ("Japan,,Apr,0,3000", "has bookings, but no branch"),
    ("Japan,Beijing,3,310,", "repeats a destination, branch and month"),
    ("Japan,Beijing,3月,,", "repeats a destination, branch and month"),
    ("Japan,Beijing,Q1,5,", "needs a month from Jan to Dec, or from 1 to 12"),
    ("Japan,Shanghai,Mar,-5,", "needs a whole number from 0 to 9,999,999 for booked"),
    ("Japan,,Apr,,10000000", "needs a whole number from 0 to 9,999,999 for places"),
    ("Japan,,Mar,,2001", "disagrees with an earlier line about that month's places"),
    ("Japan,Chengdu,Mar,5,1999", "disagrees with an earlier line about that month's places"),
    ("Japan,Chengdu,Mar,1,200,", "isn't valid CSV, or has the wrong number of columns"),
    ("Japan,Chengdu,Mar", "isn't valid CSV, or has the wrong number of columns"),
    ("\"Japan,Chengdu,Mar,5,", "isn't valid CSV, or has the wrong number of columns"),
  ] {
    expect given(update_header + good + line) == "Line 3 {reason}."
  }

  expect given("") == "The first line has no column called Destination."
  expect given("Destination,Month,Places") == "The first line has no column called Branch."
  expect given("Destination,Branch,Month,Target")
    == "The first line has no column called Booked or Places."
  expect given("Destination,Branch,Month,Booked,booked")
    == "The first line has more than one column called Booked."
}

test "the sample's Export changes nothing, though its targets are all set to 0" {
  plan = sample_plan()
  var out = csv.Writer.for_people(',')
  for at, row in csv.rows(write_csv(plan), ',') {
    out.write_row(if at == 0 { row } else { row[..4] + ["0"] + row[5..] })
  }

  update = read_update(out.take_text(), plan.catalog)
  expect update.booked.size == 576 and update.places.size == 144 and update.changes_nothing(plan)
}

test "another plan's Export gives that plan's bookings and places" (seed: u32, other_seed: u32) {
  (plan, other) =
    (checked(random_draft(seed, 20, true)), checked(random_draft(other_seed, 20, true)))
  update = read_update(write_csv(other), plan.catalog)
  expect update.floors(plan) == other.booked and update.ceilings(plan) == other.ceilings
}

test "no text makes an update panic" (cells: List<Text>) {
  _ = read_update(update_header + cells.join(","), small_catalog) catch _ { return }
}

const spaces: List<Str> = [
  " ",
  "\t",
  "\u{a0}",
  "\u{2003}",
  "\u{202f}",
  "\u{3000}",
  "\u{feff}",
  "\u{3000} \u{a0}",
]

// The file with this space on both sides of one cell.
fn padded(file: Str, line: Size, column: Size, space: Str) -> Text {
  var rows = file.lines().map(it => it.split(',').list().map(cell => Text(cell)))
  rows[line][column] = "{space}{rows[line][column]}{space}"
  rows.map(row => row.join(",")).join("\n")
}

test "Update ignores the spaces around any heading that it ignores around a destination" {
  file = update_header + "Egypt,Beijing,Jun,50,150"
  (line, column) = each((1, 0), (0, 0), (0, 1), (0, 2), (0, 3), (0, 4))
  expect given(padded(file, line, column, each(spaces)))
    == "Egypt · Beijing · Jun booked 50, Egypt · Jun places 150"
}

test "Import ignores the spaces around any heading that it ignores around a destination" {
  (file, space) = (header + "North,Harbin,Beijing,Jan,20,5,10,30", each(spaces))
  expect read_csv(padded(file, 1, 1, space)) == read_csv(file)
  expect read_csv(padded(file, 0, each(0..8), space)) == read_csv(file)
}

test "a heading that's there again with a space after it is there twice" {
  again = ",Booked{each(spaces)}\n"
  twice = "The first line has more than one column called Booked."
  expect given(update_header.replace("\n", again) + "Egypt,Beijing,Jun,50,150,60") == twice
  expect complaint(header.replace("\n", again) + "North,Harbin,Beijing,Jan,20,5,10,30,6") == twice
}

test "a count is refused if it has a non-breaking space beside it" {
  count = each("5\u{a0}", "\u{a0}5")
  reason = "Line 2 needs a whole number from 0 to 9,999,999 for booked."
  expect complaint(header + "North,Harbin,Beijing,Jan,20,{count},10,30") == reason
  expect given(update_header + "Egypt,Beijing,Jun,{count},") == reason
}

// What Import and Update each say to a file of one cell, with these headings after the usual ones.
fn with_extra_columns(headings: Str) -> (Text, Text) {
  file = header.replace("\n", ",{headings}\n") + "Within China,Yunnan,Beijing,Jan,20,5,10,2000,x,y"
  (complaint(file), given(file))
}

test "Import refuses two extra columns with the same heading, unless it's blank, and Update doesn't" {
  taken = "Yunnan · Beijing · Jan booked 5, Yunnan · Jan places 2000"
  expect with_extra_columns(each("Note,Note", "Note, note"))
    == ("Line 1 isn't valid CSV, or has the wrong number of columns.", taken)
  expect with_extra_columns(each("Note,Source", ",")) == ("none", taken)
}

test "Import calls the first line malformed if a heading of its own is repeated to the letter" {
  expect with_extra_columns("Booked,Note")
    == (
      "Line 1 isn't valid CSV, or has the wrong number of columns.",
      "The first line has more than one column called Booked.",
    )
}

test "a blank line with too few columns is refused by Import, and skipped by Update" {
  file = header + ",,\nWithin China,Yunnan,Beijing,Jan,20,5,10,"
  expect complaint(file) == "Line 2 isn't valid CSV, or has the wrong number of columns."
  expect given(file) == "Yunnan · Beijing · Jan booked 5"
}

test "of two faulty lines, the first is the one that's named" {
  file = header + "Within China,Yunnan,Beijing,13,20,5,10,30\nWithin China,Yunnan"
  reason = "Line 2 needs a month from Jan to Dec, or from 1 to 12."
  expect complaint(file) == reason and given(file) == reason
}
