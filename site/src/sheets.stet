// Reads and writes the three CSV sheets that describe a moment: the city, and each of its plans.
import csv
import unicode
import ./city { City, Corner, Driver, Rider, Seconds, Street }
import ./plan { Clash, Plan }
import ./study

pub const most_of_a_kind = 500
const longest_name = 40
const plan_columns = ["rider", "driver"]

// What's wrong with a sheet, in words for the person who wrote it.
pub data Mistake { line: Int, message: Text }

pub fn Mistake.sentence(self) -> Text { "Line {@line}: {@message}" }

data Row { line: Int, cells: Map<Text, Text> }

fn Row.cell(self, column: Str) -> Str { @cells.get(column) else "" }
fn Row.mistake(self, message: Str) -> Mistake { Mistake { line: @line, message } }

pub fn read_city(text: Str) -> City {
  var riders = List<Rider>(), drivers = List<Driver>()
  for row in read_rows(text, ["kind", "name", "x", "y"], optional: ["seconds"]) {
    match row.cell("kind").lower_ascii() {
      "rider" => {
        name = read_new_name(row, "rider", riders.map(rider => rider.name))
        riders.push(Rider { name, at: read_corner(row), waited: read_seconds(row) })
      }
      "driver" => {
        name = read_new_name(row, "driver", drivers.map(driver => driver.name))
        drivers.push(Driver { name, at: read_corner(row), free_in: read_seconds(row) })
      }
      else => fail row.mistake("the kind must be rider or driver.")
    }
  }

  if riders.is_empty() {
    fail Mistake { line: 1, message: "the city needs at least one rider." }
  }

  City { riders, drivers }
}

// A rider who isn't listed, or whose driver is blank, has no driver.
pub fn read_plan(text: Str, city: City) -> Plan {
  claim if succeeds { study.fits(result, city) }

  var plan = Plan.empty(city.riders.size), listed = Set<Size>()
  for row in read_rows(text, plan_columns) {
    (rider_name, driver_name) = (row.cell("rider"), row.cell("driver"))
    if rider_name.is_empty() { fail row.mistake("the rider is missing.") }
    rider = city.riders.find_where(it => it.name == rider_name)
      else fail row.mistake("the city has no rider called {rider_name}.")
    if listed.has(rider) { fail row.mistake("{rider_name} is listed twice.") }
    listed.add(rider)

    if driver_name.is_empty() { continue }
    driver = city.drivers.find_where(it => it.name == driver_name)
      else fail row.mistake("the city has no driver called {driver_name}.")
    plan.assign(rider, driver) catch Clash(clash) {
      :driver_has(other) = clash else panic("a rider who is listed once has no driver yet")
      fail row.mistake("{driver_name} is already sent to {city.riders[other].name}.")
    }
  }

  plan
}

// The riders who have no row in a plan's sheet, in the city's order.
pub fn unlisted_riders(text: Str, city: City) -> List<Text> {
  listed = Set.of(read_rows(text, plan_columns).map(row => row.cell("rider").text()))
  city.riders.map(rider => rider.name).filter(name => not listed.has(name))
}

fn read_new_name(row: Row, kind: Str, taken: [Text]) -> Text {
  name = row.cell("name")
  if not (1 <= name.char_count() <= longest_name) {
    fail row.mistake("a name must have 1 to {longest_name} characters.")
  }

  if taken.has(name) { fail row.mistake("there's already a {kind} called {name}.") }
  if taken.size == most_of_a_kind {
    fail row.mistake("a city can have at most {most_of_a_kind} {kind}s.")
  }

  name
}

fn read_corner(row: Row) -> Corner {
  Corner { x: read_street(row, "x"), y: read_street(row, "y") }
}

fn read_street(row: Row, column: Str) -> Street {
  if row.cell(column).to_int() is some(number) and Street.of(number) is some(street) {
    return street
  }

  fail row.mistake("{column} must be a whole number from 0 to 99.")
}

fn read_seconds(row: Row) -> Seconds {
  cell = row.cell("seconds")
  if cell.is_empty() { return 0 }
  if cell.to_int() is some(number) and Seconds.of(number) is some(seconds) { return seconds }
  fail row.mistake("seconds must be a whole number from 0 to 7200.")
}

// The rows under the header, without those that are blank. An optional column may only be left out
// if the needed ones hold everything, since any other column could be that one, misnamed.
fn read_rows(text: Str, needed: [Str], optional: [Str] = []) -> List<Row> {
  var lines = read_lines(text, separator_of(text, needed))
  header = if lines.is_empty() { Line { number: 1, cells: [] } } else { lines.remove(0) }
  columns = header.cells.map(name => name.lower_ascii())
  for column in needed { check_named_once(header, column) }

  var rows = List<Row>(), has_more = false
  for line in lines {
    var row = Row { line: line.number, cells: Map() }
    if line.cells.size > columns.size { fail row.mistake("there are more cells than columns.") }
    for at, cell in line.cells {
      row.cells[columns[at]] = cell
      if not cell.is_empty() and not needed.has(columns[at]) { has_more = true }
    }

    rows.push(row)
  }

  for column in optional {
    if has_more or header.count(column) > 0 { check_named_once(header, column) }
  }

  rows
}

fn check_named_once(header: Line, column: Str) {
  if header.count(column) != 1 {
    fail Mistake { line: header.number, message: "the first row must name one column “{column}”." }
  }
}

data Line { number: Int, cells: List<Text> }

fn Line.count(self, column: Str) -> Int { @cells.count(cell => cell.lower_ascii() == column) }

fn read_lines(text: Str, separator: csv.Separator) -> List<Line> {
  var reader = csv.reader(text, separator), lines = List<Line>()
  while next_line(edit reader) is some(line) { lines.push(line) }
  lines
}

fn next_line(edit reader: csv.Reader) -> Line? {
  while reader.next() catch e {
    fail Mistake { line: e.line, message: "{e.kind.message()}." }
  } {
    cells = reader.row.map(cell => cleaned(cell))
    if cells.any(cell => not cell.is_empty()) { return Line { number: reader.line, cells } }
  }

  none
}

const separators: List<csv.Separator> = [',', ';', '\t', '|']

// The one that leaves fewest columns missing. Only the header decides, since a quoted cell below it
// may look like rows with any separator.
fn separator_of(text: Str, needed: [Str]) -> csv.Separator {
  separators.min_by(separator => {
    var reader = csv.reader(text, separator)
    header = (next_line(edit reader) catch _ { none }) else return needed.size
    needed.count(column => header.count(column) == 0)
  }) else panic("there are four separators")
}

// Taking off a spreadsheet's mark can uncover more spaces.
fn cleaned(cell: Str) -> Text { unicode.trim(csv.unescape_formula(unicode.trim(cell))) }

pub fn write_city(city: City) -> Text {
  var sheet = new_sheet(["kind", "name", "x", "y", "seconds"])
  for rider in city.riders {
    sheet.write_row(["rider", rider.name, "{rider.at.x}", "{rider.at.y}", "{rider.waited}"])
  }

  for driver in city.drivers {
    sheet.write_row(["driver", driver.name, "{driver.at.x}", "{driver.at.y}", "{driver.free_in}"])
  }

  sheet.take_text()
}

pub fn write_plan(plan: Plan, city: City) -> Text {
  var sheet = new_sheet(["rider", "driver"])
  for at, rider in city.riders {
    sheet.write_row([rider.name, plan.drivers[at].map(it => city.drivers[it].name) else ""])
  }

  sheet.take_text()
}

// A name that a spreadsheet would run as a formula gets a mark, which reading takes off again.
pub fn new_sheet(columns: [Text]) -> csv.Writer {
  var sheet = csv.Writer.for_people(',', line_ending: :lf)
  sheet.write_row(columns)
  sheet
}
