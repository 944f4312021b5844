import ./helpers { Wish, driver, plan_of, rider, small_town, study_from }

fn city_mistake(rows: Str) -> Text {
  _ = read_city("kind,name,x,y,seconds\n{rows}") catch mistake { return mistake.sentence() }
  "none"
}

fn plan_mistake(text: Str) -> Text {
  _ = read_plan(text, small_town().city) catch mistake { return mistake.sentence() }
  "none"
}

test "a city is read whatever its column order, spacing and separator" {
  text = "\u{feff}Name; Kind ;Y;X;Seconds\r\n\r\n Ana ;Rider;2;1;45\r\n;;;;\r\nC1;driver;4;3\r\n"
  expect read_city(text)
    == City { riders: [rider("Ana", 1, 2, 45)], drivers: [driver("C1", 3, 4, 0)] }
}

test "a mistake in a city is reported with its line" {
  expect city_mistake("") == "Line 1: the city needs at least one rider."
  expect city_mistake("bus,Ana,1,1,0") == "Line 2: the kind must be rider or driver."
  expect city_mistake("rider,,1,1,0") == "Line 2: a name must have 1 to 40 characters."
  expect city_mistake("rider,Ana,1,1\n\nrider,Ana,2,2")
    == "Line 4: there's already a rider called Ana."
  expect city_mistake("driver,C1,1,1\ndriver, C1 ,2,2")
    == "Line 3: there's already a driver called C1."
  expect city_mistake("rider,Ana,100,1") == "Line 2: x must be a whole number from 0 to 99."
  expect city_mistake("rider,Ana,1,1.5") == "Line 2: y must be a whole number from 0 to 99."
  expect city_mistake("rider,Ana,1,1,-1")
    == "Line 2: seconds must be a whole number from 0 to 7200."
  expect city_mistake("rider,Ana,1,1,0,9") == "Line 2: there are more cells than columns."
  expect city_mistake("rider,\"Ana,1,1").starts_with("Line 2: ")
}

test "a city isn't read as if everyone were free, when its seconds are misnamed or named twice" {
  text = each(
    "kind,name,x,y,secs\nrider,Ana,0,0,60\ndriver,C1,1,1,600",
    "kind,name,x,y,seconds,seconds\nrider,Ana,0,0,60,\ndriver,C1,1,1,600,",
  )
  expect read_city(text) fails Mistake {
    line: 1,
    message: "the first row must name one column “seconds”.",
  }
}

table Heading | text: Str {
  seconds     | "seconds"
  capitalized | " Seconds"
  misnamed    | "waited"
  blank       | ""
  x           | "x"
}

data Column { heading: Heading, cell: Seconds? }
type Columns = List<Column> where it.size <= 3

test "a city loads just when it's clear where its seconds are, and then has them" (extra: Columns) {
  headings = extra.map(column => ",{column.heading.text}").join("")
  cells = extra.map(column => ",{column.cell.map(it => "{it}") else ""}").join("")
  named = extra.filter(column => column.heading is :seconds | :capitalized)
  is_clear = not extra.any(column => column.heading == :x)
    and (named.size == 1 or (named.is_empty() and extra.all(column => column.cell is none)))

  city = read_city("kind,name,x,y{headings}\nrider,Ana,1,2{cells}\ndriver,C1,3,4{cells}") catch _ {
    expect not is_clear
    return
  }

  seconds = named.first()?.cell else 0
  expect is_clear
  expect city
    == City { riders: [rider("Ana", 1, 2, seconds)], drivers: [driver("C1", 3, 4, seconds)] }
}

test "a name is trimmed after a spreadsheet's mark is taken off" {
  name = each("' 9", "'\u{feff}9")
  expect read_city("kind,name,x,y\nrider,{name},0,0").riders[0].name == "9"
}

test "a name may have 40 characters, and no more" {
  (kind, letter) = (each("rider", "driver"), each("a", "é"))
  expect city_mistake("rider,Ana,0,0\n{kind},{letter.repeat(40)},1,1") == "none"
  expect city_mistake("rider,Ana,0,0\n{kind},{letter.repeat(41)},1,1")
    == "Line 3: a name must have 1 to 40 characters."
}

test "a city may have 500 riders, and no more" {
  rows = List.filled_by(500, n => "rider,R{n},1,1\n").join("")
  expect city_mistake(rows) == "none"
  expect city_mistake("{rows}rider,Last,1,1") == "Line 502: a city can have at most 500 riders."
}

test "a rider who is left out of a plan, or left blank, has no driver" {
  plan = read_plan("rider,driver\nCy,C2\nAna,\nBen\n", small_town().city)
  expect plan == plan_of([none, none, 1, none, none, none, none, none, none, none])
}

test "a plan is read though its comments have line breaks and semicolons" {
  text = "rider,driver,comment\nAna,C2,\"late;\nrain; jam\"\nBen,C1,\"a;\nb; c\""
  expect read_plan(text, small_town().city).drivers[..2] == [some(1), some(0)]
}

test "a mistake in a plan is reported with its line" {
  expect plan_mistake("") == "Line 1: the first row must name one column “rider”."
  expect plan_mistake("rider,driver,driver")
    == "Line 1: the first row must name one column “driver”."
  expect plan_mistake("rider,driver\n,C1") == "Line 2: the rider is missing."
  expect plan_mistake("rider,driver\nZed,C1") == "Line 2: the city has no rider called Zed."
  expect plan_mistake("rider,driver\nAna,C99") == "Line 2: the city has no driver called C99."
  expect plan_mistake("rider,driver\nAna,\nAna,C2") == "Line 3: Ana is listed twice."
  expect plan_mistake("rider,driver\nAna,C1\nBen,C1") == "Line 3: C1 is already sent to Ana."
}

// There are few names, so that generated rows often repeat one.
type Few = Size where it < 5
data Pairing { rider: Few, driver: Few? }
type Pairings = List<Pairing> where it.size <= 6

test "a plan loads just when it repeats nobody, and then says what its rows say" (rows: Pairings) {
  city = City {
    riders: List.filled_by(5, n => rider("R{n}", 0, 0, 0)),
    drivers: List.filled_by(5, n => driver("D{n}", 0, 0, 0)),
  }

  lines = rows.map(row => "{row.driver.map(it => "D{it}") else ""},R{row.rider}\n")
  drivers = rows.filter_map(row => row.driver)
  repeats_nobody =
    Set.of(rows.map(row => row.rider)).size == rows.size and Set.of(drivers).size == drivers.size
  plan = read_plan("driver,rider\n{lines.join("")}", city) catch _ {
    expect not repeats_nobody
    return
  }

  expect repeats_nobody and plan.drivers.count(it => it is not none) == drivers.size
  for row in rows {
    expect plan.drivers[row.rider] == row.driver.map(it => Size(it))
  }
}

test "what's written reads back" (wishes: List<Wish>, seed: u16) {
  if wishes.is_empty() { return }
  study = study_from(wishes, seed)
  plan = study.untangled.plans.new_plan
  expect read_city(write_city(study.city)) == study.city
  expect read_plan(write_plan(plan, study.city), study.city) == plan
}

test "an awkward name reads back, and can't run as a formula" {
  name = each("=1+1", "'=1", "a;b;c;d;e", "Lee, \"Jo\"", "-", "Zoë")
  city = City { riders: [rider(name, 0, 0, 0)], drivers: [driver(name, 1, 1, 0)] }
  expect read_city(write_city(city)) == city
  expect read_plan(write_plan(plan_of([0]), city), city) == plan_of([0])
  expect not write_plan(plan_of([0]), city).contains("\n=")
}

// A cell that holds a small sheet of its own.
data Inset { separator: Few, rows: Few, columns: Few }
type Insets = List<Inset> where 1 <= it.size <= 5

fn Inset.text(self) -> Text {
  row = List.filled(@columns % 3 + 1, "x".text()).join([",", ";", "\t", "|", "\""][@separator])
  List.filled(@rows + 1, row).join("\n")
}

test "no cell changes how its sheet is split" (insets: Insets, choice: u8) {
  names = List.filled_by(insets.size, n => "{n}{insets[n].text()}")
  city = City {
    riders: names.map(name => rider(name, 0, 0, 0)),
    drivers: names.map(name => driver(name, 1, 1, 0)),
  }

  plan = plan_of(List.filled_by(names.size, n => some(Size(n))))
  expect read_city(write_city(city)) == city and read_plan(write_plan(plan, city), city) == plan

  marks: List<csv.Separator> = [',', ';', '\t', '|']
  var sheet = csv.Writer.for_programs(marks[choice % 4])
  sheet.write_row(["rider", "driver", names[0]])
  for name in names { sheet.write_row([name, name, name]) }
  expect read_plan(sheet.take_text(), city) == plan
}

test "no text makes the readers panic" (text: Text) {
  _ = city_mistake(text)
  _ = plan_mistake("rider,driver\n{text}")
}
