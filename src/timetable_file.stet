// Reads a timetable's CSV file, which README.md describes.
import csv
import ./clock
import ./input { Mistake }
import ./quotes
import ./station { PlaceId, Station }
import ./timetable { Event, Train }

// A column that isn't needed may be missing, which is the same as its being empty throughout.
table Column | is_needed: Bool {
  train      | true
  event      | true
  time       | true
  line       | true
  cars       | true
  from       | true
  usual      | true
  fixed      | false
  leeway     | false
}

// `width` also counts the columns that are ignored.
data Header { width: Size, positions: Map<Column, Size> }

// The leeway column is ignored like any other, unless it's asked for.
pub fn parse(text: Str, station: Station, reads_leeway: Bool = false) -> List<Train> {
  claim if succeeds { has_no_repeats(result) }
  claim if succeeds {
    every train: Train { result.count_of(train) <= 1 }
  }

  read_trains(text, station, reads_leeway) catch csv.ParseError(e) {
    fail Mistake { line_number: e.line, message: "{e.kind.message()}" }
  }
}

// A name stands for one arrival at most, and for one departure.
pub spec fn has_no_repeats(trains: [Train]) -> Bool {
  every later, train in trains {
    every earlier in trains[..later] { earlier.event != train.event or earlier.name != train.name }
  }
}

fn read_trains(text: Str, station: Station, reads_leeway: Bool) -> List<Train> {
  claim if succeeds { has_no_repeats(result) }

  var reader = csv.reader(text, ',')
  columns = Column.all.filter(column => column is not :leeway or reads_leeway)
  header = read_header(edit reader, columns)

  var trains = List<Train>(), seen = Set<(Event, Text)>()
  while reader.next() {
    invariant has_no_repeats(trains)
      and every train in trains { seen.has((train.event, train.name)) }

    if reader.row.all(cell => cell.is_blank()) { continue }  // Spreadsheets save their empty rows.
    quotes.check(:row, reader.row, header.width, reader.line)
    if reader.row.size != header.width {
      fail csv.ParseError { line: reader.line, kind: :wrong_cell_count }
    }

    row = Row { header, cells: reader.row, line_number: reader.line }
    train = read_train(row, station)
    if seen.has((train.event, train.name)) {
      fail Mistake {
        line_number: train.line_number,
        message: "{train.name} is listed to {train.event.name} twice",
      }
    }

    seen.add((train.event, train.name))
    trains.push(train)
  }

  trains
}

// csv.named_reader would refuse any repeated name, even of a column that isn't needed.
fn read_header(edit reader: csv.Reader, columns: [Column]) -> Header {
  _ = reader.next()  // An empty file leaves the row empty.
  quotes.check(:header, reader.row, reader.row.size, reader.line)
  headings = reader.row.map(name => input.normalize(name).lower_ascii())
  var positions = Map<Column, Size>()
  for column in columns {
    count = headings.count(heading => heading == column.name)
    if count > 1 or (count == 0 and column.is_needed) {
      amount = if count == 0 { "no" } else { "more than one" }
      message = "the header has {amount} column called \"{column.name}\""
      fail Mistake { line_number: reader.line, message }
    }

    if headings.find(column.name) is some(position) { positions[column] = position }
  }

  Header { width: headings.size, positions }
}

data Row { header: read Header, cells: [Text], line_number: Int }

fn Row.cell(self, column: Column) -> Text {
  position = @header.positions.get(column) else return ""
  input.normalize(@cells[position])
}

fn Row.bad_cell(self, column: Column, expected: Str) -> Mistake {
  Mistake { line_number: @line_number, message: "\"{@cell(column)}\" isn't {expected}" }
}

fn read_train(row: Row, station: Station) -> Train {
  name = row.cell(:train)
  input.check_name(name, row.line_number)
  if name.has('+') {
    fail Mistake { line_number: row.line_number, message: "a train's name can't have a + in it" }
  }

  event = Event.from_name(row.cell(:event).lower_ascii())
    else fail row.bad_cell(:event, "arrive or depart")
  time = clock.parse_time(row.cell(:time))
    else fail row.bad_cell(:time, "a time such as 9:05 or 24:10:30")
  Train {
    name,
    event,
    time,
    line: read_line(row, station),
    cars: input.parse_cars(row.cell(:cars), row.line_number),
    formed_from: read_sources(row.cell(:from), event, row.line_number),
    usual: read_platform(row, station, :usual, "one of the station's platforms"),
    fixed: read_platform(
      row,
      station,
      :fixed,
      "one of the station's platforms, as \"fixed\" has to be",
    ),
    leeway: read_leeway(row),
    line_number: row.line_number,
  }
}

fn read_line(row: Row, station: Station) -> PlaceId {
  if station.find(row.cell(:line)) is some(line) and station.places[line].kind is :line {
    return line
  }

  fail row.bad_cell(:line, "one of the station's lines")
}

fn read_platform(row: Row, station: Station, column: Column, expected: Str) -> PlaceId? {
  name = row.cell(column)
  if name.is_empty() { return none }
  if station.find(name) is some(platform) and station.places[platform].kind is :platform(_) {
    return platform
  }

  fail row.bad_cell(column, expected)
}

fn read_leeway(row: Row) -> Size? {
  text = row.cell(:leeway)
  if not text.bytes.all(byte => byte.is_digit()) {
    fail row.bad_cell(:leeway, "a leeway in whole minutes, such as 0 or 5")
  }

  // An empty cell is no cap, and nor is a number that's too large to hold.
  Size.of(try text.parse_digits(10))
}

fn read_sources(text: Str, event: Event, line_number: Int) -> List<Text> {
  if event is :arrive {
    if text.is_empty() { return [] }
    fail Mistake { line_number, message: "an arrival has to leave \"from\" empty" }
  }

  if text.is_empty() {
    fail Mistake { line_number, message: "\"from\" has to name the arrivals that form this train" }
  }

  var names = List<Text>()
  for part in text.split('+') {
    name = part.trim()
    input.check_name(name, line_number)
    if names.has(name) {
      fail Mistake { line_number, message: "\"from\" names {name} twice" }
    }

    names.push(name)
  }

  names
}
