// The published arrivals and departures, and the CSV file that lists them.
import csv
import ./clock { Time }
import ./input { Cars, Mistake }
import ./station { PlaceId, Station }

pub type Event = arrive | depart

// One arrival or one departure.
pub data Train {
  name: Text,
  event: Event,
  time: Time,
  line: PlaceId,
  cars: Cars,
  formed_from: List<Text>,  // the arrivals whose cars a departure takes
  usual: PlaceId?,          // a regular service's platform
  row: Int,                 // its line in the file
}

pub fn Train.is_regular(self) -> Bool { @usual is not none }

pub fn mistake(train: Train, message: Str) -> Mistake { Mistake { line: train.row, message } }

const columns: List<Text> = ["train", "event", "time", "line", "cars", "from", "usual"]

pub fn parse(text: Str, station: Station) -> List<Train> {
  claim if succeeds { has_no_repeats(result) }
  claim if succeeds {
    every train: Train { result.count_of(train) <= 1 }
  }

  read_trains(text, station) catch csv.ParseError(e) {
    fail Mistake { line: e.line, message: "{e.kind.message()}" }
  }
}

// A name stands for one arrival at most, and for one departure.
pub spec fn has_no_repeats(trains: [Train]) -> Bool {
  every later, train in trains {
    every earlier in trains[..later] { earlier.event != train.event or earlier.name != train.name }
  }
}

fn read_trains(text: Str, station: Station) -> List<Train> {
  claim if succeeds { has_no_repeats(result) }

  var reader = csv.named_reader(text, ',')
  reader.rename_columns(name => input.normalize(name).lower_ascii())
  if columns.first_where(column => not reader.names.has(column)) is some(missing) {
    fail Mistake { line: 1, message: "the header has no column called \"{missing}\"" }
  }

  var trains = List<Train>(), seen = Set<(Event, Text)>()
  while reader.next() {
    invariant has_no_repeats(trains)
      and every train in trains { seen.has((train.event, train.name)) }

    if reader.row.all(cell => cell.is_blank()) { continue }  // Spreadsheets save their empty rows.
    train = read_train(reader, station)
    if seen.has((train.event, train.name)) {
      fail Mistake {
        line: train.row,
        message: "{train.name} is listed to {train.event.name} twice",
      }
    }

    seen.add((train.event, train.name))
    trains.push(train)
  }

  trains
}

fn cell(reader: csv.Reader, column: Str) -> Text {
  input.normalize(reader.get(column) else panic("the header has every column"))
}

fn bad_cell(reader: csv.Reader, column: Str, expected: Str) -> Mistake {
  Mistake { line: reader.line, message: "\"{cell(reader, column)}\" isn't {expected}" }
}

fn read_train(reader: csv.Reader, station: Station) -> Train {
  row = reader.line
  name = cell(reader, "train")
  input.check_name(name, row)
  if name.has('+') {
    fail Mistake { line: row, message: "a train's name can't have a + in it" }
  }

  event = Event.from_name(cell(reader, "event").lower_ascii())
    else fail bad_cell(reader, "event", "arrive or depart")
  time = clock.parse_time(cell(reader, "time"))
    else fail bad_cell(reader, "time", "a time such as 9:05 or 24:10:30")
  Train {
    name,
    event,
    time,
    line: read_line(reader, station),
    cars: input.parse_cars(cell(reader, "cars"), row),
    formed_from: read_sources(cell(reader, "from"), event, row),
    usual: read_usual(reader, station),
    row,
  }
}

fn read_line(reader: csv.Reader, station: Station) -> PlaceId {
  if station.find(cell(reader, "line")) is some(line) and station.places[line].kind is :line {
    return line
  }

  fail bad_cell(reader, "line", "one of the station's lines")
}

fn read_usual(reader: csv.Reader, station: Station) -> PlaceId? {
  name = cell(reader, "usual")
  if name.is_empty() { return none }
  if station.find(name) is some(usual) and station.places[usual].kind is :platform(_) {
    return usual
  }

  fail bad_cell(reader, "usual", "one of the station's platforms")
}

fn read_sources(text: Str, event: Event, row: Int) -> List<Text> {
  if event is :arrive {
    if text.is_empty() { return [] }
    fail Mistake { line: row, message: "an arrival has to leave \"from\" empty" }
  }

  if text.is_empty() {
    fail Mistake { line: row, message: "\"from\" has to name the arrivals that form this train" }
  }

  var names = List<Text>()
  for part in text.split('+') {
    name = part.trim()
    input.check_name(name, row)
    if names.has(name) {
      fail Mistake { line: row, message: "\"from\" names {name} twice" }
    }

    names.push(name)
  }

  names
}
