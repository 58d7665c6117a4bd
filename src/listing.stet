// The plan as a table, with a row for each move in order of time.
import unicode
import ./clock
import ./itinerary { Move, Stop, Trip }
import ./plan { Entry, Plan }
import ./station { Station }
import ./timetable { Train }
import ./turn { Turn }

// The time is when the cars reach or leave the platform.
data Row { time: Int, train: Text, cars: Int, move: Move, is_inbound: Bool, notes: List<Text> = [] }

pub fn format(plan: Plan) -> Text {
  format_rows(plan.station, collect_rows(plan.station, plan.entries))
}

// The moves of one offer, with a note on each train whose time isn't the published one.
pub fn format_offer(plan: Plan, amended: Plan, turn: Size) -> Text {
  var rows = collect_rows(amended.station, [amended.entries[turn]])
  for train in plan.entries[turn].turn.trains {
    is_inbound = train.event is :arrive
    edit row = rows.first_where(row => row.train == train.name and row.is_inbound == is_inbound)
      else panic("the offer has each of the turn's trains")
    minutes = (row.time - train.time) / 60
    if minutes == 0 { continue }
    direction = if minutes > 0 { "later" } else { "earlier" }
    row.notes.push("{minutes.abs()} min {direction} than {clock.format_time(train.time)}")
  }

  format_rows(amended.station, rows)
}

fn format_rows(station: Station, rows: [Row]) -> Text {
  var cells: List<List<Text>> = [["Time", "Train", "Cars", "Move", "Platform", "Path", "Notes"]]
  for row in rows { cells.push(row.cells(station)) }
  unicode.format_table(cells, [:left, :left, :right, :left, :left, :left, :left])
}

fn collect_rows(station: Station, entries: [Entry]) -> List<Row> {
  proved require every entry in entries {
    if entry.stops is some(stops) { stops.size == entry.turn.trains.size }
  }

  claim every entry in entries { has_rows_for(result, entry) }

  var rows = List<Row>()
  for at, entry in entries {
    stops = entry.stops else continue
    for index, stop in stops {
      invariant every done in entries[..at] { has_rows_for(rows, done) }
      invariant every done in 0..index { has_row(rows, entry.turn.trains[done], stops[done]) }

      rows.push(train_row(station, entry.turn, index, stop))
      if stop.trip is some(trip) { rows.append(trip_rows(entry.turn, index, trip)) }
    }
  }

  rows.sort_by(row => row.time)
  rows
}

// Each train that's placed has a row, with its published time and length, and its planned move.
spec fn has_rows_for(rows: [Row], entry: Entry) -> Bool {
  if entry.stops is some(stops) {
    stops.size == entry.turn.trains.size
      and every index, train in entry.turn.trains { has_row(rows, train, stops[index]) }
  }
}

spec fn has_row(rows: [Row], train: Train, stop: Stop) -> Bool {
  any row in rows {
    row.train == train.name
      and row.time == train.time
      and row.cars == train.cars
      and row.is_inbound == (train.event is :arrive)
      and row.move == stop.move
  }
}

fn train_row(station: Station, turn: Turn, index: Size, stop: Stop) -> Row {
  train = turn.trains[index]
  is_inbound = train.event is :arrive
  var notes = List<Text>()
  if is_inbound {
    waiting = turn.cars_after(index)
    if waiting > 0 { notes.push("joins {waiting.with_noun("car", "cars")}") }
  } else {
    notes.push("formed from {train.formed_from.join("+")}")
    remaining = turn.cars_after(index + 1)
    if remaining > 0 {
      notes.push("leaves {remaining.with_noun("car", "cars")} behind")
    }
  }

  if train.usual is some(usual) and usual != stop.platform {
    notes.push("MOVED from platform {station.places[usual].name}")
  }

  Row { time: train.time, train: train.name, cars: train.cars, move: stop.move, is_inbound, notes }
}

fn trip_rows(turn: Turn, index: Size, trip: Trip) -> List<Row> {
  out = Row {
    time: trip.out.start,
    train: turn.title(),
    cars: turn.cars_after(index + 1),
    move: trip.out,
    is_inbound: false,
    notes: ["to siding"],
  }

  [
    out,
    Row { ..out, time: trip.back.end, move: trip.back, is_inbound: true, notes: ["from siding"] },
  ]
}

fn Row.cells(self, station: Station) -> List<Text> {
  path = station.paths[@move.path]
  (direction, far_end, platform) = if @is_inbound {
    ("in from", path.from, path.to)
  } else {
    ("out to", path.to, path.from)
  }

  [
    clock.format_time(@time),
    @train,
    "{@cars}",
    "{direction} {station.places[far_end].name}",
    station.places[platform].name,
    path.name,
    @notes.join(", "),
  ]
}
