// The plan as a table, with a row for each move in order of time.
import unicode
import ./clock
import ./itinerary { Move, Stop, Trip }
import ./plan { Plan }
import ./station { Station }
import ./turn { Turn }

// The time is when the cars reach or leave the platform.
data Row { time: Int, train: Text, cars: Int, move: Move, is_inbound: Bool, notes: List<Text> = [] }

pub fn format(plan: Plan) -> Text {
  var rows = List<Row>()
  for entry in plan.entries {
    stops = entry.stops else continue
    for index, stop in stops {
      rows.push(train_row(plan.station, entry.turn, index, stop))
      if stop.trip is some(trip) { rows.append(trip_rows(entry.turn, index, trip)) }
    }
  }

  rows.sort_by(row => row.time)
  var cells: List<List<Text>> = [["Time", "Train", "Cars", "Move", "Platform", "Path", "Notes"]]
  for row in rows { cells.push(row.cells(plan.station)) }
  unicode.format_table(cells, [:left, :left, :right, :left, :left, :left, :left])
}

fn train_row(station: Station, turn: Turn, index: Size, stop: Stop) -> Row {
  train = turn.trains[index]
  is_inbound = train.event is :arrive
  var notes = List<Text>()
  if is_inbound {
    waiting = turn.cars_after(index)
    if waiting > 0 { notes.push("joins {waiting.with_noun("car", "cars")}") }
  } else {
    notes.push("formed from {train.formed_from.join("+")}")
    remaining = turn.cars_after(index + 1)
    if remaining > 0 {
      notes.push("leaves {remaining.with_noun("car", "cars")} behind")
    }
  }

  if train.usual is some(usual) and usual != stop.platform {
    notes.push("MOVED from platform {station.places[usual].name}")
  }

  Row { time: train.time, train: train.name, cars: train.cars, move: stop.move, is_inbound, notes }
}

fn trip_rows(turn: Turn, index: Size, trip: Trip) -> List<Row> {
  out = Row {
    time: trip.out.start,
    train: turn.title(),
    cars: turn.cars_after(index + 1),
    move: trip.out,
    is_inbound: false,
    notes: ["to siding"],
  }

  [
    out,
    Row { ..out, time: trip.back.end, move: trip.back, is_inbound: true, notes: ["from siding"] },
  ]
}

fn Row.cells(self, station: Station) -> List<Text> {
  path = station.paths[@move.path]
  (direction, far_end, platform) = if @is_inbound {
    ("in from", path.from, path.to)
  } else {
    ("out to", path.to, path.from)
  }

  [
    clock.format_time(@time),
    @train,
    "{@cars}",
    "{direction} {station.places[far_end].name}",
    station.places[platform].name,
    path.name,
    @notes.join(", "),
  ]
}
