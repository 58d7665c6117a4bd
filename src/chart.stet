// The occupation chart: a row for each track, and a column for each minute.
import unicode
import ./clock
import ./itinerary { Move }
import ./plan { Plan }
import ./station { Place, PlaceId, Station }

pub type Minutes = Int where 10 <= it <= 24 * 60

pub data Options { width: Minutes, shows_sections: Bool }

const tick_minutes = 10

table Mark  | symbol: Str | meaning: Str {
  arriving  | ">"         | "arriving"
  standing  | "="         | "standing"
  departing | "<"         | "departing"
  shunting  | "~"         | "moving to or from a siding"
}

// Every minute from `first` to `last` that a hold touches.
data Bar { first: Int, last: Int, mark: Mark }

data Label { first: Int, last: Int, text: Text }

// Later bars are drawn over earlier ones.
data Row { bars: List<Bar> = [], labels: List<Label> = [] }

pub fn format(plan: Plan, options: Options) -> Text {
  station = plan.station
  rows = collect_rows(plan)
  var shown = List<PlaceId>()
  for id: PlaceId, place in station.places {
    if place.is_track() { shown.push(id) }
  }

  for id: PlaceId, place in station.places {
    if options.shows_sections and place.kind is :section { shown.push(id) }
  }

  indent = (shown.map(id => unicode.display_width(heading(station.places[id]))).max() else 0) + 2
  var text = Mark.all.map(mark => "{mark.symbol} {mark.meaning}").join("   ") + "\n"
  for page in pages(rows.items, options.width) {
    text.add("\n{" ".repeat(indent)}{page.axis()}\n")
    for id in shown {
      for line in page.label_lines(rows[id].labels) { text.add("{" ".repeat(indent)}{line}\n") }
      text.add(
        "{unicode.pad_end(heading(station.places[id]), indent)}{page.bar_line(rows[id].bars)}\n"
      )
    }
  }

  text
}

fn heading(place: Place) -> Text {
  match place.kind {
    :platform(cars) | :siding(cars) => "{place.name} ({cars})"
    :line | :section => place.name
  }
}

fn collect_rows(plan: Plan) -> SideTable<PlaceId, Row> {
  station = plan.station
  var rows = SideTable<PlaceId, Row>.filled(station.places, Row {})
  for entry in plan.entries {
    stops = entry.stops else continue
    var previous_track: PlaceId? = none
    for stay in itinerary.stays(stops) {
      hold = stay.hold()
      whole = Bar.covering(hold.from, hold.to, :standing)
      edit row = rows[stay.track]
      row.bars.extend([whole, move_bar(station, stay.entering), move_bar(station, stay.leaving)])

      // Stays on one track, as before and after a division, share a label.
      if previous_track == stay.track {
        row.labels[row.labels.size - 1].last = whole.last
      } else {
        row.labels.push(Label { first: whole.first, last: whole.last, text: entry.turn.title() })
      }

      previous_track = stay.track
    }

    for move in itinerary.moves(stops) {
      for section in station.paths[move.path].via {
        rows[section].bars.push(move_bar(station, move))
      }
    }
  }

  for edit row in rows.items {
    row.bars.sort_by(bar => bar.mark is not :standing)
    row.labels.sort_by(label => label.first)
  }

  rows
}

fn Bar.covering(from: Int, to: Int, mark: Mark) -> Bar {
  Bar { first: from.floor_div(60), last: (to - 1).floor_div(60), mark }
}

fn move_bar(station: Station, move: Move) -> Bar {
  path = station.paths[move.path]
  mark: Mark = match (station.places[path.from].kind, station.places[path.to].kind) {
    (:line, _) => :arriving
    (_, :line) => :departing
    else => :shunting
  }

  Bar.covering(move.start, move.end, mark)
}

data Page { first: Int, width: Minutes }

// A page in which nothing starts or stops moving is skipped.
fn pages(rows: [Row], width: Minutes) -> List<Page> {
  var numbers = Set<Int>()
  for row in rows {
    for bar in row.bars {
      numbers.extend([bar.first.floor_div(width), bar.last.floor_div(width)])
    }
  }

  numbers.keys().sorted().map(number => Page { first: number * width, width })
}

fn Page.axis(self) -> Text {
  var line = ""
  for column in 0..@width {
    minute = @first + column
    if minute % tick_minutes != 0 { continue }
    line = "{line.pad_end(column)}{clock.format_time(minute * 60)}"
  }

  line
}

fn Page.bar_line(self, bars: [Bar]) -> Text {
  var cells: List<Str> = List.filled_by(@width, column => {
    if (@first + column) % tick_minutes == 0 { ":" } else { "." }
  })

  for bar in bars {
    for minute in max(bar.first, @first)..min(bar.last + 1, @first + @width) {
      cells[minute - @first] = bar.mark.symbol
    }
  }

  cells.join("")
}

// Each label starts above the start of its bar. One that would run into another goes a line higher.
fn Page.label_lines(self, labels: [Label]) -> List<Text> {
  var lines = List<Text>()
  for label in labels {
    if label.last < @first or label.first >= @first + @width { continue }
    column = max(label.first - @first, 0)
    if lines.find_where(line => unicode.display_width(line) + 2 <= column) is some(at) {
      lines[at] = "{unicode.pad_end(lines[at], column)}{label.text}"
    } else {
      lines.push("{" ".repeat(column)}{label.text}")
    }
  }

  lines.reversed()
}
