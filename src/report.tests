// These tests read the printed report on drawn timetables, as staff would. They never see the Plan.
import random
import ./clock
import ./planner
import ./station { PlaceId, Station, TrackPath }
import ./timetable { Train }
import ./worlds

data Case { station: Station, trains: List<Train>, options: chart.Options, report: Text }

// A drawn world, with each of its seconds stretched to as much as several minutes.
fn drawn_case(seed: Int, style: worlds.Style) -> Case {
  small = worlds.draw(seed, 7, style)
  var rng = random.stream(seed, 1)
  stretch = rng.choice([20, 45, 60, 61, 150, 420]) else panic("there are choices")
  start =
    rng.choice([0, 9 * 3600 + rng.below(3600), 23 * 3600 + 3000]) else panic("there are choices")
  worlds.World { station, turns } =
    worlds.stretched(small, stretch, origin: small.turns[0].first_time(), start: start)
  options = chart.Options { width: rng.between(10, 70), shows_sections: rng.chance(0.5) }
  report = format(planner.make_plan(station, turns, 1), options)
  Case { station, trains: turns.flat_map(turn => turn.trains), options, report }
}

// Each drawn train's name, and so each turn's title, ends with the number of its turn.
fn turn_of(name: Str) -> Text { name.last_bytes(1) }

// A line's cells and their columns. Two or more spaces come between cells.
fn cells_of(line: Str) -> List<(Int, Text)> {
  var cells = List<(Int, Text)>(), column = 0
  for part in line.split_text("  ") {
    if not part.is_blank() {
      cells.push((column + part.size - part.trim_start().size, part.trim()))
    }

    column += part.size + 2
  }

  cells
}

fn read_time(text: Str) -> Int {
  if text.strip_prefix("-") is some(rest) { return -read_time(rest) }
  clock.parse_time(text) else panic("{text} isn't a time")
}

// A row of the table of moves.
data Listed {
  time: Int,
  train: Text,
  cars: Int,
  is_inbound: Bool,
  far_end: PlaceId,
  platform: PlaceId,
  path: TrackPath,
  notes: Text,
}

fn Listed.start(self) -> Int {
  if @is_inbound { @time - @path.takes } else { @time }
}

fn Listed.end(self) -> Int { @start() + @path.takes }

fn Case.place(self, name: Str) -> PlaceId { @station.find(name) else panic("no place is {name}") }

fn Case.is_line(self, place: PlaceId) -> Bool { @station.places[place].kind is :line }

fn Case.text_after(self, heading: Str) -> Text { @report.cut_text("{heading}\n").1 else "" }

fn Case.table(self) -> List<Listed> {
  @text_after("PLAN").cut_text("\n\n").0.lines()[1..].map(line => {
    cells = cells_of(line).map(cell => cell.1)
    is_inbound = cells[3].starts_with("in from ")
    far_end = @place(cells[3].trim_prefix(if is_inbound { "in from " } else { "out to " }))
    platform = @place(cells[4])
    ends = if is_inbound { (far_end, platform) } else { (platform, far_end) }
    Listed {
      time: read_time(cells[0]),
      train: cells[1],
      cars: cells[2].to_int() else panic("{line} has no length"),
      is_inbound,
      far_end,
      platform,
      path: @station.paths.first_where(
        path => path.name == cells[5] and (path.from, path.to) == ends
      ) else panic("{line} has no such path"),
      notes: cells.get(6) else "",
    }
  })
}

// The trains in the headings of the turns that are left out.
fn Case.left_out_names(self) -> List<Text> {
  headings =
    @text_after("LEFT OUT").lines().filter(line => line.has('(') and not line.starts_with(" "))
  headings.flat_map(
    line => line.cut('(').0.replace(" > ", " ").replace("+", " ").words().map(name => "{name}")
  )
}

test "each train is in the table as published, or else is listed as left out" (seed: u32) {
  case = drawn_case(seed, each(worlds.Style.all))
  (table, left_out) = (case.table(), case.left_out_names())
  placed = table.filter(row => case.is_line(row.far_end))
  expect table.map(row => row.time).is_sorted()
  expect (placed.map(row => row.train) + left_out).sorted()
    == case.trains.map(train => train.name).sorted()

  var moved = 0
  for train in case.trains {
    row = placed.first_where(row => row.train == train.name) else continue
    expect (row.time, row.cars, row.far_end) == (Int(train.time), Int(train.cars), train.line)
    expect row.is_inbound == (train.event is :arrive)
    expect row.is_inbound or row.notes.starts_with("formed from {train.formed_from.join("+")}")
    if train.usual is some(usual) and usual != row.platform {
      expect row.notes.ends_with("MOVED from platform {case.station.places[usual].name}")
      moved += 1
    } else {
      expect not row.notes.contains("MOVED")
    }
  }

  expect case.report.lines().last_items(4)[..3] == [
    "Placed {placed.size} of {case.trains.size} trains.",
    "Moved from their usual platforms: {moved}",
    "Trips to a siding: {(table.size - placed.size) / 2}",
  ]
}

test "the table's lengths and notes agree with the cars that it has brought in" (seed: u32) {
  case = drawn_case(seed, each(worlds.Style.all))
  for _, rows in case.table().group_by(row => turn_of(row.train)) {
    var standing = 0
    for row in rows {
      if not case.is_line(row.far_end) {
        expect row.cars == standing
        expect row.notes == if row.is_inbound { "from siding" } else { "to siding" }
      } else if row.is_inbound {
        expect row.notes.contains("joins") == (standing > 0)
        expect standing == 0 or row.notes.contains("joins {standing} car")
        standing += row.cars
      } else {
        standing -= row.cars
        expect row.notes.contains("leaves") == (standing > 0)
        expect standing == 0 or row.notes.contains("leaves {standing} car")
      }
    }

    expect standing == 0
  }
}

// A row of the chart on one page, and the labels above it with their columns.
data ChartRow { heading: Text, cells: Text, labels: List<(Int, Text)> }

data ChartPage { first_minute: Int, rows: List<ChartRow> }

// A page's minutes are read from its axis, on which every time has to agree.
fn Case.chart(self) -> List<ChartPage> {
  blocks = @text_after("OCCUPATION").cut_text("\n\nPLAN\n").0.split_text("\n\n").list()
  blocks[1..].map(block => {
    lines = block.lines()
    indent = lines[lines.size - 1].size - @options.width
    firsts = cells_of(lines[0][indent..]).map(((column, time)) => read_time(time) / 60 - column)
    expect Set.of(firsts).size == 1

    var rows = List<ChartRow>(), labels = List<(Int, Text)>()
    for line in lines[1..] {
      if line.starts_with(" ") {
        labels.append(cells_of(line[indent..]))
      } else {
        rows.push(ChartRow {
          heading: line[..indent].trim(),
          cells: line[indent..],
          labels: labels.sorted(),
        })

        labels.clear()
      }
    }

    ChartPage { first_minute: firsts[0], rows }
  })
}

// A turn's time on one track, from when it sets off there until its last cars have left.
data Visit { track: PlaceId, title: Text, from: Int, to: Int }

fn Case.visits(self, table: [Listed]) -> List<Visit> {
  var visits = List<Visit>()
  for _, rows in table.group_by(row => turn_of(row.train)) {
    runs = rows.filter(row => @is_line(row.far_end)).chunks_by(row => row.is_inbound)
    title = runs.map(run => run.map(row => row.train).join("+")).join(" > ")
    var track = rows[0].platform, from = rows[0].start()
    for row in rows.filter(row => not @is_line(row.far_end)) {
      expect row.train == title and row.path.from == track
      visits.push(Visit { track, title, from, to: row.end() })
      track = row.path.to
      from = row.start()
    }

    visits.push(Visit { track, title, from, to: rows[rows.size - 1].end() })
  }

  visits
}

fn overlaps(from: Int, to: Int, first_minute: Int, minutes: Int) -> Bool {
  from < (first_minute + minutes) * 60 and first_minute * 60 < to
}

// What the chart may show. A minute has room for only one of the moves that share it.
fn Case.symbols(self, table: [Listed], visits: [Visit], place: PlaceId, minute: Int) -> List<Text> {
  moves = table.filter(row => {
    (row.platform == place or row.far_end == place or row.path.via.has(place))
      and overlaps(row.start(), row.end(), minute, 1)
  })

  if not moves.is_empty() {
    return moves.map(row => if not @is_line(row.far_end) {
      "~"
    } else if row.is_inbound {
      ">"
    } else {
      "<"
    })
  }

  if visits.any(visit => visit.track == place and overlaps(visit.from, visit.to, minute, 1)) {
    return ["="]
  }

  [if minute % 10 == 0 { ":" } else { "." }]
}

test "each minute of the chart, and each label, shows what the table of moves says" (seed: u32) {
  case = drawn_case(seed, each(worlds.Style.all))
  table = case.table()
  visits = case.visits(table)
  for page in case.chart() {
    for row in page.rows {
      place = case.place(row.heading.cut(' ').0)
      for column in 0..case.options.width {
        expect case.symbols(table, visits, place, page.first_minute + column)
          .has(row.cells[column..column + 1])
      }

      on_page = visits.filter(visit => {
        visit.track == place
          and overlaps(visit.from, visit.to, page.first_minute, case.options.width)
      })

      labels =
        on_page.map(visit => (max(visit.from.floor_div(60) - page.first_minute, 0), visit.title))
      expect row.labels == labels.sorted()
    }
  }
}

test "the chart has every track, on just the pages where a move starts or ends" (seed: u32) {
  case = drawn_case(seed, each(worlds.Style.all))
  width = case.options.width
  seconds = case.table().flat_map(row => [row.start(), row.end() - 1])
  pages = case.chart()
  expect pages.map(page => page.first_minute)
    == Set.of(seconds.map(second => second.floor_div(60 * width) * width)).keys().sorted()

  var headings = List<Text>()
  for place in case.station.places {
    if place.kind is :platform(cars) | :siding(cars) { headings.push("{place.name} ({cars})") }
  }

  if case.options.shows_sections { headings.extend(["T0", "T1", "T2", "T3", "T4"]) }
  for page in pages { expect page.rows.map(row => row.heading) == headings }
}
