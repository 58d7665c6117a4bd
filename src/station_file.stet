// Reads a station file, which README.md describes.
import ./clock { Seconds }
import ./input { Mistake }
import ./station { Kind, Place, PlaceId, RunningTime, Station, TrackPath }

const default_dwell = 3 * 60
const default_layover = 30 * 60
const default_turnround = 10 * 60

table Statement | form: Str {
  margin        | "margin 90s"
  dwell         | "dwell 3m"
  layover       | "layover 30m"
  turnround     | "turnround 10m"
  lines         | "lines NAME..."
  sections      | "sections NAME..."
  platform      | "platform NAME 12 cars"
  siding        | "siding NAME 12 cars"
  path          | "path NAME from|between PLACE to|and PLACE takes 60s via SECTION..."
}

type Reader { station: Station, settings_seen: Set<Statement> = Set(), line_number: Int = 0 }

pub fn parse(text: Str) -> Station {
  var reader = Reader {
    station: Station {
      places: [],
      paths: [],
      margin: 0,
      dwell: default_dwell,
      layover: default_layover,
      turnround: default_turnround,
    },
  }

  for typed in text.trim_prefix("\u{feff}").lines() { reader.read_statement(typed) }
  if not reader.settings_seen.has(:margin) {
    fail Mistake {
      line_number: none,
      message: "the margin is missing: add a line such as \"margin 90s\"",
    }
  }

  reader.station
}

fn Reader.read_statement(edit self, typed: Str) {
  @line_number += 1
  normalized = input.normalize(typed)
  if normalized.starts_with("#") { return }
  all_words = normalized.words().list()
  words = all_words[..all_words.find("#") else all_words.size]

  // SW#1 or #21 could be a name or a comment, and the wrong guess would drop a path's sections.
  if words.first_where(word => word.has('#')) is some(word) {
    fail @mistake("\"{word}\" can't have a # in it (to begin a comment, put spaces around the #)")
  }

  first = words.first() else return
  statement = Statement.from_name(first) else {
    known = Statement.all.map(statement => statement.name).join(", ")
    fail @mistake("\"{first}\" isn't one of {known}")
  }

  match (statement, words[1..]) {
    (:margin, [length]) => @station.margin = @setting(statement, length)
    (:dwell, [length]) => @station.dwell = @setting(statement, length)
    (:layover, [length]) => @station.layover = @setting(statement, length)
    (:turnround, [length]) => @station.turnround = @setting(statement, length)
    (:lines, [_, ..]) => for name in words[1..] { @add_place(name, :line) }
    (:sections, [_, ..]) => for name in words[1..] { @add_place(name, :section) }
    (:platform, [name, cars, "cars"]) =>
      @add_place(name, :platform(input.parse_cars(cars, @line_number)))
    (:siding, [name, cars, "cars"]) =>
      @add_place(name, :siding(input.parse_cars(cars, @line_number)))
    (:path, [name, "from", from, "to", to, "takes", takes, "via", _, ..]) => {
      @station.paths.push(@path(name, from, to, takes, words[9..]))
    }
    (:path, [name, "between", from, "and", to, "takes", takes, "via", _, ..]) => {
      path = @path(name, from, to, takes, words[9..])
      @station.paths.push(path)
      @station.paths.push(TrackPath { ..path, from: path.to, to: path.from })
    }
    else => fail @mistake("expected \"{statement.form}\"")
  }
}

fn Reader.mistake(self, message: Str) -> Mistake { Mistake { line_number: @line_number, message } }

fn Reader.seconds(self, text: Str) -> Seconds {
  clock.parse_seconds(text) else fail @mistake("\"{text}\" isn't a time such as 90s, 3m or 1h")
}

fn Reader.setting(edit self, statement: Statement, text: Str) -> Seconds {
  if @settings_seen.has(statement) { fail @mistake("the {statement.name} is given twice") }
  @settings_seen.add(statement)
  @seconds(text)
}

fn Reader.add_place(edit self, name: Str, kind: Kind) {
  input.check_name(name, @line_number)
  if @station.find(name) is not none { fail @mistake("{name} is declared twice") }
  @station.places.push(Place { name, kind })
}

// Names have to be declared, or a misspelled section would hide a conflict.
fn Reader.place(self, name: Str) -> PlaceId {
  @station.find(name) else fail @mistake("{name} isn't declared above this line")
}

table can_be_joined(from: Kind, to: Kind) -> Bool {
  :platform(_)        | :line or :siding(_) => true
  :line or :siding(_) | :platform(_)        => true
  _                   | _                   => false
}

fn Reader.path(self, name: Str, from: Str, to: Str, takes: Str, via: [Str]) -> TrackPath {
  input.check_name(name, @line_number)
  if @station.paths.any(path => path.name == name) {
    fail @mistake("path {name} is declared twice")
  }

  path = TrackPath {
    name,
    from: @place(from),
    to: @place(to),
    via: via.map(section => @place(section)),
    takes: RunningTime.of(@seconds(takes)) else fail @mistake("a path has to take at least 1s"),
  }

  if not can_be_joined(@station.places[path.from].kind, @station.places[path.to].kind) {
    fail @mistake("a path has to join a platform to a line or a siding")
  }

  for section in path.via {
    place = @station.places[section]
    if place.kind is :line { fail @mistake("{place.name} is a line, not a track section") }
    if section == path.from or section == path.to {
      fail @mistake("{place.name} is an end of the path, so leave it out after \"via\"")
    }
  }

  path
}
