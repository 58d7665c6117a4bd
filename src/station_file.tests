import random
import ./input { Mistake }

const layout = """
  margin 90s  # on every section
  lines Main
  sections A B

  platform 1 12 cars
  siding S 8 cars
  path M1 between Main and 1 takes 1m via A B
  path 1S from 1 to S takes 45s via B
  """

fn describe_paths(station: Station) -> List<Text> {
  station.paths.map(path => {
    via = path.via.map(section => station.places[section].name).join(" ")
    "{path.name} {station.places[path.from].name}>{station.places[path.to].name} {path.takes} {via}"
  })
}

test "a station is read, and a path between two places goes both ways" {
  station = parse(layout)
  expect (station.margin, station.dwell, station.layover) == (90, 180, 1800)
  expect station.places.map(place => place.kind)
    == [:line, :section, :section, :platform(12), :siding(8)]
  expect describe_paths(station) == ["M1 Main>1 60 A B", "M1 1>Main 60 A B", "1S 1>S 45 B"]
}

test "the dwell and the layover can be set" {
  station = parse("{layout}\ndwell 2m\nlayover 1h")
  expect (station.dwell, station.layover) == (120, 3600)
}

test "the turnround is 10 minutes unless it's set" {
  expect parse(layout).turnround == 600
  expect parse("{layout}\nturnround 90s").turnround == 90
  expect mistake_in("turnround 7") == "\"7\" isn't a time such as 90s, 3m or 1h"
  expect parse("turnround 7m\nturnround 7m") fails Mistake {
    line_number: 2,
    message: "the turnround is given twice",
  }
}

test "full-width text, CR LF and a byte-order mark are understood" {
  typed = "\u{feff}" + layout.replace("\n", "\r\n").replace("platform 1 12", "platform　１　１２")
  expect parse(typed) == parse(layout)
}

test "the margin has no default" {
  expect parse("lines Main") fails Mistake { line_number: none, .. }
}

fn mistake_in(statement: Str) -> Text {
  _ = parse("{layout}\n{statement}") catch mistake {
    expect mistake.line_number == 9
    return mistake.message
  }

  "no mistake"
}

test "each mistake is named with its line" {
  expect mistake_in("track 2").starts_with("\"track\" isn't one of margin, ")
  expect mistake_in("margin 1m") == "the margin is given twice"
  expect mistake_in("dwell 60") == "\"60\" isn't a time such as 90s, 3m or 1h"
  expect mistake_in("platform 2") == "expected \"platform NAME 12 cars\""
  expect mistake_in("platform 2 0 cars") == "\"0\" isn't a number of cars from 1 to 9999"
  expect mistake_in("siding A 4 cars") == "A is declared twice"
  expect mistake_in("lines \u{1b}[2J") == "a name has a control character in it"
}

test "a path has to make sense" {
  expect mistake_in("path M1 from Main to 1 takes 1m via A") == "path M1 is declared twice"
  expect mistake_in("path P from Main to 1 takes 1m via C") == "C isn't declared above this line"
  expect mistake_in("path P from Main to 1 takes 1m via").starts_with("expected \"path NAME")
  expect mistake_in("path P from Main to 1 takes 0s via A") == "a path has to take at least 1s"
  expect mistake_in("path P from Main to S takes 1m via A")
    == "a path has to join a platform to a line or a siding"
  expect mistake_in("path P from 1 to S takes 1m via Main") == "Main is a line, not a track section"
  expect mistake_in("path P from 1 to S takes 1m via S").starts_with("S is an end of the path")
}

test "a # in a name doesn't cut a path's sections short" {
  numbered = "{layout}\nsections SW#1 SW#2\npath P from Main to 1 takes 1m via SW#1 A"
  expect parse(numbered) fails Mistake { line_number: 9, .. }
}

// Distinct names, some with punctuation at their start, in the middle or at their end.
fn drawn_names(edit rng: random.Rng) -> List<Text> {
  marks: List<Text> = ["#", "＃", "##", "-", "/", "//", ";", ",", ":", "\"", "(", "\\", "+", "号"]
  var names = List<Text>()
  for number in 0..rng.between(1, 5) {
    var name = "W{number}"
    if rng.chance(0.3) { name.insert(rng.below(3), marks[rng.below(marks.size)]) }
    names.push(name)
  }

  names
}

test "a path has every section that was written, or else the file is refused" (seed: u32) {
  var rng = random.new(seed)
  names = drawn_names(edit rng)
  comment = each("", " #", " # A B", "　＃　see #21")
  text = """
    #path Q from Main to 1 takes 1m via A
    {layout}
    sections {names.join(" ")}{comment}
    path P from Main to 1 takes 1m via A {names.join(" ")} B{comment}
    """
  has_hash = names.any(name => name.has('#') or name.contains("＃"))
  station = parse(text) catch mistake {
    expect has_hash and mistake.line_number == 10
    return
  }

  expect describe_paths(station)[3..] == ["P Main>1 60 A {names.join(" ")} B"]
}
