import random
import ./samples { at, header, small_station }

test "an arrival and a departure are read, and may share a name" {
  station = small_station()
  trains = parse("{header}1M,arrive,9:00,Main,8,,2\n1M,depart,9:10:30,Branch,4,1M + 3M,\n", station)
  expect trains.map(train => (train.name, train.event, Int(train.time), Int(train.cars)))
    == [("1M", :arrive, at("9:00"), 8), ("1M", :depart, at("9:10:30"), 4)]
  expect trains[0].usual == station.find("2") and trains[1].usual is none
  expect station.find("Branch") == trains[1].line
  expect trains[1].formed_from == ["1M", "3M"]
}

test "a spreadsheet's file is read, with its own columns, empty rows and full-width text" {
  text = "\u{feff}Note,Usual,From,Cars,Line,Time,Event,Train\r\n,,,,,,,\r\n"
    + "holiday,,,８,Main,９：００,Arrive, はやぶさ１号 \r\n"
  trains = parse(text, small_station())
  expect trains.map(train => (train.name, Int(train.time), train.line_number))
    == [("はやぶさ1号", 32400, 3)]
}

test "every column is needed, so that a misspelled one isn't ignored" {
  expect parse("train,event,time,line,cars,from,usaul\n", small_station()) fails Mistake {
    line_number: 1,
    message: "the header has no column called \"usual\"",
  }

  expect parse("", small_station()) fails Mistake { .. }
}

fn mistake_in(row: Str) -> Text {
  _ = parse("{header}1M,arrive,9:00,Main,8,,\n{row}\n", small_station()) catch mistake {
    expect mistake.line_number == 3
    return mistake.message
  }

  "no mistake"
}

test "each mistake is named with its line" {
  expect mistake_in("1M,arrive,9:30,Main,8,,") == "1M is listed to arrive twice"
  expect mistake_in(",arrive,9:30,Main,8,,") == "a name is missing"
  expect mistake_in("2+3,arrive,9:30,Main,8,,") == "a train's name can't have a + in it"
  expect mistake_in("2M,pass,9:30,Main,8,,") == "\"pass\" isn't arrive or depart"
  expect mistake_in("2M,arrive,930,Main,8,,").starts_with("\"930\" isn't a time")
  expect mistake_in("2M,arrive,9:30,X,8,,") == "\"X\" isn't one of the station's lines"
  expect mistake_in("2M,arrive,9:30,Main,-8,,").starts_with("\"-8\" isn't a number of cars")
  expect mistake_in("2M,arrive,9:30,Main,8,,S") == "\"S\" isn't one of the station's platforms"
  expect mistake_in("2M,arrive,9:30,Main,8,1M,") == "an arrival has to leave \"from\" empty"
  expect mistake_in("2M,depart,9:30,Main,8,,").starts_with("\"from\" has to name the arrivals")
  expect mistake_in("2M,depart,9:30,Main,8,1M+1M,") == "\"from\" names 1M twice"
  expect mistake_in("2M,depart,9:30") != "no mistake"
}

test "two columns that aren't needed may have the same name" {
  text = "{header.trim()},備考,備考\n1M,arrive,9:00,Main,8,,,holiday,new\n"
  expect parse(text, small_station()).map(train => train.name) == ["1M"]
}

const needed: List<Text> = ["train", "event", "time", "line", "cars", "from", "usual"]

test "a column is ignored unless it repeats a needed one, which is refused" (seed: u32) {
  var rng = random.new(seed), names = copy needed, has_repeat = false
  var cells: List<Text> = ["2M", "depart", "9:00", "Main", "8", "1M", "2"]
  expected = parse("{header}{cells.join(",")}", small_station())
  others: List<Text> = ["note", "Note", " note", "ｎｏｔｅ", "備考", "", " ", "times", "time 2"]
  for _ in 0..rng.below(6) {
    position = rng.between(0, names.size)
    if rng.chance(0.1) {
      names.insert(position, needed[rng.below(needed.size)].upper_ascii())
      has_repeat = true
    } else {
      names.insert(position, others[rng.below(others.size)])
    }

    cells.insert(position, "9:30")
  }

  text = "{names.join(",")}\n{cells.join(",")}"
  if has_repeat {
    expect parse(text, small_station()) fails Mistake { line_number: 1, .. }
  } else {
    expect parse(text, small_station()) == expected
    expect parse("{text},shifted", small_station()) fails Mistake { line_number: 2, .. }
  }
}

fn with_leeway(cell: Str) -> Text { "{header.trim()},Leeway\n1M,arrive,9:00,Main,8,,,{cell}\n" }

fn leeway_of(text: Str) -> Size? { parse(text, small_station(), reads_leeway: true)[0].leeway }

test "a leeway is a whole number of minutes, or empty for no cap" {
  expect leeway_of(with_leeway("0")) == 0 and leeway_of(with_leeway(" ４５ ")) == 45
  expect leeway_of(with_leeway("")) is none and leeway_of(with_leeway("9".repeat(30))) is none
  expect leeway_of("{header}1M,arrive,9:00,Main,8,,") is none
}

test "any other leeway is refused, but only if the column is asked for" {
  cell = each("soon", "-1", "+1", "1.5", "5m", "1 0")
  message = "\"{cell}\" isn't a leeway in whole minutes, such as 0 or 5"
  expect leeway_of(with_leeway(cell)) fails Mistake { line_number: 2, message }
  expect parse(with_leeway(cell), small_station())[0].leeway is none
}

test "two leeway columns are refused, but only if the column is asked for" {
  text = with_leeway("1,2").replace("Leeway", "Leeway,leeway")
  expect leeway_of(text) fails Mistake {
    line_number: 1,
    message: "the header has more than one column called \"leeway\"",
  }

  expect parse(text, small_station())[0].leeway is none
}

fn with_fixed(cell: Str) -> Text { "{header.trim()},Fixed\n1M,arrive,9:00,Main,8,,,{cell}\n" }

test "a train is fixed to a platform, or to none, and that doesn't make it regular" {
  station = small_station()
  train = parse(with_fixed(" ２ "), station)[0]
  expect train.fixed == station.find("2") and not train.is_regular()
  expect parse(with_fixed(""), station)[0].fixed is none
  expect parse(with_fixed(" "), station) == parse("{header}1M,arrive,9:00,Main,8,,", station)
}

test "a train can't be fixed to anything but one platform" {
  cell = each("S", "Main", "X", "M1", "3", "1+2", "yes")
  message = "\"{cell}\" isn't one of the station's platforms, as \"fixed\" has to be"
  expect parse(with_fixed(cell), small_station()) fails Mistake { line_number: 2, message }
}

test "two fixed columns are refused, even if they agree" {
  text = with_fixed(each("1,2", "1,1", ",")).replace("Fixed", "Fixed,fixed")
  expect parse(text, small_station()) fails Mistake {
    line_number: 1,
    message: "the header has more than one column called \"fixed\"",
  }
}

const ditto = "\""

// The same trains, with one to four columns of notes put in anywhere. Each has a drawn heading.
fn with_notes(edit rng: random.Rng, rows: [Text], notes: [Text]) -> Text {
  var lines = rows.map(row => row.split(',').map(cell => Text(cell)))
  position = rng.between(0, needed.size)
  for _ in 0..rng.between(1, 4) {
    column = if rng.chance(0.7) { position } else { rng.between(0, lines[0].size) }
    for edit cells in lines { cells.insert(column, notes[rng.below(notes.size)]) }
  }

  lines.map(cells => cells.join(",")).join(if rng.chance(0.5) { "\n" } else { "\r\n" })
}

fn trains_in(text: Str) -> List<Train> {
  parse(text, small_station()).map(train => Train { ..train, line_number: 0 })
}

test "whatever is typed in the notes, every train is read or the file is refused" (seed: u32) {
  var rng = random.new(seed)
  quoted: List<Text> = [
    "",
    "crew",
    `""""`,
    `"1,2,3,4,5,6,7,8,9,10,11"`,
    "\"two\nlines, one comma\"",
  ]
  for _ in 0..50 {
    var rows: List<Text> = [header.trim()]
    for n in 0..rng.between(2, 4) { rows.push("{n}M,arrive,9:0{n},Main,8,,1") }
    expected = trains_in(rows.join("\n"))
    expect trains_in(with_notes(edit rng, rows, quoted)) == expected

    notes = List.filled(rng.between(1, 5), Text(ditto)) + rng.sample(quoted, rng.between(1, 3))
    text = with_notes(edit rng, rows, notes)
    found = trains_in(text) catch Mistake(_) { continue }

    // Two ditto marks on one line are an ordinary quoted cell, which may hold that row's own name.
    expect (text, found.size) == (text, expected.size)
    for at, train in found {
      expect train.name.contains(expected[at].name)
      expect Train { ..train, name: expected[at].name } == expected[at]
    }
  }
}

fn is_refused_at(text: Str, line_number: Int) -> Bool {
  message = "a cell runs on over what looks like another row: look for a stray quote (\")"
  _ = parse(text, small_station()) catch mistake {
    return mistake == Mistake { line_number, message }
  }

  false
}

test "a cell of several lines is refused once it has the commas for a row, in any column" {
  (commas, is_refused) = each((6, false), (7, true))
  cell = "\"a{each("\n", "\r\n", "\r")}{",".repeat(commas)}\""
  rows = "1M,arrive,9:00,Main,8,,,\"a\nb\"\n"
  expect is_refused_at("{header.trim()},{cell}\n{rows}", 1) == is_refused
  for row in ["2M,arrive,9:00,Main,8,,,{cell}", "{cell},arrive,9:00,Main,8,,,", "2M,{cell}"] {
    expect is_refused_at("{header.trim()},notes\n{rows}{row}", 4) == is_refused
  }
}

test "ditto marks side by side are refused, though no one cell has the commas for a row" {
  rows = "1M,arrive,9:00,Main,8,,,\",\",\"\n2M,arrive,9:30,Main,8,,,\",\",\"\n"
  expect is_refused_at("{header.trim()},crew,stock,notes\n{rows}", 2)
}

test "a header is refused if a ditto mark runs it into a train, but not for its headings" {
  expect is_refused_at("notes,{header.trim()},\"\n\",1M,arrive,9:00,Main,8,,,\n", 1)
  expect trains_in("{header.trim()},\"two\nlines\",depart\n1M,arrive,9:00,Main,8,,,,").size == 1
}

test "a note may quote most of a row, and several notes may have the commas for one between them" {
  notes = each("\"was:\n2M,depart,9:10,Main,8,1M,1\",", "\"1,2,3,4,5,6\n7\",\"1,2,3,4,5,6\n7\"")
  expect trains_in("{header.trim()},crew,notes\n1M,arrive,9:00,Main,8,,,{notes}").size == 1
}
