// Draws tiny stations and timetables at random. They're small enough for model.tests to solve.
import random
import ./clock
import ./model
import ./samples { turns_of }
import ./station { Station, TrackPath }
import ./station_file
import ./timetable { Train }
import ./turn { Turn }

pub data World { station: Station, turns: List<Turn> }

// An intricate world has a second siding and a short layover, and half of its turns have four or
// five trains. A tight one is like it, but its margin can reach across several moves, and its turns
// join and divide in any way. An announced one has an intricate station and short turns, and is the
// only kind with fixed trains.
pub type Style = plain | intricate | tight | announced

pub fn draw(seed: Int, turn_count: Int, style: Style) -> World {
  var rng = random.new(seed), rows = ""
  station = station_file.parse(random_layout(edit rng, style))
  for number in 0..turn_count {
    trains = match style {
      :intricate if rng.chance(0.5) => long_turn(edit rng, number)
      :tight if rng.chance(0.7) => any_turn(edit rng, number)
      else => short_turn(edit rng, number, style)
    }

    rows.add(random_rows(edit rng, number, trains))
  }

  turns = turns_of(station, rows)
  World {
    station,
    turns: if style is :announced { announce(edit rng, station, turns) } else { turns },
  }
}

// Fixes some trains, mostly to platforms where their turns could have them.
fn announce(edit rng: random.Rng, station: Station, turns: [Turn]) -> List<Turn> {
  var trains = List<Train>()
  for original in turns {
    ways = model.options(station, original)
    way = if rng.chance(0.8) { rng.choice(ways) } else { none }
    for index, train in original.trains {
      platform =
        way.map(option => option.stops[index].platform) else station.find("P{rng.below(3)}")
      trains.push(Train { ..train, fixed: if rng.chance(0.3) { platform } else { none } })
    }
  }

  turn.group(trains)
}

fn random_layout(edit rng: random.Rng, style: Style) -> Text {
  margin = if style is :tight { rng.between(1, 6) } else { rng.below(3) }
  var text = "margin {margin}s\ndwell {rng.below(2)}s\n"
  text.add("layover {if style is :plain { rng.between(4, 9) } else { rng.between(1, 4) }}s\n")
  text.add("lines L0 L1\nsections T0 T1 T2 T3 T4\nsiding S {rng.between(2, 4)} cars\n")
  var ends: List<Text> = ["L0", "L1", "L0", "S"]
  if style is not :plain {
    text.add("siding U {rng.between(2, 4)} cars\n")
    ends.push("U")
  }

  for platform in 0..3 { text.add("platform P{platform} {rng.between(2, 5)} cars\n") }
  for platform in 0..3 {
    for index, end in ends {
      if rng.chance(0.25) { continue }

      // Now and then, a path runs through another platform.
      through = if rng.chance(0.1) { "P{(platform + 1) % 3}" } else { "" }
      text.add("path R{platform}{index} between {end} and P{platform} takes {rng.between(1, 2)}s")
      text.add(" via T{rng.below(5)} {through}\n")
    }
  }

  text
}

// A train's name, its wait after the one before, its cars and its `from`.
type Sketch = (Text, Int, Int, Text)

// A train that turns round, a join or a division.
fn short_turn(edit rng: random.Rng, number: Int, style: Style) -> List<Sketch> {
  (a, b) = (rng.between(1, 2), rng.between(1, 2))
  (short, long) = (rng.between(1, 4), rng.below(if style is :plain { 11 } else { 8 }))
  match rng.below(4) {
    0 => [("A", 0, a, ""), ("B", short, b, ""), ("X", long, a + b, "A{number}+B{number}")]
    1 => [("A", 0, a + b, ""), ("X", short, a, "A{number}"), ("Y", long, b, "A{number}")]
    else => [("A", 0, a + b, ""), ("X", long, a + b, "A{number}")]
  }
}

fn long_turn(edit rng: random.Rng, number: Int) -> List<Sketch> {
  (a, b) = ("A{number}", "B{number}")
  cars = rng.between(1, 2)
  trains: List<(Text, Int, Text)> = match rng.below(5) {
    0 => [("A", 1 + cars, ""), ("X", cars, a), ("B", 1, ""), ("Y", 2, "{a}+{b}")]
    1 => [("A", 1, ""), ("B", 2, ""), ("X", 1, b), ("Y", 2, "{a}+{b}")]
    2 => [("A", 1, ""), ("B", 1, ""), ("C", cars, ""), ("X", 2 + cars, "{a}+{b}+C{number}")]
    3 => [("A", 2 + cars, ""), ("X", cars, a), ("Y", 1, a), ("Z", 1, a)]
    else => [("A", 3, ""), ("X", 1, a), ("B", cars, ""), ("Y", 1 + cars, "{a}+{b}"), ("Z", 1, a)]
  }

  with_waits(edit rng, trains)
}

// Up to five trains that come and go in any order. Each departure but the last leaves part of an
// arrival behind, which keeps them all in one turn.
fn any_turn(edit rng: random.Rng, number: Int) -> List<Sketch> {
  var standing = List<Text>(), trains = List<(Text, Int, Text)>()
  for name in ["A", "B", "C", "D"][..rng.between(2, 4)] {
    cuts = List
      .filled_by(standing.size, at => at)
      .filter(at => at > 0 and standing[at - 1] == standing[at])
    if rng.choice(cuts) is some(cut) and (standing.size > 3 or rng.chance(0.6)) {
      leaving = standing.split_off(cut)
      trains.push((name, leaving.size, Set.of(leaving).keys().join("+")))
    } else {
      cars = rng.between(1, if standing.is_empty() { 3 } else { 2 })
      standing.grow_by(cars, "{name}{number}")
      trains.push((name, cars, ""))
    }
  }

  trains.push(("Z", standing.size, Set.of(standing).keys().join("+")))
  with_waits(edit rng, trains)
}

// Only two of the waits have much time for a trip, or there would be too many options to list.
fn with_waits(edit rng: random.Rng, trains: [(Text, Int, Text)]) -> List<Sketch> {
  var waits: List<Int> = [rng.between(4, 5), 4, 2, 2]
  waits.truncate(trains.size - 1)
  rng.shuffle(edit waits)
  waits.insert(0, 0)
  List.filled_by(trains.size, at => (trains[at].0, waits[at], trains[at].1, trains[at].2))
}

fn random_rows(edit rng: random.Rng, number: Int, trains: [Sketch]) -> Text {
  usual = if rng.chance(0.6) { "P{rng.below(3)}" } else { "" }
  var rows = "", time = rng.between(2, 25)
  for (name, wait, cars, from) in trains {
    time += wait
    event = if from.is_empty() { "arrive" } else { "depart" }
    rows.add(
      "{name}{number},{event},{clock.format_time(time)},L{rng.below(2)},{cars},{from},{usual}\n"
    )
  }

  rows
}

// No drawn train is earlier than this second, so that no move starts before the first bit.
pub const midnight = 2

// Gives the world a turnround, makes most of its trains extra ones, and caps some of them.
pub fn draw_holiday(seed: Int, turn_count: Int, style: Style) -> World {
  World { station, turns } = draw(seed, turn_count, style)
  var rng = random.stream(seed, 2)
  trains = turns.flat_map(turn => turn.trains).map(train => Train {
    ..train,
    usual: if rng.chance(0.25) { train.usual } else { none },
    leeway: if rng.chance(0.3) { Size(rng.below(4)) } else { none },
  })

  World { station: Station { ..station, turnround: rng.below(6) }, turns: turn.group(trains) }
}

// The world that the program is given: each second has become `stretch` of them, and the second
// `origin` has become the time `start`.
pub fn stretched(small: World, stretch: Int, origin: Int = midnight, start: Int = 0) -> World {
  station = Station {
    places: small.station.places,
    paths: small.station.paths.map(path => TrackPath { ..path, takes: path.takes * stretch }),
    margin: small.station.margin * stretch,
    dwell: small.station.dwell * stretch,
    layover: small.station.layover * stretch,
    turnround: small.station.turnround * stretch,
  }

  trains = small.turns
    .flat_map(turn => turn.trains)
    .map(train => Train { ..train, time: start + (train.time - origin) * stretch })
  World { station, turns: turn.group(trains) }
}
