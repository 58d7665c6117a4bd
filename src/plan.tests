import random
import ./model
import ./samples { at, fixed_turns_of, small_layout, small_station, turns_of }
import ./station { PathId }
import ./station_file
import ./worlds

fn place(name: Str) -> PlaceId {
  small_station().find(name) else panic("the test names a place")
}

// The move along the named path that leaves `from` at this time.
fn move(name: Str, from: Str, start: Str) -> Move {
  station = small_station()
  index = station.paths.find_where(path => path.name == name and path.from == place(from))
    else panic("the test names a path")
  path = PathId.at(station.paths, index)
  Move { path, start: at(start), end: at(start) + station.paths[path].takes }
}

fn stop(platform: Str, move: Move, trip: Trip? = none) -> Stop {
  Stop { move, platform: place(platform), trip }
}

fn trip(out: Move, back: Move) -> Trip { Trip { out, siding: place("S"), back } }

fn is_accepted(rows: Str, itineraries: List<Itinerary>) -> Bool {
  turns = turns_of(small_station(), rows)
  entries =
    List.filled_by(turns.size, index => Entry { turn: turns[index], stops: itineraries[index] })
  Plan.checked(small_station(), entries) is not none
}

fn turnaround(cars: Int) -> Text {
  "A,arrive,9:00,Main,{cars},,\nX,depart,10:00,Main,{cars},A,\n"
}

fn arrival() -> Stop { stop("1", move("M1", "Main", "8:59")) }

fn departure() -> Stop { stop("1", move("M1", "1", "10:00")) }

test "a train keeps its times, its line and its platform" {
  rows = turnaround(8)
  expect is_accepted(rows, [[arrival(), departure()]])
  expect not is_accepted(rows, [[arrival()]])
  expect not is_accepted(rows, [[stop("1", move("M1", "Main", "8:59:01")), departure()]])
  expect not is_accepted(rows, [[arrival(), stop("1", move("M1", "1", "10:00:01"))]])
  expect not is_accepted(rows, [[arrival(), stop("1", move("1S", "1", "10:00"))]])
  expect not is_accepted(rows, [[arrival(), stop("2", move("M2", "2", "10:00"))]])
}

test "a fixed train has to be at its platform, wherever the rest of its turn is" {
  (arrives_at, departs_from) = (each("", "1", "2"), each("", "1", "2"))
  rows = "A,arrive,9:00,Main,8,,,{arrives_at}\nX,depart,10:00,Main,8,A,,{departs_from}"
  stops: Itinerary = [
    Stop { ..arrival(), trip: trip(move("1S", "1", "9:02"), move("2S", "S", "9:57")) },
    stop("2", move("M2", "2", "10:00")),
  ]
  entry = Entry { turn: fixed_turns_of(small_station(), rows)[0], stops }
  expect (Plan.checked(small_station(), [entry]) is not none)
    == (arrives_at != "2" and departs_from != "1")
}

test "a platform has to be long enough for joined trains" {
  cars = each(4, 5)
  rows = "A,arrive,9:00,Main,4,,\nB,arrive,9:10,Main,{cars},,\nX,depart,10:00,Main,{4 + cars},A+B,"
  stops: Itinerary = [
    stop("2", move("M2", "Main", "8:59")),
    stop("2", move("M2", "Main", "9:09")),
    stop("2", move("M2", "2", "10:00")),
  ]
  expect is_accepted(rows, [stops]) == (cars == 4)
}

fn accepts_trip(cars: Int, out: Str, back: Str) -> Bool {
  first = Stop { ..arrival(), trip: trip(move("1S", "1", out), move("1S", "S", back)) }
  is_accepted(turnaround(cars), [[first, departure()]])
}

test "a trip needs a long enough siding, and time to get there and back" {
  expect accepts_trip(8, "9:02", "9:57") and accepts_trip(8, "9:30", "9:33")
  expect not accepts_trip(9, "9:02", "9:57")
  expect not accepts_trip(8, "9:01:59", "9:57") and not accepts_trip(8, "9:02", "9:57:01")
  expect not accepts_trip(8, "9:30", "9:32:59")
}

test "an unrelated train can take a section once the margin has passed, and no sooner" {
  (start, arrives, is_clear) = each(("9:01", "9:02", true), ("9:00:59", "9:01:59", false))
  rows = turnaround(8) + "B,arrive,{arrives},Main,8,,\nY,depart,9:30,Main,8,B,"
  second: Itinerary = [stop("2", move("M2", "Main", start)), stop("2", move("M2", "2", "9:30"))]
  expect is_accepted(rows, [[arrival(), departure()], second]) == is_clear
}

test "a platform is held all the time that a train stands there" {
  rows = turnaround(8) + "B,arrive,9:20,Main,4,,\nY,depart,9:30,Main,4,B,"
  second: Itinerary = [stop("1", move("M1", "Main", "9:19")), stop("1", move("M1", "1", "9:30"))]
  expect not is_accepted(rows, [[arrival(), departure()], second])

  away = Stop { ..arrival(), trip: trip(move("1S", "1", "9:02"), move("1S", "S", "9:57")) }
  expect is_accepted(rows, [[away, departure()], second])
}

test "the check accepts just the pairs of itineraries that the model does" (seed: u32) {
  world = worlds.draw(seed, 2, each(worlds.Style.all))
  var rng = random.new(seed)
  firsts = model.options(world.station, world.turns[0])
  seconds = model.options(world.station, world.turns[1])
  for _ in 0..20 {
    first = rng.choice(firsts) else return
    second = rng.choice(seconds) else return
    entries: List<Entry> = [
      Entry { turn: world.turns[0], stops: first.stops },
      Entry { turn: world.turns[1], stops: second.stops },
    ]
    expect (Plan.checked(world.station, entries) is none) == model.clash(first.busy, second.busy)
  }
}

test "the check accepts just the itineraries that keep the margin in the model" (seed: u32) {
  worlds.World { station, turns } = worlds.draw(seed, 4, each(worlds.Style.all))
  var rng = random.new(seed)
  for turn in turns {
    for option in rng.sample(model.drivable_options(station, turn), 20) {
      expect (Plan.checked(station, [Entry { turn, stops: option.stops }]) is not none)
        == model.keeps_own_margin(station, turn, option.stops)
    }
  }
}

// The portion leaves through the siding, and has cleared it at 9:06.
test "only the dwell keeps a turn off a track that its portion has just run through" {
  (dwell, leaves, is_allowed) =
    each(("0s", "9:06", true), ("1m", "9:06:59", false), ("1m", "9:07", true))
  layout = small_layout.replace("dwell 2m", "dwell {dwell}").replace("1m via Y", "1m via Y S")
  station = station_file.parse(layout)
  rows = "A,arrive,9:00,Main,8,,\nX,depart,9:05,Branch,4,A,\nY,depart,10:00,Main,4,A,"
  stops: Itinerary = [
    stop("2", move("M2", "Main", "8:59")),
    stop("2", move("B2", "2", "9:05"), trip(move("2S", "2", leaves), move("2S", "S", "9:57"))),
    stop("2", move("M2", "2", "10:00")),
  ]
  entry = Entry { turn: turns_of(station, rows)[0], stops }
  expect (Plan.checked(station, [entry]) is not none) == is_allowed
}
