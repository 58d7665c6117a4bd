// Tiny random stations, and a slow, obvious model of what can be done in them. All their times are
// under a minute, so the model tries every second, and keeps a bit for each.
import random
import ./clock
import ./cost { Cost }
import ./itinerary { Itinerary, Move, Stop, Trip }
import ./samples { turns_of }
import ./station { PathId, PlaceId, Station, TrackPath }
import ./station_file
import ./timetable { Train }
import ./turn { Turn }

pub data World { station: Station, turns: List<Turn> }

// An intricate world has a second siding and a short layover, and half of its turns have four or
// five trains. A tight one is like it, but its margin can reach across several moves, and its turns
// join and divide in any way. An announced one has an intricate station and short turns, and is the
// only kind with fixed trains.
pub type Style = plain | intricate | tight | announced

pub fn world(seed: Int, turn_count: Int, style: Style) -> World {
  var rng = random.new(seed), rows = ""
  station = station_file.parse(random_layout(edit rng, style))
  for number in 0..turn_count {
    trains = match style {
      :intricate if rng.chance(0.5) => long_turn(edit rng, number)
      :tight if rng.chance(0.7) => any_turn(edit rng, number)
      else => short_turn(edit rng, number, style)
    }

    rows.add(random_rows(edit rng, number, trains))
  }

  turns = turns_of(station, rows)
  World {
    station,
    turns: if style is :announced { announce(edit rng, station, turns) } else { turns },
  }
}

// Fixes some trains, mostly to platforms where their turns could have them.
fn announce(edit rng: random.Rng, station: Station, turns: [Turn]) -> List<Turn> {
  var trains = List<Train>()
  for original in turns {
    ways = options(station, original)
    way = if rng.chance(0.8) { rng.choice(ways) } else { none }
    for index, train in original.trains {
      platform =
        way.map(option => option.stops[index].platform) else station.find("P{rng.below(3)}")
      trains.push(Train { ..train, fixed: if rng.chance(0.3) { platform } else { none } })
    }
  }

  turn.group(trains)
}

fn random_layout(edit rng: random.Rng, style: Style) -> Text {
  margin = if style is :tight { rng.between(1, 6) } else { rng.below(3) }
  var text = "margin {margin}s\ndwell {rng.below(2)}s\n"
  text.add("layover {if style is :plain { rng.between(4, 9) } else { rng.between(1, 4) }}s\n")
  text.add("lines L0 L1\nsections T0 T1 T2 T3 T4\nsiding S {rng.between(2, 4)} cars\n")
  var ends: List<Text> = ["L0", "L1", "L0", "S"]
  if style is not :plain {
    text.add("siding U {rng.between(2, 4)} cars\n")
    ends.push("U")
  }

  for platform in 0..3 { text.add("platform P{platform} {rng.between(2, 5)} cars\n") }
  for platform in 0..3 {
    for index, end in ends {
      if rng.chance(0.25) { continue }

      // Now and then, a path runs through another platform.
      through = if rng.chance(0.1) { "P{(platform + 1) % 3}" } else { "" }
      text.add("path R{platform}{index} between {end} and P{platform} takes {rng.between(1, 2)}s")
      text.add(" via T{rng.below(5)} {through}\n")
    }
  }

  text
}

// A train's name, its wait after the one before, its cars and its `from`.
type Sketch = (Text, Int, Int, Text)

// A train that turns round, a join or a division.
fn short_turn(edit rng: random.Rng, number: Int, style: Style) -> List<Sketch> {
  (a, b) = (rng.between(1, 2), rng.between(1, 2))
  (short, long) = (rng.between(1, 4), rng.below(if style is :plain { 11 } else { 8 }))
  match rng.below(4) {
    0 => [("A", 0, a, ""), ("B", short, b, ""), ("X", long, a + b, "A{number}+B{number}")]
    1 => [("A", 0, a + b, ""), ("X", short, a, "A{number}"), ("Y", long, b, "A{number}")]
    else => [("A", 0, a + b, ""), ("X", long, a + b, "A{number}")]
  }
}

fn long_turn(edit rng: random.Rng, number: Int) -> List<Sketch> {
  (a, b) = ("A{number}", "B{number}")
  cars = rng.between(1, 2)
  trains: List<(Text, Int, Text)> = match rng.below(5) {
    0 => [("A", 1 + cars, ""), ("X", cars, a), ("B", 1, ""), ("Y", 2, "{a}+{b}")]
    1 => [("A", 1, ""), ("B", 2, ""), ("X", 1, b), ("Y", 2, "{a}+{b}")]
    2 => [("A", 1, ""), ("B", 1, ""), ("C", cars, ""), ("X", 2 + cars, "{a}+{b}+C{number}")]
    3 => [("A", 2 + cars, ""), ("X", cars, a), ("Y", 1, a), ("Z", 1, a)]
    else => [("A", 3, ""), ("X", 1, a), ("B", cars, ""), ("Y", 1 + cars, "{a}+{b}"), ("Z", 1, a)]
  }

  with_waits(edit rng, trains)
}

// Up to five trains that come and go in any order. Each departure but the last leaves part of an
// arrival behind, which keeps them all in one turn.
fn any_turn(edit rng: random.Rng, number: Int) -> List<Sketch> {
  var standing = List<Text>(), trains = List<(Text, Int, Text)>()
  for name in ["A", "B", "C", "D"][..rng.between(2, 4)] {
    cuts = List
      .filled_by(standing.size, at => at)
      .filter(at => at > 0 and standing[at - 1] == standing[at])
    if rng.choice(cuts) is some(cut) and (standing.size > 3 or rng.chance(0.6)) {
      leaving = standing.split_off(cut)
      trains.push((name, leaving.size, Set.of(leaving).keys().join("+")))
    } else {
      cars = rng.between(1, if standing.is_empty() { 3 } else { 2 })
      standing.grow_by(cars, "{name}{number}")
      trains.push((name, cars, ""))
    }
  }

  trains.push(("Z", standing.size, Set.of(standing).keys().join("+")))
  with_waits(edit rng, trains)
}

// Only two of the waits have much time for a trip, or there would be too many options to list.
fn with_waits(edit rng: random.Rng, trains: [(Text, Int, Text)]) -> List<Sketch> {
  var waits: List<Int> = [rng.between(4, 5), 4, 2, 2]
  waits.truncate(trains.size - 1)
  rng.shuffle(edit waits)
  waits.insert(0, 0)
  List.filled_by(trains.size, at => (trains[at].0, waits[at], trains[at].1, trains[at].2))
}

fn random_rows(edit rng: random.Rng, number: Int, trains: [Sketch]) -> Text {
  usual = if rng.chance(0.6) { "P{rng.below(3)}" } else { "" }
  var rows = "", time = rng.between(2, 25)
  for (name, wait, cars, from) in trains {
    time += wait
    event = if from.is_empty() { "arrive" } else { "depart" }
    rows.add(
      "{name}{number},{event},{clock.format_time(time)},L{rng.below(2)},{cars},{from},{usual}\n"
    )
  }

  rows
}

// For each place, the seconds in which a turn holds it, or left it less than the margin ago.
pub type Busy = [u64; 12]

pub data Option { stops: Itinerary = [], busy: Busy = [0; 12], cost: Cost = Cost {} }

pub fn clash(a: Busy, b: Busy) -> Bool {
  for place in 0..a.size {
    if (a[place] & b[place]) != 0 { return true }
  }

  false
}

// Every way that the turn could run in an empty station.
pub fn options(station: Station, turn: Turn) -> List<Option> {
  drivable_options(station, turn).filter(option => keeps_own_margin(station, turn, option.stops))
}

// Gives each car a bit, and follows it. Moves that have none in common mustn't be busy together.
pub fn keeps_own_margin(station: Station, turn: Turn, stops: Itinerary) -> Bool {
  var standing = List<u64>(), next_car: u64 = 1, runs = List<(Busy, u64)>()
  for index, train in turn.trains {
    if train.event is :arrive {
      for _ in 0..train.cars {
        standing.push(next_car)
        next_car *= 2
      }
    }

    runs.push((busy_with(station, stops[index].move), standing.last_items(train.cars).sum()))
    if train.event is :depart { standing.truncate(standing.size - train.cars) }
    trip = stops[index].trip else continue
    for move in [trip.out, trip.back] { runs.push((busy_with(station, move), standing.sum())) }
  }

  for index, (busy, cars) in runs {
    if runs[..index].any(other => (cars & other.1) == 0 and clash(busy, other.0)) { return false }
  }

  true
}

fn busy_with(station: Station, move: Move) -> Busy {
  var alone = Option {}
  alone.run(station, move)
  alone.busy
}

// Every way that the turn could run, if its own moves needed no margin between them.
pub fn drivable_options(station: Station, turn: Turn) -> List<Option> {
  var found: List<Option> = [Option {}], standing = 0
  for train in turn.trains {
    is_arrival = train.event is :arrive
    var longer = List<Option>()
    for id: PathId, path in station.paths {
      platform = if is_arrival { path.to } else { path.from }
      if train.line != (if is_arrival { path.from } else { path.to }) { continue }
      if train.fixed is some(announced) and announced != platform { continue }
      if length(station, platform) < standing + (if is_arrival { train.cars } else { 0 }) {
        continue
      }

      start = if is_arrival { train.time - path.takes } else { train.time }
      stop = Stop { move: Move { path: id, start, end: start + path.takes }, platform }
      for option in found {
        for next in take reach(station, option, stop, standing) {
          longer.push(with_stop(station, next, stop, train.usual))
        }
      }
    }

    found = longer
    standing = if is_arrival { standing + train.cars } else { standing - train.cars }
  }

  found
}

fn length(station: Station, track: PlaceId) -> Int {
  match station.places[track].kind {
    :platform(cars) | :siding(cars) => cars
    :line | :section => 0
  }
}

fn with_stop(station: Station, take option: Option, stop: Stop, usual: PlaceId?) -> Option {
  option.stops.push(stop)
  option.run(station, stop.move)
  if usual is some(platform) and platform != stop.platform { option.cost.moved += 1 }
  option
}

// Every way to have the standing cars at the next stop's platform in time for it.
fn reach(station: Station, option: Option, next: Stop, cars: Int) -> List<Option> {
  last = option.stops.last() else return [option]
  var found = List<Option>()
  if last.platform == next.platform and last.move.end <= next.move.start {
    var staying = copy option
    staying.stand(station, last.platform, last.move, next.move)
    found.push(staying)
  }

  for out in moves_from(station, last.platform, last.move, next.move) {
    siding = station.paths[out.path].to
    if station.places[siding].kind is not :siding(_) or length(station, siding) < cars { continue }
    for back in moves_from(station, siding, out, next.move) {
      if station.paths[back.path].to != next.platform { continue }
      var going = copy option
      going.stops[going.stops.size - 1].trip = Trip { out, siding, back }
      going.cost.trips += 1
      going.stand(station, last.platform, last.move, out)
      going.run(station, out)
      going.stand(station, siding, out, back)
      going.run(station, back)
      going.stand(station, next.platform, back, next.move)
      found.push(going)
    }
  }

  found
}

fn moves_from(station: Station, place: PlaceId, after: Move, before: Move) -> List<Move> {
  var moves = List<Move>()
  for id: PathId, path in station.paths {
    if path.from != place { continue }
    for start in after.end + station.dwell..=before.start - station.dwell - path.takes {
      moves.push(Move { path: id, start, end: start + path.takes })
    }
  }

  moves
}

fn Option.mark(edit self, station: Station, place: PlaceId, from: Int, to: Int) {
  for second in from..to + station.margin { @busy[Int(place)] |= u64(1) << second }
}

fn Option.run(edit self, station: Station, move: Move) {
  for section in station.paths[move.path].via { @mark(station, section, move.start, move.end) }
}

fn Option.stand(edit self, station: Station, track: PlaceId, entering: Move, leaving: Move) {
  @mark(station, track, entering.start, leaving.end)
  is_long = leaving.start - entering.end >= station.layover
  if is_long and station.places[track].kind is :platform(_) { @cost.long_waits += 1 }
}

// The cost of the turn's best option that's clear of the others.
pub fn best_cost(choices: [Option], others: [Option]) -> Cost? {
  clear = choices.filter(choice => not others.any(other => clash(choice.busy, other.busy)))
  clear.map(choice => choice.cost).min()
}

// Whether each turn can be given one of its options, with no two of them clashing.
pub fn can_all_fit(choices: List<List<Option>>) -> Bool {
  can_all_be_busy(choices.map(options => least_busy(options)).sorted_by(options => options.size))
}

// An option that holds all that another one does is no help in fitting more in.
fn least_busy(options: [Option]) -> List<Busy> {
  var kept = List<Busy>()
  for option in options {
    if kept.any(busy => is_within(busy, option.busy)) { continue }
    kept.retain(busy => not is_within(option.busy, busy))
    kept.push(option.busy)
  }

  kept
}

fn is_within(inner: Busy, outer: Busy) -> Bool {
  for place in 0..inner.size {
    if (inner[place] & ~outer[place]) != 0 { return false }
  }

  true
}

fn can_all_be_busy(choices: [List<Busy>]) -> Bool {
  if choices.any(options => options.is_empty()) { return false }
  first = choices.first() else return true
  first.any(busy => {
    can_all_be_busy(choices[1..].map(options => options.filter(other => not clash(busy, other))))
  })
}

// No drawn train is earlier than this second, so that no move starts before the first bit.
pub const midnight = 2

// Gives the world a turnround, makes most of its trains extra ones, and caps some of them.
pub fn holiday_world(seed: Int, turn_count: Int, style: Style) -> World {
  World { station, turns } = world(seed, turn_count, style)
  var rng = random.stream(seed, 2)
  trains = turns.flat_map(turn => turn.trains).map(train => Train {
    ..train,
    usual: if rng.chance(0.25) { train.usual } else { none },
    leeway: if rng.chance(0.3) { Size(rng.below(4)) } else { none },
  })

  World { station: Station { ..station, turnround: rng.below(6) }, turns: turn.group(trains) }
}

// The world that the program is given: each second has become `stretch` of them.
pub fn stretched(small: World, stretch: Int) -> World {
  station = Station {
    places: small.station.places,
    paths: small.station.paths.map(path => TrackPath { ..path, takes: path.takes * stretch }),
    margin: small.station.margin * stretch,
    dwell: small.station.dwell * stretch,
    layover: small.station.layover * stretch,
    turnround: small.station.turnround * stretch,
  }

  trains = small.turns
    .flat_map(turn => turn.trains)
    .map(train => Train { ..train, time: (train.time - midnight) * stretch })
  World { station, turns: turn.group(trains) }
}

// Every list of minutes that an offer may move the turn's trains by, where a minute is this long
// and a timetable begins at `earliest`.
pub fn all_shifts(
  station: Station,
  turn: Turn,
  max_shift: Int,
  minute: Int,
  earliest: Int,
) -> List<List<Int>> {
  var found: List<List<Int>> = [[]]
  for index, train in turn.trains {
    var longer = List<List<Int>>()
    for shift in -max_shift..=max_shift {
      if train.usual is not none and shift != 0 { continue }
      if train.leeway is some(cap) and shift.abs() > cap { continue }
      if train.time + shift * minute < earliest { continue }
      for shifts in found {
        if index > 0 {
          was = train.time - turn.trains[index - 1].time
          now = was + (shift - shifts[index - 1]) * minute
          if now < was and now < station.turnround { continue }

          // At the same time, an arrival would be taken to run before a departure.
          if now == 0 and train.event is :arrive and turn.trains[index - 1].event is :depart {
            continue
          }
        }

        longer.push(shifts + [shift])
      }
    }

    found = longer
  }

  found
}

// The best of these shifts, given the least that the turn could cost with each.
pub fn best_shifts(candidates: [List<Int>], cost_with: fn([Int]) -> Cost?) -> List<Int>? {
  for level in candidates
      .sorted_by(shifts => minutes_in(shifts))
      .chunks_by(shifts => minutes_in(shifts)) {
    fitting = level.filter_map(shifts => (try cost_with(shifts), shifts))
    least = fitting.map(fit => fit.0).min() else continue
    return fitting.filter(fit => fit.0 == least).map(fit => fit.1).max()
  }

  none
}

fn minutes_in(shifts: [Int]) -> Int { shifts.sum(shift => shift.abs()) }

pub fn shifted(original: Turn, shifts: [Int], minute: Int) -> List<Train> {
  List.filled_by(shifts.size, index => {
    train = original.trains[index]
    Train { ..train, time: train.time + shifts[index] * minute }
  })
}

// Every set of turns that can all fit, with a bit for each turn.
pub fn fitting_sets(world: World) -> List<u64> {
  choices = world.turns.map(turn => least_busy(options(world.station, turn)))
  var sets: List<u64> = [0]
  for turn in 0..choices.size {
    larger = sets.map(set => set | (u64(1) << turn))
    sets.append(
      larger.filter(set => can_all_be_busy(members(choices, set).sorted_by(busy => busy.size)))
    )
  }

  sets
}

fn members<T: Copy>(items: [T], set: u64) -> List<T> {
  var found = List<T>()
  for at, item in items {
    if (set >> at) % 2 == 1 { found.push(item) }
  }

  found
}

// Whether a regular turn that isn't in the set would fit, were the set's extra turns withdrawn.
pub fn keeps_regular_out(world: World, sets: [u64], set: u64) -> Bool {
  var regular: u64 = 0
  for at, turn in world.turns {
    if turn.trains.any(train => train.usual is not none) { regular |= u64(1) << at }
  }

  kept = set & regular
  sets.any(other => (other & kept) == kept and (other & regular) != kept)
}

// How many fixed, regular and extra trains aren't in the set.
pub fn missing(world: World, set: u64) -> (Int, Int, Int) {
  trains = members(world.turns, ~set).flat_map(turn => turn.trains)
  regular = trains.count(train => train.usual is not none)
  (trains.count(train => train.fixed is not none), regular, trains.size - regular)
}
