// A slow, obvious model of what can be done in the tiny stations of worlds.tests. All their times
// are under a minute, so it tries every second, and keeps a bit for each.
import ./cost { Cost }
import ./itinerary { Itinerary, Move, Stop, Trip }
import ./station { PathId, PlaceId, Station }
import ./timetable { Train }
import ./turn { Turn }

// For each place, the seconds in which a turn holds it, or left it less than the margin ago.
pub type Busy = [u64; 12]

pub data Option { stops: Itinerary = [], busy: Busy = [0; 12], cost: Cost = Cost {} }

pub fn clash(a: Busy, b: Busy) -> Bool {
  for place in 0..a.size {
    if (a[place] & b[place]) != 0 { return true }
  }

  false
}

// Every way that the turn could run in an empty station.
pub fn options(station: Station, turn: Turn) -> List<Option> {
  drivable_options(station, turn).filter(option => keeps_own_margin(station, turn, option.stops))
}

// Gives each car a bit, and follows it. Moves that have none in common mustn't be busy together.
pub fn keeps_own_margin(station: Station, turn: Turn, stops: Itinerary) -> Bool {
  var standing = List<u64>(), next_car: u64 = 1, runs = List<(Busy, u64)>()
  for index, train in turn.trains {
    if train.event is :arrive {
      for _ in 0..train.cars {
        standing.push(next_car)
        next_car *= 2
      }
    }

    runs.push((busy_with(station, stops[index].move), standing.last_items(train.cars).sum()))
    if train.event is :depart { standing.truncate(standing.size - train.cars) }
    trip = stops[index].trip else continue
    for move in [trip.out, trip.back] { runs.push((busy_with(station, move), standing.sum())) }
  }

  for index, (busy, cars) in runs {
    if runs[..index].any(other => (cars & other.1) == 0 and clash(busy, other.0)) { return false }
  }

  true
}

fn busy_with(station: Station, move: Move) -> Busy {
  var alone = Option {}
  alone.run(station, move)
  alone.busy
}

// Every way that the turn could run, if its own moves needed no margin between them.
pub fn drivable_options(station: Station, turn: Turn) -> List<Option> {
  var found: List<Option> = [Option {}], standing = 0
  for train in turn.trains {
    is_arrival = train.event is :arrive
    var longer = List<Option>()
    for id: PathId, path in station.paths {
      platform = if is_arrival { path.to } else { path.from }
      if train.line != (if is_arrival { path.from } else { path.to }) { continue }
      if train.fixed is some(announced) and announced != platform { continue }
      if length(station, platform) < standing + (if is_arrival { train.cars } else { 0 }) {
        continue
      }

      start = if is_arrival { train.time - path.takes } else { train.time }
      stop = Stop { move: Move { path: id, start, end: start + path.takes }, platform }
      for option in found {
        for next in take reach(station, option, stop, standing) {
          longer.push(with_stop(station, next, stop, train.usual))
        }
      }
    }

    found = longer
    standing = if is_arrival { standing + train.cars } else { standing - train.cars }
  }

  found
}

fn length(station: Station, track: PlaceId) -> Int {
  match station.places[track].kind {
    :platform(cars) | :siding(cars) => cars
    :line | :section => 0
  }
}

fn with_stop(station: Station, take option: Option, stop: Stop, usual: PlaceId?) -> Option {
  option.stops.push(stop)
  option.run(station, stop.move)
  if usual is some(platform) and platform != stop.platform { option.cost.moved += 1 }
  option
}

// Every way to have the standing cars at the next stop's platform in time for it.
fn reach(station: Station, option: Option, next: Stop, cars: Int) -> List<Option> {
  last = option.stops.last() else return [option]
  var found = List<Option>()
  if last.platform == next.platform and last.move.end <= next.move.start {
    var staying = copy option
    staying.stand(station, last.platform, last.move, next.move)
    found.push(staying)
  }

  for out in moves_from(station, last.platform, last.move, next.move) {
    siding = station.paths[out.path].to
    if station.places[siding].kind is not :siding(_) or length(station, siding) < cars { continue }
    for back in moves_from(station, siding, out, next.move) {
      if station.paths[back.path].to != next.platform { continue }
      var going = copy option
      going.stops[going.stops.size - 1].trip = Trip { out, siding, back }
      going.cost.trips += 1
      going.stand(station, last.platform, last.move, out)
      going.run(station, out)
      going.stand(station, siding, out, back)
      going.run(station, back)
      going.stand(station, next.platform, back, next.move)
      found.push(going)
    }
  }

  found
}

fn moves_from(station: Station, place: PlaceId, after: Move, before: Move) -> List<Move> {
  var moves = List<Move>()
  for id: PathId, path in station.paths {
    if path.from != place { continue }
    for start in after.end + station.dwell..=before.start - station.dwell - path.takes {
      moves.push(Move { path: id, start, end: start + path.takes })
    }
  }

  moves
}

fn Option.mark(edit self, station: Station, place: PlaceId, from: Int, to: Int) {
  for second in from..to + station.margin { @busy[Int(place)] |= u64(1) << second }
}

fn Option.run(edit self, station: Station, move: Move) {
  for section in station.paths[move.path].via { @mark(station, section, move.start, move.end) }
}

fn Option.stand(edit self, station: Station, track: PlaceId, entering: Move, leaving: Move) {
  @mark(station, track, entering.start, leaving.end)
  is_long = leaving.start - entering.end >= station.layover
  if is_long and station.places[track].kind is :platform(_) { @cost.long_waits += 1 }
}

// The cost of the turn's best option that's clear of the others.
pub fn best_cost(choices: [Option], others: [Option]) -> Cost? {
  clear = choices.filter(choice => not others.any(other => clash(choice.busy, other.busy)))
  clear.map(choice => choice.cost).min()
}

// Whether each turn can be given one of its options, with no two of them clashing.
pub fn can_all_fit(choices: List<List<Option>>) -> Bool {
  can_all_be_busy(choices.map(options => least_busy(options)).sorted_by(options => options.size))
}

// An option that holds all that another one does is no help in fitting more in.
fn least_busy(options: [Option]) -> List<Busy> {
  var kept = List<Busy>()
  for option in options {
    if kept.any(busy => is_within(busy, option.busy)) { continue }
    kept.retain(busy => not is_within(option.busy, busy))
    kept.push(option.busy)
  }

  kept
}

fn is_within(inner: Busy, outer: Busy) -> Bool {
  for place in 0..inner.size {
    if (inner[place] & ~outer[place]) != 0 { return false }
  }

  true
}

fn can_all_be_busy(choices: [List<Busy>]) -> Bool {
  if choices.any(options => options.is_empty()) { return false }
  first = choices.first() else return true
  first.any(busy => {
    can_all_be_busy(choices[1..].map(options => options.filter(other => not clash(busy, other))))
  })
}

// Every list of minutes that an offer may move the turn's trains by, where a minute is this long
// and a timetable begins at `earliest`.
pub fn all_shifts(
  station: Station,
  turn: Turn,
  max_shift: Int,
  minute: Int,
  earliest: Int,
) -> List<List<Int>> {
  var found: List<List<Int>> = [[]]
  for index, train in turn.trains {
    var longer = List<List<Int>>()
    for shift in -max_shift..=max_shift {
      if train.usual is not none and shift != 0 { continue }
      if train.leeway is some(cap) and shift.abs() > cap { continue }
      if train.time + shift * minute < earliest { continue }
      for shifts in found {
        if index > 0 {
          was = train.time - turn.trains[index - 1].time
          now = was + (shift - shifts[index - 1]) * minute
          if now < was and now < station.turnround { continue }

          // At the same time, an arrival would be taken to run before a departure.
          if now == 0 and train.event is :arrive and turn.trains[index - 1].event is :depart {
            continue
          }
        }

        longer.push(shifts + [shift])
      }
    }

    found = longer
  }

  found
}

// The best of these shifts, given the least that the turn could cost with each.
pub fn best_shifts(candidates: [List<Int>], cost_with: fn([Int]) -> Cost?) -> List<Int>? {
  for level in candidates
      .sorted_by(shifts => minutes_in(shifts))
      .chunks_by(shifts => minutes_in(shifts)) {
    fitting = level.filter_map(shifts => (try cost_with(shifts), shifts))
    least = fitting.map(fit => fit.0).min() else continue
    return fitting.filter(fit => fit.0 == least).map(fit => fit.1).max()
  }

  none
}

fn minutes_in(shifts: [Int]) -> Int { shifts.sum(shift => shift.abs()) }

pub fn shifted(original: Turn, shifts: [Int], minute: Int) -> List<Train> {
  List.filled_by(shifts.size, index => {
    train = original.trains[index]
    Train { ..train, time: train.time + shifts[index] * minute }
  })
}

// Every set of turns that can all fit, with a bit for each turn.
pub fn fitting_sets(station: Station, turns: [Turn]) -> List<u64> {
  choices = turns.map(turn => least_busy(options(station, turn)))
  var sets: List<u64> = [0]
  for turn in 0..choices.size {
    larger = sets.map(set => set | (u64(1) << turn))
    sets.append(
      larger.filter(set => can_all_be_busy(members(choices, set).sorted_by(busy => busy.size)))
    )
  }

  sets
}

fn members<T: Copy>(items: [T], set: u64) -> List<T> {
  var found = List<T>()
  for at, item in items {
    if (set >> at) % 2 == 1 { found.push(item) }
  }

  found
}

// Whether a regular turn that isn't in the set would fit, were the set's extra turns withdrawn.
pub fn keeps_regular_out(turns: [Turn], sets: [u64], set: u64) -> Bool {
  var regular: u64 = 0
  for at, turn in turns {
    if turn.trains.any(train => train.usual is not none) { regular |= u64(1) << at }
  }

  kept = set & regular
  sets.any(other => (other & kept) == kept and (other & regular) != kept)
}

// How many fixed, regular and extra trains aren't in the set.
pub fn missing(turns: [Turn], set: u64) -> (Int, Int, Int) {
  trains = members(turns, ~set).flat_map(turn => turn.trains)
  regular = trains.count(train => train.usual is not none)
  (trains.count(train => train.fixed is not none), regular, trains.size - regular)
}
