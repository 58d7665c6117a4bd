// A finished plan, and the check that it has to pass. The planner only proposes itineraries, so a
// mistake there can't reach the printed plan.
import ./itinerary { Hold, Itinerary, Move, Stop, Trip }
import ./station { Kind, PlaceId, Station }
import ./timetable { Train }
import ./turn { Turn, cars_brought }

// A turn that's left out has no itinerary.
pub data Entry { turn: Turn, stops: Itinerary? }

pub type Plan { pub readonly station: Station, pub readonly entries: List<Entry> }

pub fn Plan.checked(take station: Station, take entries: List<Entry>) -> Plan? {
  claim if result is some(plan) { plan.station == old station and plan.entries == old entries }
  claim if result is some(plan) {
    every entry in plan.entries {
      if entry.stops is some(stops) {
        stops.size == entry.turn.trains.size
          and keeps_published_times(entry.turn, stops)
          and has_room_for_cars(plan.station, entry.turn, stops)
          and can_be_driven(plan.station, entry.turn, stops)
      }
    }
  }

  // No two unrelated trains hold the same section within the margin.
  claim if result is some(plan) {
    every first, one in plan.entries {
      every second, other in plan.entries {
        if first != second {
          every a in holds_of(plan.station, one) {
            every b in holds_of(plan.station, other) { are_apart(a, b, plan.station.margin) }
          }
        }
      }
    }
  }

  for entry in entries {
    if entry.stops is some(stops) and not can_follow(station, entry.turn, stops) { return none }
  }

  if not keeps_margin(all_holds(station, entries), station.margin) { return none }
  Plan { station, entries }
}

pub fn Plan.holds(self, entry: Size) -> List<Hold> { holds_of(@station, @entries[entry]) }

pub fn Plan.has_every_train(self) -> Bool { @entries.all(entry => entry.stops is not none) }

spec fn keeps_published_times(turn: Turn, stops: [Stop]) -> Bool {
  stops.size == turn.trains.size and every index, train in turn.trains {
    train.time
      == if train.event is :arrive { stops[index].move.end } else { stops[index].move.start }
  }
}

// The cars that are there before and after each train moves fit its platform, and any siding.
spec fn has_room_for_cars(station: Station, turn: Turn, stops: [Stop]) -> Bool {
  stops.size == turn.trains.size and every index, stop in stops {
    before = cars_brought(turn.trains[..index])
    after = cars_brought(turn.trains[..index + 1])
    kind_of(station, stop.platform) is :platform(length)
      and before <= length
      and after <= length
      and if stop.trip is some(trip) {
        kind_of(station, trip.siding) is :siding(room) and after <= room
      }
  }
}

// Each train runs between its line and its platform, and the cars are at that platform in time.
spec fn can_be_driven(station: Station, turn: Turn, stops: [Stop]) -> Bool {
  stops.size == turn.trains.size and every index, stop in stops {
    line = turn.trains[index].line
    runs_on_line = match turn.trains[index].event {
      :arrive => takes_path(station, stop.move, line, stop.platform)
      :depart => takes_path(station, stop.move, stop.platform, line)
    }

    runs_on_line
      and if index + 1 < stops.size {
        brings_cars_to(station, stop, stops[index + 1])
      } else {
        stop.trip is none
      }
  }
}

// The move is along one of the station's paths between these places, and takes just its time.
spec fn takes_path(station: Station, move: Move, from: PlaceId, to: PlaceId) -> Bool {
  station.paths.get(Int(move.path)) is some(path)
    and path.from == from
    and path.to == to
    and move.end - move.start == path.takes
}

// The cars stay where they are, or else go by a siding and stand for the dwell between moves.
spec fn brings_cars_to(station: Station, stop: Stop, next: Stop) -> Bool {
  if stop.trip is some(trip) {
    takes_path(station, trip.out, stop.platform, trip.siding)
      and takes_path(station, trip.back, trip.siding, next.platform)
      and trip.out.start - stop.move.end >= station.dwell
      and trip.back.start - trip.out.end >= station.dwell
      and next.move.start - trip.back.end >= station.dwell
  } else {
    next.platform == stop.platform and next.move.start >= stop.move.end
  }
}

spec fn kind_of(station: Station, place: PlaceId) -> Kind {
  if Int(place) < station.places.size { station.places[place].kind } else { :line }
}

spec fn are_apart(a: Hold, b: Hold, margin: Int) -> Bool {
  a.place != b.place or a.to + margin <= b.from or b.to + margin <= a.from
}

// Whether the turn could follow these stops in an empty station.
fn can_follow(station: Station, turn: Turn, stops: [Stop]) -> Bool {
  claim result
    == (keeps_published_times(turn, stops)
      and has_room_for_cars(station, turn, stops)
      and can_be_driven(station, turn, stops))

  if stops.size != turn.trains.size { return false }
  for index, stop in stops {
    if not runs_as_published(station, turn.trains[index], stop) { return false }
    if not station.places[stop.platform].is_platform_for(turn.cars_at(index)) { return false }

    if stop.trip is some(trip)
        and not station.places[trip.siding].is_siding_for(turn.cars_after(index + 1)) {
      return false
    }

    if not leads_to(station, stop, stops.get(index + 1)) { return false }
  }

  true
}

fn runs_as_published(station: Station, train: Train, stop: Stop) -> Bool {
  match train.event {
    :arrive => stop.move.end == train.time and goes(station, stop.move, train.line, stop.platform)
    :depart => stop.move.start == train.time and goes(station, stop.move, stop.platform, train.line)
  }
}

fn goes(station: Station, move: Move, from: PlaceId, to: PlaceId) -> Bool {
  path = station.paths[move.path]
  path.from == from and path.to == to and move.end == move.start + path.takes
}

fn leads_to(station: Station, stop: Stop, following: read Stop?) -> Bool {
  next = following else return stop.trip is none
  trip = stop.trip else return stop.platform == next.platform and stop.move.end <= next.move.start
  goes(station, trip.out, stop.platform, trip.siding)
    and goes(station, trip.back, trip.siding, next.platform)
    and stop.move.end + station.dwell <= trip.out.start
    and trip.out.end + station.dwell <= trip.back.start
    and trip.back.end + station.dwell <= next.move.start
}

fn holds_of(station: Station, entry: Entry) -> List<Hold> {
  if entry.stops is some(stops) { itinerary.holds(station, stops) } else { [] }
}

data HeldBy { entry: Size, hold: Hold }

fn all_holds(station: Station, entries: [Entry]) -> List<HeldBy> {
  claim every index, entry in entries {
    every hold in holds_of(station, entry) { result.has(HeldBy { entry: index, hold }) }
  }

  var all = List<HeldBy>()
  for index, entry in entries {
    for hold in holds_of(station, entry) { all.push(HeldBy { entry: index, hold }) }
  }

  all
}

spec fn can_both_hold(a: HeldBy, b: HeldBy, margin: Int) -> Bool {
  a.entry == b.entry or are_apart(a.hold, b.hold, margin)
}

fn keeps_margin(all: [HeldBy], margin: Int) -> Bool {
  claim if result {
    every a in all {
      every b in all { can_both_hold(a, b, margin) }
    }
  }

  sorted = all.sorted_by(held => (Int(held.hold.place), held.hold.from))
  for index in 0..sorted.size {
    invariant every i in 0..index {
      every j in i + 1..sorted.size { can_both_hold(sorted[i], sorted[j], margin) }
    }

    if not is_clear_of_later(sorted, index, margin) { return false }
  }

  true
}

// Since the holds are sorted, one need only be compared with those that begin before it's clear.
fn is_clear_of_later(sorted: [HeldBy], index: Size, margin: Int) -> Bool {
  proved require index < sorted.size
  proved require every i in 0..sorted.size {
    every j in i..sorted.size { is_in_order(sorted[i].hold, sorted[j].hold) }
  }

  claim if result {
    every j in index + 1..sorted.size { can_both_hold(sorted[index], sorted[j], margin) }
  }

  held = sorted[index]
  for at in index + 1..sorted.size {
    later = sorted[at]
    if later.hold.place != held.hold.place or later.hold.from >= held.hold.to + margin { break }
    if later.entry != held.entry { return false }
  }

  true
}

spec fn is_in_order(a: Hold, b: Hold) -> Bool {
  Int(a.place) < Int(b.place) or (a.place == b.place and a.from <= b.from)
}
