// A finished plan, and the check that it has to pass. The planner only proposes itineraries, so a
// mistake there can't reach the printed plan.
import ./itinerary { Hold, Itinerary, Move, Stop, Trip }
import ./rules {
  is_on, can_be_driven, covers_cars, has_every_hold, has_room_for_cars, holds_cover_cars,
  keeps_fixed_platforms, keeps_portions_apart, keeps_published_times, never_meet,
}
import ./spacing
import ./station { PlaceId, Station }
import ./timetable { Train }
import ./turn { Turn }

// A turn that's left out has no itinerary.
pub data Entry { turn: Turn, stops: Itinerary? }

pub type Plan { pub readonly station: Station, pub readonly entries: List<Entry> }
  claim every entry in @entries {
    if entry.stops is some(stops) {
      stops.size == entry.turn.trains.size
        and keeps_published_times(entry.turn, stops)
        and keeps_fixed_platforms(entry.turn, stops)
        and has_room_for_cars(@station, entry.turn, stops)
        and can_be_driven(@station, entry.turn, stops)
    }
  }
  // Within a turn, moves that have no car in common keep the margin.
  claim every entry in @entries {
    if entry.stops is some(stops) { keeps_portions_apart(@station, entry.turn, stops) }
  }
  // Unrelated trains never come within the margin of each other, however their holds are listed.
  claim every first, one in @entries {
    every second, other in @entries {
      if first != second and one.stops is some(a) and other.stops is some(b) {
        never_meet(@station, a, b)
      }
    }
  }

pub fn Plan.checked(take station: Station, take entries: List<Entry>) -> Plan? {
  claim if result is some(plan) { plan.station == old station and plan.entries == old entries }

  for entry in entries {
    stops = entry.stops else continue
    if not can_follow(station, entry.turn, stops) { return none }
    if not spacing.too_close(station, entry.turn, stops).is_empty() { return none }
  }

  all = all_holds(station, entries)
  if not keeps_margin(all, station.margin) { return none }
  proof keep_cars_apart(station, entries, all)
  Plan { station, entries }
}

pub fn Plan.holds(self, entry: Size) -> List<Hold> { holds_of(@station, @entries[entry]) }

pub fn Plan.has_every_train(self) -> Bool { @entries.all(entry => entry.stops is not none) }

// Whether the turn could follow these stops, were there no margin to keep.
fn can_follow(station: Station, turn: Turn, stops: [Stop]) -> Bool {
  claim result
    == (keeps_published_times(turn, stops)
      and keeps_fixed_platforms(turn, stops)
      and has_room_for_cars(station, turn, stops)
      and can_be_driven(station, turn, stops))

  if stops.size != turn.trains.size { return false }
  for index, stop in stops {
    if not runs_as_published(station, turn.trains[index], stop) { return false }
    if not turn.trains[index].may_use(stop.platform) { return false }
    if not station.places[stop.platform].is_platform_for(turn.cars_at(index)) { return false }

    if stop.trip is some(trip)
        and not station.places[trip.siding].is_siding_for(turn.cars_after(index + 1)) {
      return false
    }

    if not leads_to(station, stop, stops.get(index + 1)) { return false }
  }

  true
}

fn runs_as_published(station: Station, train: Train, stop: Stop) -> Bool {
  match train.event {
    :arrive => stop.move.end == train.time and goes(station, stop.move, train.line, stop.platform)
    :depart => stop.move.start == train.time and goes(station, stop.move, stop.platform, train.line)
  }
}

fn goes(station: Station, move: Move, from: PlaceId, to: PlaceId) -> Bool {
  path = station.paths[move.path]
  path.from == from and path.to == to and move.end == move.start + path.takes
}

fn leads_to(station: Station, stop: Stop, following: read Stop?) -> Bool {
  next = following else return stop.trip is none
  trip = stop.trip else return stop.platform == next.platform and stop.move.end <= next.move.start
  goes(station, trip.out, stop.platform, trip.siding)
    and goes(station, trip.back, trip.siding, next.platform)
    and stop.move.end + station.dwell <= trip.out.start
    and trip.out.end + station.dwell <= trip.back.start
    and trip.back.end + station.dwell <= next.move.start
}

fn holds_of(station: Station, entry: Entry) -> List<Hold> {
  claim if entry.stops is some(stops) and can_be_driven(station, entry.turn, stops) {
    covers_cars(result, station, stops)
  }

  stops = entry.stops else return []
  holds = itinerary.holds(station, stops)
  proof holds_cover_cars(holds, station, entry.turn, stops)
  holds
}

data HeldBy { entry: Size, hold: Hold }

fn all_holds(station: Station, entries: [Entry]) -> List<HeldBy> {
  claim every index, entry in entries { has_cars_of(result, index, station, entry) }

  var all = List<HeldBy>()
  for index, entry in entries {
    invariant every done in 0..index { has_cars_of(all, done, station, entries[done]) }

    holds = holds_of(station, entry)
    spec before = all
    for hold in holds { all.push(HeldBy { entry: index, hold }) }
    prove every held in before { all.has(held) }
    prove every hold in holds { all.has(HeldBy { entry: index, hold }) }
    prove has_cars_of(all, index, station, entry)
  }

  all
}

// Every second for which the entry's cars are anywhere is in one of its holds.
spec fn has_cars_of(all: [HeldBy], index: Int, station: Station, entry: Entry) -> Bool {
  if entry.stops is some(stops) and can_be_driven(station, entry.turn, stops) {
    every place: PlaceId {
      every second: Int {
        if is_on(station, stops, place, second) {
          any held in all {
            held.entry == index
              and held.hold.place == place
              and held.hold.from <= second < held.hold.to
          }
        }
      }
    }
  }
}

proof fn keep_cars_apart(station: Station, entries: [Entry], all: [HeldBy]) {
  require every entry in entries {
    if entry.stops is some(stops) { can_be_driven(station, entry.turn, stops) }
  }

  require every index, entry in entries { has_cars_of(all, index, station, entry) }
  require every a in all {
    every b in all { can_both_hold(a, b, station.margin) }
  }

  claim every first, one in entries {
    every second, other in entries {
      if first != second and one.stops is some(a) and other.stops is some(b) {
        never_meet(station, a, b)
      }
    }
  }
}

spec fn can_both_hold(a: HeldBy, b: HeldBy, margin: Int) -> Bool {
  a.entry == b.entry
    or a.hold.place != b.hold.place
    or a.hold.to + margin <= b.hold.from
    or b.hold.to + margin <= a.hold.from
}

fn keeps_margin(all: [HeldBy], margin: Int) -> Bool {
  claim if result {
    every a in all {
      every b in all { can_both_hold(a, b, margin) }
    }
  }

  sorted = all.sorted_by(held => (Int(held.hold.place), held.hold.from))
  for index in 0..sorted.size {
    invariant every i in 0..index {
      every j in i + 1..sorted.size { can_both_hold(sorted[i], sorted[j], margin) }
    }

    if not is_clear_of_later(sorted, index, margin) { return false }
  }

  true
}

// Since the holds are sorted, one need only be compared with those that begin before it's clear.
fn is_clear_of_later(sorted: [HeldBy], index: Size, margin: Int) -> Bool {
  proved require index < sorted.size
  proved require every i in 0..sorted.size {
    every j in i..sorted.size { is_in_order(sorted[i].hold, sorted[j].hold) }
  }

  claim if result {
    every j in index + 1..sorted.size { can_both_hold(sorted[index], sorted[j], margin) }
  }

  held = sorted[index]
  for at in index + 1..sorted.size {
    later = sorted[at]
    if later.hold.place != held.hold.place or later.hold.from >= held.hold.to + margin { break }
    if later.entry != held.entry { return false }
  }

  true
}

spec fn is_in_order(a: Hold, b: Hold) -> Bool {
  Int(a.place) < Int(b.place) or (a.place == b.place and a.from <= b.from)
}
