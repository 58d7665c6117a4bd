// What a plan has to meet, in the terms of the railway. Only claims use these, and they share no
// code with the checks in plan.stet and offer.stet.
part covering

import ./itinerary { Hold, Move, Stop }
import ./plan { Plan }
import ./station { Kind, PlaceId, Station }
import ./timetable { Train }
import ./turn { Leg, Turn, cars_brought, have_car_in_common }

pub spec fn keeps_published_times(turn: Turn, stops: [Stop]) -> Bool {
  stops.size == turn.trains.size and every index, train in turn.trains {
    train.time
      == if train.event is :arrive { stops[index].move.end } else { stops[index].move.start }
  }
}

pub spec fn keeps_fixed_platforms(turn: Turn, stops: [Stop]) -> Bool {
  stops.size == turn.trains.size and every index, train in turn.trains {
    if train.fixed is some(platform) { stops[index].platform == platform }
  }
}

// The cars that are there before and after each train moves fit its platform, and any siding.
pub spec fn has_room_for_cars(station: Station, turn: Turn, stops: [Stop]) -> Bool {
  stops.size == turn.trains.size and every index, stop in stops {
    before = cars_brought(turn.trains[..index])
    after = cars_brought(turn.trains[..index + 1])
    kind_of(station, stop.platform) is :platform(length)
      and before <= length
      and after <= length
      and if stop.trip is some(trip) {
        kind_of(station, trip.siding) is :siding(room) and after <= room
      }
  }
}

// Each train runs between its line and its platform, and the cars are at that platform in time.
pub spec fn can_be_driven(station: Station, turn: Turn, stops: [Stop]) -> Bool {
  stops.size == turn.trains.size and every index, stop in stops {
    line = turn.trains[index].line
    runs_on_line = match turn.trains[index].event {
      :arrive => takes_path(station, stop.move, line, stop.platform)
      :depart => takes_path(station, stop.move, stop.platform, line)
    }

    runs_on_line
      and if index + 1 < stops.size {
        brings_cars_to(station, stop, stops[index + 1])
      } else {
        stop.trip is none
      }
  }
}

// The move is along one of the station's paths between these places, and takes just its time.
spec fn takes_path(station: Station, move: Move, from: PlaceId, to: PlaceId) -> Bool {
  station.paths.get(Int(move.path)) is some(path)
    and path.from == from
    and path.to == to
    and move.end - move.start == path.takes
}

// The cars stay where they are, or else go by a siding and stand for the dwell between moves.
spec fn brings_cars_to(station: Station, stop: Stop, next: Stop) -> Bool {
  if stop.trip is some(trip) {
    takes_path(station, trip.out, stop.platform, trip.siding)
      and takes_path(station, trip.back, trip.siding, next.platform)
      and trip.out.start - stop.move.end >= station.dwell
      and trip.back.start - trip.out.end >= station.dwell
      and next.move.start - trip.back.end >= station.dwell
  } else {
    next.platform == stop.platform and next.move.start >= stop.move.end
  }
}

// Whether any of a turn's cars are on this place during this second. It counts them as being on
// all of a path, and on the tracks at its ends, for the whole of a move.
pub spec fn is_on(station: Station, stops: [Stop], place: PlaceId, second: Int) -> Bool {
  any index, stop in stops {
    passes(station, stop.move, [stop.platform], place, second)
      or (index + 1 < stops.size and waits_on(station, stop, stops[index + 1], place, second))
  }
}

spec fn passes(station: Station, move: Move, ends: [PlaceId], place: PlaceId, second: Int) -> Bool {
  move.start <= second < move.end
    and (ends.has(place)
      or (station.paths.get(Int(move.path)) is some(path) and path.via.has(place)))
}

spec fn waits_on(station: Station, stop: Stop, next: Stop, place: PlaceId, second: Int) -> Bool {
  if stop.trip is some(trip) {
    (place == stop.platform and stop.move.end <= second < trip.out.start)
      or passes(station, trip.out, [stop.platform, trip.siding], place, second)
      or (place == trip.siding and trip.out.end <= second < trip.back.start)
      or passes(station, trip.back, [trip.siding, next.platform], place, second)
      or (place == next.platform and trip.back.end <= second < next.move.start)
  } else {
    place == stop.platform and stop.move.end <= second < next.move.start
  }
}

// Wherever both turns go, at least the margin's seconds come between one's being there and the
// other's.
pub spec fn never_meet(station: Station, one: [Stop], other: [Stop]) -> Bool {
  every place: PlaceId {
    every a: Int {
      every b: Int {
        if is_on(station, one, place, a) and is_on(station, other, place, b) {
          a + station.margin < b or b + station.margin < a
        }
      }
    }
  }
}

// Two of the turn's own moves only come within the margin on their paths if a car is in both.
pub spec fn keeps_portions_apart(station: Station, turn: Turn, stops: [Stop]) -> Bool {
  every one: Leg {
    every other: Leg {
      every a: Move {
        every b: Move {
          if one != other and makes(stops, one, a) and makes(stops, other, b) {
            have_car_in_common(turn.trains, one, other) or never_cross(station, a, b)
          }
        }
      }
    }
  }
}

pub spec fn makes(stops: [Stop], leg: Leg, move: Move) -> Bool {
  stops.get(leg.train) is some(stop)
    and if leg.is_trip {
      stop.trip is some(trip) and (move == trip.out or move == trip.back)
    } else {
      move == stop.move
    }
}

// On each place in `via` of both paths, at least the margin's seconds come between the two moves.
pub spec fn never_cross(station: Station, one: Move, other: Move) -> Bool {
  every place: PlaceId {
    every a: Int {
      every b: Int {
        if passes(station, one, [], place, a) and passes(station, other, [], place, b) {
          a + station.margin < b or b + station.margin < a
        }
      }
    }
  }
}

// Nothing that's placed gives way, and a turn that's left out changes only within the limits.
pub spec fn only_adds_offers(plan: Plan, amended: Plan, max_shift: Int) -> Bool {
  amended.station == plan.station
    and amended.entries.size == plan.entries.size
    and every index, before in plan.entries {
      after = amended.entries[index]
      is_within_limits(plan.station, before.turn.trains, after.turn.trains, max_shift)
        and if before.stops is not none { after == before }
    }
}

// They're the same trains in the same order, and no gap has shrunk to less than the turnround.
pub spec fn is_within_limits(
  station: Station,
  published: [Train],
  offered: [Train],
  max_shift: Int,
) -> Bool {
  offered.size == published.size
    and (every index, train in published { is_retiming_of(train, offered[index], max_shift) })
    and every index in 1..published.size {
      gap = offered[index].time - offered[index - 1].time
      gap >= station.turnround or gap >= published[index].time - published[index - 1].time
    }
}

spec fn is_retiming_of(published: Train, offered: Train, max_shift: Int) -> Bool {
  seconds = offered.time - published.time
  offered == Train { ..published, time: offered.time }
    and seconds % 60 == 0
    and -60 * max_shift <= seconds <= 60 * max_shift
    and (published.usual is none or seconds == 0)
    and if published.leeway is some(cap) { -60 * cap <= seconds <= 60 * cap }
}

spec fn kind_of(station: Station, place: PlaceId) -> Kind {
  if Int(place) < station.places.size { station.places[place].kind } else { :line }
}
