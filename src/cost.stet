// What makes one plan better than another.
import ./itinerary { Move, Stop }
import ./station { PlaceId, Station }
import ./timetable { Train }
import ./turn { Turn }

// Each count matters more than all of those below it.
pub data Cost {
  fixed_left_out: Int = 0,  // Each of these is also one of the regular or the extra trains.
  regular_left_out: Int = 0,
  extra_left_out: Int = 0,
  moved: Int = 0,       // regular trains that aren't at their usual platforms
  long_waits: Int = 0,  // layovers that are spent at a platform
  trips: Int = 0,       // to a siding
}

pub Cost is Ordered

pub fn Cost.plus(self, other: Cost) -> Cost {
  Cost {
    fixed_left_out: @fixed_left_out + other.fixed_left_out,
    regular_left_out: @regular_left_out + other.regular_left_out,
    extra_left_out: @extra_left_out + other.extra_left_out,
    moved: @moved + other.moved,
    long_waits: @long_waits + other.long_waits,
    trips: @trips + other.trips,
  }
}

pub fn Cost.left_out(self) -> (Int, Int, Int) {
  (@fixed_left_out, @regular_left_out, @extra_left_out)
}

pub fn of_platform(train: Train, platform: PlaceId) -> Cost {
  Cost { moved: Int(train.is_regular() and train.usual != platform) }
}

// The cost of standing at a platform between two moves.
pub fn of_wait(station: Station, entering: Move, leaving: Move) -> Cost {
  Cost { long_waits: Int(leaving.start - entering.end >= station.layover) }
}

pub fn of_leaving_out(turn: Turn) -> Cost {
  regular = turn.trains.count(train => train.is_regular())
  Cost {
    fixed_left_out: turn.trains.count(train => train.is_fixed()),
    regular_left_out: regular,
    extra_left_out: turn.trains.size - regular,
  }
}

pub fn of_stops(station: Station, turn: Turn, stops: [Stop]) -> Cost {
  var total = Cost {}
  for index, stop in stops {
    total = total.plus(of_platform(turn.trains[index], stop.platform))
    if stop.trip is not none { total.trips += 1 }
  }

  for stay in itinerary.stays(stops) {
    if station.places[stay.track].kind is :platform(_) {
      total = total.plus(of_wait(station, stay.entering, stay.leaving))
    }
  }

  total
}

// Among itineraries that cost the same, the lowest rank wins.
pub data Rank {
  seconds: Int = 0,  // for which cars that make a trip still need a platform, between two trains
  paths: Int = 0,    // the sum of the paths' positions in the station file
}

pub Rank is Ordered

pub fn Rank.plus(self, other: Rank) -> Rank {
  Rank { seconds: @seconds + other.seconds, paths: @paths + other.paths }
}

pub fn rank_of_stops(turn: Turn, stops: [Stop]) -> Rank {
  var rank = Rank { paths: itinerary.moves(stops).sum(move => Int(move.path)) }
  for index, stop in stops {
    trip = stop.trip else continue
    rank.seconds += trip.out.end - turn.trains[index].time
    rank.seconds += turn.trains[index + 1].time - trip.back.start
  }

  rank
}
