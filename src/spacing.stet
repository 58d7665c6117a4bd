// The margin within one turn, between moves that have no car in common.
import ./itinerary { Move, Stop }
import ./rules { keeps_portions_apart, makes, never_cross }
import ./station { PathId, Station }
import ./turn { Leg, Turn, have_car_in_common }

pub data Pair { earlier: Leg, later: Leg }

data LegMove { leg: Leg, move: Move }

// The legs that have no car in common, and are on the same section within the margin.
pub fn too_close(station: Station, turn: Turn, stops: [Stop]) -> List<Pair> {
  require stops.size == turn.trains.size
  claim if result.is_empty() { keeps_portions_apart(station, turn, stops) }

  moves = moves_by_leg(stops)
  var pairs = List<Pair>()
  for first, one in moves {
    invariant if pairs.is_empty() {
      every a in moves[..first] {
        every b in moves { are_spaced(station, turn, a, b) }
      }
    }

    spec was_empty = pairs.is_empty()
    for second, other in moves {
      invariant if pairs.is_empty() {
        was_empty and every b in moves[..second] { are_spaced(station, turn, one, b) }
      }

      if one.leg < other.leg
          and are_close(station, one.move, other.move)
          and not turn.shares_car(one.leg, other.leg) {
        pairs.push(Pair { earlier: one.leg, later: other.leg })
      }
    }
  }

  pairs
}

spec fn are_spaced(station: Station, turn: Turn, one: LegMove, other: LegMove) -> Bool {
  if one.leg < other.leg {
    have_car_in_common(turn.trains, one.leg, other.leg)
      or never_cross(station, one.move, other.move)
  }
}

fn moves_by_leg(stops: [Stop]) -> List<LegMove> {
  claim every leg: Leg {
    every move: Move {
      if makes(stops, leg, move) { result.has(LegMove { leg, move }) }
    }
  }

  var all = List<LegMove>()
  for train, stop in stops {
    all.push(LegMove { leg: Leg { train }, move: stop.move })
    trip = stop.trip else continue
    leg = Leg { train, is_trip: true }
    all.extend([LegMove { leg, move: trip.out }, LegMove { leg, move: trip.back }])
  }

  all
}

fn are_close(station: Station, one: Move, other: Move) -> Bool {
  claim result or never_cross(station, one, other)

  other.start < one.end + station.margin
    and one.start < other.end + station.margin
    and cross(station, one.path, other.path)
}

pub fn cross(station: Station, one: PathId, other: PathId) -> Bool {
  station.paths[one].via.any(section => station.paths[other].via.has(section))
}
