// The margin within one turn, between moves that have no car in common.
import ./itinerary { Move, Stop }
import ./station { PathId, Station }
import ./turn { Leg, Turn }

pub data Pair { earlier: Leg, later: Leg }

data LegMove { leg: Leg, move: Move }

// The legs that have no car in common, and are on the same section within the margin.
pub fn too_close(station: Station, turn: Turn, stops: [Stop]) -> List<Pair> {
  require stops.size == turn.trains.size

  moves = moves_by_leg(stops)
  var pairs = List<Pair>()
  for one in moves {
    for other in moves {
      if one.leg < other.leg
          and are_close(station, one.move, other.move)
          and not turn.shares_car(one.leg, other.leg) {
        pairs.push(Pair { earlier: one.leg, later: other.leg })
      }
    }
  }

  pairs
}

fn moves_by_leg(stops: [Stop]) -> List<LegMove> {
  var all = List<LegMove>()
  for train, stop in stops {
    all.push(LegMove { leg: Leg { train }, move: stop.move })
    trip = stop.trip else continue
    leg = Leg { train, is_trip: true }
    all.extend([LegMove { leg, move: trip.out }, LegMove { leg, move: trip.back }])
  }

  all
}

fn are_close(station: Station, one: Move, other: Move) -> Bool {
  other.start < one.end + station.margin
    and one.start < other.end + station.margin
    and cross(station, one.path, other.path)
}

pub fn cross(station: Station, one: PathId, other: PathId) -> Bool {
  station.paths[one].via.any(section => station.paths[other].via.has(section))
}
