// Where one turn's cars go, and the track that they hold on the way.
import ./station { PathId, PlaceId, Station }

pub data Move { path: PathId, start: Int, end: Int }

// From a platform to a siding, and back to the same platform or another.
pub data Trip { out: Move, siding: PlaceId, back: Move }

// How one train arrives or departs, and the trip that the cars make before the turn's next train.
pub data Stop { move: Move, platform: PlaceId, trip: Trip? = none }

// A stop for each of the turn's trains.
pub type Itinerary = List<Stop>

// Cars standing at a platform or in a siding, between two moves.
pub data Stay { track: PlaceId, entering: Move, leaving: Move }

pub data Hold { place: PlaceId, from: Int, to: Int }

// Whether the moment is during the hold, or less than the margin after it. Unrelated holds on one
// place conflict just if some moment is covered by both.
pub fn Hold.covers(self, moment: Int, margin: Int) -> Bool { @from <= moment < @to + margin }

pub fn moves(stops: [Stop]) -> List<Move> {
  claim every stop in stops { result.has(stop.move) }
  claim every stop in stops {
    if stop.trip is some(trip) { result.has(trip.out) and result.has(trip.back) }
  }

  var all = List<Move>()
  for stop in stops {
    all.push(stop.move)
    if stop.trip is some(trip) { all.extend([trip.out, trip.back]) }
  }

  all
}

pub fn stays(stops: [Stop]) -> List<Stay> {
  claim every next in 1..stops.size { has_stays_between(result, stops[next - 1], stops[next]) }

  var all = List<Stay>()
  for index in 1..stops.size {
    stop = stops[index - 1]
    next = stops[index]
    if stop.trip is some(trip) {
      all.push(Stay { track: stop.platform, entering: stop.move, leaving: trip.out })
      all.push(Stay { track: trip.siding, entering: trip.out, leaving: trip.back })
      all.push(Stay { track: next.platform, entering: trip.back, leaving: next.move })
    } else {
      all.push(Stay { track: stop.platform, entering: stop.move, leaving: next.move })
    }
  }

  all
}

spec fn has_stays_between(all: [Stay], stop: Stop, next: Stop) -> Bool {
  if stop.trip is some(trip) {
    all.has(Stay { track: stop.platform, entering: stop.move, leaving: trip.out })
      and all.has(Stay { track: trip.siding, entering: trip.out, leaving: trip.back })
      and all.has(Stay { track: next.platform, entering: trip.back, leaving: next.move })
  } else {
    all.has(Stay { track: stop.platform, entering: stop.move, leaving: next.move })
  }
}

// A track is held from when the cars set off toward it until they've finished moving away.
pub fn Stay.hold(self) -> Hold {
  Hold { place: @track, from: @entering.start, to: @leaving.end }
}

pub fn holds(station: Station, stops: [Stop]) -> List<Hold> {
  claim every stay in stays(stops) {
    result.has(Hold { place: stay.track, from: stay.entering.start, to: stay.leaving.end })
  }

  claim every move in moves(stops) {
    every section in station.paths[move.path].via {
      result.has(Hold { place: section, from: move.start, to: move.end })
    }
  }

  var all = stays(stops).map(stay => stay.hold())
  for move in moves(stops) {
    for section in station.paths[move.path].via {
      all.push(Hold { place: section, from: move.start, to: move.end })
    }
  }

  all
}
