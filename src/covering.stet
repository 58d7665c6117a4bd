// Shows that the holds which itinerary.stet lists leave out nowhere that the cars are.
part of rules

// The holds take in every second for which the cars are anywhere.
pub spec fn covers_cars(holds: [Hold], station: Station, stops: [Stop]) -> Bool {
  every place: PlaceId {
    every second: Int {
      if is_on(station, stops, place, second) { is_held(holds, place, second) }
    }
  }
}

spec fn is_held(holds: [Hold], place: PlaceId, second: Int) -> Bool {
  any hold in holds { hold.place == place and hold.from <= second < hold.to }
}

pub spec fn has_every_hold(holds: [Hold], station: Station, stops: [Stop]) -> Bool {
  every index, stop in stops {
    has_sections(holds, station, stop.move)
      and if index + 1 < stops.size { has_holds_between(holds, station, stop, stops[index + 1]) }
  }
}

spec fn has_sections(holds: [Hold], station: Station, move: Move) -> Bool {
  if station.paths.get(Int(move.path)) is some(path) {
    every place in path.via { holds.has(Hold { place, from: move.start, to: move.end }) }
  }
}

spec fn has_holds_between(holds: [Hold], station: Station, stop: Stop, next: Stop) -> Bool {
  if stop.trip is some(trip) {
    holds.has(Hold { place: stop.platform, from: stop.move.start, to: trip.out.end })
      and holds.has(Hold { place: trip.siding, from: trip.out.start, to: trip.back.end })
      and holds.has(Hold { place: next.platform, from: trip.back.start, to: next.move.end })
      and has_sections(holds, station, trip.out)
      and has_sections(holds, station, trip.back)
  } else {
    holds.has(Hold { place: stop.platform, from: stop.move.start, to: next.move.end })
  }
}

pub proof fn holds_cover_cars(holds: [Hold], station: Station, turn: Turn, stops: [Stop]) {
  require has_every_hold(holds, station, stops)
  claim if can_be_driven(station, turn, stops) { covers_cars(holds, station, stops) }

  if not can_be_driven(station, turn, stops) { return }
  prove stops.size >= 2
  prove every index in 1..stops.size {
    has_holds_between(holds, station, stops[index - 1], stops[index])
  }

  prove every index, stop in stops {
    every place: PlaceId {
      every second: Int {
        if passes(station, stop.move, [stop.platform], place, second)
            or (index + 1 < stops.size
              and waits_on(station, stop, stops[index + 1], place, second)) {
          is_held(holds, place, second)
        }
      }
    }
  }
}
