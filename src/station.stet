// The station's layout and its rules for timing.
import ./clock { Seconds }
import ./input { Cars }

pub type PlaceId = index of Station.places
pub type PathId = index of Station.paths

// A line is where trains come from and go to. The other kinds are track sections that trains hold.
pub type Kind = line | section | platform(Cars) | siding(Cars)

pub data Place { name: Text, kind: Kind }

// Every move takes some time, or the rules, which go second by second, wouldn't see it.
pub type RunningTime = Seconds where it >= 1

// A way in one direction. A train holds every section in `via` for all the time that it takes.
pub data TrackPath {
  name: Text,
  from: PlaceId,
  to: PlaceId,
  via: List<PlaceId>,
  takes: RunningTime,
}

pub data Station {
  places: List<Place>,
  paths: List<TrackPath>,
  margin: Seconds,  // from one train's leaving a section until one with other cars may take it
  dwell: Seconds,  // the least time that cars stand before and after each move to or from a siding
  layover: Seconds,  // a wait this long is better spent in a siding
  turnround: Seconds,  // an offer can't shrink the time between a turn's trains below this
}

pub fn Station.find(self, name: Str) -> PlaceId? {
  PlaceId.at(@places, try @places.find_where(place => place.name == name))
}

// Platforms and sidings are the tracks where a train can stand.
pub fn Place.is_track(self) -> Bool { @kind is :platform(_) | :siding(_) }

pub fn Place.is_platform_for(self, cars: Int) -> Bool {
  @kind is :platform(length) and cars <= length
}

pub fn Place.is_siding_for(self, cars: Int) -> Bool { @kind is :siding(length) and cars <= length }
