// The published arrivals and departures. timetable_file.stet reads them.
import ./clock { Time }
import ./input { Cars, Mistake }
import ./station { PlaceId, Station, TrackPath }

pub type Event = arrive | depart

// One arrival or one departure.
pub data Train {
  name: Text,
  event: Event,
  time: Time,
  line: PlaceId,  // the railway line that it comes from or goes to
  cars: Cars,
  formed_from: List<Text>,  // the arrivals whose cars a departure takes
  usual: PlaceId?,          // a regular service's platform
  fixed: PlaceId?,          // the only platform that it may use, if one has been announced
  leeway: Size?,            // the most minutes that an offer may move it, if it has a cap
  line_number: Int,         // on which its row begins in the file
}

pub fn Train.is_regular(self) -> Bool { @usual is not none }

pub fn Train.is_fixed(self) -> Bool { @fixed is not none }

pub fn Train.may_use(self, platform: PlaceId) -> Bool { @fixed is none or @fixed == platform }

// The end of the path at which the train would stand.
pub fn Train.platform_of(self, path: TrackPath) -> PlaceId {
  if @event is :arrive { path.to } else { path.from }
}

// Whether the path runs the right way between the train's line and a platform that it may use, and
// that takes this many cars. The router chooses among these paths, and a turn's timespan has to
// allow for the slowest of them, or parts that are planned separately could clash.
pub fn Train.can_take(self, station: Station, path: TrackPath, cars: Int) -> Bool {
  line = if @event is :arrive { path.from } else { path.to }
  platform = @platform_of(path)
  line == @line and @may_use(platform) and station.places[platform].is_platform_for(cars)
}

pub fn Train.may_move(self) -> Bool { @reach(1) > 0 }

// The most minutes that an offer may move the train either way, if it may move any by `max_shift`.
pub fn Train.reach(self, max_shift: Int) -> Int {
  if @is_regular() { return 0 }
  if @leeway is some(leeway) { min(leeway, max_shift) } else { max_shift }
}

pub fn mistake(train: Train, message: Str) -> Mistake {
  Mistake { line_number: train.line_number, message }
}
