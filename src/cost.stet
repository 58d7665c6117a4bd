// What makes one plan better than another.
import ./itinerary { Stop }
import ./station { PlaceId }
import ./timetable { Train }
import ./turn { Turn }

// Each count matters more than all of those below it.
pub data Cost {
  regular_left_out: Int = 0,
  extra_left_out: Int = 0,
  moved: Int = 0,  // regular trains that aren't at their usual platforms
}

pub Cost is Ordered

pub fn Cost.plus(self, other: Cost) -> Cost {
  Cost {
    regular_left_out: @regular_left_out + other.regular_left_out,
    extra_left_out: @extra_left_out + other.extra_left_out,
    moved: @moved + other.moved,
  }
}

pub fn of_platform(train: Train, platform: PlaceId) -> Cost {
  Cost { moved: Int(train.is_regular() and train.usual != platform) }
}

pub fn of_leaving_out(turn: Turn) -> Cost {
  regular = turn.trains.count(train => train.is_regular())
  Cost { regular_left_out: regular, extra_left_out: turn.trains.size - regular }
}

pub fn of_stops(turn: Turn, stops: [Stop]) -> Cost {
  var total = Cost {}
  for index, stop in stops {
    total = total.plus(of_platform(turn.trains[index], stop.platform))
  }

  total
}
