// The time within which a turn can get in another's way, and the parts of a timetable that can't.
import ./occupancy { Span }
import ./station { Station }
import ./turn { Turn }

// Whatever its itinerary, the turn holds nothing outside this span, even counting the margin.
pub fn of_turn(station: Station, turn: Turn) -> Span {
  Span {
    from: turn.first_time() - longest_move(station, turn, 0),
    to: turn.last_time() + longest_move(station, turn, turn.trains.size - 1) + station.margin,
  }
}

fn longest_move(station: Station, turn: Turn, index: Size) -> Int {
  train = turn.trains[index]
  cars = turn.cars_at(index)
  var longest = 0
  for path in station.paths {
    if train.can_take(station, path, cars) { longest = max(longest, path.takes) }
  }

  longest
}

// The turns among `others` that could get in this one's way. All are positions in `spans`.
pub fn overlapping(spans: [Span], turn: Size, others: [Size]) -> List<Size> {
  others.filter(other => other != turn and spans[other].overlaps(spans[turn]))
}

// Splits these turns, which are positions in `spans`, wherever there's a moment that none of them
// runs across. Each part has its turns in order.
pub fn parts(spans: [Span], turns: [Size]) -> List<List<Size>> {
  var found = List<List<Size>>(), end = Int.min_value()
  for turn in turns.sorted_by(turn => spans[turn].from) {
    if spans[turn].from >= end { found.push([]) }
    found[found.size - 1].push(turn)
    end = max(end, spans[turn].to)
  }

  found.map(members => members.sorted())
}
