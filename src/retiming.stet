// Finds new times for a turn, for an offer. The router does the search, with each time that a train
// may take as one more choice.
import ./clock { Time }
import ./cost { Cost, Rank }
import ./occupancy { Occupancy, Span }
import ./router { Exit, Limit, Schedule, Score, Way }
import ./station { Station }
import ./timetable { Train }
import ./turn { Turn }

// The times at which the turn fits with the fewest minutes moved, then at the least cost, and then
// with its first trains the latest. If there are any such times at all, it finds them.
pub fn best_times(
  station: Station,
  occupancy: Occupancy,
  turn: Turn,
  max_shift: Int,
) -> List<Time>? {
  schedule = Retiming { max_shift, turnround: station.turnround }
  stops = try router.route_by(schedule, station, occupancy, turn, :best)
  List.filled_by(stops.size, index => {
    move = stops[index].move
    Time(if turn.trains[index].event is :arrive { move.end } else { move.start })
  })
}

// Only the times are wanted, so this leaves out the rank of the paths and trips.
data OfferScore {
  minutes: Int = 0,  // that the trains have moved, in all
  cost: Cost = Cost {},
  earliness: Int = 0,  // a number with a digit for each train, which is 0 at the latest time of all
}

OfferScore is Ordered

OfferScore is Score {
  fn plus(self, other: OfferScore) -> OfferScore {
    OfferScore {
      minutes: @minutes + other.minutes,
      cost: @cost.plus(other.cost),
      earliness: @earliness + other.earliness,
    }
  }
}

// An offer's schedule. It has many more choices than a plan's, so it prunes all that it can.
data Retiming { max_shift: Int, turnround: Int }

Retiming is Schedule {
  Score = OfferScore

  // It leaves out the times that a timetable can't hold.
  fn window(self, train: Train) -> Span {
    reach = train.reach(@max_shift)
    earlier = min(reach, train.time / 60)
    later = min(reach, (clock.last_time - train.time) / 60)
    Span { from: train.time - earlier * 60, to: train.time + later * 60 }
  }

  fn least_gap(self, turn: Turn, index: Size) -> Int {
    min(turn.trains[index].time - turn.trains[index - 1].time, @turnround)
  }

  fn score(self, cost: Cost, _rank: Rank) -> OfferScore { OfferScore { cost } }

  fn score_time(self, train: Train, time: Int) -> OfferScore {
    shift = (time - train.time) / 60
    OfferScore { minutes: shift.abs(), earliness: @max_shift - shift }
  }

  fn prune_ways(self, edit ways: List<Way<OfferScore>>) {
    drop_beaten_ways(edit ways)
    make_room_for_digit(edit ways, 2 * @max_shift + 1)
  }

  fn prune_exits(self, edit exits: List<Exit<OfferScore>>) { drop_beaten_exits(edit exits) }

  // Keeps the strictest limit on each leg and path, unless it's over by `now`.
  fn prune_limits(self, edit limits: List<Limit>, now: Int) {
    limits.retain(limit => limit.until > now)
    limits.sort_by(limit => (limit.leg, limit.path, -limit.until))
    limits.dedup_by(limit => (limit.leg, limit.path))
  }

  fn unavoidable(self, set_by_choice: fn() -> List<Limit>) -> List<Limit> { set_by_choice() }
}

// Makes room in each way's earliness for the next train's digit. Only their order is kept, or a
// long turn's number would overflow.
fn make_room_for_digit(edit ways: [Way<OfferScore>], base: Int) {
  var numbers = ways.map(way => way.score.earliness).sorted()
  numbers.dedup()
  for edit way in ways {
    way.score.earliness = base * numbers.partition_point(number => number < way.score.earliness)
  }
}

fn drop_beaten_ways(edit ways: List<Way<OfferScore>>) {
  ways.sort_by(way => (way.stop.move.path, way.time, way.score))
  var kept = List<Way<OfferScore>>(), first = 0
  for way in ways {
    if first < kept.size and kept[first].stop != way.stop { first = kept.size }
    if not kept[first..].any(better => are_as_loose(better.limits, way.limits)) { kept.push(way) }
  }

  kept.sort_by(way => way.score)
  ways = kept
}

fn drop_beaten_exits(edit exits: List<Exit<OfferScore>>) {
  var kept = List<Exit<OfferScore>>()
  for exit in exits.sorted_by(exit => (exit.score, exit.out.end)) {
    is_beaten = kept.any(better => {
      better.out.end <= exit.out.end
        and better.time <= exit.time
        and are_as_loose(better.limits, exit.limits)
    })

    if not is_beaten { kept.push(exit) }
  }

  exits = kept
}

// Whether `limits` allow all that `others` do. Both have been pruned.
fn are_as_loose(limits: [Limit], others: [Limit]) -> Bool {
  limits.all(limit => {
    others.get(others.partition_point(other => other < limit)) is some(other)
      and (other.leg, other.path) == (limit.leg, limit.path)
  })
}
