// How the router finds new times for a turn: each time that a train may take is one more choice.
//
// Only the times are wanted, so a score's rank leaves out the paths and trips. Its seconds say how
// early the trains are, as a number with a digit for each train.
part of router

// The times at which the turn fits with the fewest minutes moved, then at the least cost, and then
// with its first trains the latest. If there are any such times at all, it finds them.
pub fn best_times(
  station: Station,
  occupancy: Occupancy,
  turn: Turn,
  max_shift: Int,
) -> List<Time>? {
  var router = Router { station, occupancy, turn, aim: :best, max_shift }
  stops = try router.find()
  List.filled_by(stops.size, index => {
    move = stops[index].move
    Time(if turn.trains[index].event is :arrive { move.end } else { move.start })
  })
}

fn Router.is_retiming(self) -> Bool { @max_shift > 0 }

// The least time from the train before this one.
fn Router.least_gap(self, index: Size) -> Int {
  min(@turn.trains[index].time - @turn.trains[index - 1].time, @station.turnround)
}

fn Router.shift_score(self, shift: Int) -> Score {
  Score { minutes: shift.abs(), rank: Rank { seconds: @max_shift - shift } }
}

// Makes room in each way's rank for the next train's digit. Only their order is kept, or a long
// turn's number would overflow.
fn Router.renumber(self, edit ways: [Way]) {
  var ranks = ways.map(way => way.score.rank).sorted()
  ranks.dedup()
  for edit way in ways {
    position = ranks.partition_point(rank => rank < way.score.rank)
    way.score.rank = Rank { seconds: position * (2 * @max_shift + 1) }
  }
}

// The rest drops what can't lead to better times, since there are many more choices than for a
// plan. A plan does without it, as it would change which of two equal itineraries is taken.

// The limits that every way to this choice sets.
fn Router.unavoidable(self, index: Size, choice: Choice) -> List<Limit> {
  if @is_retiming() { @limits_after([], index, choice.stop.move) } else { [] }
}

// Keeps the strictest limit on each leg and path, unless it's over by `now`.
fn thin_limits(edit limits: List<Limit>, now: Int) {
  limits.retain(limit => limit.until > now)
  limits.sort_by(limit => (limit.leg, limit.path, -limit.until))
  limits.dedup_by(limit => (limit.leg, limit.path))
}

fn thin_ways(edit ways: List<Way>) {
  ways.sort_by(way => (way.stop.move.path, way.time, way.score))
  var kept = List<Way>(), first = 0
  for way in ways {
    if first < kept.size and kept[first].stop != way.stop { first = kept.size }
    if not kept[first..].any(better => are_as_loose(better.limits, way.limits)) { kept.push(way) }
  }

  kept.sort_by(way => way.score)
  ways = kept
}

fn thin_exits(edit exits: List<Exit>) {
  var kept = List<Exit>()
  for exit in exits.sorted_by(exit => (exit.score, exit.out.end)) {
    is_beaten = kept.any(better => {
      better.out.end <= exit.out.end
        and better.time <= exit.time
        and are_as_loose(better.limits, exit.limits)
    })

    if not is_beaten { kept.push(exit) }
  }

  exits = kept
}

// Whether `limits` allow all that `others` do. Both have been thinned.
fn are_as_loose(limits: [Limit], others: [Limit]) -> Bool {
  limits.all(limit => {
    others.get(others.partition_point(other => other < limit)) is some(other)
      and (other.leg, other.path) == (limit.leg, limit.path)
  })
}
