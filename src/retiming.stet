// How the router finds new times for a turn: each time that a train may take is one more choice.
//
// Only the times are wanted, so a score's rank leaves out the paths and trips. Its seconds say how
// early the trains are, as a number with a digit for each train.
part of router

// The times at which the turn fits with the fewest minutes moved, then at the least cost, and then
// with its first trains the latest. If there are any such times at all, it finds them.
pub fn best_times(
  station: Station,
  occupancy: Occupancy,
  turn: Turn,
  max_shift: Int,
) -> List<Time>? {
  var router = Router { station, occupancy, turn, aim: :best, max_shift }
  stops = try router.find()
  List.filled_by(stops.size, index => {
    move = stops[index].move
    Time(if turn.trains[index].event is :arrive { move.end } else { move.start })
  })
}

fn Router.is_retiming(self) -> Bool { @max_shift > 0 }

// The least time from the train before this one.
fn Router.least_gap(self, index: Size) -> Int {
  min(@turn.trains[index].time - @turn.trains[index - 1].time, @station.turnround)
}

fn Router.shift_score(self, shift: Int) -> Score {
  Score { minutes: shift.abs(), rank: Rank { seconds: @max_shift - shift } }
}

// Makes room in each way's rank for the next train's digit. Only their order is kept, or a long
// turn's number would overflow.
fn Router.renumber(self, edit ways: [Way]) {
  var ranks = ways.map(way => way.score.rank).sorted()
  ranks.dedup()
  for edit way in ways {
    position = ranks.partition_point(rank => rank < way.score.rank)
    way.score.rank = Rank { seconds: position * (2 * @max_shift + 1) }
  }
}
