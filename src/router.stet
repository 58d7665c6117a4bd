// Finds the best itinerary for one turn, among the track that other turns have left free.
//
// It goes through the turn's trains in order, and keeps the best way of reaching each stop that
// the next train could make. So if there's any itinerary at all, it finds one.
import ./cost { Cost }
import ./itinerary { Itinerary, Move, Stop }
import ./occupancy { Occupancy }
import ./station { PathId, Station }
import ./turn { Turn }

// Among itineraries that cost the same, the lowest rank wins.
data Score { cost: Cost = Cost {}, rank: Int = 0 }

Score is Ordered

fn Score.plus(self, other: Score) -> Score {
  Score { cost: @cost.plus(other.cost), rank: @rank + other.rank }
}

// A stop that one train could make.
data Choice { stop: Stop, score: Score }

// The best way to a choice, which comes from the previous train's way at `previous`.
data Way { stop: Stop, score: Score, previous: Size = 0 }

type Router { station: read Station, occupancy: read Occupancy, turn: read Turn }

pub fn route(station: Station, occupancy: Occupancy, turn: Turn) -> Itinerary? {
  router = Router { station, occupancy, turn }
  var layers: List<List<Way>> = [
    router.choices(0).map(choice => Way { stop: choice.stop, score: choice.score }),
  ]
  for index in 1..turn.trains.size {
    if layers[index - 1].is_empty() { return none }
    layers.push(router.extend(layers[index - 1], index))
  }

  var at = try layers[layers.size - 1].find_min_by(way => way.score), stops = Itinerary()
  for _, layer in reverse layers {
    stops.push(layer[at].stop)
    at = layer[at].previous
  }

  stops.reverse()
  stops
}

// Every clear path for this train, to or from a platform that's long enough.
fn Router.choices(self, index: Size) -> List<Choice> {
  train = @turn.trains[index]
  cars = max(@turn.cars_after(index), @turn.cars_after(index + 1))
  var choices = List<Choice>()
  for id: PathId, path in @station.paths {
    (line, platform, start) = match train.event {
      :arrive => (path.from, path.to, train.time - path.takes)
      :depart => (path.to, path.from, Int(train.time))
    }

    if line != train.line or not @station.places[platform].is_platform_for(cars) { continue }

    move = Move { path: id, start, end: start + path.takes }
    if not @occupancy.is_clear(@station, move) { continue }
    score = Score { cost: cost.of_platform(train, platform), rank: Int(id) }
    choices.push(Choice { stop: Stop { move, platform }, score })
  }

  choices
}

// Continues the ways so far to each of this train's choices that they can reach.
fn Router.extend(self, ways: [Way], index: Size) -> List<Way> {
  var reached = List<Way>()
  for choice in @choices(index) {
    var best: Way? = none
    for previous, way in ways {
      if not @can_stay(way.stop, choice.stop) { continue }
      keep_better(edit best, Way {
        stop: choice.stop,
        score: way.score.plus(choice.score),
        previous,
      })
    }

    if best is some(way) { reached.push(way) }
  }

  reached
}

fn Router.can_stay(self, stop: Stop, next: Stop) -> Bool {
  stop.platform == next.platform
    and stop.move.end <= next.move.start
    and @occupancy.is_free(stop.platform, stop.move.start, next.move.end)
}

fn keep_better(edit best: Way?, way: Way) {
  if best is some(known) and known.score <= way.score { return }
  best = way
}
