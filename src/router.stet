// Finds the best itinerary for one turn, among the track that other turns have left free.
//
// It goes through the turn's trains in order, and keeps the best way of reaching each stop that
// the next train could make. So if there's any itinerary at all, it finds one.
import random
import ./cost { Cost, Rank }
import ./itinerary { Itinerary, Move, Stop, Trip }
import ./occupancy { Occupancy, Span }
import ./station { PathId, PlaceId, Station }
import ./turn { Turn }

// Which of the free itineraries to choose. A seed makes the choice one of many.
pub type Aim =
  | best         // the cheapest, and of those, the one with the lowest rank
  | varied(Int)  // one of the cheapest
  | wild(Int)    // one of any cost, or perhaps none, since it only tries some times for each trip

data Score { cost: Cost = Cost {}, rank: Rank }

Score is Ordered

fn Score.plus(self, other: Score) -> Score {
  Score { cost: @cost.plus(other.cost), rank: @rank.plus(other.rank) }
}

// A stop that one train could make.
data Choice { stop: Stop, score: Score }

// The best way to a choice, which comes from the previous train's way at `previous`, by `trip`
// if there is one.
data Way { stop: Stop, score: Score, previous: Size = 0, trip: Trip? = none }

// The first half of a trip, which continues the way at `previous`.
data Exit { out: Move, score: Score, previous: Size }

type Router { station: read Station, occupancy: read Occupancy, turn: read Turn, aim: Aim }

pub fn route(station: Station, occupancy: Occupancy, turn: Turn, aim: Aim = :best) -> Itinerary? {
  router = Router { station, occupancy, turn, aim }
  var layers: List<List<Way>> = [
    router.choices(0).map(choice => Way { stop: choice.stop, score: choice.score }),
  ]
  for index in 1..turn.trains.size {
    if layers[index - 1].is_empty() { return none }
    layers.push(router.extend(layers[index - 1], index))
  }

  var at = try layers[layers.size - 1].find_min_by(way => way.score), stops = Itinerary()
  var trip: Trip? = none
  for _, layer in reverse layers {
    stops.push(Stop { ..layer[at].stop, trip })
    trip = layer[at].trip
    at = layer[at].previous
  }

  stops.reverse()
  stops
}

// Every clear path for this train, to or from a platform that's long enough.
fn Router.choices(self, index: Size) -> List<Choice> {
  train = @turn.trains[index]
  cars = @turn.cars_at(index)
  var choices = List<Choice>()
  for id: PathId, path in @station.paths {
    (line, platform, start) = match train.event {
      :arrive => (path.from, path.to, train.time - path.takes)
      :depart => (path.to, path.from, Int(train.time))
    }

    if line != train.line or not @station.places[platform].is_platform_for(cars) { continue }

    move = Move { path: id, start, end: start + path.takes }
    if not @occupancy.is_clear(@station, move) { continue }
    score = @score(cost.of_platform(train, platform), Rank { paths: Int(id) }, id)
    choices.push(Choice { stop: Stop { move, platform }, score })
  }

  choices
}

// Continues the ways so far to each of this train's choices that they can reach.
fn Router.extend(self, ways: [Way], index: Size) -> List<Way> {
  choices = @choices(index)
  var best: List<Way?> = choices.map(_ => none)
  for at, choice in choices {
    for previous, way in ways {
      if not @can_stay(way.stop, choice.stop) { continue }
      wait = cost.of_wait(@station, way.stop.move, choice.stop.move)
      score = way.score.plus(@score(wait, Rank {}, way.stop.move.path)).plus(choice.score)
      keep_better(edit best[at], Way { stop: choice.stop, score, previous })
    }
  }

  gap = @trip_span(index)
  for siding: PlaceId, place in @station.places {
    if not place.is_siding_for(@turn.cars_after(index)) { continue }
    for span in @occupancy.free_spans(siding, gap) {
      @try_trips(@exits(ways, index - 1, siding, span), index, siding, span, choices, edit best)
    }
  }

  best.filter_map(way => way)
}

// The moves by which the ways to the train at `index` can reach a siding that's free for `span`.
// Only the earliest along each path matters, since it needs the platform for the least time.
fn Router.exits(self, ways: [Way], index: Size, siding: PlaceId, span: Span) -> List<Exit> {
  var exits = List<Exit>()
  for id: PathId, path in @station.paths {
    if path.to != siding { continue }
    for previous, way in ways {
      if path.from != way.stop.platform { continue }
      from = max(span.from, way.stop.move.end + @station.dwell)
      out = @occupancy.earliest_move(@station, id, Span { ..span, from }) else continue
      if not @occupancy.is_free(path.from, way.stop.move.start, out.end) { continue }
      wait = cost.of_wait(@station, way.stop.move, out)
      rank = Rank { seconds: out.end - @turn.trains[index].time, paths: Int(id) }
      score = @score(wait.plus(Cost { trips: 1 }), rank, id)
      exits.push(Exit { out, score: way.score.plus(score), previous })
    }
  }

  exits
}

// Pairs the exits with the latest moves back to each choice, and keeps those that are better.
fn Router.try_trips(
  self,
  exits: [Exit],
  index: Size,
  siding: PlaceId,
  span: Span,
  choices: [Choice],
  edit best: [Way?],
) {
  if exits.is_empty() { return }
  for id: PathId, path in @station.paths {
    if path.from != siding { continue }
    for at, choice in choices {
      next = choice.stop
      if path.to != next.platform { continue }
      to = min(span.to, next.move.start - @station.dwell)
      back = @occupancy.latest_move(@station, id, Span { ..span, to }) else continue
      if not @occupancy.is_free(next.platform, back.start, next.move.end) { continue }

      wait = cost.of_wait(@station, back, next.move)
      rank = Rank { seconds: @turn.trains[index].time - back.start, paths: Int(id) }
      rest = choice.score.plus(@score(wait, rank, id))
      for exit in exits {
        if exit.out.end + @station.dwell > back.start { continue }
        keep_better(edit best[at], Way {
          stop: next,
          score: exit.score.plus(rest),
          previous: exit.previous,
          trip: Trip { out: exit.out, siding, back },
        })
      }
    }
  }
}

// The score for one part of an itinerary.
fn Router.score(self, cost: Cost, rank: Rank, path: PathId) -> Score {
  match @aim {
    :best => Score { cost, rank }
    :varied(seed) => Score { cost, rank: noise(seed, path) }
    :wild(seed) => Score { rank: noise(seed, path) }
  }
}

fn noise(seed: Int, path: PathId) -> Rank {
  var rng = random.stream(seed, Int(path))
  Rank { paths: rng.below(1000) }
}

// The time within which a trip can be made before this train. Trips take all of a siding's free
// time that they can, so a wild aim cuts some off, or two turns might never share a siding.
fn Router.trip_span(self, index: Size) -> Span {
  from = @turn.trains[index - 1].time + @station.dwell
  to = @turn.trains[index].time - @station.dwell
  if @aim is :wild(seed) and from < to {
    var rng = random.stream(seed, -index)
    cut = rng.between(from, to)
    if rng.chance(0.5) { Span { from, to: cut } } else { Span { from: cut, to } }
  } else {
    Span { from, to }
  }
}

fn Router.can_stay(self, stop: Stop, next: Stop) -> Bool {
  stop.platform == next.platform
    and stop.move.end <= next.move.start
    and @occupancy.is_free(stop.platform, stop.move.start, next.move.end)
}

fn keep_better(edit best: Way?, way: Way) {
  if best is some(known) and known.score <= way.score { return }
  best = way
}
