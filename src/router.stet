// Finds the best itinerary for one turn, among the track that other turns have left free.
//
// It goes through the turn's trains in order, and keeps the best way of reaching each stop that
// the next train could make, for each set of limits that a way puts on the turn's later moves. So
// if there's any itinerary at all, it finds one.
//
// For a plan, each train has just its published time, and the schedule's `prune_` calls do nothing.
part limits, schedule

import random
import ./cost { Cost, Rank }
import ./itinerary { Itinerary, Move, Stop, Trip }
import ./occupancy { Occupancy, Span }
import ./spacing
import ./station { PathId, PlaceId, Station, TrackPath }
import ./timetable { Train }
import ./turn { Leg, Turn }

// Which of the free itineraries to choose. A seed makes the choice one of many.
pub type Aim =
  | best         // the cheapest, and of those, the one with the lowest rank
  | varied(Int)  // one of the cheapest
  | wild(Int)    // one of any cost, or perhaps none, since it only tries some times for each trip

// A stop that one train could make.
data Choice<S> { stop: Stop, time: Int, score: S }

// A way to a choice, which comes from the previous train's way at `previous`, by `trip`
// if there is one.
pub data Way<S> {
  stop: Stop,
  time: Int,
  score: S,
  limits: List<Limit>,
  previous: Size = 0,
  trip: Trip? = none,
}

// The best ways so far to one choice: the one that sets no limits but the `unavoidable`, and one
// for each other set of them.
type BestWays<S: Score> {
  unavoidable: List<Limit> = [],
  free: Way<S>? = none,
  limited: Map<List<Limit>, Way<S>> = Map(),
}

// The first half of a trip, which continues the way at `previous`, whose train ran at `time`.
pub data Exit<S> { out: Move, time: Int, score: S, limits: List<Limit>, previous: Size }

type Router<T: Schedule> {
  station: read Station,
  occupancy: read Occupancy,
  turn: read Turn,
  aim: Aim,
  schedule: T,
  choices: List<List<Choice<T.Score>>> = [],  // for each train
  kept_apart: Map<Leg, List<Leg>> = Map(),    // the later legs on which a leg sets limits
}

// Routes the turn at its published times.
pub fn route(station: Station, occupancy: Occupancy, turn: Turn, aim: Aim = :best) -> Itinerary? {
  route_by(Published {}, station, occupancy, turn, aim)
}

pub fn route_by<T: Schedule>(
  take schedule: T,
  station: Station,
  occupancy: Occupancy,
  turn: Turn,
  aim: Aim,
) -> Itinerary? {
  var router = Router { station, occupancy, turn, aim, schedule }
  router.find()
}

fn Router.find(edit self) -> Itinerary? {
  for index in 0..@turn.trains.size {
    choices = @find_choices(index)
    if choices.is_empty() { return none }
    @choices.push(choices)
  }

  // Limits multiply the ways, so two legs are only kept apart once they've come too close. The best
  // itinerary under some of the limits is the best under all of them, if it breaks none.
  loop {
    stops = try @search()
    pairs = spacing.too_close(@station, @turn, stops)
    if pairs.is_empty() { return stops }
    for pair in pairs {
      @kept_apart.get_or_insert(pair.earlier, []).push_unique(pair.later)
    }
  }
}

fn Router.search(self) -> Itinerary? {
  var layers: List<List<Way<T.Score>>> = [
    @choices[0].map(choice => Way {
      stop: choice.stop,
      time: choice.time,
      score: choice.score,
      limits: @limits_after([], 0, choice.stop.move),
    }),
  ]
  for index in 1..@turn.trains.size {
    if layers[index - 1].is_empty() { return none }
    @schedule.prune_ways(edit layers[index - 1])
    layers.push(@extend(layers[index - 1], index))
  }

  var at = try layers[layers.size - 1].find_min_by(way => way.score), stops = Itinerary()
  var trip: Trip? = none
  for _, layer in reverse layers {
    stops.push(Stop { ..layer[at].stop, trip })
    trip = layer[at].trip
    at = layer[at].previous
  }

  stops.reverse()
  stops
}

// Every path that this train can take, at each of its times for which the path is clear. They're in
// order of path, and then of time.
fn Router.find_choices(self, index: Size) -> List<Choice<T.Score>> {
  train = @turn.trains[index]
  cars = @turn.cars_at(index)
  window = @schedule.window(train)
  var choices = List<Choice<T.Score>>()
  for id: PathId, path in @station.paths {
    if not train.can_take(@station, path, cars) { continue }
    platform = train.platform_of(path)
    lead = if train.event is :arrive { Int(path.takes) } else { 0 }
    for time in window.from..=window.to by 60 {
      move = Move { path: id, start: time - lead, end: time - lead + path.takes }
      if not @occupancy.is_clear(@station, move) { continue }
      score = @score(cost.of_platform(train, platform), Rank { paths: Int(id) }, id)
      stop = Stop { move, platform }
      choices.push(Choice { stop, time, score: score.plus(@schedule.score_time(train, time)) })
    }
  }

  choices
}

// Continues the ways so far to each of this train's choices that they can reach.
fn Router.extend(self, ways: [Way<T.Score>], index: Size) -> List<Way<T.Score>> {
  least_gap = @schedule.least_gap(@turn, index)
  var best = @choices[index].map(choice => BestWays<T.Score> {
    unavoidable: @schedule.unavoidable(() => @limits_after([], index, choice.stop.move)),
  })

  for at, choice in @choices[index] {
    for previous, way in ways {
      if choice.time - way.time < least_gap or not @can_stay(way.stop, choice.stop) { continue }
      if not allows(way.limits, Leg { train: index }, choice.stop.move) { continue }
      wait = cost.of_wait(@station, way.stop.move, choice.stop.move)
      score = way.score.plus(@score(wait, Rank {}, way.stop.move.path)).plus(choice.score)
      if best[at].beats(score) { continue }
      limits = @limits_after(way.limits, index, choice.stop.move)
      best[at].keep(Way { stop: choice.stop, time: choice.time, score, limits, previous })
    }
  }

  gap = @trip_span(index)
  cars = @turn.cars_after(index)
  needs_no_trip = @needs_no_trip(ways, index, best)
  for siding: PlaceId, place in @station.places {
    if needs_no_trip or not place.is_siding_for(cars) { continue }
    for span in @occupancy.free_spans(siding, gap) {
      @try_trips(@exits(ways, index - 1, siding, span), index, siding, span, edit best)
    }
  }

  var kept = List<Way<T.Score>>()
  for BestWays { free, limited, unavoidable: _ } in take best {
    if free is some(way) { kept.push(way) }
    kept.append(limited.values())
  }

  kept
}

// Whether this is the turn's last train, and staying for it already beats any trip to a siding.
fn Router.needs_no_trip(
  self,
  ways: [Way<T.Score>],
  index: Size,
  best: [BestWays<T.Score>],
) -> Bool {
  if index < @turn.trains.size - 1 or @aim is :wild(_) { return false }
  way = ways.min_by(way => way.score) else return false
  choice = @choices[index].min_by(choice => choice.score) else return false
  least = way.score.plus(choice.score).plus(@schedule.score(Cost { trips: 1 }, Rank {}))
  best.any(known => known.free is some(stay) and stay.score < least)
}

// The moves by which the ways to the train at `index` can reach a siding that's free for `span`.
// Only the earliest along each path matters, since it needs the platform for the least time, and
// sets the fewest limits.
fn Router.exits(
  self,
  ways: [Way<T.Score>],
  index: Size,
  siding: PlaceId,
  span: Span,
) -> List<Exit<T.Score>> {
  trip = Leg { train: index, is_trip: true }
  var exits = List<Exit<T.Score>>()
  for id: PathId, path in @station.paths {
    if path.to != siding { continue }
    for previous, way in ways {
      if path.from != way.stop.platform { continue }
      from = first_start(way.limits, trip, id, max(span.from, way.stop.move.end + @station.dwell))
      out = @occupancy.earliest_move(@station, id, Span { ..span, from }) else continue
      if not @occupancy.is_free(path.from, way.stop.move.start, out.end) { continue }
      wait = cost.of_wait(@station, way.stop.move, out)
      rank = Rank { seconds: out.end - way.time, paths: Int(id) }
      score = @score(wait.plus(Cost { trips: 1 }), rank, id)
      var limits = way.limits + @limits_set_by(trip, out)
      @schedule.prune_limits(edit limits, out.end + @station.dwell)
      exits.push(Exit { out, time: way.time, score: way.score.plus(score), limits, previous })
    }
  }

  @schedule.prune_exits(edit exits)
  exits
}

// Pairs the exits with the latest moves back to each choice. If such a move rules out paths of
// later trains, it also tries one that's just early enough for the last of those, and so on.
fn Router.try_trips(
  self,
  exits: [Exit<T.Score>],
  index: Size,
  siding: PlaceId,
  span: Span,
  edit best: [BestWays<T.Score>],
) {
  cheapest = exits.min_by(exit => exit.score) else return
  for id: PathId, path in @station.paths {
    if path.from != siding { continue }
    for at, choice in @choices[index] {
      next = choice.stop
      if path.to != next.platform or best[at].beats(cheapest.score.plus(choice.score)) { continue }
      var to = min(span.to, next.move.start - @station.dwell)
      while @occupancy.latest_move(@station, id, Span { ..span, to }) is some(back) {
        if not @occupancy.is_free(next.platform, back.start, next.move.end) { break }
        var limits = @limits_set_by(Leg { train: index - 1, is_trip: true }, back)
        @schedule.prune_limits(edit limits, next.move.start)
        @try_back(exits, back, limits, index, choice, edit best[at])
        last = limits.max_by(limit => limit.until) else break
        to = last.until - 1 - @station.margin
      }
    }
  }
}

// Ends each exit's trip with this move back, which sets `back_limits`, and keeps what's better.
fn Router.try_back(
  self,
  exits: [Exit<T.Score>],
  back: Move,
  back_limits: [Limit],
  index: Size,
  choice: Choice<T.Score>,
  edit best: BestWays<T.Score>,
) {
  next = choice.stop
  if not allows(back_limits, Leg { train: index }, next.move) { return }
  wait = cost.of_wait(@station, back, next.move)
  rank = Rank { seconds: choice.time - back.start, paths: Int(back.path) }
  rest = choice.score.plus(@score(wait, rank, back.path))
  least_gap = @schedule.least_gap(@turn, index)
  for exit in exits {
    is_allowed = exit.out.end + @station.dwell <= back.start
      and choice.time - exit.time >= least_gap
      and allows(exit.limits, Leg { train: index - 1, is_trip: true }, back)
      and allows(exit.limits, Leg { train: index }, next.move)
    score = exit.score.plus(rest)
    if not is_allowed or best.beats(score) { continue }
    best.keep(Way {
      stop: next,
      time: choice.time,
      score,
      limits: @limits_after(exit.limits + back_limits, index, next.move),
      previous: exit.previous,
      trip: Trip { out: exit.out, siding: @station.paths[back.path].from, back },
    })
  }
}

// The score for one part of an itinerary.
fn Router.score(self, cost: Cost, rank: Rank, path: PathId) -> T.Score {
  match @aim {
    :best => @schedule.score(cost, rank)
    :varied(seed) => @schedule.score(cost, noise(seed, path))
    :wild(seed) => @schedule.score(Cost {}, noise(seed, path))
  }
}

fn noise(seed: Int, path: PathId) -> Rank {
  var rng = random.stream(seed, Int(path))
  Rank { paths: rng.below(1000) }
}

// The time within which a trip can be made before this train. Trips take all of a siding's free
// time that they can, so a wild aim cuts some off, or two turns might never share a siding.
fn Router.trip_span(self, index: Size) -> Span {
  from = @schedule.window(@turn.trains[index - 1]).from + @station.dwell
  to = @schedule.window(@turn.trains[index]).to - @station.dwell
  if @aim is :wild(seed) and from < to {
    var rng = random.stream(seed, -index)
    cut = rng.between(from, to)
    if rng.chance(0.5) { Span { from, to: cut } } else { Span { from: cut, to } }
  } else {
    Span { from, to }
  }
}

fn Router.can_stay(self, stop: Stop, next: Stop) -> Bool {
  stop.platform == next.platform
    and stop.move.end <= next.move.start
    and @occupancy.is_free(stop.platform, stop.move.start, next.move.end)
}

// Whether a way with this score would be of no use, whatever its limits.
fn BestWays.beats(self, score: S) -> Bool { @free is some(known) and known.score <= score }

fn BestWays.keep(edit self, take way: Way<S>) {
  if @beats(way.score) { return }
  if way.limits == @unavoidable {
    @free = way
  } else if @limited.get(way.limits) is not some(known) or way.score < known.score {
    @limited[way.limits] = way
  }
}
