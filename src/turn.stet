// Groups the trains that share cars, and checks that those cars add up.
import ./input { Mistake }
import ./related { are_linked }
import ./timetable { Event, Train, mistake }

// Related trains, in order of time: an arrival and the departure that it becomes, or all the trains
// that join or divide with each other. Their cars stand together between one train and the next.
pub type Turn { pub readonly trains: List<Train> }
  claim @trains.size > 0
  claim every index in 1..@trains.size { @trains[index - 1].time <= @trains[index].time }
  // As many cars leave as arrive.
  claim cars_brought(@trains) == 0
  // No train leaves with more cars than have arrived by then.
  claim every count in 0..=@trains.size { cars_brought(@trains[..count]) >= 0 }
  // No unrelated train is slipped in, where it would be let off the margin.
  claim are_linked(@trains)
  // Each departure takes its cars from just the arrivals that its `from` names.
  claim every index, train in @trains {
    if train.event is :depart { is_formed_from(@trains, index, train.formed_from) }
  }

// A part of a turn that carries one set of cars: a train, by its position, or the trip to a siding
// and back that follows that train.
pub data Leg { train: Size, is_trip: Bool = false }

pub Leg is Ordered

pub spec fn cars_brought(trains: [Train]) -> Int {
  trains.sum(train => if train.event is :arrive { Int(train.cars) } else { -Int(train.cars) })
}

spec fn cars_before(trains: [Train], index: Int) -> Int {
  if 0 <= index <= trains.size { cars_brought(trains[..index]) } else { 0 }
}

// A platform is a dead end, so a car keeps its position, counted from the buffer stop. This says
// that one comes there with `arrival`, stays through all the trains between, and goes with
// `departure`.
spec fn passes_car(trains: [Train], arrival: Int, departure: Int, position: Int) -> Bool {
  0 <= arrival < departure < trains.size
    and cars_before(trains, arrival) <= position
    and cars_before(trains, departure + 1) <= position
    and every index in arrival + 1..departure + 1 { position < cars_before(trains, index) }
}

// Whether the car that `arrival` brought to this position is there once `count` trains have run.
spec fn is_standing(trains: [Train], arrival: Int, position: Int, count: Int) -> Bool {
  0 <= arrival < count
    and cars_before(trains, arrival) <= position
    and every index in arrival + 1..count + 1 { position < cars_before(trains, index) }
}

// The arrival that brought the car which is at this position once `count` trains have run.
spec fn brought_by(trains: [Train], position: Int, count: Int) -> Int {
  claim if 0 <= position < cars_before(trains, count) {
    is_standing(trains, result, position, count)
  }

  if count <= 1 or cars_before(trains, count - 1) <= position {
    count - 1
  } else {
    brought_by(trains, position, count - 1)
  }
}

// A train carries the cars that it brings or takes away, and a trip all those that are standing.
spec fn carries(trains: [Train], leg: Leg, arrival: Int, position: Int) -> Bool {
  is_there_after = is_standing(trains, arrival, position, leg.train + 1)
  if leg.is_trip {
    is_there_after
  } else {
    is_there_after != is_standing(trains, arrival, position, leg.train)
  }
}

pub spec fn have_car_in_common(trains: [Train], one: Leg, other: Leg) -> Bool {
  any arrival: Int {
    any position: Int {
      carries(trains, one, arrival, position) and carries(trains, other, arrival, position)
    }
  }
}

// Every car of the departure came with one of these arrivals, and each of them brought some.
spec fn is_formed_from(trains: [Train], departure: Int, names: [Text]) -> Bool {
  (every position in cars_before(trains, departure + 1)..cars_before(trains, departure) {
    any arrival, train in trains {
      names.has(train.name) and passes_car(trains, arrival, departure, position)
    }
  })
    and every name in names {
      any arrival, train in trains {
        train.name == name
          and any position: Int { passes_car(trains, arrival, departure, position) }
      }
    }
}

fn cars_left_by(trains: [Train]) -> Int {
  claim result == cars_brought(trains)

  var cars = 0
  for train in trains {
    cars += if train.event is :arrive { Int(train.cars) } else { -Int(train.cars) }
  }

  cars
}

// The cars in the station once the first `count` trains have come or gone.
pub fn Turn.cars_after(self, count: Size) -> Int {
  require count <= @trains.size
  claim result == cars_brought(@trains[..count])

  cars_left_by(@trains[..count])
}

// The cars that the platform has to take when this train arrives or departs.
pub fn Turn.cars_at(self, index: Size) -> Int { max(@cars_after(index), @cars_after(index + 1)) }

// Whether any car is in both legs. Cars leave from the end, so the nearest one to the buffer stop
// that both could carry is the last that might be taken away between them.
pub fn Turn.shares_car(self, earlier: Leg, later: Leg) -> Bool {
  require earlier < later and later.train < @trains.size
  claim result == have_car_in_common(@trains, earlier, later)

  position = max(@cars_behind(earlier), @cars_behind(later))
  for count in earlier.train + 1..later.train + 1 + Int(later.is_trip) {
    invariant every done in earlier.train + 1..count { position < cars_before(@trains, done) }

    if @cars_after(count) <= position { return false }
  }

  spec arrival = brought_by(@trains, position, earlier.train + 1)
  prove carries(@trains, earlier, arrival, position)
  prove carries(@trains, later, arrival, position)  // So that one car is in both legs.
  true
}

// The cars that stay standing while the leg's cars move.
fn Turn.cars_behind(self, leg: Leg) -> Int {
  if leg.is_trip { 0 } else { min(@cars_after(leg.train), @cars_after(leg.train + 1)) }
}

pub fn Turn.first_time(self) -> Int { @trains[0].time }

pub fn Turn.last_time(self) -> Int { @trains[@trains.size - 1].time }

pub fn Turn.has_regular_train(self) -> Bool { @trains.any(train => train.is_regular()) }

pub fn Turn.has_fixed_train(self) -> Bool { @trains.any(train => train.is_fixed()) }

// How long it is from the span of this turn's trains to that time.
pub fn Turn.distance_to(self, time: Int) -> Int {
  max(max(@first_time() - time, time - @last_time()), 0)
}

// Such as "1M+3M > 2M".
pub fn Turn.title(self) -> Text {
  runs = @trains.chunks_by(train => train.event)
  runs.map(run => run.map(train => train.name).join("+")).join(" > ")
}

// Returns the turns in order of their first arrivals.
pub fn group(trains: [Train]) -> List<Turn> {
  // No train is lost, repeated, changed or made up.
  claim if succeeds {
    every train: Train {
      result.sum(turn => turn.trains.count_of(train)) == trains.count_of(train)
    }
  }

  groups = related.split(trains)
  var turns = List<Turn>()
  for index, members in groups {
    invariant every train: Train {
      turns.sum(turn => turn.trains.count_of(train))
        == groups[..index].sum(done => done.count_of(train))
    }

    if members.is_empty() { continue }
    in_order = members.sorted_by(train => (train.time, train.event is :depart))
    proof related.linked_in_any_order(members, in_order)
    turns.push(Turn.of(in_order))
  }

  turns.sort_by(turn => turn.first_time())
  turns
}

fn Turn.of(take trains: List<Train>) -> Turn {
  require trains.size > 0
  proved require every index in 1..trains.size { trains[index - 1].time <= trains[index].time }
  proved require are_linked(trains)
  claim if succeeds { result.trains == old trains }

  if cars_left_by(trains) != 0 { fail unequal_cars(trains) }
  for count in 0..trains.size {
    invariant every done in 0..=count { cars_brought(trains[..done]) >= 0 }

    if cars_left_by(trains[..count + 1]) < 0 {
      fail mistake(trains[count], "{trains[count].name} needs more cars than have arrived by then")
    }
  }

  for index, train in trains {
    if train.event is :depart { check_sources(trains, index) }
  }

  Turn { trains }
}

fn unequal_cars(trains: [Train]) -> Mistake {
  last = trains[trains.size - 1]
  if trains.size == 1 {
    return mistake(last, "no departure takes the cars of {last.name}")
  }

  mistake(
    last,
    "the cars don't match: {list_cars(trains, :arrive)} in, but {list_cars(trains, :depart)} out",
  )
}

fn list_cars(trains: [Train], event: Event) -> Text {
  chosen = trains.filter(train => train.event == event)
  chosen.map(train => "{train.name} ({train.cars})").join(" + ")
}

fn check_sources(trains: [Train], departure: Size) {
  proved require departure < trains.size and trains[departure].event is :depart
  proved require cars_before(trains, departure + 1) >= 0
  claim if succeeds {
    is_formed_from(trains, departure, trains[departure].formed_from)
  }

  train = trains[departure]
  sources = sources_of(trains, departure)
  if sources.sorted() != train.formed_from.sorted() {
    fail mistake(
      train,
      "{train.name} can't be formed from {train.formed_from.join("+")}, since the "
        + "{train.cars} cars nearest the way out are from {sources.reversed().join("+")}",
    )
  }
}

// The arrivals whose cars a departure takes, the latest first. A platform is a dead end, so it can
// only take the cars that came in last.
fn sources_of(trains: [Train], departure: Size) -> List<Text> {
  proved require departure < trains.size and trains[departure].event is :depart
  proved require cars_before(trains, departure + 1) >= 0
  claim is_formed_from(trains, departure, result)

  staying = cars_left_by(trains[..departure + 1])
  var cars = cars_left_by(trains[..departure])
  var untraced = cars  // The cars below this position came earlier still.
  var sources = List<Text>()
  for index in reverse 0..departure {
    invariant cars == cars_before(trains, index)
    invariant every later in index..departure + 1 { untraced <= cars_before(trains, later) }
    invariant every position in max(untraced, staying)..cars_before(trains, departure) {
      any arrival, train in trains {
        sources.has(train.name) and passes_car(trains, arrival, departure, position)
      }
    }

    invariant every name in sources {
      any arrival, train in trains {
        train.name == name
          and any position: Int { passes_car(trains, arrival, departure, position) }
      }
    }

    if untraced <= staying { break }
    cars -= cars_left_by(trains[index..index + 1])
    prove cars == cars_before(trains, index)
    if cars < untraced {
      prove every position in max(cars, staying)..untraced {
        passes_car(trains, index, departure, position)
      }

      sources.push(trains[index].name)
      untraced = cars
    }
  }

  sources
}
