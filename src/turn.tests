import random
import ./samples { small_station, turns_of }

fn titles(rows: Str) -> List<Text> { turns_of(small_station(), rows).map(turn => turn.title()) }

fn mistake_in(rows: Str) -> Text {
  _ = titles(rows) catch mistake { return "{mistake.line_number else 0}: {mistake.message}" }
  "no mistake"
}

test "trains that turn round, join or divide are grouped, whatever the order of the rows" {
  rows = """
    Z,depart,11:20,Main,4,D,
    Y,depart,11:10,Branch,4,D,
    D,arrive,11:00,Main,8,,
    X,depart,10:20,Main,8,C+B,
    B,arrive,10:00,Main,4,,
    C,arrive,10:05,Branch,4,,
    A,depart,9:00,Main,8,A,
    A,arrive,9:00,Main,8,,
    """
  expect titles(rows) == ["A > A", "B+C > X", "D > Y+Z"]
}

test "what's left of a divided train can join another" {
  rows = """
    A,arrive,9:00,Main,10,,
    X,depart,9:10,Main,4,A,
    B,arrive,9:20,Main,2,,
    Y,depart,9:30,Main,8,A+B,
    """
  turn = turns_of(small_station(), rows)[0]
  expect turn.title() == "A > X > B > Y"
  expect [0, 1, 2, 3, 4].map(count => turn.cars_after(count)) == [0, 10, 6, 8, 0]
}

test "a join or a division that's off by one car is refused" {
  cars = each(7, 9)
  expect mistake_in(
    "A,arrive,9:00,Main,4,,\nB,arrive,9:05,Main,4,,\nX,depart,9:20,Main,{cars},A+B,"
  ) == "4: the cars don't match: A (4) + B (4) in, but X ({cars}) out"
  expect mistake_in("A,arrive,9:00,Main,{cars},,\nX,depart,9:10,Main,4,A,\nY,depart,9:20,Main,4,A,")
    == "4: the cars don't match: A ({cars}) in, but X (4) + Y (4) out"
}

test "every car has to arrive, and then leave" {
  expect mistake_in("A,arrive,9:00,Main,4,,") == "2: no departure takes the cars of A"
  expect mistake_in("X,depart,9:00,Main,4,A,") == "2: no train called A arrives"
  expect mistake_in("A,arrive,23:50,Main,4,,\nX,depart,0:10,Main,4,A,")
    == "3: X leaves before A arrives at 23:50 (write 0:10 of the next day as 24:10)"
}

test "totals that match aren't enough" {
  early = "A,arrive,9:00,Main,4,,\nX,depart,9:10,Main,6,A,\n"
    + "B,arrive,9:20,Main,4,,\nY,depart,9:30,Main,2,A+B,"
  expect mistake_in(early) == "3: X needs more cars than have arrived by then"

  trapped = "A,arrive,9:00,Main,4,,\nB,arrive,9:10,Main,4,,\n"
    + "X,depart,9:20,Main,2,A,\nY,depart,9:30,Main,6,A+B,"
  expect mistake_in(trapped)
    == "4: X can't be formed from A, since the 2 cars nearest the way out are from B"
}

// Trains that come and go at three platforms, in any order of rows. Half the time, one is spoiled.
fn drawn_trains(seed: Int) -> List<Train> {
  var rng = random.new(seed), trains = List<Train>()
  sample = turns_of(small_station(), "A,arrive,9:00,Main,4,,\nX,depart,9:00,Main,4,A,")[0].trains[0]
  for _ in 0..3 {
    var standing = List<Text>(), time = 0, arrivals = rng.below(5)
    while arrivals > 0 or not standing.is_empty() {
      time += rng.between(1, 3)
      var train = Train { ..sample, name: "T{trains.size}", time, line_number: trains.size }
      if arrivals > 0 and (standing.is_empty() or rng.chance(0.5)) {
        arrivals -= 1
        train.cars = rng.between(1, 3)
        standing.grow_by(train.cars, train.name)
      } else {
        train.event = :depart
        train.cars = rng.between(1, standing.size)
        train.formed_from = Set.of(standing.split_off(standing.size - train.cars)).keys()
        rng.shuffle(edit train.formed_from)
      }

      trains.push(train)
    }
  }

  if trains.size > 0 and rng.chance(0.5) { spoil(edit rng, edit trains) }
  rng.shuffle(edit trains)
  trains
}

fn spoil(edit rng: random.Rng, edit trains: List<Train>) {
  name = trains[rng.below(trains.size)].name
  edit train = trains[rng.below(trains.size)]
  match rng.below(4) {
    0 => train.cars = rng.between(1, 3)
    1 if train.event is :depart => train.formed_from.push_unique(name)
    2 if train.formed_from.size > 1 => _ = train.formed_from.pop()
    else => train.time = rng.below(12)
  }
}

fn feeds(arrival: Train, departure: Train) -> Bool {
  arrival.event is :arrive and departure.formed_from.has(arrival.name)
}

// The train, and all those that it's linked to by a chain of `from`s, in the order they run.
fn relatives(trains: [Train], train: Train) -> List<Train> {
  var found: List<Train> = [train]
  for _ in trains {
    found = trains.filter(a => found.any(b => a == b or feeds(a, b) or feeds(b, a)))
  }

  found.sorted_by(each => (each.time, each.event is :depart))
}

// Follows each car in and out of one platform.
fn cars_work_out(trains: [Train]) -> Bool {
  var standing = List<Text>()
  for train in trains {
    if train.event is :arrive {
      standing.grow_by(train.cars, train.name)
      continue
    }

    if standing.size < train.cars { return false }
    if Set.of(standing.split_off(standing.size - train.cars)) != Set.of(train.formed_from) {
      return false
    }
  }

  standing.is_empty()
}

test "a timetable is accepted just if each car can be followed from arrival to departure" {
  var accepted = 0, refused = 0, longest = 0
  for seed in 0..1000 {
    trains = drawn_trains(seed)
    expected = Set.of(trains.map(train => relatives(trains, train)))
    is_valid = expected.all(members => cars_work_out(members))
    turns = group(trains) catch _ {
      expect (seed, is_valid) == (seed, false)
      refused += 1
      continue
    }

    expect (seed, is_valid) == (seed, true)
    expect turns.size == expected.size and Set.of(turns.map(turn => turn.trains)) == expected
    expect turns.map(turn => turn.first_time()).is_sorted()
    accepted += 1
    longest = max(longest, turns.map(turn => turn.trains.size).max() else 0)
  }

  expect accepted >= 400 and refused >= 200 and longest >= 8
}
