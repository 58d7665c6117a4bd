import ./model
import ./samples { describe, holding, small_layout, small_station, turns_of }
import ./station_file
import ./worlds

// Routes the one turn in `rows`.
fn routed(rows: Str, held: List<(Text, Text, Text)> = []) -> Text {
  station = small_station()
  describe(station, route(station, holding(held), turns_of(station, rows)[0]))
}

const regular = "A,arrive,9:00,Main,8,,2\nX,depart,9:05,Main,8,A,2"

test "a regular train takes its usual platform, by another path if it has to" {
  expect routed(regular) == "M2 08:59, M2 09:05"
  expect routed(regular, [("X", "9:00", "9:01")]) == "M2y 08:58, M2 09:05"
}

test "a train moves to another platform only if its own is held within the margin" {
  expect routed(regular, [("2", "9:07", "9:30")]) == "M2 08:59, M2 09:05"
  expect routed(regular, [("2", "9:06:59", "9:30")]) == "M1 08:59, M1 09:05"
  expect routed(regular, [("2", "9:06:59", "9:30"), ("X", "9:05", "9:06")]) == "left out"
}

test "joined trains need a platform for all their cars" {
  rows = "A,arrive,9:00,Main,6,,2\nB,arrive,9:03,Main,6,,2\nX,depart,9:06,Main,12,A+B,2"
  expect routed(rows) == "M1 08:59, M1 09:02, M1 09:06"
}

test "a dividing train takes the platform that all of its parts can leave from" {
  rows = "A,arrive,9:00,Main,8,,1\nX,depart,9:03,Main,4,A,1\nY,depart,9:05,Branch,4,A,"
  expect routed(rows) == "M2 08:59, M2 09:03, B2 09:05"
}

test "related trains move one at a time" {
  rows = "A,arrive,9:00,Main,4,,\nB,arrive,9:00:59,Branch,4,,\nX,depart,9:06,Main,8,A+B,"
  expect routed(rows) == "left out"
  expect routed(rows.replace("9:00:59", "9:01")) == "M2 08:59, B2 09:00, M2 09:06"
}

fn layover(departs: Str, cars: Int = 8) -> Text {
  "A,arrive,9:00,Main,{cars},,1\nX,depart,{departs},Main,{cars},A,1"
}

test "a long layover goes to a siding that's long enough, and a short one stays" {
  expect routed(layover("9:30")) == "M1 08:59, 1S 09:02, 1S 09:27, M1 09:30"
  expect routed(layover("9:29:59")) == "M1 08:59, M1 09:29:59"
  expect routed(layover("9:30", cars: 9)) == "M1 08:59, M1 09:30"
}

test "of two equal sidings, a trip takes the one whose path is listed first" {
  station = station_file.parse(
    small_layout.replace(
      "path 1S",
      "siding U 8 cars\npath 1U between 1 and U takes 1m via Z\npath 1S",
    )
  )
  stops = route(station, Occupancy(station), turns_of(station, layover("10:00"))[0])
  expect describe(station, stops) == "M1 08:59, 1U 09:02, 1U 09:57, M1 10:00"
}

test "a trip waits for its path and its siding" {
  expect routed(layover("10:00"), [("Z", "9:00", "9:05"), ("S", "9:50", "10:30")])
    == "M1 08:59, 1S 09:06, 1S 09:48, M1 10:00"
  expect routed(layover("10:00"), [("S", "9:00", "9:45")]) == "M1 08:59, M1 10:00"
}

test "a short layover goes to a siding to let another train use the platform" {
  expect routed(layover("9:20"), [("1", "9:04", "9:16")])
    == "M1 08:59, 1S 09:02, 1S 09:17, M1 09:20"
}

test "a train changes platforms by way of a siding" {
  rows = "A,arrive,9:00,Branch,8,,2\nX,depart,9:08,Main,8,A,1"
  expect routed(rows) == "B2 08:59, 2S 09:02, 1S 09:05, M1 09:08"
  expect routed(rows.replace("9:08", "9:07:59")) == "B2 08:59, M2 09:07:59"
}

test "what's left of a divided train fits a siding that the whole train wouldn't" {
  rows = "A,arrive,9:00,Main,12,,\nX,depart,9:05,Main,8,A,\nY,depart,10:00,Branch,4,A,"
  expect routed(rows) == "M1 08:59, M1 09:05, 1S 09:08, 2S 09:57, B2 10:00"
}

test "a portion takes another path if it would follow the last one within the margin" {
  rows = "A,arrive,9:00,Main,8,,2\nX,depart,9:04,Main,4,A,2\nY,depart,9:05:30,Main,4,A,2"
  expect routed(rows.replace("9:05:30", "9:06"), [("Y", "9:08", "9:10")])
    == "M2 08:59, M2 09:04, M2 09:06"
  expect routed(rows) == "M2 08:59, M2 09:04, M2y 09:05:30"
  expect routed(rows, [("Y", "9:08", "9:10")]) == "left out"
}

// The margin is long enough to reach past a move, and the way to the siding crosses section X.
fn routed_with_long_margin(rows: Str) -> Text {
  layout = small_layout
    .replace("margin 1m", "margin 6m")
    .replace("dwell 2m", "dwell 1m")
    .replace("via Z", "via X")
    .replace("path M2y", "# path M2y")
  station = station_file.parse(layout)
  describe(station, route(station, Occupancy(station), turns_of(station, rows)[0]))
}

test "a trip keeps the margin from a train that isn't next to it" {
  dividing = """
    A,arrive,9:00,Main,8,,2
    X,depart,9:05,Main,2,A,2
    Y,depart,9:06,Branch,2,A,2
    Z,depart,10:00,Main,4,A,2
    """
  expect routed_with_long_margin(dividing)
    == "M2 08:59, M2 09:05, B2 09:06, 2S 09:12, 2S 09:58, M2 10:00"

  joining = """
    A,arrive,9:00,Main,4,,2
    B,arrive,10:00,Branch,2,,2
    C,arrive,10:01,Main,2,,2
    Z,depart,10:05,Main,8,A+B+C,2
    """
  expect routed_with_long_margin(joining)
    == "M2 08:59, 2S 09:01, 2S 09:53, B2 09:59, M2 10:00, M2 10:05"
}

test "a trip comes back no earlier than the path that the next train takes needs" {
  layout = small_layout.replace("margin 1m", "margin 6m").replace("via Z", "via X Y")
  station = station_file.parse(layout)
  rows = "A,arrive,9:00,Main,4,,2\nB,arrive,10:00,Main,4,,2\nZ,depart,10:05,Main,8,A+B,2"
  expect describe(station, route(station, Occupancy(station), turns_of(station, rows)[0]))
    == "M2 08:59, 2S 09:02, 2S 09:52, M2 09:59, M2 10:05"
}

test "a trip needs no margin from a train that it has a car in common with" {
  expect routed_with_long_margin("A,arrive,9:00,Main,8,,2\nX,depart,10:00,Main,8,A,2")
    == "M2 08:59, 2S 09:01, 2S 09:58, M2 10:00"
}

test "the router finds the best itinerary whenever the model has one" (seed: u32) {
  world = worlds.draw(seed, 5, each(worlds.Style.all))
  var occupancy = Occupancy(world.station), placed = List<model.Option>()
  for index, turn in world.turns {
    options = model.options(world.station, turn)
    best = model.best_cost(options, placed)
    found = route(world.station, occupancy, turn)
    expect (found is none) == (best is none)

    stops = found else continue
    option = options.first_where(option => option.stops == stops) else panic("it can't be followed")
    expect model.best_cost([option], placed) == best
    expect cost.of_stops(world.station, turn, stops) == option.cost
    lower = options.filter(other => {
      cost.rank_of_stops(turn, other.stops) < cost.rank_of_stops(turn, stops)
    })

    expect model.best_cost(lower, placed) != best
    occupancy.book(itinerary.holds(world.station, stops))
    placed.push(option)
  }
}
