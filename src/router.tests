import ./itinerary { Hold }
import ./samples { at, describe, small_station, turns_of }

// Routes the one turn in `rows`, while others hold each (place, from, to).
fn routed(rows: Str, held: List<(Str, Str, Str)> = []) -> Text {
  station = small_station()
  var occupancy = Occupancy(station)
  for (name, from, to) in held {
    place = station.find(name) else panic("the test names a place")
    occupancy.book(0, [Hold { place, from: at(from), to: at(to) }])
  }

  describe(station, route(station, occupancy, turns_of(station, rows)[0]))
}

const regular = "A,arrive,9:00,Main,8,,2\nX,depart,9:05,Main,8,A,2"

test "a regular train takes its usual platform, by another path if it has to" {
  expect routed(regular) == "M2 08:59, M2 09:05"
  expect routed(regular, [("X", "9:00", "9:01")]) == "M2y 08:58, M2 09:05"
}

test "a train moves to another platform only if its own is held within the margin" {
  expect routed(regular, [("2", "9:07", "9:30")]) == "M2 08:59, M2 09:05"
  expect routed(regular, [("2", "9:06:59", "9:30")]) == "M1 08:59, M1 09:05"
  expect routed(regular, [("2", "9:06:59", "9:30"), ("X", "9:05", "9:06")]) == "left out"
}

test "joined trains need a platform for all their cars" {
  rows = "A,arrive,9:00,Main,6,,2\nB,arrive,9:03,Main,6,,2\nX,depart,9:06,Main,12,A+B,2"
  expect routed(rows) == "M1 08:59, M1 09:02, M1 09:06"
}

test "a dividing train takes the platform that all of its parts can leave from" {
  rows = "A,arrive,9:00,Main,8,,1\nX,depart,9:03,Main,4,A,1\nY,depart,9:05,Branch,4,A,"
  expect routed(rows) == "M2 08:59, M2 09:03, B2 09:05"
}

test "related trains move one at a time" {
  rows = "A,arrive,9:00,Main,4,,\nB,arrive,9:00:59,Branch,4,,\nX,depart,9:06,Main,8,A+B,"
  expect routed(rows) == "left out"
  expect routed(rows.replace("9:00:59", "9:01")) == "M2 08:59, B2 09:00, M2 09:06"
}
