import ./itinerary
import ./model
import ./samples { holding, small_station, turns_of }
import ./worlds

// The best times within `max_shift` for the one turn in `rows`, while others hold each place.
fn retimed(rows: Str, max_shift: Int, held: List<(Text, Text, Text)>) -> Text {
  station = small_station()
  times = best_times(station, holding(held), turns_of(station, rows)[0], max_shift)
  (times else return "none").map(time => clock.format_time(time)).join(" ")
}

fn extra(arrives: Str, departs: Str) -> Text {
  "A,arrive,{arrives},Main,12,,\nX,depart,{departs},Main,12,A,"
}

test "a train moves by the fewest whole minutes, and later if that's as near" {
  expect retimed(extra("9:00", "9:20"), 5, [("X", "8:59", "9:00")]) == "09:02 09:20"
  expect retimed(extra("9:00", "9:20"), 5, [("X", "8:59", "9:00:01")]) == "08:58 09:20"
  expect retimed(extra("9:00:30", "9:20"), 5, [("X", "8:59", "9:00")]) == "09:02:30 09:20"
  expect retimed(extra("9:00", "9:20"), 1, [("X", "8:59", "9:00")]) == "none"
}

test "the time between two trains shrinks to the turnround, and not at all if it's less" {
  held: List<(Text, Text, Text)> = [("1", "8:00", "9:01")]
  expect retimed(extra("9:00", "9:13"), 5, held) == "09:03 09:13"
  expect retimed(extra("9:00", "9:12"), 5, held) == "09:03 09:13"
  expect retimed(extra("9:00", "9:04"), 5, held) == "09:03 09:07"
}

test "a train only moves to a time that a timetable could hold" {
  expect retimed(extra("0:02", "0:30"), 9, [("X", "0:01", "0:05")]) == "00:00 00:30"
  expect retimed(extra("0:01:59", "0:30"), 9, [("X", "0:01", "0:05")]) == "00:07:59 00:30"
  expect retimed(extra("9999:30", "9999:57:59"), 9, [("X", "9999:54", "9999:58")])
    == "9999:30 9999:59:59"
  expect retimed(extra("9999:30", "9999:58"), 9, [("X", "9999:54", "9999:58:01")])
    == "9999:30 9999:52"
}

// The cars have to change platforms, and can't set off before 9:02 however early they arrive.
test "an arrival moves for the turnround, even if its trip can't leave any sooner" {
  rows = "A,arrive,9:00,Branch,8,,\nX,depart,9:10,Main,8,A,"
  expect retimed(rows, 5, [("Z", "8:00", "9:01"), ("2", "9:04", "9:30"), ("X", "9:11", "9:30")])
    == "08:59 09:09"
}

test "later times win in a turn of many trains" {
  var rows = "A,arrive,9:00,Main,12,,\n", held = List<(Text, Text, Text)>(), expected = "09:00"
  for hour in 10..22 {
    rows.add("X{hour},depart,{hour}:00,Main,1,A,\n")
    held.push(("X", "{hour}:00", "{hour}:01"))
    expected.add(" {hour}:02")
  }

  expect retimed(rows, 30, held + [("S", "9:00", "22:00")]) == expected
}

// Another test checks `router.route` against the model, and it's quick enough to try at every time.
test "the best times are those that routing the turn at each of them finds" (seed: u32) {
  small = worlds.draw_holiday(seed, 8, each(worlds.Style.all))
  worlds.World { station, turns } = worlds.stretched(small, [20, 45, 60, 90][seed % 4])
  var occupancy = Occupancy(station)
  for original in turns {
    max_shift = if original.trains.size > 3 { 2 } else { 5 }
    best = model.best_shifts(model.all_shifts(station, original, max_shift, 60, 0), shifts => {
      moved = turn.group(model.shifted(original, shifts, 60))[0]
      cost.of_stops(station, moved, try router.route(station, occupancy, moved))
    })

    expect best_times(station, occupancy, original, max_shift)
      == best.map(shifts => model.shifted(original, shifts, 60).map(train => train.time))
    stops = router.route(station, occupancy, original) else continue
    occupancy.book(itinerary.holds(station, stops))
  }
}
