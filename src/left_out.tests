import ./planner
import ./samples { small_station, turns_of }

fn explained(rows: Str) -> List<Text> {
  text = format(planner.make_plan(small_station(), turns_of(small_station(), rows)))
  text.lines().map(line => line.trim())
}

test "a turn that wouldn't fit in an empty station is told why" {
  expect explained("A,arrive,9:00,Main,8,,1\nB,arrive,9:05,Main,6,,\nX,depart,9:10,Main,14,A+B,")
    == ["A+B > X (09:00-09:10, regular)", "No platform is long enough for 14 cars."]
  expect explained("A,arrive,9:00,Main,10,,\nX,depart,9:10,Branch,10,A,")
    == ["A > X (09:00-09:10)", "X has no path to Branch from a platform for 10 cars."]
  expect explained("A,arrive,9:00,Main,12,,\nX,depart,9:05,Main,8,A,\nY,depart,9:08,Branch,4,A,")[1]
    .starts_with("Even in an empty station")
}
