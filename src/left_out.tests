import ./planner
import ./samples { fixed_turns_of, small_station, turns_of }

fn explained(rows: Str) -> List<Text> {
  text = format(planner.make_plan(small_station(), turns_of(small_station(), rows)))
  text.lines().map(line => line.trim())
}

test "a turn that wouldn't fit in an empty station is told why" {
  expect explained("A,arrive,9:00,Main,8,,1\nB,arrive,9:05,Main,6,,\nX,depart,9:10,Main,14,A+B,")
    == ["A+B > X (09:00-09:10, regular)", "No platform is long enough for 14 cars."]
  expect explained("A,arrive,9:00,Main,10,,\nX,depart,9:10,Branch,10,A,")
    == ["A > X (09:00-09:10)", "X has no path to Branch from a platform for 10 cars."]
  expect explained("A,arrive,9:00,Main,12,,\nX,depart,9:05,Main,8,A,\nY,depart,9:08,Branch,4,A,")[1]
    .starts_with("Even in an empty station")
}

test "three trains can't share two platforms, and an extra one gets the blame" {
  rows = """
    A,arrive,9:00,Main,12,,1
    X,depart,9:20,Main,12,A,1
    B,arrive,9:03,Main,8,,
    Y,depart,9:10,Main,8,B,
    C,arrive,9:06,Main,8,,
    Z,depart,9:13,Main,8,C,
    """
  lines = explained(rows)
  expect lines[1..6] == [
    "These can't all fit. At 09:06 they need 3 tracks, with the margin, and can only use 2 (1, 2):",
    "A > X (09:00-09:20, regular)",
    "B > Y (09:03-09:10)",
    "C > Z (09:06-09:13)",
    "It would fit into this plan without:",
  ]
  expect lines.size == 7 and not lines[6].contains("regular")
}

test "a siding counts among the tracks" {
  rows = """
    A,arrive,9:00,Main,12,,1
    X,depart,11:00,Main,12,A,1
    B,arrive,9:05,Main,8,,2
    Y,depart,11:05,Main,8,B,2
    C,arrive,9:20,Main,8,,2
    Z,depart,10:50,Main,8,C,2
    D,arrive,10:00,Main,8,,
    W,depart,10:05,Main,8,D,
    """
  expect explained(rows)[1]
    == "These can't all fit. At 10:00 they need 4 tracks, with the margin, and can only use 3 (1, 2, S):"
}

// With two platforms for two trains, counting tracks can't explain this. Z can't use section X
// while the long train leaves, and by section Y it would still be there when D needs it.
test "trains that need the same approach tracks are named, and bystanders aren't" {
  rows = """
    B,arrive,8:50,Branch,8,,2
    Y,depart,9:01,Branch,8,B,2
    A,arrive,9:00,Main,12,,1
    X,depart,9:10,Main,12,A,1
    C,arrive,9:05,Branch,8,,
    Z,depart,9:10,Main,8,C,
    D,arrive,9:13:30,Branch,8,,2
    W,depart,9:20,Branch,8,D,2
    """
  expect explained(rows)[..5] == [
    "C > Z (09:05-09:10)",
    "These can't all fit, whichever platforms, paths and sidings they take:",
    "A > X (09:00-09:10, regular)",
    "C > Z (09:05-09:10)",
    "D > W (09:13:30-09:20, regular)",
  ]
  expect explained(rows)[5] == "It would fit into this plan without:"
  expect explained(rows.replace("9:13:30", "9:14")).is_empty()
}

// The reason for the one turn that's left out.
fn reason(rows: Str) -> Text {
  text = format(planner.make_plan(small_station(), fixed_turns_of(small_station(), rows)))
  text.lines()[1].trim()
}

test "a fixed platform's length is blamed before its paths, and counts all the cars there" {
  expect reason("A,arrive,9:00,Branch,14,,,1\nX,depart,9:10,Main,14,A,,")
    == "A is fixed to platform 1, which is too short for 14 cars."
  expect reason("A,arrive,9:00,Main,6,,,\nB,arrive,9:05,Main,4,,,2\nX,depart,9:10,Main,10,A+B,,")
    == "B is fixed to platform 2, which is too short for 10 cars."
  expect reason("A,arrive,9:00,Main,9,,,\nX,depart,9:20,Main,2,A,,2\nY,depart,9:30,Main,7,A,,")
    == "X is fixed to platform 2, which is too short for 9 cars."
}

test "the first train with a problem gives the reason, whether it's fixed or not" {
  expect reason("A,arrive,9:00,Main,14,,,\nX,depart,9:10,Main,14,A,,2")
    == "No platform is long enough for 14 cars."
  expect reason("A,arrive,9:00,Branch,10,,,\nX,depart,9:10,Main,10,A,,2")
    == "A has no path from Branch to a platform for 10 cars."
  expect reason("A,arrive,9:00,Branch,10,,,1\nX,depart,9:10,Main,10,A,,2")
    == "A is fixed to platform 1, which has no path from Branch."
  expect reason("A,arrive,9:00,Main,10,,,1\nX,depart,9:10,Branch,10,A,,")
    == "X has no path to Branch from a platform for 10 cars."
}

test "the other reasons take fixed platforms as given" {
  expect reason("A,arrive,9:00,Main,8,,,1\nX,depart,9:07,Main,8,A,,2")
    == "Even in an empty station, its cars can't get from each of its trains to the next in time."
  expect reason("A,arrive,9:00,Main,8,,,1\nX,depart,9:04,Main,4,A,,\nY,depart,9:05:30,Main,4,A,,")
    == "Even in an empty station, its trains can't keep the margin from each other."

  rows = """
    A,arrive,9:00,Main,8,,,2
    X,depart,9:06,Main,8,A,,
    B,arrive,9:04,Main,8,,,2
    Y,depart,9:10,Main,8,B,,
    """
  expect reason(rows)
    == "These can't all fit. At 09:04 they need 2 tracks, with the margin, and can only use 1 (2):"
}
