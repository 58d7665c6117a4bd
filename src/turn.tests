import ./samples { small_station, turns_of }

fn titles(rows: Str) -> List<Text> { turns_of(small_station(), rows).map(turn => turn.title()) }

fn mistake_in(rows: Str) -> Text {
  _ = titles(rows) catch mistake { return "{mistake.line else 0}: {mistake.message}" }
  "no mistake"
}

test "trains that turn round, join or divide are grouped, whatever the order of the rows" {
  rows = """
    Z,depart,11:20,Main,4,D,
    Y,depart,11:10,Branch,4,D,
    D,arrive,11:00,Main,8,,
    X,depart,10:20,Main,8,C+B,
    B,arrive,10:00,Main,4,,
    C,arrive,10:05,Branch,4,,
    A,depart,9:00,Main,8,A,
    A,arrive,9:00,Main,8,,
    """
  expect titles(rows) == ["A > A", "B+C > X", "D > Y+Z"]
}

test "what's left of a divided train can join another" {
  rows = """
    A,arrive,9:00,Main,10,,
    X,depart,9:10,Main,4,A,
    B,arrive,9:20,Main,2,,
    Y,depart,9:30,Main,8,A+B,
    """
  turn = turns_of(small_station(), rows)[0]
  expect turn.title() == "A > X > B > Y"
  expect [0, 1, 2, 3, 4].map(count => turn.cars_after(count)) == [0, 10, 6, 8, 0]
}

test "a join or a division that's off by one car is refused" {
  cars = each(7, 9)
  expect mistake_in(
    "A,arrive,9:00,Main,4,,\nB,arrive,9:05,Main,4,,\nX,depart,9:20,Main,{cars},A+B,"
  ) == "4: the cars don't match: A (4) + B (4) in, but X ({cars}) out"
  expect mistake_in("A,arrive,9:00,Main,{cars},,\nX,depart,9:10,Main,4,A,\nY,depart,9:20,Main,4,A,")
    == "4: the cars don't match: A ({cars}) in, but X (4) + Y (4) out"
}

test "every car has to arrive, and then leave" {
  expect mistake_in("A,arrive,9:00,Main,4,,") == "2: no departure takes the cars of A"
  expect mistake_in("X,depart,9:00,Main,4,A,") == "2: no train called A arrives"
  expect mistake_in("A,arrive,23:50,Main,4,,\nX,depart,0:10,Main,4,A,")
    == "3: X leaves before A arrives at 23:50 (write 0:10 of the next day as 24:10)"
}

test "totals that match aren't enough" {
  early = "A,arrive,9:00,Main,4,,\nX,depart,9:10,Main,6,A,\n"
    + "B,arrive,9:20,Main,4,,\nY,depart,9:30,Main,2,A+B,"
  expect mistake_in(early) == "3: X needs more cars than have arrived by then"

  trapped = "A,arrive,9:00,Main,4,,\nB,arrive,9:10,Main,4,,\n"
    + "X,depart,9:20,Main,2,A,\nY,depart,9:30,Main,6,A+B,"
  expect mistake_in(trapped)
    == "4: X can't be formed from A, since the 2 cars nearest the way out are from B"
}
