import ./itinerary
import ./model
import ./worlds

test "every way that a turn could run is within its span" (seed: u32) {
  world = worlds.draw(seed, 3, each(worlds.Style.all))
  for turn in world.turns {
    span = of_turn(world.station, turn)
    for option in model.options(world.station, turn) {
      holds = itinerary.holds(world.station, option.stops)
      expect holds.all(hold => span.from <= hold.from and hold.to + world.station.margin <= span.to)
    }
  }
}

test "a part ends just where no span runs on, even a long one that began earlier" {
  spans = [(30, 40), (0, 20), (5, 10), (19, 30), (50, 60)].map(((from, to)) => Span { from, to })
  expect parts(spans, [0, 1, 2, 3, 4]) == [[1, 2, 3], [0], [4]]
  expect parts(spans, [2, 3]) == [[2], [3]]
  expect parts(spans, []).is_empty()
}

test "a turn overlaps the others that share any moment with it, and not those that only touch" {
  spans = [(10, 20), (0, 10), (0, 11), (19, 30), (20, 30)].map(((from, to)) => Span { from, to })
  expect overlapping(spans, 0, [4, 3, 2, 1, 0]) == [3, 2]
  expect overlapping(spans, 0, [1, 4]).is_empty()
}
