import ./itinerary
import ./model

test "every way that a turn could run is within its span" (seed: u32) {
  world = model.world(seed, 3, each(model.Style.all))
  for turn in world.turns {
    span = of_turn(world.station, turn)
    for option in model.options(world.station, turn) {
      holds = itinerary.holds(world.station, option.stops)
      expect holds.all(hold => span.from <= hold.from and hold.to + world.station.margin <= span.to)
    }
  }
}
