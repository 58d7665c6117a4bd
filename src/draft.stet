// A plan that's being worked on. A turn is known by its position in `turns`.
import ./cost { Cost }
import ./itinerary { Itinerary }
import ./occupancy { Occupancy }
import ./plan { Entry }
import ./router { Aim }
import ./station { Station }
import ./turn { Turn }

pub type Draft {
  pub readonly station: read Station,
  pub readonly turns: [Turn],
  pub readonly stops: List<Itinerary?>,
  pub readonly occupancy: Occupancy,  // always has just the holds of `stops`
}

// Every turn starts out left out.
pub fn Draft.new(station: Station, turns: [Turn]) -> Draft {
  Draft { station, turns, stops: turns.map(_ => none), occupancy: Occupancy(station) }
}

// Gives the turn these stops, which have to be free, and returns those that it had.
pub fn Draft.set(edit self, turn: Size, take stops: Itinerary?) -> Itinerary? {
  if @stops[turn] is some(before) { @occupancy.release(itinerary.holds(@station, before)) }
  if stops is some(after) { @occupancy.book(itinerary.holds(@station, after)) }
  replace(edit @stops[turn], stops)
}

// Gives a turn that's left out an itinerary, if one is free.
pub fn Draft.place(edit self, turn: Size, aim: Aim) {
  require @stops[turn] is none

  _ = @set(turn, router.route(@station, @occupancy, @turns[turn], aim))
}

// Chooses the turn's itinerary again. Unless the aim is wild, its cost can't go up.
pub fn Draft.reroute(edit self, turn: Size, aim: Aim) {
  _ = @set(turn, none)
  @place(turn, aim)
}

pub fn Draft.cost(self, turn: Size) -> Cost {
  stops = @stops[turn] else return cost.of_leaving_out(@turns[turn])
  cost.of_stops(@station, @turns[turn], stops)
}

pub fn Draft.entries(self) -> List<Entry> {
  List.filled_by(@turns.size, turn => Entry { turn: @turns[turn], stops: @stops[turn] })
}
