// A plan that's being worked on. A turn is known by its position in `entries`.
import ./cost { Cost, Rank }
import ./itinerary { Itinerary }
import ./occupancy { Occupancy, Span }
import ./plan { Entry }
import ./router { Aim }
import ./station { Station }
import ./timespan
import ./turn { Turn }

pub type Draft {
  pub readonly station: read Station,
  pub readonly entries: List<Entry>,
  pub readonly spans: List<Span>,  // within which each turn can get in another's way
  pub admitted: List<Size> = [],   // the turns that are being planned so far
  occupancy: Occupancy,            // always has just the entries' holds
}

// The itineraries that some turns had before a change, which can then be judged and taken back.
pub type Before = Map<Size, Itinerary?>

// Every turn starts out left out.
pub fn Draft.new(station: Station, turns: [Turn]) -> Draft {
  entries = turns.map(turn => Entry { turn, stops: none })
  spans = turns.map(turn => timespan.of_turn(station, turn))
  Draft { station, entries, spans, occupancy: Occupancy(station) }
}

pub fn Draft.is_left_out(self, turn: Size) -> Bool { @entries[turn].stops is none }

pub fn Draft.is_regular(self, turn: Size) -> Bool { @entries[turn].turn.has_regular_train() }

pub fn Draft.regular_left_out(self, turns: [Size]) -> List<Size> {
  turns.filter(turn => @is_left_out(turn) and @is_regular(turn))
}

// The other admitted turns that could be in this one's way.
pub fn Draft.overlapping(self, turn: Size) -> List<Size> {
  timespan.overlapping(@spans, turn, @admitted)
}

pub fn Draft.overlaps_any(self, turn: Size, others: [Size]) -> Bool {
  others.any(other => @spans[other].overlaps(@spans[turn]))
}

fn Draft.is_free(self, stops: Itinerary) -> Bool {
  itinerary.holds(@station, stops).all(hold => @occupancy.is_free(hold.place, hold.from, hold.to))
}

// Gives the turn these stops, which have to be free, and returns those that it had.
pub fn Draft.set(edit self, turn: Size, take stops: Itinerary?) -> Itinerary? {
  edit entry = @entries[turn]
  if entry.stops is some(before) { @occupancy.release(itinerary.holds(@station, before)) }
  if stops is some(after) { @occupancy.book(itinerary.holds(@station, after)) }
  replace(edit entry.stops, stops)
}

// Leaves the turn out, and notes what it had, unless that's been noted already.
pub fn Draft.lift(edit self, turn: Size, edit before: Before) {
  stops = @set(turn, none)
  if not before.has(turn) { before[turn] = stops }
}

pub fn Draft.restore(edit self, take before: Before) {
  for turn, _ in before { _ = @set(turn, none) }
  for turn, stops in take before { _ = @set(turn, stops) }
}

// Gives the lifted turns their itineraries back, apart from any that another turn has since taken.
pub fn Draft.restore_where_free(edit self, take before: Before) {
  for turn, lifted in take before {
    if lifted is some(stops) and @is_free(stops) { _ = @set(turn, stops) }
  }
}

// Gives a turn that's left out an itinerary, if one is free.
pub fn Draft.place(edit self, turn: Size, aim: Aim) {
  require @is_left_out(turn)

  _ = @set(turn, router.route(@station, @occupancy, @entries[turn].turn, aim))
}

// Chooses the turn's itinerary again. Unless the aim is wild, its cost can't go up.
pub fn Draft.reroute(edit self, turn: Size, aim: Aim) {
  _ = @set(turn, none)
  @place(turn, aim)
}

pub fn Draft.cost(self, turn: Size) -> Cost { @cost_with(turn, @entries[turn].stops) }

pub fn Draft.cost_of(self, group: [Size]) -> Cost {
  var total = Cost {}
  for turn in group { total = total.plus(@cost(turn)) }
  total
}

pub fn Draft.cost_before(self, before: Before) -> Cost {
  var total = Cost {}
  for turn, stops in before { total = total.plus(@cost_with(turn, stops)) }
  total
}

fn Draft.cost_with(self, turn: Size, chosen: Itinerary?) -> Cost {
  stops = chosen else return cost.of_leaving_out(@entries[turn].turn)
  cost.of_stops(@station, @entries[turn].turn, stops)
}

pub fn Draft.rank(self, turn: Size) -> Rank {
  entry = @entries[turn]
  stops = entry.stops else return Rank {}
  cost.rank_of_stops(entry.turn, stops)
}
