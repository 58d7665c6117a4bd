// Offers new times for the turns that a plan leaves out. As with the plan, the search only proposes
// them, and they have to pass a check.
import ./clock { Time }
import ./itinerary
import ./occupancy { Occupancy }
import ./plan { Entry, Plan }
import ./retiming
import ./router
import ./rules { only_adds_offers, is_within_limits }
import ./station { Station }
import ./timetable { Train }
import ./turn { Turn }

// The most that any train may be moved, either way.
pub type Minutes = Int where 1 <= it <= 30

// The positions of the turns that are left out, in the order in which they're taken.
pub fn queue(plan: Plan) -> List<Size> {
  List
    .filled_by(plan.entries.size, index => Size(index))
    .filter(index => plan.entries[index].stops is none)
    .sorted_by(index => not plan.entries[index].turn.has_regular_train())
}

// The plan as it would be if every offer were taken. Being a Plan, it keeps every rule, and since
// each rule is about one turn or two, it would keep them with only some of the offers.
pub fn add_to(plan: Plan, max_shift: Minutes) -> Plan {
  claim only_adds_offers(plan, result, max_shift)

  station = plan.station
  var entries = copy plan.entries, occupancy = Occupancy(station)
  for index in 0..entries.size { occupancy.book(plan.holds(index)) }
  for index in queue(plan) {
    published = plan.entries[index].turn
    times = retiming.best_times(station, occupancy, published, max_shift) else continue
    retimed = at_times(published, times)
    stops = router.route(station, occupancy, retimed) else panic("the turn fits at those times")
    occupancy.book(itinerary.holds(station, stops))
    entries[index] = Entry { turn: retimed, stops }
  }

  checked(plan, entries, max_shift) else panic("the search proposed an unsafe offer")
}

// The turn as it would be read from a timetable with these times.
fn at_times(published: Turn, times: [Time]) -> Turn {
  trains =
    List.filled_by(times.size, index => Train { ..published.trains[index], time: times[index] })
  turns = turn.group(trains) catch _ { panic("the trains keep their order") }
  turns[0]
}

fn checked(plan: Plan, take entries: List<Entry>, max_shift: Minutes) -> Plan? {
  claim if result is some(amended) { only_adds_offers(plan, amended, max_shift) }

  if entries.size != plan.entries.size { return none }
  for index, before in plan.entries {
    after = entries[index]
    is_offer =
      before.stops is none and keeps_limits(plan.station, before.turn, after.turn, max_shift)
    if after != before and not is_offer { return none }
  }

  Plan.checked(plan.station, entries)
}

fn keeps_limits(station: Station, published: Turn, offered: Turn, max_shift: Minutes) -> Bool {
  claim result == is_within_limits(station, published.trains, offered.trains, max_shift)

  if offered.trains.size != published.trains.size { return false }
  for index, train in published.trains {
    time = offered.trains[index].time
    if offered.trains[index] != Train { ..copy train, time } { return false }
    shift = (time - train.time).abs()
    if shift % 60 != 0 or shift > train.reach(max_shift) * 60 { return false }
    if index == 0 { continue }
    gap = time - offered.trains[index - 1].time
    if gap < min(train.time - published.trains[index - 1].time, station.turnround) { return false }
  }

  true
}
