// Finds which placed turns are in another's way. A turn is known by its position in `entries`.
import ./cost { Cost }
import ./itinerary
import ./occupancy { Occupancy }
import ./plan { Entry }
import ./router
import ./station { Station }

// Fills an empty station with the overlapping turns, in their order, apart from those that would
// leave the turn no itinerary that costs less than `limit`, and returns those. So it spares the
// first if it can.
pub fn find(
  station: Station,
  entries: [Entry],
  turn: Size,
  overlapping: [Size],
  limit: Cost,
) -> List<Size> {
  wanted = entries[turn].turn
  var kept = Occupancy(station), found = List<Size>()
  alone = router.route(station, kept, wanted) else panic("the turn fits an empty station")
  var needed = itinerary.holds(station, alone)
  for other in overlapping {
    holds = itinerary.holds(station, entries[other].stops else continue)
    kept.book(holds)
    if needed.all(hold => kept.is_free(hold.place, hold.from, hold.to)) { continue }
    if router.route(station, kept, wanted) is some(stops)
        and cost.of_stops(station, wanted, stops) < limit {
      needed = itinerary.holds(station, stops)
    } else {
      kept.release(holds)
      found.push(other)
    }
  }

  found
}
