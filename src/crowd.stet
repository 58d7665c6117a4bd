// Shows that turns can't all fit by counting: at one moment, there are more of them than there are
// platforms and sidings that they could be at.
import ./itinerary { Hold }
import ./occupancy { Occupancy }
import ./plan { Entry }
import ./router
import ./station { PlaceId, Station }

// In any plan, each of these turns holds one of these tracks at the moment, counting the margin.
pub type Crowd {
  pub readonly moment: Int,
  pub readonly turns: List<Size>,
  pub readonly tracks: List<PlaceId>,
}
  claim @turns.size > @tracks.size

// Looks for the smallest crowd that keeps this turn out, among the placed turns that overlap it.
pub fn find(station: Station, entries: [Entry], left_out: Size, overlapping: [Size]) -> Crowd? {
  var held = List<(Size, Hold)>(), moments = Set<Int>()
  for turn in overlapping {
    for hold in itinerary.holds(station, entries[turn].stops else continue) {
      if station.places[hold.place].is_track() { held.push((turn, hold)) }
    }
  }

  // A crowd is at its largest just as a train comes. Published times read best, so they're first.
  trains = ([left_out] + overlapping).flat_map(turn => entries[turn].turn.trains)
  for time in trains.map(train => train.time).sorted() { moments.add(time) }
  for (_, hold) in held { moments.add(hold.from) }

  crowds = moments.keys().filter_map(moment => crowd_at(station, entries, left_out, moment, held))
  crowds.min_by(crowd => crowd.turns.size)
}

// Bars each turn from the track that it would hold at the moment, until it has nowhere left to be.
// Whoever has such a track in the plan joins the crowd, and is treated in the same way.
fn crowd_at(
  station: Station,
  entries: [Entry],
  left_out: Size,
  moment: Int,
  held: [(Size, Hold)],
) -> Crowd? {
  var turns: List<Size> = [left_out], tracks = List<PlaceId>()
  var barred = Occupancy(station), cornered = 0
  while cornered < turns.size {
    stops = router.route(station, barred, entries[turns[cornered]].turn) else {
      cornered += 1
      continue
    }

    stays = itinerary.stays(stops)
    track = (try stays.first_where(stay => stay.hold().covers(moment, station.margin))).track
    (holder, _) = try held.first_where(((_, hold)) => {
      hold.place == track and hold.covers(moment, station.margin)
    })

    barred.bar(track, moment)
    tracks.push(track)
    turns.push_unique(holder)
  }

  if turns.size <= tracks.size { return none }
  Crowd { moment, turns: turns.sorted(), tracks: tracks.sorted() }
}
