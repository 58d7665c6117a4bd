// Works out why a turn was left out. A turn is known by its position in the plan's entries.
import ./blockers
import ./clash
import ./cost
import ./crowd { Crowd }
import ./itinerary { Stop }
import ./occupancy { Occupancy, Span }
import ./plan { Plan }
import ./router
import ./rules { can_be_driven, has_room_for_cars, keeps_fixed_platforms }
import ./station { PlaceId, Station }
import ./timespan
import ./timetable { Train }
import ./turn { Turn }

pub type Diagnosis =
  | too_long(Int)  // No platform takes this many cars.
  | no_path(Train, Int)  // No path joins the train's line to a platform that takes this many.
  | fixed_too_short(Train, PlaceId, Int)  // The train's fixed platform can't take this many.
  | fixed_no_path(Train, PlaceId)  // No path joins the train's line to its fixed platform.
  | no_sequence  // Each of its trains could run, but not one after another.
  | no_margin  // They could, but for the margin between those that share no car.
  | no_room(NoRoom)  // It would fit in an empty station.

// The turn would fit into the plan as it is, if all of `blockers` were withdrawn.
pub data NoRoom { blockers: List<Size>, conflict: Conflict }

// Turns that no plan at all could hold together, including the one that's left out.
pub type Conflict = crowd(Crowd) | clash(List<Size>) | not_found

// Each entry's timespan. Every diagnosis needs them all, so they're worked out once for the plan.
pub fn spans_of(plan: Plan) -> List<Span> {
  plan.entries.map(entry => timespan.of_turn(plan.station, entry.turn))
}

pub fn diagnose(plan: Plan, spans: [Span], left_out: Size) -> Diagnosis {
  // A length or a missing path is only blamed if it rules out every plan for the turn.
  claim if result is :too_long(_) | :no_path(_, _) {
    every stops: [Stop] {
      not (has_room_for_cars(plan.station, plan.entries[left_out].turn, stops)
        and can_be_driven(plan.station, plan.entries[left_out].turn, stops))
    }
  }

  // A fixed platform is only blamed if no plan for the turn could keep to its fixed platforms.
  claim if result is :fixed_too_short(_, _, _) | :fixed_no_path(_, _) {
    every stops: [Stop] {
      not (has_room_for_cars(plan.station, plan.entries[left_out].turn, stops)
        and can_be_driven(plan.station, plan.entries[left_out].turn, stops)
        and keeps_fixed_platforms(plan.entries[left_out].turn, stops))
    }
  }

  station = plan.station
  turn = plan.entries[left_out].turn
  if router.route(station, Occupancy(station), turn) is none {
    return diagnose_alone(station, turn)
  }

  overlapping = placed_overlapping(plan, spans, left_out)
  :no_room(NoRoom {
    blockers: find_blockers(plan, left_out, overlapping),
    conflict: find_conflict(plan, left_out, overlapping),
  })
}

fn find_conflict(plan: Plan, left_out: Size, overlapping: [Size]) -> Conflict {
  if crowd.find(plan.station, plan.entries, left_out, overlapping) is some(found) {
    return :crowd(found)
  }

  if clash.find(plan.station, plan.entries, left_out) is some(turns) { return :clash(turns) }
  :not_found
}

fn diagnose_alone(station: Station, turn: Turn) -> Diagnosis {
  for index, train in turn.trains {
    cars = turn.cars_at(index)
    if train.fixed is some(fixed) and not station.places[fixed].is_platform_for(cars) {
      return :fixed_too_short(train, fixed, cars)
    }

    if not station.places.any(place => place.is_platform_for(cars)) { return :too_long(cars) }
    if station.paths.any(path => train.can_take(station, path, cars)) { continue }
    return if train.fixed is some(fixed) {
      :fixed_no_path(train, fixed)
    } else {
      :no_path(train, cars)
    }
  }

  // With no other turn there, the only margin to lose is the one between the turn's own moves.
  without_margin = Station { ..station, margin: 0 }
  if router.route(without_margin, Occupancy(without_margin), turn) is none {
    :no_sequence
  } else {
    :no_margin
  }
}

// The placed turns that could be in this one's way, nearest first.
fn placed_overlapping(plan: Plan, spans: [Span], left_out: Size) -> List<Size> {
  turn = plan.entries[left_out].turn
  timespan.overlapping(spans, left_out, List.filled_by(spans.size, other => Size(other)))
    .filter(other => plan.entries[other].stops is not none)
    .sorted_by(other => closest_trains(turn, plan.entries[other].turn))
}

fn closest_trains(turn: Turn, other: Turn) -> Int {
  var closest = Int.max_value()
  for a in turn.trains {
    for b in other.trains { closest = min(closest, (a.time - b.time).abs()) }
  }

  closest
}

// Regular turns are spared first, so that the blame falls on extra ones where it can.
fn find_blockers(plan: Plan, left_out: Size, overlapping: [Size]) -> List<Size> {
  order =
    overlapping.reversed().sorted_by(other => not plan.entries[other].turn.has_regular_train())
  limit = cost.of_leaving_out(plan.entries[left_out].turn)
  blockers.find(plan.station, plan.entries, left_out, order, limit).sorted()
}
