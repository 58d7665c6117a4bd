// Chooses itineraries for all the turns.
import ./draft { Draft }
import ./plan { Plan }
import ./router
import ./station { Station }
import ./turn { Turn }

pub fn make_plan(station: Station, turns: [Turn]) -> Plan {
  var draft = Draft(station, turns)
  for wants_regular in [true, false] {
    for index, turn in turns {
      if turn.trains.any(train => train.is_regular()) != wants_regular { continue }
      _ = draft.set(index, router.route(station, draft.occupancy, turn))
    }
  }

  Plan.checked(station, draft.entries()) else panic("the planner proposed an unsafe plan")
}
