import ./model
import ./planner
import ./worlds

// Whether the model can fit the turn into the plan once the withdrawn turns are gone.
fn fits_without(plan: Plan, left_out: Size, withdrawn: [Size]) -> Bool {
  var others = List<model.Option>()
  for index, entry in plan.entries {
    stops = entry.stops else continue
    if withdrawn.has(index) { continue }
    others.extend(model.options(plan.station, entry.turn).filter(option => option.stops == stops))
  }

  model.best_cost(model.options(plan.station, plan.entries[left_out].turn), others) is not none
}

test "the model agrees with each diagnosis, and needs every blocker withdrawn" (seed: u32) {
  world = worlds.draw(seed, 6, each(worlds.Style.all))
  plan = planner.make_plan(world.station, world.turns, 1)
  for index, entry in plan.entries {
    if entry.stops is not none { continue }
    :no_room(no_room) = diagnose(plan, spans_of(plan), index) else {
      expect model.options(world.station, entry.turn).is_empty()
      continue
    }

    expect not no_room.blockers.is_empty() and fits_without(plan, index, no_room.blockers)
    for kept in no_room.blockers {
      expect not fits_without(plan, index, no_room.blockers.filter(other => other != kept))
    }
  }
}

test "the margin is blamed just if the turn would fit an empty station without it" (seed: u32) {
  world = worlds.draw(seed, 6, each(worlds.Style.all))
  plan = planner.make_plan(world.station, world.turns, 0)
  for index, entry in plan.entries {
    if entry.stops is not none { continue }
    drivable = model.drivable_options(world.station, entry.turn)
    fits_alone =
      drivable.any(option => model.keeps_own_margin(world.station, entry.turn, option.stops))
    diagnosis = diagnose(plan, spans_of(plan), index)
    expect (diagnosis is :no_room(_)) == fits_alone
    expect (diagnosis is :no_margin) == (not fits_alone and not drivable.is_empty())
  }
}

test "the model can't fit the turns of a conflict either" (seed: u32) {
  world = worlds.draw(seed, 7, each(worlds.Style.all))
  plan = planner.make_plan(world.station, world.turns, 0)  // A poor plan invites a false conflict.
  for index, entry in plan.entries {
    if entry.stops is not none { continue }
    :no_room(no_room) = diagnose(plan, spans_of(plan), index) else continue
    group = match no_room.conflict {
      :crowd(crowd) => crowd.turns
      :clash(turns) => turns
      :not_found => continue
    }

    expect group.has(index)
    expect not model.can_all_fit(group.map(turn => model.options(world.station, world.turns[turn])))
  }
}

test "each turn of a crowd needs one of the tracks that it names, at its moment" (seed: u32) {
  world = worlds.draw(seed, 7, each(worlds.Style.all))
  plan = planner.make_plan(world.station, world.turns, 0)
  for index, entry in plan.entries {
    if entry.stops is not none { continue }
    :no_room(no_room) = diagnose(plan, spans_of(plan), index) else continue
    :crowd(crowd) = no_room.conflict else continue
    expect Set.of(crowd.turns).size == crowd.turns.size
    expect Set.of(crowd.tracks).size == crowd.tracks.size
    expect crowd.tracks.all(track => world.station.places[track].is_track())
    for turn in crowd.turns {
      for option in model.options(world.station, world.turns[turn]) {
        expect crowd.tracks.any(track => (option.busy[Int(track)] >> crowd.moment) % 2 == 1)
      }
    }
  }
}
