// How the search pushes a turn into the plan. Unlike a group of neighbors, the turns that this
// reworks are chosen by who's in whose way, so they may be any number, and hours apart.
part of planner

// Gives an unhappy turn a better itinerary, and lifts out the turns that are in its way.
fn Search.push(edit self, turn: Size, goal: Goal) {
  limit = @draft.cost(turn)
  var before = Before(), near = @overlapping(turn)
  @draft.lift(turn, edit before)
  @rng.shuffle(edit near)
  lifted = @force(turn, near, limit, edit before)
  @fill_room_of(lifted, edit before)
  @keep_or_undo(before, goal)
}

// Places the turn for less than `limit`, and returns the neighbors that it had to lift out. It
// spares the first of them if it can.
fn Search.force(
  edit self,
  turn: Size,
  neighbors: [Size],
  limit: Cost,
  edit before: Before,
) -> List<Size> {
  lifted = blockers.find(@draft.station, @draft.entries, turn, neighbors, limit)
  for other in lifted { @draft.lift(other, edit before) }
  @draft.place(turn, :varied(@new_seed()))
  lifted
}

// Tries the lifted turns again, along with all that were left out at any time during them. That's
// how one long stay makes way for several short ones.
fn Search.fill_room_of(edit self, lifted: [Size], edit before: Before) {
  var waiting = @admitted.filter(turn => {
    @draft.is_left_out(turn) and lifted.any(other => @spans[other].overlaps(@spans[turn]))
  })

  @rng.shuffle(edit waiting)
  for turn in waiting {
    @draft.lift(turn, edit before)
    @draft.place(turn, :varied(@new_seed()))
  }
}
