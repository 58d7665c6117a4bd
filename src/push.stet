// How the search pushes a turn into the plan. Unlike those of a rework, the turns that this
// moves are chosen by who's in whose way, so they may be any number, and hours apart.
part of planner

const max_steps_per_overlap = 32  // This tunes the search, and doesn't limit what a plan may be.

// Gives an unhappy turn a better itinerary, and lifts out the turns that are in its way. For up to
// `steps` more, one of the lifted turns does the same.
fn Search.push(edit self, turn: Size, steps: Int, goal: Goal) {
  span = @draft.spans[turn]
  moment = if @rng.chance(0.5) { span.from } else { @rng.between(span.from, span.to) }
  limit = @draft.cost(turn)
  var before = Before(), near = @draft.overlapping(turn)
  @draft.lift(turn, edit before)
  @rng.shuffle(edit near)
  var lifted = @force(turn, near, limit, edit before)

  // The changes spread outward from the moment, and spare the turns that were placed last, and
  // the first one most of all. Otherwise two turns would push each other back and forth.
  var placed_at = Map.of_pairs([(turn, steps + 1)])
  for step in 1..=steps {
    if lifted.has(turn) { break }
    next = lifted.remove(lifted.find_min_by(other => @starts_apart(other, moment)) else break)
    placed_at[next] = step
    @draft.place(next, :varied(@new_seed()))
    if not @draft.is_left_out(next) { continue }
    near = @draft.overlapping(next)
    near.sort_by(other => (-(placed_at.get(other) else 0), @starts_apart(other, moment)))
    lifted.append(@force(next, near, @draft.cost(next), edit before))
  }

  @fill_room_of(lifted, edit before)
  @keep_or_undo(before, goal)
}

// Most pushes have about a step per overlapping turn. A few are far longer, since a busy service
// can take hours to get back to its usual platforms. That's worth more if it places a train.
fn Search.pick_steps(edit self, turn: Size, goal: Goal) -> Int {
  rarity = if goal is :fit { max_steps_per_overlap } else { 4 * max_steps_per_overlap }
  max_steps_per_overlap * @draft.overlapping(turn).size / @rng.between(1, rarity)
}

fn Search.starts_apart(self, turn: Size, moment: Int) -> Int {
  (@draft.spans[turn].from - moment).abs()
}

// Places the turn for less than `limit`, and returns the overlapping turns that it had to lift
// out. It spares the first of them if it can.
fn Search.force(
  edit self,
  turn: Size,
  overlapping: [Size],
  limit: Cost,
  edit before: Before,
) -> List<Size> {
  lifted = blockers.find(@draft.station, @draft.entries, turn, overlapping, limit)
  for other in lifted { @draft.lift(other, edit before) }
  @draft.place(turn, :varied(@new_seed()))
  lifted
}

// Tries the lifted turns again, along with all that were left out at any time during them. That's
// how one long stay makes way for several short ones.
fn Search.fill_room_of(edit self, lifted: [Size], edit before: Before) {
  var waiting =
    @draft.admitted.filter(turn => @draft.is_left_out(turn) and @draft.overlaps_any(turn, lifted))
  @rng.shuffle(edit waiting)
  for turn in waiting {
    @draft.lift(turn, edit before)
    @draft.place(turn, :varied(@new_seed()))
  }
}
