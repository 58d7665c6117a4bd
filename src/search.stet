// The random search, which is a large neighborhood search. A turn is *unhappy* if it's worse off
// than it would be in an empty station. Each pass tries some changes around each unhappy turn, and
// keeps those that don't make the plan worse.
part of planner

// These tune the search, and don't limit what a plan may be.
const max_nearest = 24
const max_reworked = 14
const wild_share = 0.15

const first_seed = 1  // It's fixed, so the same input gives the same plan.

type Goal = fit | lower_cost

// A way of changing the plan around an unhappy turn.
type Tactic =
  | rework      // Takes it out with a few turns near it, and puts them back in another order.
  | short_push  // Forces it in, and lets those in its way take whatever room is left.
  | long_push   // Forces it in, and those in its way go on to force themselves in.

// What the main search tries for each unhappy turn in one pass. The rival has a list of its own.
const main_tactics = List.filled(10, Tactic.rework)

type Search {
  draft: Draft,
  ideal: List<Cost>,  // what each turn would cost in an empty station
  referee: Referee = Referee(),
  rng: random.Rng = random.new(first_seed),
}

fn Search.new(station: Station, turns: [Turn]) -> Search {
  var draft = Draft(station, turns), ideal = List<Cost>()
  for turn in 0..turns.size {
    draft.place(turn, :best)
    ideal.push(draft.cost(turn))
    _ = draft.set(turn, none)
  }

  Search { draft, ideal }
}

// Room for a train is often several reworks away, and each alone would move a regular train for no
// gain. So this keeps any change that leaves no more trains out, and `lower_costs` has to follow.
fn Search.fit_more_turns(edit self, tactics: [Tactic], passes: Int) {
  for _ in 0..passes {
    left_out = @draft.admitted.filter(turn => @draft.is_left_out(turn) and @is_unhappy(turn))
    if left_out.is_empty() { return }
    for turn in left_out { @work_on(turn, tactics, :fit) }
  }
}

fn Search.lower_costs(edit self, tactics: [Tactic], passes: Int) {
  for _ in 0..passes {
    unhappy = @draft.admitted.filter(turn => @is_unhappy(turn))
    if unhappy.is_empty() { return }
    for turn in unhappy { @work_on(turn, tactics, :lower_cost) }
  }
}

fn Search.work_on(edit self, turn: Size, tactics: [Tactic], goal: Goal) {
  nearest = @draw_nearest(turn)
  for tactic in tactics {
    if not @is_unhappy(turn) or (goal is :fit and not @draft.is_left_out(turn)) { return }
    match tactic {
      :rework => @rework(@pick_group(turn, nearest), goal)
      :short_push => @push(turn, 0, goal)
      :long_push => @push(turn, @pick_steps(turn, goal), goal)
    }
  }
}

fn Search.is_unhappy(self, turn: Size) -> Bool { @draft.cost(turn) > @ideal[turn] }

// The turns that are nearest to a drawn moment of this one, nearest first. They needn't overlap it,
// since a turn that's in its way may only be able to move if others do.
fn Search.draw_nearest(edit self, turn: Size) -> List<Size> {
  trains = @draft.entries[turn].turn.trains
  moment = if @rng.chance(0.5) {
    Int(trains[@rng.below(trains.size)].time)
  } else {
    @rng.between(trains[0].time, trains[trains.size - 1].time)
  }

  var others = @draft.admitted.filter(other => other != turn)
  @rng.shuffle(edit others)
  others.sort_by_int(other => @draft.entries[other].turn.distance_to(moment))
  others.truncate(max_nearest)
  others
}

// The turn and a few of the nearest, in the order in which they'll be placed.
fn Search.pick_group(edit self, turn: Size, nearest: [Size]) -> List<Size> {
  count = @rng.between(1, max_reworked)
  candidates = nearest.first_items(@rng.between(count, max_nearest))
  var group = @rng.sample(candidates, count)
  group.insert(if @rng.chance(0.5) { 0 } else { @rng.between(0, group.size) }, turn)
  group
}

fn Search.rework(edit self, group: [Size], goal: Goal) {
  affordable = @draft.cost_of(group).left_out()
  var before = Before(), wild = List<Size>(), lost = Cost {}
  for turn in group { @draft.lift(turn, edit before) }

  // Sometimes every turn has to give up its first choice for all of them to fit, so a few are wild.
  //
  // Most reworks soon lose too many trains to be kept, and then the rest needn't be routed. Their
  // seeds are drawn all the same, in both loops, so that this shortcut leaves the later random
  // choices as they would have been. It only saves time, and can never change the plan.
  for turn in group {
    (is_wild, seed) = (@rng.chance(wild_share), @new_seed())
    if is_wild { wild.push(turn) }
    if lost.left_out() > affordable { continue }
    @draft.place(turn, if is_wild { :wild(seed) } else { :varied(seed) })
    if not is_wild and @draft.is_left_out(turn) { lost = lost.plus(@draft.cost(turn)) }
  }

  for turn in wild {
    seed = @new_seed()
    if lost.left_out() <= affordable { @draft.reroute(turn, :varied(seed)) }
  }

  @keep_or_undo(before, goal)
}

// Every change that the search tries is judged here.
fn Search.keep_or_undo(edit self, take before: Before, goal: Goal) {
  cost_before = @draft.cost_before(before)
  cost_after = @draft.cost_of(before.keys())
  is_no_worse =
    cost_after <= cost_before or (goal is :fit and cost_after.left_out() == cost_before.left_out())

  if is_no_worse and @referee.allows(@draft, before) { return }
  @draft.restore(before)
}

fn Search.new_seed(edit self) -> Int { @rng.below(Int.max_value()) }
