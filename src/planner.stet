// Chooses itineraries for all the turns.
//
// It places them one at a time, and then improves on that by large neighborhood search: wherever a
// turn is worse off than it would be in an empty station, it takes that turn and a few near it out
// of the plan, puts them back in another order, and keeps the result unless it's worse. A rival
// search also pushes such turns in, and the plan takes the best of both. For a turn that's still
// left out, it then tries an exhaustive search.
part push, rival

import graph
import random
import ./blockers
import ./clash
import ./cost { Cost }
import ./crowd
import ./draft { Before, Draft }
import ./itinerary { Itinerary }
import ./plan { Entry, Plan }
import ./regular_first { Referee }
import ./station { Station }
import ./timespan
import ./turn { Turn }

// The number of passes that each stage of the search makes over the timetable.
pub type Effort = Size

pub const default_effort = 50

// These tune the search, and don't limit what a plan may be.
const max_nearest = 24
const max_reworked = 14
const max_steps_per_overlap = 32
const wild_share = 0.15

const first_seed = 1  // It's fixed, so the same input gives the same plan.

type Goal = fit | lower_cost

// A way of changing the plan around an unhappy turn.
type Tactic =
  | rework      // Takes it out with a few turns near it, and puts them back in another order.
  | short_push  // Forces it in, and lets those in its way take whatever room is left.
  | long_push   // Forces it in, and those in its way go on to force themselves in.

// What a search tries for each unhappy turn in one pass, in order.
const main_tactics = List.filled(10, Tactic.rework)
const rival_tactics: List<Tactic> = [:short_push, :long_push] + List.filled(8, Tactic.rework)

type Search {
  draft: Draft,
  ideal: List<Cost>,  // what each turn would cost in an empty station
  referee: Referee = Referee(),
  rng: random.Rng = random.new(first_seed),
}

pub fn make_plan(station: Station, turns: [Turn], effort: Effort = default_effort) -> Plan {
  // The plan is for this station, and has an entry for each turn, whether it's placed or not.
  claim result.station == station and result.entries.map(entry => entry.turn) == turns

  // Each part has a search of its own, so it gets just the plan that it would get alone.
  var entries = turns.map(turn => Entry { turn, stops: none })
  spans = turns.map(turn => timespan.of_turn(station, turn))
  for members in timespan.parts(spans, List.filled_by(turns.size, turn => Size(turn))) {
    var search = Search(station, members.map(turn => turns[turn]))
    search.plan_all(effort)
    for at, turn in members { entries[turn].stops = search.draft.entries[at].stops }
  }

  Plan.checked(station, entries) else panic("the planner proposed an unsafe plan")
}

fn Search.new(station: Station, turns: [Turn]) -> Search {
  var draft = Draft(station, turns), ideal = List<Cost>()
  for turn in 0..turns.size {
    draft.place(turn, :best)
    ideal.push(draft.cost(turn))
    _ = draft.set(turn, none)
  }

  Search { draft, ideal }
}

// The regular service is planned first, in the same parts as if there were no extra trains. No
// later step leaves more of it out, unless that's for a fixed train and the referee allows it.
fn Search.plan_all(edit self, effort: Effort) {
  all = List.filled_by(@draft.spans.size, turn => Size(turn))
  var regular = List<Size>()
  for members in timespan.parts(@draft.spans, all.filter(turn => @draft.is_regular(turn))) {
    @rng = random.new(first_seed)
    @add(members, effort)
    regular.append(replace(edit @draft.admitted, []))
  }

  @draft.admitted = regular
  @add(all.filter(turn => not @draft.is_regular(turn)), effort)
}

// Plans these turns along with those that are admitted already. Fixed turns go first.
fn Search.add(edit self, turns: [Size], effort: Effort) {
  for is_fixed in [true, false] {
    newcomers = turns.filter(turn => @draft.entries[turn].turn.has_fixed_train() == is_fixed)
    if newcomers.is_empty() { continue }
    @admit(newcomers)
    @improve(effort)
    while effort > 0 and @make_room() {
      @mend(main_tactics, effort)
      @settle()
    }
  }
}

fn Search.admit(edit self, newcomers: [Size]) {
  for turn in newcomers {
    @draft.admitted.push(turn)
    @draft.place(turn, :best)
  }
}

// Room for a train is often several reworks away, and each alone would move a regular train for no
// gain. So this keeps any rework that leaves no more trains out, and `mend` has to follow it.
fn Search.explore(edit self, tactics: [Tactic], passes: Int) {
  for _ in 0..passes {
    left_out = @draft.admitted.filter(turn => @draft.is_left_out(turn) and @is_unhappy(turn))
    if left_out.is_empty() { return }
    for turn in left_out { @work_on(turn, tactics, :fit) }
  }
}

fn Search.mend(edit self, tactics: [Tactic], passes: Int) {
  for _ in 0..passes {
    unhappy = @draft.admitted.filter(turn => @is_unhappy(turn))
    if unhappy.is_empty() { return }
    for turn in unhappy { @work_on(turn, tactics, :lower_cost) }
  }
}

fn Search.work_on(edit self, turn: Size, tactics: [Tactic], goal: Goal) {
  nearest = @draw_nearest(turn)
  for tactic in tactics {
    if not @is_unhappy(turn) or (goal is :fit and not @draft.is_left_out(turn)) { return }
    match tactic {
      :rework => @rework(@pick_group(turn, nearest), goal)
      :short_push => @push(turn, 0, goal)
      :long_push => @push(turn, @pick_steps(turn, goal), goal)
    }
  }
}

// Returns whether it placed any more turns.
fn Search.make_room(edit self) -> Bool {
  var has_placed = false
  for turn in copy @draft.admitted {
    if not @draft.is_left_out(turn) { continue }
    if crowd.find(@draft.station, @draft.entries, turn, @draft.overlapping(turn)) is not none {
      continue
    }

    :fits(members) = clash.make_room(@draft.station, @draft.entries, turn) else continue
    for member in members { _ = @draft.set(member.turn, none) }
    for member in members { _ = @draft.set(member.turn, member.stops) }
    has_placed = true
  }

  has_placed
}

fn Search.is_unhappy(self, turn: Size) -> Bool { @draft.cost(turn) > @ideal[turn] }

// The turns that are nearest to a drawn moment of this one, nearest first. They needn't overlap it,
// since a turn that's in its way may only be able to move if others do.
fn Search.draw_nearest(edit self, turn: Size) -> List<Size> {
  trains = @draft.entries[turn].turn.trains
  moment = if @rng.chance(0.5) {
    Int(trains[@rng.below(trains.size)].time)
  } else {
    @rng.between(trains[0].time, trains[trains.size - 1].time)
  }

  var others = @draft.admitted.filter(other => other != turn)
  @rng.shuffle(edit others)
  others.sort_by_int(other => @draft.entries[other].turn.distance_to(moment))
  others.truncate(max_nearest)
  others
}

// The turn and a few of the nearest, in the order in which they'll be placed.
fn Search.pick_group(edit self, turn: Size, nearest: [Size]) -> List<Size> {
  count = @rng.between(1, max_reworked)
  candidates = nearest.first_items(@rng.between(count, max_nearest))
  var group = @rng.sample(candidates, count)
  group.insert(if @rng.chance(0.5) { 0 } else { @rng.between(0, group.size) }, turn)
  group
}

fn Search.rework(edit self, group: [Size], goal: Goal) {
  affordable = @draft.cost_of(group).left_out()
  var before = Before(), wild = List<Size>(), lost = Cost {}
  for turn in group { @draft.lift(turn, edit before) }

  // Sometimes every turn has to give up its first choice for all of them to fit. Most reworks soon
  // lose too many trains to be kept, and then the rest of the group needn't be routed.
  for turn in group {
    (is_wild, seed) = (@rng.chance(wild_share), @new_seed())
    if is_wild { wild.push(turn) }
    if lost.left_out() > affordable { continue }
    @draft.place(turn, if is_wild { :wild(seed) } else { :varied(seed) })
    if not is_wild and @draft.is_left_out(turn) { lost = lost.plus(@draft.cost(turn)) }
  }

  for turn in wild {
    seed = @new_seed()
    if lost.left_out() <= affordable { @draft.reroute(turn, :varied(seed)) }
  }

  @keep_or_undo(before, goal)
}

// Every change that the search tries is judged here.
fn Search.keep_or_undo(edit self, take before: Before, goal: Goal) {
  cost_before = @draft.cost_before(before)
  cost_after = @draft.cost_of(before.keys())
  is_no_worse =
    cost_after <= cost_before or (goal is :fit and cost_after.left_out() == cost_before.left_out())

  if is_no_worse and @referee.allows(@draft, before) { return }
  @draft.restore(before)
}

fn Search.new_seed(edit self) -> Int { @rng.below(Int.max_value()) }

// Goes on until no turn can do better alone, and no regular turn is kept out just by extra ones.
// A lower rank counts as better, which takes back the search's arbitrary choices.
fn Search.settle(edit self) {
  while @improve_each() or regular_first.reclaim_room(edit @draft) {}
}

// Returns whether any turn did better.
fn Search.improve_each(edit self) -> Bool {
  var has_improved = false
  for turn in copy @draft.admitted {
    score_before = (@draft.cost(turn), @draft.rank(turn))
    var before = Before()
    @draft.lift(turn, edit before)
    @draft.place(turn, :best)
    if (@draft.cost(turn), @draft.rank(turn)) < score_before {
      has_improved = true
    } else {
      @draft.restore(before)
    }
  }

  has_improved
}
