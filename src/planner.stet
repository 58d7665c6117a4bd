// Chooses itineraries for all the turns.
//
// It places them one at a time, and then improves on that by large neighborhood search: wherever a
// turn is worse off than it would be in an empty station, it takes that turn and a few near it out
// of the plan, puts them back in another order, and keeps the result unless it's worse. A rival
// search also pushes such turns in, and the plan takes the best of both. For a turn that's still
// left out, it then tries an exhaustive search.
part push, rival

import graph
import random
import ./blockers
import ./clash { DeadEnd, Verdict }
import ./cost { Cost }
import ./crowd
import ./draft { Before, Draft }
import ./itinerary { Itinerary }
import ./occupancy { Span }
import ./plan { Entry, Plan }
import ./station { Station }
import ./timespan
import ./turn { Turn }

// The number of passes that each stage of the search makes over the timetable.
pub type Effort = Size

pub const default_effort = 50

// These tune the search, and don't limit what a plan may be.
const tries_per_pass = 10
const max_nearest = 24
const max_reworked = 14
const max_steps_per_overlap = 32
const wild_share = 0.15

const first_seed = 1  // It's fixed, so the same input gives the same plan.

type Goal = fit | lower_cost

// A regular turn that would fit, were the extra ones withdrawn, while these near it are left out.
data Opening { turn: Size, missing: List<Size> }

type Search {
  draft: Draft,
  ideal: List<Cost>,  // what each turn would cost in an empty station
  spans: List<Span>,  // within which each turn can get in another's way
  pushes: Bool = false,  // whether this is the rival search
  admitted: List<Size> = [],  // the turns that are being planned so far
  has_given_way: Bool = false,  // whether the regular service has lost a train to a fixed extra one
  clashes: Map<Size, List<List<Size>>> = Map(),  // groups that each regular turn can't fit with
  undecided: List<Size> = [],  // regular turns on which the exhaustive search has given up
  openings: Set<Opening> = Set(),  // that have been found, each of which ruled out a change
  rng: random.Rng = random.new(first_seed),
}

pub fn make_plan(station: Station, turns: [Turn], effort: Effort = default_effort) -> Plan {
  // The plan is for this station, and has an entry for each turn, whether it's placed or not.
  claim result.station == station and result.entries.map(entry => entry.turn) == turns

  // Each part has a search of its own, so it gets just the plan that it would get alone.
  var entries = turns.map(turn => Entry { turn, stops: none })
  spans = turns.map(turn => timespan.of_turn(station, turn))
  for members in timespan.parts(spans, List.filled_by(turns.size, turn => Size(turn))) {
    var search = Search(station, members.map(turn => turns[turn]))
    search.plan_all(effort)
    for at, turn in members { entries[turn].stops = search.draft.entries[at].stops }
  }

  Plan.checked(station, entries) else panic("the planner proposed an unsafe plan")
}

fn Search.new(station: Station, turns: [Turn]) -> Search {
  var draft = Draft(station, turns), ideal = List<Cost>()
  for turn in 0..turns.size {
    draft.place(turn, :best)
    ideal.push(draft.cost(turn))
    _ = draft.set(turn, none)
  }

  Search { draft, ideal, spans: turns.map(turn => timespan.of_turn(station, turn)) }
}

// The regular service is planned first, in the same parts as if there were no extra trains. No
// later step leaves more of it out, unless that's for a fixed train and `spares_regular_turns`
// allows it.
fn Search.plan_all(edit self, effort: Effort) {
  all = List.filled_by(@spans.size, turn => Size(turn))
  var regular = List<Size>()
  for members in timespan.parts(@spans, all.filter(turn => @is_regular(turn))) {
    @rng = random.new(first_seed)
    @add(members, effort)
    regular.append(replace(edit @admitted, []))
  }

  @admitted = regular
  @add(all.filter(turn => not @is_regular(turn)), effort)
}

// Plans these turns along with those that are admitted already. Fixed turns go first.
fn Search.add(edit self, turns: [Size], effort: Effort) {
  for is_fixed in [true, false] {
    newcomers = turns.filter(turn => @draft.entries[turn].turn.has_fixed_train() == is_fixed)
    if newcomers.is_empty() { continue }
    @admit(newcomers)
    @improve(effort)
    while effort > 0 and @make_room() {
      @mend(effort)
      @settle()
    }
  }
}

fn Search.admit(edit self, newcomers: [Size]) {
  for turn in newcomers {
    @admitted.push(turn)
    @draft.place(turn, :best)
  }
}

// Room for a train is often several reworks away, and each alone would move a regular train for no
// gain. So this keeps any rework that leaves no more trains out, and `mend` has to follow it.
fn Search.explore(edit self, passes: Int) {
  for _ in 0..passes {
    left_out = @admitted.filter(turn => @draft.is_left_out(turn) and @is_unhappy(turn))
    if left_out.is_empty() { return }
    for turn in left_out { @work_on(turn, :fit) }
  }
}

fn Search.mend(edit self, passes: Int) {
  for _ in 0..passes {
    unhappy = @admitted.filter(turn => @is_unhappy(turn))
    if unhappy.is_empty() { return }
    for turn in unhappy { @work_on(turn, :lower_cost) }
  }
}

fn Search.work_on(edit self, turn: Size, goal: Goal) {
  nearest = @draw_nearest(turn)
  for attempt in 0..tries_per_pass {
    if not @is_unhappy(turn) or (goal is :fit and not @draft.is_left_out(turn)) { return }
    if @pushes and attempt == 0 {
      @push(turn, 0, goal)
    } else if @pushes and attempt == 1 {
      @push(turn, @pick_steps(turn, goal), goal)
    } else {
      @rework(@pick_group(turn, nearest), goal)
    }
  }
}

// Returns whether it placed any more turns.
fn Search.make_room(edit self) -> Bool {
  var has_placed = false
  for turn in @admitted {
    if not @draft.is_left_out(turn) { continue }
    if crowd.find(@draft.station, @draft.entries, turn, @overlapping(turn)) is not none { continue }
    :fits(members) = clash.make_room(@draft.station, @draft.entries, turn) else continue
    for member in members { _ = @draft.set(member.turn, none) }
    for member in members { _ = @draft.set(member.turn, member.stops) }
    has_placed = true
  }

  has_placed
}

fn Search.is_unhappy(self, turn: Size) -> Bool { @draft.cost(turn) > @ideal[turn] }

// The other turns that could be in this one's way.
fn Search.overlapping(self, turn: Size) -> List<Size> {
  timespan.overlapping(@spans, turn, @admitted)
}

fn Search.overlaps_any(self, turn: Size, others: [Size]) -> Bool {
  others.any(other => @spans[other].overlaps(@spans[turn]))
}

// The turns that are nearest to a drawn moment of this one, nearest first. They needn't overlap it,
// since a turn that's in its way may only be able to move if others do.
fn Search.draw_nearest(edit self, turn: Size) -> List<Size> {
  trains = @draft.entries[turn].turn.trains
  moment = if @rng.chance(0.5) {
    Int(trains[@rng.below(trains.size)].time)
  } else {
    @rng.between(trains[0].time, trains[trains.size - 1].time)
  }

  var others = @admitted.filter(other => other != turn)
  @rng.shuffle(edit others)
  others.sort_by_int(other => @draft.entries[other].turn.distance_to(moment))
  others.truncate(max_nearest)
  others
}

// The turn and a few of the nearest, in the order in which they'll be placed.
fn Search.pick_group(edit self, turn: Size, nearest: [Size]) -> List<Size> {
  count = @rng.between(1, max_reworked)
  candidates = nearest.first_items(@rng.between(count, max_nearest))
  var group = @rng.sample(candidates, count)
  group.insert(if @rng.chance(0.5) { 0 } else { @rng.between(0, group.size) }, turn)
  group
}

fn Search.rework(edit self, group: [Size], goal: Goal) {
  affordable = @cost_of(group).left_out()
  var before = Before(), wild = List<Size>(), lost = Cost {}
  for turn in group { @draft.lift(turn, edit before) }

  // Sometimes every turn has to give up its first choice for all of them to fit. Most reworks soon
  // lose too many trains to be kept, and then the rest of the group needn't be routed.
  for turn in group {
    (is_wild, seed) = (@rng.chance(wild_share), @new_seed())
    if is_wild { wild.push(turn) }
    if lost.left_out() > affordable { continue }
    @draft.place(turn, if is_wild { :wild(seed) } else { :varied(seed) })
    if not is_wild and @draft.is_left_out(turn) { lost = lost.plus(@draft.cost(turn)) }
  }

  for turn in wild {
    seed = @new_seed()
    if lost.left_out() <= affordable { @draft.reroute(turn, :varied(seed)) }
  }

  @keep_or_undo(before, goal)
}

// Every change that the search tries is judged here.
fn Search.keep_or_undo(edit self, take before: Before, goal: Goal) {
  group = before.keys()
  cost_before = @draft.cost_before(before)
  cost_after = @cost_of(group)
  is_no_worse =
    cost_after <= cost_before or (goal is :fit and cost_after.left_out() == cost_before.left_out())

  missing_before = group.filter(turn => before[turn] is none and @is_regular(turn))
  if is_no_worse and @spares_regular_turns(group, missing_before) { return }
  @draft.restore(before)
}

fn Search.new_seed(edit self) -> Int { @rng.below(Int.max_value()) }

fn Search.cost_of(self, group: [Size]) -> Cost {
  var total = Cost {}
  for turn in group { total = total.plus(@draft.cost(turn)) }
  total
}

// Whether a rework may stand, as far as the regular service goes. The cost alone would give up a
// regular turn for a fixed extra one, but that's only allowed if regular turns keep it out too.
// Once one has given way, even a swap that loses no more trains has to be checked.
fn Search.spares_regular_turns(edit self, group: [Size], missing_before: [Size]) -> Bool {
  missing = @regular_left_out(group)
  dropped = missing.filter(turn => not missing_before.has(turn))
  if dropped.is_empty() { return true }
  if not @has_given_way and @loss(missing) <= @loss(missing_before) { return true }

  // If no regular turn has come in, the plan before shows that the dropped ones fit with the rest.
  if missing_before.all(turn => missing.has(turn)) { return false }
  if not @is_regular_service_full(dropped) { return false }
  @has_given_way = true
  true
}

// The fixed and the regular trains in these turns.
fn Search.loss(self, turns: [Size]) -> (Int, Int) {
  var total = Cost {}
  for turn in turns {
    total = total.plus(cost.of_leaving_out(@draft.entries[turn].turn))
  }

  (total.fixed_left_out, total.regular_left_out)
}

// Whether no more regular turns would fit, even with every extra one withdrawn. That has to be
// certain of those that have just been dropped, and of any that could use their room. Turns at
// another time that can't be decided were left out already, and don't hold up this change.
fn Search.is_regular_service_full(edit self, dropped: [Size]) -> Bool {
  // The dropped turns are the likeliest to fit, so they're tried first.
  for turn in @regular_left_out(@admitted).sorted_by(turn => not dropped.has(turn)) {
    if @is_shut_out(turn) { continue }
    opening = Opening { turn, missing: @regular_left_out(@overlapping(turn)) }
    if @openings.has(opening) { return false }
    match @fit_with_regular(turn) {
      :cannot_fit(dead_end) => @clashes.get_or_insert(turn, []).push(dead_end.turns)
      :fits(_) => {
        @openings.add(opening)
        return false
      }
      :gave_up => if @overlaps_any(turn, dropped) { return false }
    }
  }

  true
}

// Counting comes first, since it would take far too long to try a crowd at every platform.
fn Search.fit_with_regular(edit self, turn: Size) -> Verdict {
  near = @overlapping(turn).filter(other => @is_regular(other))
  if crowd.find(@draft.station, @draft.entries, turn, near) is some(found) {
    return :cannot_fit(DeadEnd { turns: found.turns, depths: [] })
  }

  if @undecided.has(turn) { return :gave_up }
  entries = @draft.entries.map(entry => {
    Entry { ..entry, stops: if entry.turn.has_regular_train() { entry.stops } else { none } }
  })

  verdict = clash.make_room(@draft.station, entries, turn)
  if verdict is :gave_up { @undecided.push(turn) }
  verdict
}

// Whether the turn is already known not to fit with some regular turns that are all placed.
fn Search.is_shut_out(self, turn: Size) -> Bool {
  known = @clashes.get(turn) else return false
  known.any(turns => turns.all(other => other == turn or not @draft.is_left_out(other)))
}

fn Search.regular_left_out(self, turns: [Size]) -> List<Size> {
  turns.filter(turn => @draft.is_left_out(turn) and @is_regular(turn))
}

fn Search.is_regular(self, turn: Size) -> Bool { @draft.entries[turn].turn.has_regular_train() }

// Goes on until no turn can do better alone, and no regular turn is kept out just by extra ones.
// A lower rank counts as better, which takes back the search's arbitrary choices.
fn Search.settle(edit self) {
  while @improve_each() or @put_regular_first() {}
}

// Returns whether any turn did better.
fn Search.improve_each(edit self) -> Bool {
  var has_improved = false
  for turn in @admitted {
    score_before = (@draft.cost(turn), @draft.rank(turn))
    var before = Before()
    @draft.lift(turn, edit before)
    @draft.place(turn, :best)
    if (@draft.cost(turn), @draft.rank(turn)) < score_before {
      has_improved = true
    } else {
      @draft.restore(before)
    }
  }

  has_improved
}

// Fitting extra turns moves regular ones about, which can open up room for one that was left out.
// It takes that room, even from an extra turn. Returns whether any did.
fn Search.put_regular_first(edit self) -> Bool {
  extras = @admitted.filter(turn => not @is_regular(turn))
  waiting = @regular_left_out(@admitted)
  var before = Before()
  for turn in extras { @draft.lift(turn, edit before) }
  for turn in waiting { @draft.place(turn, :best) }
  @draft.restore_where_free(before)
  waiting.any(turn => not @draft.is_left_out(turn))
}
