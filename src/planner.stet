// Chooses itineraries for all the turns.
//
// Parts of the timetable that can't affect each other are planned separately. Within a part, the
// regular turns are planned first, and then the extra ones are added. Of each kind, the turns with
// a fixed train are added before the rest. Each such batch goes through these stages:
//
// 1. `place_first_fit` gives each turn in order the best itinerary that's still free.
// 2. `search_with_rival` improves on that by random changes (search.stet and rival.stet).
// 3. `search_exhaustively` tries everything for each turn that's still left out.
//
// Each search is followed by `polish`. An effort of 0 skips the searches, and only polishes.
part search, push, rival

import graph
import random
import ./blockers
import ./clash
import ./cost { Cost }
import ./crowd
import ./draft { Before, Draft }
import ./itinerary
import ./plan { Entry, Plan }
import ./regular_first { Referee }
import ./station { Station }
import ./timespan
import ./turn { Turn }

// The number of passes that the random search makes over the timetable for each of its goals.
pub type Effort = Size

pub const default_effort = 50

pub fn make_plan(station: Station, turns: [Turn], effort: Effort = default_effort) -> Plan {
  // The plan is for this station, and has an entry for each turn, whether it's placed or not.
  claim result.station == station and result.entries.map(entry => entry.turn) == turns

  // Each part has a search of its own, so it gets just the plan that it would get alone.
  var entries = turns.map(turn => Entry { turn, stops: none })
  spans = turns.map(turn => timespan.of_turn(station, turn))
  for members in timespan.parts(spans, List.filled_by(turns.size, turn => Size(turn))) {
    var search = Search(station, members.map(turn => turns[turn]))
    plan_regular_then_extra(edit search, effort)
    for at, turn in members { entries[turn].stops = search.draft.entries[at].stops }
  }

  Plan.checked(station, entries) else panic("the planner proposed an unsafe plan")
}

// The regular service is planned first, in the same parts as if there were no extra trains. No
// later step leaves more of it out, unless that's for a fixed train and the referee allows it.
fn plan_regular_then_extra(edit search: Search, effort: Effort) {
  all = List.filled_by(search.draft.entries.size, turn => Size(turn))
  regular = all.filter(turn => search.draft.is_regular(turn))
  extra = all.filter(turn => not search.draft.is_regular(turn))
  var planned = List<Size>()
  for members in timespan.parts(search.draft.spans, regular) {
    search.rng = random.new(first_seed)
    plan_fixed_then_rest(edit search, members, effort)
    planned.append(replace(edit search.draft.admitted, []))
  }

  search.draft.admitted = planned
  plan_fixed_then_rest(edit search, extra, effort)
}

// Plans these turns along with those that are admitted already.
fn plan_fixed_then_rest(edit search: Search, turns: [Size], effort: Effort) {
  for is_fixed in [true, false] {
    batch = turns.filter(turn => search.draft.entries[turn].turn.has_fixed_train() == is_fixed)
    if not batch.is_empty() { plan_batch(edit search, batch, effort) }
  }
}

fn plan_batch(edit search: Search, batch: [Size], effort: Effort) {
  place_first_fit(edit search.draft, batch)
  if effort > 0 { search.search_with_rival(effort) }
  polish(edit search.draft)
  while effort > 0 and search_exhaustively(edit search.draft) {
    search.lower_costs(main_tactics, effort)
    polish(edit search.draft)
  }
}

fn place_first_fit(edit draft: Draft, batch: [Size]) {
  for turn in batch {
    draft.admitted.push(turn)
    draft.place(turn, :best)
  }
}

// It may move any placed turn, but leaves none out. Returns whether it placed any more.
fn search_exhaustively(edit draft: Draft) -> Bool {
  var has_placed = false
  for turn in copy draft.admitted {
    if not draft.is_left_out(turn) { continue }
    overlapping = draft.overlapping(turn)
    if crowd.find(draft.station, draft.entries, turn, overlapping) is not none { continue }
    :fits(members) = clash.make_room(draft.station, draft.entries, turn) else continue
    for member in members { _ = draft.set(member.turn, none) }
    for member in members { _ = draft.set(member.turn, member.stops) }
    has_placed = true
  }

  has_placed
}

// Goes on until no turn can do better alone, and no regular turn is kept out just by extra ones.
// A lower rank counts as better, which takes back the search's arbitrary choices.
fn polish(edit draft: Draft) {
  while reroute_each(edit draft) or regular_first.reclaim_room(edit draft) {}
}

// Returns whether any turn did better.
fn reroute_each(edit draft: Draft) -> Bool {
  var has_improved = false
  for turn in copy draft.admitted {
    score_before = (draft.cost(turn), draft.rank(turn))
    var before = Before()
    draft.lift(turn, edit before)
    draft.place(turn, :best)
    if (draft.cost(turn), draft.rank(turn)) < score_before {
      has_improved = true
    } else {
      draft.restore(before)
    }
  }

  has_improved
}
