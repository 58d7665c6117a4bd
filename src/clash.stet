// Shows that turns can't all fit by trying everything, with conflict-based search.
//
// Each turn is routed as if it were alone. Where two of them then cover the same place at the same
// moment, any plan has to bar either the first from there, or else all the others, so both are
// tried. If every branch ends in a turn that has no itinerary left, there's no plan.
import ./itinerary { Hold }
import ./occupancy { Occupancy }
import ./plan { Plan }
import ./router
import ./station { PlaceId }

// The search is exponential, so it gives up on a group after routing this many turns.
const max_routings = 20_000

data Spot { place: PlaceId, moment: Int }

// `depth` says which of the search's choices made the bar.
data Bar { spot: Spot, depth: Int }

// The holds always keep away from the bars.
data Member { turn: Size, holds: List<Hold>, bars: List<Bar> = [] }

// These turns can't all fit while they keep away from the bars that were made at these depths.
data DeadEnd { turns: List<Size>, depths: List<Int> }

type Verdict = fits(List<Hold>) | cannot_fit(DeadEnd) | gave_up

// Two members, by their positions, that both cover a spot.
data Overlap { first: Size, second: Size, spot: Spot }

type Search {
  plan: read Plan,
  dead_ends: List<Int>,  // how many each member has met
  routings: Int = 0,
}

// Looks for this turn and some placed ones that can't all fit. The group starts with just this
// turn, and each time that it can be fitted, takes in the turns that it would displace.
pub fn find(plan: Plan, left_out: Size) -> List<Size>? {
  var group: List<Size> = [left_out]
  loop {
    match decide(plan, group) {
      :cannot_fit(dead_end) => return shrink(plan, left_out, dead_end.turns).sorted()
      :gave_up => return none
      :fits(holds) => {
        displaced = displaced_by(plan, holds).filter(turn => not group.has(turn))
        if displaced.is_empty() { return none }
        group.append(displaced)
      }
    }
  }
}

fn displaced_by(plan: Plan, holds: [Hold]) -> List<Size> {
  var occupancy = Occupancy(plan.station), displaced = List<Size>()
  occupancy.book(holds)
  for turn in 0..plan.entries.size {
    if plan.holds(turn).any(hold => not occupancy.is_free(hold.place, hold.from, hold.to)) {
      displaced.push(turn)
    }
  }

  displaced
}

// Drops each turn without which the rest can still be shown not to fit.
fn shrink(plan: Plan, left_out: Size, suspects: [Size]) -> List<Size> {
  var group = copy suspects
  for suspect in suspects {
    if suspect == left_out or not group.has(suspect) { continue }
    if decide(plan, group.filter(turn => turn != suspect)) is :cannot_fit(dead_end) {
      group = dead_end.turns
    }
  }

  group
}

// Starts from the plan's own itineraries, which are known to fit with each other.
fn decide(plan: Plan, turns: [Size]) -> Verdict {
  var search = Search { plan, dead_ends: turns.map(_ => 0) }, members = List<Member>()
  for turn in turns {
    holds = if plan.entries[turn].stops is not none {
      plan.holds(turn)
    } else {
      search.route(turn, []) else return :cannot_fit(DeadEnd { turns: [turn], depths: [] })
    }

    members.push(Member { turn, holds })
  }

  search.solve(members, 0)
}

fn Search.solve(edit self, members: [Member], depth: Int) -> Verdict {
  if @routings > max_routings { return :gave_up }
  overlap = @tightest_overlap(members) else return :fits(members.flat_map(member => member.holds))

  var both = DeadEnd { turns: [], depths: [] }
  for bars_first in [true, false] {
    verdict = @branch(members, Bar { spot: overlap.spot, depth }, overlap.first, bars_first)
    :cannot_fit(dead_end) = verdict else return verdict

    // A failure that didn't come from this choice would be met in the other branch too.
    if not dead_end.depths.has(depth) { return verdict }
    for turn in dead_end.turns { both.turns.push_unique(turn) }
    for earlier in dead_end.depths {
      if earlier != depth { both.depths.push_unique(earlier) }
    }
  }

  :cannot_fit(both)
}

// Goes on with the bar on just the member at `first`, or on all but that one.
fn Search.branch(edit self, members: [Member], bar: Bar, first: Size, bars_first: Bool) -> Verdict {
  var barred = copy members
  for at, edit member in barred {
    if (at == first) != bars_first { continue }
    member.bars.push(bar)
    if not member.holds.any(hold => @covers(hold, bar.spot)) { continue }
    member.holds = @route(member.turn, member.bars) else {
      @dead_ends[at] += 1
      return :cannot_fit(@explain(member))
    }
  }

  @solve(barred, bar.depth + 1)
}

fn Search.covers(self, hold: Hold, spot: Spot) -> Bool {
  hold.place == spot.place and hold.covers(spot.moment, @plan.station.margin)
}

// Finds which of its bars it takes to leave the member with no itinerary.
fn Search.explain(edit self, member: Member) -> DeadEnd {
  var needed = copy member.bars
  for _, bar in reverse member.bars[..member.bars.size - 1] {
    fewer = needed.filter(other => other != bar)
    if @route(member.turn, fewer) is none { needed = fewer }
  }

  DeadEnd { turns: [member.turn], depths: needed.map(bar => bar.depth) }
}

fn Search.route(edit self, turn: Size, bars: [Bar]) -> List<Hold>? {
  @routings += 1
  var barred = Occupancy(@plan.station)
  for bar in bars { barred.bar(bar.spot.place, bar.spot.moment) }
  itinerary.holds(@plan.station, try router.route(@plan.station, barred, @plan.entries[turn].turn))
}

// To keep the search narrow, this prefers an overlap that its first member can't get out of, and
// then one between members that have met many dead ends.
fn Search.tightest_overlap(edit self, members: [Member]) -> Overlap? {
  var overlaps = @overlaps(members), one_sided: Overlap? = none
  overlaps.sort_by_int(overlap => -(@dead_ends[overlap.first] + @dead_ends[overlap.second]))
  for overlap in overlaps {
    is_first_stuck = @is_stuck(members[overlap.first], overlap.spot)
    is_second_stuck = @is_stuck(members[overlap.second], overlap.spot)
    if is_first_stuck and is_second_stuck { return overlap }
    if one_sided is not none { continue }
    if is_first_stuck { one_sided = overlap }
    if is_second_stuck {
      one_sided = Overlap { ..overlap, first: overlap.second, second: overlap.first }
    }
  }

  one_sided else overlaps.first()
}

fn Search.is_stuck(edit self, member: Member, spot: Spot) -> Bool {
  @route(member.turn, member.bars + [Bar { spot, depth: 0 }]) is none
}

fn Search.overlaps(self, members: [Member]) -> List<Overlap> {
  var found = List<Overlap>()
  for second, member in members {
    for first in 0..second {
      for a in members[first].holds {
        for b in member.holds.filter(b => b.place == a.place) {
          from = max(a.from, b.from)
          until = min(a.to, b.to) + @plan.station.margin
          spot = Spot { place: a.place, moment: from + (until - from) / 2 }
          if from < until { found.push(Overlap { first, second, spot }) }
        }
      }
    }
  }

  found
}
