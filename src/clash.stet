// Decides whether a few turns can all fit by trying everything, with conflict-based search.
//
// Each turn is routed as if it were alone. Where two of them then cover the same place at the same
// moment, any plan has to bar either the first from there, or else all the others, so both are
// tried. If every branch ends in a turn that has no itinerary left, there's no plan.
import ./itinerary { Hold, Itinerary }
import ./occupancy { Occupancy }
import ./plan { Entry }
import ./router
import ./station { PlaceId, Station }

// The search is exponential, so it gives up on a group after routing this many turns, or when it
// has made this many choices in a row.
const max_routings = 20_000
const max_choices = 500

data Spot { place: PlaceId, moment: Int }

// `depth` says which of the search's choices made the bar.
data Bar { spot: Spot, depth: Int }

// The stops always keep away from the bars, and `holds` are theirs.
pub type Member { pub turn: Size, pub stops: Itinerary, holds: List<Hold>, bars: List<Bar> = [] }

// These turns can't all fit while they keep away from the bars that were made at these depths.
pub data DeadEnd { turns: List<Size>, depths: List<Int> }

pub type Verdict = fits(List<Member>) | cannot_fit(DeadEnd) | gave_up

// Two members, by their positions, that both cover a spot.
data Overlap { first: Size, second: Size, spot: Spot }

type Search {
  station: read Station,
  entries: [Entry],
  dead_ends: List<Int>,  // how many each member has met
  routings: Int = 0,
}

// Tries to add a turn to the entries, by moving any that are placed but leaving none out. The group
// starts with just this turn, and each time that it fits, takes in the turns that it would
// displace.
pub fn make_room(station: Station, entries: [Entry], left_out: Size) -> Verdict {
  var group: List<Size> = [left_out]
  loop {
    verdict = decide(station, entries, group)
    :fits(members) = verdict else return verdict
    holds = members.flat_map(member => member.holds)
    displaced = displaced_by(station, entries, holds).filter(turn => not group.has(turn))
    if displaced.is_empty() { return verdict }
    group.append(displaced)
  }
}

// The placed turns that are in the way of any of these holds.
pub fn displaced_by(station: Station, entries: [Entry], holds: [Hold]) -> List<Size> {
  from = holds.map(hold => hold.from).min() else panic("a turn holds some track")
  to = holds.map(hold => hold.to).max() else panic("a turn holds some track")
  var occupancy = Occupancy(station), displaced = List<Size>()
  occupancy.book(holds)
  for turn, entry in entries {
    stops = entry.stops else continue
    is_near = stops[0].move.start < to + station.margin
      and from < stops[stops.size - 1].move.end + station.margin
    if is_near
        and itinerary.holds(station, stops)
          .any(hold => not occupancy.is_free(hold.place, hold.from, hold.to)) {
      displaced.push(turn)
    }
  }

  displaced
}

// Looks for this turn and some placed ones that can't all fit. It drops from the group each turn
// without which the rest can still be shown not to fit.
pub fn find(station: Station, entries: [Entry], left_out: Size) -> List<Size>? {
  :cannot_fit(first) = make_room(station, entries, left_out) else return none
  var group = copy first.turns
  for suspect in first.turns {
    if suspect == left_out or not group.has(suspect) { continue }
    if decide(station, entries, group.filter(turn => turn != suspect)) is :cannot_fit(dead_end) {
      group = dead_end.turns
    }
  }

  group.sorted()
}

// Starts from the entries' own itineraries, which are known to fit with each other.
fn decide(station: Station, entries: [Entry], turns: [Size]) -> Verdict {
  var search = Search { station, entries, dead_ends: turns.map(_ => 0) }, members = List<Member>()
  for turn in turns {
    stops = entries[turn].stops
      else search.route(turn, [])
      else return :cannot_fit(DeadEnd { turns: [turn], depths: [] })
    members.push(Member { turn, stops, holds: itinerary.holds(station, stops) })
  }

  search.solve(members, 0)
}

fn Search.solve(edit self, members: [Member], depth: Int) -> Verdict {
  if @routings > max_routings or depth > max_choices { return :gave_up }
  overlap = @tightest_overlap(members) else return :fits(copy members)

  var both = DeadEnd { turns: [], depths: [] }
  for bars_first in [true, false] {
    verdict = @branch(members, Bar { spot: overlap.spot, depth }, overlap.first, bars_first)
    :cannot_fit(dead_end) = verdict else return verdict

    // A failure that didn't come from this choice would be met in the other branch too.
    if not dead_end.depths.has(depth) { return verdict }
    for turn in dead_end.turns { both.turns.push_unique(turn) }
    for earlier in dead_end.depths {
      if earlier != depth { both.depths.push_unique(earlier) }
    }
  }

  :cannot_fit(both)
}

// Goes on with the bar on just the member at `first`, or on all but that one.
fn Search.branch(edit self, members: [Member], bar: Bar, first: Size, bars_first: Bool) -> Verdict {
  var barred = copy members
  for at, edit member in barred {
    if (at == first) != bars_first { continue }
    member.bars.push(bar)
    if not member.holds.any(hold => @covers(hold, bar.spot)) { continue }
    member.stops = @route(member.turn, member.bars) else {
      @dead_ends[at] += 1
      return :cannot_fit(@explain(member))
    }

    member.holds = itinerary.holds(@station, member.stops)
  }

  @solve(barred, bar.depth + 1)
}

fn Search.covers(self, hold: Hold, spot: Spot) -> Bool {
  hold.place == spot.place and hold.covers(spot.moment, @station.margin)
}

// Finds which of its bars it takes to leave the member with no itinerary.
fn Search.explain(edit self, member: Member) -> DeadEnd {
  var needed = copy member.bars
  for _, bar in reverse member.bars[..member.bars.size - 1] {
    fewer = needed.filter(other => other != bar)
    if @route(member.turn, fewer) is none { needed = fewer }
  }

  DeadEnd { turns: [member.turn], depths: needed.map(bar => bar.depth) }
}

fn Search.route(edit self, turn: Size, bars: [Bar]) -> Itinerary? {
  @routings += 1
  var barred = Occupancy(@station)
  for bar in bars { barred.bar(bar.spot.place, bar.spot.moment) }
  router.route(@station, barred, @entries[turn].turn)
}

// To keep the search narrow, this prefers an overlap that its first member can't get out of, and
// then one between members that have met many dead ends.
fn Search.tightest_overlap(edit self, members: [Member]) -> Overlap? {
  var overlaps = @overlaps(members), one_sided: Overlap? = none
  overlaps.sort_by_int(overlap => -(@dead_ends[overlap.first] + @dead_ends[overlap.second]))
  for overlap in overlaps {
    is_first_stuck = @is_stuck(members[overlap.first], overlap.spot)
    is_second_stuck = @is_stuck(members[overlap.second], overlap.spot)
    if is_first_stuck and is_second_stuck { return overlap }
    if one_sided is not none { continue }
    if is_first_stuck { one_sided = overlap }
    if is_second_stuck {
      one_sided = Overlap { ..overlap, first: overlap.second, second: overlap.first }
    }
  }

  one_sided else overlaps.first()
}

fn Search.is_stuck(edit self, member: Member, spot: Spot) -> Bool {
  @route(member.turn, member.bars + [Bar { spot, depth: 0 }]) is none
}

fn Search.overlaps(self, members: [Member]) -> List<Overlap> {
  var found = List<Overlap>()
  for second, member in members {
    for first in 0..second {
      for a in members[first].holds {
        for b in member.holds.filter(b => b.place == a.place) {
          from = max(a.from, b.from)
          until = min(a.to, b.to) + @station.margin
          spot = Spot { place: a.place, moment: from + (until - from) / 2 }
          if from < until { found.push(Overlap { first, second, spot }) }
        }
      }
    }
  }

  found
}
