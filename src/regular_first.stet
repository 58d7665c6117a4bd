// Keeps the rule that extra turns alone never keep a regular turn out, even if they're fixed.
//
// By its cost, a plan would give up a regular turn for a fixed extra one. That's only allowed if
// other regular turns keep it out anyway, so every change that the search would keep is vetted.
import ./clash
import ./cost { Cost }
import ./crowd
import ./draft { Before, Draft }
import ./plan { Entry }

// A regular turn that would fit, were the extra ones withdrawn, while these near it are left out.
data Opening { turn: Size, missing: List<Size> }

// Whether a regular turn could run beside the regular ones that are placed, however those are
// moved.
type Prospect =
  | fits
  | shut_out(List<Size>)  // These turns, which include it, can't all fit.
  | unknown

// Vets the changes to one draft. Finding a prospect is slow, so it remembers each that it has
// found.
pub type Referee {
  has_given_way: Bool = false,  // whether the regular service has lost a train to a fixed extra one
  clashes: Map<Size, List<List<Size>>> = Map(),  // groups that each regular turn can't fit with
  undecided: List<Size> = [],  // regular turns on which the exhaustive search has given up
  openings: Set<Opening> = Set(),  // that have been found, each of which ruled out a change
}

pub fn Referee.new() -> Referee { Referee {} }

// Whether the change from `before` may stand, as far as the regular service goes. Once a regular
// turn has given way, even a swap that loses no more trains has to be checked.
pub fn Referee.allows(edit self, draft: Draft, before: Before) -> Bool {
  group = before.keys()
  missing_before = group.filter(turn => before[turn] is none and draft.is_regular(turn))
  missing = draft.regular_left_out(group)
  dropped = missing.filter(turn => not missing_before.has(turn))
  if dropped.is_empty() { return true }
  if not @has_given_way and loss(draft, missing) <= loss(draft, missing_before) { return true }

  // If no regular turn has come in, the plan before shows that the dropped ones fit with the rest.
  if missing_before.all(turn => missing.has(turn)) { return false }
  if not @is_regular_service_full(draft, dropped) { return false }
  @has_given_way = true
  true
}

// The fixed and the regular trains in these turns.
fn loss(draft: Draft, turns: [Size]) -> (Int, Int) {
  var total = Cost {}
  for turn in turns {
    total = total.plus(cost.of_leaving_out(draft.entries[turn].turn))
  }

  (total.fixed_left_out, total.regular_left_out)
}

// Whether no more regular turns would fit, even with every extra one withdrawn. That has to be
// certain of those that have just been dropped, and of any that could use their room. Turns at
// another time that can't be decided were left out already, and don't hold up this change.
fn Referee.is_regular_service_full(edit self, draft: Draft, dropped: [Size]) -> Bool {
  // The dropped turns are the likeliest to fit, so they're tried first.
  for turn in draft.regular_left_out(draft.admitted).sorted_by(turn => not dropped.has(turn)) {
    if @is_known_to_be_shut_out(draft, turn) { continue }
    opening = Opening { turn, missing: draft.regular_left_out(draft.overlapping(turn)) }
    if @openings.has(opening) { return false }
    match @find_prospect(draft, turn) {
      :shut_out(turns) => @clashes.get_or_insert(turn, []).push(turns)
      :fits => {
        @openings.add(opening)
        return false
      }
      :unknown => if draft.overlaps_any(turn, dropped) { return false }
    }
  }

  true
}

// Whether the turn has been shown not to fit with some regular turns that are all placed now.
fn Referee.is_known_to_be_shut_out(self, draft: Draft, turn: Size) -> Bool {
  known = @clashes.get(turn) else return false
  known.any(turns => turns.all(other => other == turn or not draft.is_left_out(other)))
}

// Counting comes first, since it would take far too long to try a crowd at every platform.
fn Referee.find_prospect(edit self, draft: Draft, turn: Size) -> Prospect {
  overlapping = draft.overlapping(turn).filter(other => draft.is_regular(other))
  if crowd.find(draft.station, draft.entries, turn, overlapping) is some(found) {
    return :shut_out(found.turns)
  }

  if @undecided.has(turn) { return :unknown }
  without_extras = draft.entries.map(entry => {
    Entry { ..entry, stops: if entry.turn.has_regular_train() { entry.stops } else { none } }
  })

  match clash.make_room(draft.station, without_extras, turn) {
    :fits(_) => :fits
    :cannot_fit(dead_end) => :shut_out(dead_end.turns)
    :gave_up => {
      @undecided.push(turn)
      :unknown
    }
  }
}

// Fitting extra turns moves regular ones about, which can open up room for one that was left out.
// It takes that room, even from an extra turn. Returns whether any did.
pub fn reclaim_room(edit draft: Draft) -> Bool {
  extras = draft.admitted.filter(turn => not draft.is_regular(turn))
  waiting = draft.regular_left_out(draft.admitted)
  var before = Before()
  for turn in extras { draft.lift(turn, edit before) }
  for turn in waiting { draft.place(turn, :best) }
  draft.restore_where_free(before)
  waiting.any(turn => not draft.is_left_out(turn))
}
