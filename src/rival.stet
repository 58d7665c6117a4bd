// Two searches from the same first fit, one of which pushes too. A search often gets stuck at a few
// times of the day, and the two seldom get stuck at the same ones.
part of planner

// It has as many tries as the main search, and spends the first two on pushes.
const rival_tactics: List<Tactic> = [:short_push, :long_push] + List.filled(8, Tactic.rework)

fn Search.search_with_rival(edit self, effort: Effort) {
  if not @draft.admitted.any(turn => @is_unhappy(turn)) { return }
  var rival = copy self
  rival.search_alone(rival_tactics, effort)
  @search_alone(main_tactics, effort)
  @take_best_of(rival)
}

fn Search.search_alone(edit self, tactics: [Tactic], effort: Effort) {
  @fit_more_turns(tactics, effort)
  @lower_costs(tactics, effort)
  polish(edit @draft)
}

// The turns on which the two differ fall into groups, each of which can take the rival's
// itineraries whatever the others do. Those that cost less that way do so.
fn Search.take_best_of(edit self, rival: Search) {
  theirs = rival.draft.entries
  different = @draft.admitted.filter(turn => @draft.entries[turn].stops != theirs[turn].stops)
  var linked = graph.UnionFind.new()
  for turn in different {
    holds = itinerary.holds(@draft.station, theirs[turn].stops else continue)
    for other in clash.displaced_by(@draft.station, @draft.entries, holds) {
      _ = linked.union(turn, other)
    }
  }

  labels = linked.labels(theirs.size)
  for group in different.group_by(turn => labels[turn]).values() {
    if rival.draft.cost_of(group) >= @draft.cost_of(group) { continue }
    var before = Before()
    for turn in group { @draft.lift(turn, edit before) }
    for turn in group { _ = @draft.set(turn, theirs[turn].stops) }
    @keep_or_undo(before, :lower_cost)
  }
}
