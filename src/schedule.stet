// What the router asks of its caller: when the trains may run, and how to score an itinerary.
part of router

// An itinerary's score is the sum of its parts' scores, and the lowest wins.
pub trait Score: Ordered + Plain { plus(self, other: Self) -> Self }

// A plan's is `Published`, below. An offer's, in retiming.stet, lets the trains move.
pub trait Schedule: Plain {
  type Score: Score

  // The train may run at the start of this span, or any whole minutes later, up to its very end.
  window(self, train: Train) -> Span

  // The least time from the train before the one at `index`.
  least_gap(self, turn: Turn, index: Size) -> Int

  // The scores for a part of an itinerary, and for running a train at this time.
  score(self, cost: Cost, rank: Rank) -> Self.Score
  score_time(self, train: Train, time: Int) -> Self.Score

  // The rest let a schedule drop what can't lead to a better score, and by default do nothing. A
  // plan does without them, since they would change which of two equal itineraries it takes.

  // These are all the ways to one train, before they're continued to the next.
  prune_ways(self, edit ways: List<Way<Self.Score>>) {}

  // These all lead to one siding.
  prune_exits(self, edit exits: List<Exit<Self.Score>>) {}

  // None of the turn's later moves starts before `now`.
  prune_limits(self, edit limits: List<Limit>, now: Int) {}

  // The limits that a way to a choice may set and still beat every way with a higher score. At
  // most, they're those that the choice's own move sets.
  unavoidable(self, set_by_choice: fn() -> List<Limit>) -> List<Limit> { [] }
}

// A plan's schedule: every train runs at its published time.
data Published {}

data PlanScore { cost: Cost, rank: Rank }

PlanScore is Ordered

PlanScore is Score {
  fn plus(self, other: PlanScore) -> PlanScore {
    PlanScore { cost: @cost.plus(other.cost), rank: @rank.plus(other.rank) }
  }
}

Published is Schedule {
  Score = PlanScore

  fn window(self, train: Train) -> Span { Span { from: train.time, to: train.time } }

  fn least_gap(self, _turn: Turn, _index: Size) -> Int { 0 }

  fn score(self, cost: Cost, rank: Rank) -> PlanScore { PlanScore { cost, rank } }

  fn score_time(self, _train: Train, _time: Int) -> PlanScore {
    PlanScore { cost: Cost {}, rank: Rank {} }
  }
}
