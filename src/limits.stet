// How the router keeps two legs of a turn apart: the earlier one's move sets limits on the later.
part of router

// The leg can't set off along the path before this time.
pub data Limit { leg: Leg, path: PathId, until: Int }

pub Limit is Ordered

fn Router.limits_set_by(self, leg: Leg, move: Move) -> List<Limit> {
  until = move.end + @station.margin
  var limits = List<Limit>()
  for later in @kept_apart.get(leg) else return limits {
    if later.is_trip {
      for id: PathId, path in @station.paths {
        if @is_for_trips(path) and spacing.cross(@station, move.path, id) {
          limits.push(Limit { leg: later, path: id, until })
        }
      }
    } else {
      // A train can't wait, so a second's delay rules out its path. Recording no more than that
      // lets ways that rule out the same paths count as the same.
      var done: PathId? = none
      for _, choice in reverse @choices[later.train] {
        Move { path, start, .. } = choice.stop.move
        if start >= until or done == path { continue }
        done = path  // Its earlier times are ruled out along with this one.
        if spacing.cross(@station, move.path, path) {
          limits.push(Limit { leg: later, path, until: start + 1 })
        }
      }
    }
  }

  limits
}

fn Router.is_for_trips(self, path: TrackPath) -> Bool {
  [path.from, path.to].any(end => @station.places[end].kind is :siding(_))
}

// The limits that are left once the train at `index` has made this move, and those that it sets.
fn Router.limits_after(self, earlier: [Limit], index: Size, move: Move) -> List<Limit> {
  train = Leg { train: index }
  var limits = @limits_set_by(train, move)
  for limit in earlier {
    if limit.leg > train { limits.push(limit) }
  }

  @schedule.prune_limits(edit limits, move.end)
  limits.sort()
  limits.dedup()
  limits
}

// The first time, from `start` on, at which the leg may set off along the path.
fn first_start(limits: [Limit], leg: Leg, path: PathId, start: Int) -> Int {
  var first = start
  for limit in limits {
    if limit.leg == leg and limit.path == path { first = max(first, limit.until) }
  }

  first
}

fn allows(limits: [Limit], leg: Leg, move: Move) -> Bool {
  first_start(limits, leg, move.path, move.start) == move.start
}
