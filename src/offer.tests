import ./cost
import ./itinerary { Itinerary, Move, Stop, Trip }
import ./model
import ./planner
import ./samples { at, describe, header, small_station, turns_of }
import ./timetable_file
import ./worlds

// Only platform 1 is long enough for any of these, and the regular turn has it until 9:10.
const queueing = """
  A,arrive,9:00,Main,12,,1
  X,depart,9:08,Main,12,A,1
  H,arrive,9:07,Main,12,,
  I,depart,9:12,Main,12,H,
  """

fn small_plan(rows: Str) -> Plan {
  planner.make_plan(small_station(), turns_of(small_station(), rows))
}

fn offered(rows: Str, max_shift: Minutes) -> List<Text> {
  add_to(small_plan(rows), max_shift).entries.map(entry => describe(small_station(), entry.stops))
}

test "each offer keeps clear of the plan, and of the offers before it" {
  rows = "{queueing}\nJ,arrive,9:08,Main,12,,\nK,depart,9:13,Main,12,J,"
  expect offered(rows, 11) == ["M1 08:59, M1 09:08", "M1 09:10, M1 09:16", "M1 09:18, M1 09:24"]
  expect offered(rows, 10) == ["M1 08:59, M1 09:08", "M1 09:10, M1 09:16", "left out"]
}

test "a turn with a regular train is taken first, and that train keeps its time" {
  rows = "{queueing}\nJ,arrive,9:08,Main,12,,\nK,depart,9:23,Main,12,J,1"
  expect queue(small_plan(rows)) == [2, 1]
  expect offered(rows, 10) == ["M1 08:59, M1 09:08", "left out", "M1 09:10, M1 09:23"]
}

// Whether the check lets H and I, with these `usual` and `leeway` cells, run at these times.
fn accepts(cells: Str, arrives: Str, departs: Str, max_shift: Minutes = 5) -> Bool {
  station = small_station()
  rows = """
    {header.trim()},leeway
    A,arrive,9:00,Main,12,,1,
    X,depart,9:08,Main,12,A,1,
    H,arrive,9:07,Main,12,,{cells}
    I,depart,9:19,Main,12,H,,
    """
  turns = turn.group(timetable_file.parse(rows, station, reads_leeway: true))
  plan = planner.make_plan(station, turns, 0)
  retimed = at_times(turns[1], [at(arrives), at(departs)])
  offer = Entry { turn: retimed, stops: router.route(station, Occupancy(station), retimed) }
  checked(plan, [plan.entries[0], offer], max_shift) is not none
}

test "the check refuses an offer that clashes with the plan, or goes beyond its limits" {
  expect accepts(",", "9:11", "9:21") and accepts(",4", "9:11", "9:24")
  expect not accepts(",", "9:10", "9:21")
  expect not accepts(",", "9:11", "9:20")
  expect not accepts(",", "9:11:30", "9:22")
  expect not accepts(",", "9:11", "9:25") and not accepts(",9", "9:11", "9:21", max_shift: 3)
  expect not accepts(",3", "9:11", "9:21") and not accepts("1,9", "9:11", "9:21")
}

test "the check refuses to change a turn that's placed" {
  plan = small_plan(queueing)
  expect checked(plan, [Entry { ..plan.entries[0], stops: none }, plan.entries[1]], 5) is none
}

fn shrunk_move(move: Move, stretch: Int) -> Move {
  expect move.start % stretch == 0
  Move {
    ..move,
    start: move.start / stretch + worlds.midnight,
    end: move.end / stretch + worlds.midnight,
  }
}

// The model's option that has these stops, once they're in its time.
fn option_for(options: [model.Option], stops: Itinerary, stretch: Int) -> model.Option {
  shrunk = stops.map(stop => Stop {
    move: shrunk_move(stop.move, stretch),
    platform: stop.platform,
    trip: stop.trip.map(trip => {
      Trip { ..trip, out: shrunk_move(trip.out, stretch), back: shrunk_move(trip.back, stretch) }
    }),
  })

  options.first_where(option => option.stops == shrunk) else panic("it can't be followed")
}

// Returns how many turns had an offer, and how many that may be moved had none.
fn compare_with_model(seed: Int, style: worlds.Style) -> (Int, Int) {
  small = worlds.draw_holiday(seed, 5, style)
  max_shift: Minutes = if style is :plain { 2 } else { 1 }
  worlds.World { station, turns } = worlds.stretched(small, 60)
  plan = planner.make_plan(station, turns, 0)
  amended = add_to(plan, max_shift)
  var taken = List<model.Option>(), regular = List<Size>(), extra = List<Size>()
  for index, original in small.turns {
    if plan.entries[index].stops is some(stops) {
      expect amended.entries[index] == plan.entries[index]
      taken.push(option_for(model.options(small.station, original), stops, 60))
    } else if original.trains.any(train => train.usual is not none) {
      regular.push(index)
    } else {
      extra.push(index)
    }
  }

  var offers = 0, refusals = 0
  for index in regular + extra {
    original = small.turns[index]
    candidates = model.all_shifts(small.station, original, max_shift, 1, worlds.midnight)
    best = model.best_shifts(candidates, shifts => {
      moved = turn.group(model.shifted(original, shifts, 1))[0]
      model.best_cost(model.options(small.station, moved), taken)
    })

    offer = amended.entries[index]
    expect (offer.stops is none) == (best is none)
    (some(shifts), some(stops)) = (best, offer.stops) else {
      refusals += Int(candidates.size > 1)
      continue
    }

    expect offer.turn.trains == model.shifted(turns[index], shifts, 60)
    moved = turn.group(model.shifted(original, shifts, 1))[0]
    options = model.options(small.station, moved)
    option = option_for(options, stops, 60)
    expect model.best_cost([option], taken) == model.best_cost(options, taken)
    lower = options.filter(other => {
      cost.rank_of_stops(moved, other.stops) < cost.rank_of_stops(moved, option.stops)
    })

    expect model.best_cost(lower, taken) != option.cost
    taken.push(option)
    offers += 1
  }

  (offers, refusals)
}

test "each turn gets the model's best offer, and none only if the model has none" (seed: u32) {
  _ = compare_with_model(seed, each(worlds.Style.all))
}

// Otherwise the test above could pass without meeting both.
test "drawn worlds have turns with an offer, and turns without" {
  style = each(worlds.Style.all)
  counts = List.filled_by(100, seed => compare_with_model(seed, style))
  expect counts.sum(count => count.0) >= 10 and counts.sum(count => count.1) >= 10
}
