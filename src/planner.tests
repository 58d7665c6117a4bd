import ./itinerary { Itinerary }
import ./model
import ./samples { describe, fixed_turns_of, small_station, turns_of }
import ./station { PlaceId }
import ./station_file
import ./timetable { Train }
import ./worlds

// Each turn's title and moves, in the small station.
fn itineraries(rows: Str, effort: Effort = default_effort) -> List<Text> {
  station = small_station()
  plan = make_plan(station, turns_of(station, rows), effort)
  plan.entries.map(entry => "{entry.turn.title()}: {describe(station, entry.stops)}")
}

const regular = "A,arrive,9:00,Main,8,,1\nX,depart,9:08,Main,8,A,1\n"

test "a regular train keeps its platform when a holiday train can go elsewhere" {
  expect itineraries("H,arrive,8:55,Main,8,,\nI,depart,9:04,Main,8,H,\n{regular}")
    == ["H > I: M2 08:54, M2 09:04", "A > X: M1 08:59, M1 09:08"]
}

test "a regular train gives up its platform to a holiday train that fits nowhere else" {
  rows = "H,arrive,8:55,Main,12,,\nI,depart,9:04,Main,12,H,\n{regular}"
  expect itineraries(rows) == ["H > I: M1 08:54, M1 09:04", "A > X: M2 08:59, M2 09:08"]
  expect itineraries(rows, effort: 0) == ["H > I: left out", "A > X: M1 08:59, M1 09:08"]
}

test "a regular train isn't left out, even to fit two holiday trains" {
  rows = """
    H,arrive,8:55,Main,12,,
    I,depart,9:04,Main,12,H,
    A,arrive,9:00,Main,12,,1
    X,depart,9:20,Main,12,A,1
    J,arrive,9:10,Main,12,,
    K,depart,9:15,Main,12,J,
    """
  expect itineraries(rows) == ["H > I: left out", "A > X: M1 08:59, M1 09:20", "J > K: left out"]
}

test "two layovers share the one siding, though each would take it at the other's time" {
  rows = """
    A,arrive,9:00,Main,8,,1
    X,depart,11:00,Main,8,A,1
    B,arrive,9:30,Branch,8,,2
    Y,depart,12:00,Branch,8,B,2
    C,arrive,9:40,Main,12,,1
    Z,depart,9:50,Main,12,C,1
    D,arrive,10:30,Branch,8,,2
    W,depart,10:35,Branch,8,D,2
    """
  expect not itineraries(rows).any(line => line.ends_with("left out"))
}

// The titles of the turns that are placed. These rows have a cell for `fixed`.
fn placed_titles(rows: Str, effort: Effort = default_effort) -> List<Text> {
  plan = make_plan(small_station(), fixed_turns_of(small_station(), rows), effort)
  plan.entries.filter(entry => entry.stops is not none).map(entry => entry.turn.title())
}

// Only platform 1 is long enough for these. The second turn overlaps both of the others.
fn three_in_a_row(first: Str, second: Str, third: Str) -> Text {
  """
    H,arrive,8:55,Main,12,,{first}
    I,depart,9:04,Main,12,H,{first}
    A,arrive,9:00,Main,12,,{second}
    X,depart,9:20,Main,12,A,{second}
    J,arrive,9:10,Main,12,,{third}
    K,depart,9:15,Main,12,J,{third}
    """
}

test "a fixed turn is kept before two of its kind that aren't fixed, even in a first fit" {
  usual = each("", "1")
  effort: Effort = each(0, default_effort)
  expect placed_titles(three_in_a_row("{usual},", "{usual},1", "{usual},"), effort) == ["A > X"]
}

test "the fewest fixed trains are left out, and then the other aims decide" {
  usual = each("", "1")
  fixed = "{usual},1"
  expect placed_titles(three_in_a_row("{usual},", fixed, fixed)) == ["H > I", "J > K"]
  expect placed_titles(three_in_a_row(fixed, fixed, fixed)) == ["H > I", "J > K"]
}

test "fixed extra turns don't keep a regular one out, whether it's fixed or not" {
  effort: Effort = each(0, 1, default_effort)
  expect placed_titles(three_in_a_row(",1", each("1,", "1,1"), ",1"), effort) == ["A > X"]
}

// With A moved to platform 1 for H, only regular trains would be in B's way.
test "a fixed extra turn doesn't keep a regular one out by moving another" {
  rows = """
    A,arrive,9:00,Main,8,,2,
    X,depart,9:20,Main,8,A,2,
    B,arrive,9:03,Main,12,,1,
    Y,depart,9:14,Main,12,B,1,
    H,arrive,9:04,Branch,8,,,2
    I,depart,9:10,Branch,8,H,,2
    """
  expect placed_titles(rows) == ["A > X", "B > Y"]
  expect placed_titles(rows.replace("12,,1,", "12,,,").replace("12,B,1,", "12,B,,"))
    == ["A > X", "H > I"]
}

// A and H can't both run, so one is kept out by a regular turn whichever is placed.
test "of two regular turns that clash, the smaller is kept if that fits a fixed extra one" {
  (fixed, expected) = each(("1", "H > I, J > K"), ("", "A > X+Y"))
  rows = three_in_a_row("1,", "1,", ",{fixed}")
    .replace("X,depart,9:20,Main,12,A,1,", "X,depart,9:18,Main,2,A,1,\nY,depart,9:20,Main,10,A,1,")
  expect placed_titles(rows).join(", ") == expected
}

test "a fixed extra train in a regular turn counts against another regular turn" {
  rows = three_in_a_row("1,", "1,", "1,").replace("12,A,1,", "12,A,,1")
  expect placed_titles(rows) == ["A > X"]
}

fn count_left_out(plan: Plan) -> Int { plan.entries.count(entry => entry.stops is none) }

// The model's option for each turn. One that's left out holds nothing.
fn chosen_options(plan: Plan, choices: [List<model.Option>]) -> List<model.Option> {
  List.filled_by(choices.size, turn => {
    stops = plan.entries[turn].stops else return model.Option {}
    choices[turn].first_where(option => option.stops == stops) else panic("it can't be followed")
  })
}

test "the plan is safe by the model, and no turn could do better beside the rest" (seed: u32) {
  world = worlds.draw(seed, 6, each(worlds.Style.all))
  plan = make_plan(world.station, world.turns, 2)
  expect plan.entries.map(entry => entry.turn) == world.turns

  choices = world.turns.map(turn => model.options(world.station, turn))
  chosen = chosen_options(plan, choices)
  for turn, option in chosen {
    others = chosen[..turn] + chosen[turn + 1..]
    expect not others.any(other => model.clash(option.busy, other.busy))
    best = model.best_cost(choices[turn], others)
    if plan.entries[turn].stops is none { expect best is none } else { expect best == option.cost }
  }
}

// Few random stations have room for everything, so this makes sure that enough of them are tried.
test "in small stations, every train is placed whenever the model can place them all" {
  set_time_limit(120s)
  effort: Effort = each(1, default_effort)
  style = each(worlds.Style.all)
  var possible = 0
  for seed in 0..500 {
    world = worlds.draw(seed, if style is :tight { 3 } else { 4 }, style)
    if not model.can_all_fit(world.turns.map(turn => model.options(world.station, turn))) {
      continue
    }

    possible += 1
    expect (seed, count_left_out(make_plan(world.station, world.turns, effort))) == (seed, 0)
  }

  expect possible >= 30
}

fn placed_set(plan: Plan) -> u64 {
  var set: u64 = 0
  for at, entry in plan.entries {
    if entry.stops is not none { set |= u64(1) << at }
  }

  set
}

// Returns whether fewer trains could be left out, by the aims, if extra turns could keep a regular
// one out.
fn compare_left_out(seed: Int) -> Bool {
  world = worlds.draw(seed, 7, :announced)
  sets = model.fitting_sets(world.station, world.turns)
  allowed = sets.filter(set => not model.keeps_regular_out(world.turns, sets, set))
  set = placed_set(make_plan(world.station, world.turns))
  expect (seed, allowed.has(set)) == (seed, true)

  missing = model.missing(world.turns, set)
  expect (seed, allowed.any(other => model.missing(world.turns, other) < missing)) == (seed, false)
  sets.any(other => model.missing(world.turns, other) < missing)
}

// It's a search, so these seeds are fixed. Of the first 3,000, it leaves out a train too many in
// one.
test "the fewest fixed trains are left out that can be, with no regular turn kept out by extras" {
  set_time_limit(120s)
  first = each(0, 60, 120)
  expect List.filled_by(60, seed => compare_left_out(first + seed)).count(clashes => clashes) >= 5
}

// In these, a regular turn rightly gives way, and a later swap would lose no more regular trains.
test "a regular turn that has given way isn't then kept out by extra turns alone" {
  _ = compare_left_out(each(466, 2617))
}

// With fixed trains they may, where other regular turns are in the way too.
test "extra trains never cost the regular service a train" (seed: u32) {
  world = worlds.draw(seed, 6, each(worlds.Style.all.filter(style => style is not :announced)))
  alone = make_plan(world.station, world.turns.filter(turn => turn.has_regular_train()), 1)
  expect regular_left_out(make_plan(world.station, world.turns, 1)) <= regular_left_out(alone)
}

fn regular_left_out(plan: Plan) -> Int {
  missing = plan.entries.filter(entry => entry.stops is none)
  missing.sum(entry => entry.turn.trains.count(train => train.is_regular()))
}

test "the regular service gets the same search with extra trains as without" {
  world = worlds.draw(974841543, 6, :plain)
  expect regular_left_out(make_plan(world.station, world.turns, 1)) <= regular_left_out(
    make_plan(world.station, world.turns.filter(turn => turn.has_regular_train()), 1)
  )
}

// The search for the regular service alone finds no room for E. Fitting H then moves the others
// about, until H is all that's in its way.
test "a regular train gets the room that opens up while a holiday train is fitted" {
  layout = """
    margin 2m
    dwell 1m
    layover 10m
    lines L0 L1
    sections T0 T1 T2 T3 T4 T5 T6 T7
    platform P0 12 cars
    platform P1 8 cars
    platform P2 12 cars
    platform P3 6 cars
    siding S0 6 cars
    siding S1 12 cars
    path R0 between L0 and P0 takes 120s via T0 T1
    path R1 between S1 and P2 takes 45s via T0 T5
    path R2 between L1 and P0 takes 90s via T6
    path R3 between L1 and P1 takes 60s via T6 T1
    path R4 between S1 and P0 takes 90s via T1
    path R5 between S1 and P3 takes 90s via T0 T4
    path R6 between L0 and P1 takes 45s via T4 T7
    path R7 between S0 and P3 takes 45s via T1
    path R8 between L0 and P2 takes 60s via T7 T6
    path R9 between S0 and P1 takes 60s via T0 T6
    path R10 between L1 and P3 takes 90s via T6 T5
    path R11 between S0 and P0 takes 60s via T1
    path R12 between S1 and P1 takes 45s via T7 T2
    path R13 between L0 and P3 takes 60s via T5 T3
    """
  rows = """
    A,arrive,0:01,L1,2,,P1
    A,depart,0:08,L1,2,A,P1
    B,arrive,0:06,L0,4,,P1
    B,depart,0:15,L1,4,B,P1
    E,arrive,0:08:30,L0,6,,P0
    E,depart,0:18:30,L1,6,E,P0
    H,arrive,0:09,L0,6,,
    H,depart,1:56,L1,6,H,
    C,arrive,0:12:30,L1,6,,P0
    X,depart,0:21,L0,5,C,P0
    Y,depart,0:27,L0,1,C,P0
    D,arrive,0:19,L0,2,,P1
    D,depart,0:30,L0,2,D,P1
    """
  station = station_file.parse(layout)
  expect regular_left_out(make_plan(station, turns_of(station, rows), 1)) == 0
}

// While the search tries to fit H and I, it has W take Slow, which pushes Y off First.
test "a path that the search tried and gave up doesn't keep a train off its first path" {
  layout = """
    margin 1m
    layover 10m
    lines L0 L1
    sections T0 T1 T2 T3 T4
    platform P0 12 cars
    platform P1 12 cars
    siding S1 12 cars
    path R1 between S1 and P1 takes 120s via T2
    path R2 between L1 and P0 takes 120s via T4 T3
    path R3 between L0 and P1 takes 120s via T4 T3
    path Slow between L0 and P1 takes 120s via T0
    path First between L0 and P0 takes 90s via T0
    path R6 between L1 and P1 takes 90s via T4
    path Second between L0 and P0 takes 90s via T1
    """
  rows = """
    H,arrive,0:15:30,L1,2,,
    I,arrive,0:21:30,L0,2,,
    J,depart,0:32:30,L1,3,H+I,
    K,depart,0:36:30,L0,1,H,
    A,arrive,0:25:30,L0,4,,P0
    Y,depart,0:40,L0,1,A,P0
    Z,depart,1:14,L0,3,A,P0
    B,arrive,0:26:30,L1,6,,P1
    W,depart,0:38,L0,6,B,P1
    """
  station = station_file.parse(layout)
  expect make_plan(station, turns_of(station, rows)).entries
      .map(entry => describe(station, entry.stops))
    == ["left out", "First 00:24, First 00:40, First 01:14", "R6 00:25, R3 00:38"]
}

// The search seldom ends on a bad plan, so this hands its last step an arbitrary one.
fn polished_from_anywhere(world: worlds.World, seed: Int) -> Plan {
  var draft = Draft(world.station, world.turns), rng = random.new(seed)
  draft.admitted = List.filled_by(world.turns.size, turn => Size(turn))
  for turn in rng.sample(draft.admitted, world.turns.size) {
    draft.place(turn, :wild(rng.below(1000)))
  }

  polish(edit draft)
  Plan.checked(world.station, draft.entries) else panic("the plan is unsafe")
}

test "a regular turn is never left out with only extra trains in its way" (seed: u32) {
  world = worlds.draw(seed, 7, each(worlds.Style.all))
  choices = world.turns.map(turn => model.options(world.station, turn))
  for plan in [make_plan(world.station, world.turns, 1), polished_from_anywhere(world, seed)] {
    var kept = List<model.Option>()
    for turn, option in chosen_options(plan, choices) {
      if world.turns[turn].has_regular_train() { kept.push(option) }
    }

    for turn, entry in plan.entries {
      if entry.stops is none and entry.turn.has_regular_train() {
        expect model.best_cost(choices[turn], kept) is none
      }
    }
  }
}

// Whether no path is listed later than the other's, and no trip leaves later or comes back sooner.
fn is_as_prompt(one: Itinerary, other: Itinerary) -> Bool {
  for index, a in one {
    b = other[index]
    if a.move.path > b.move.path or (a.trip is none) != (b.trip is none) { return false }
    (some(x), some(y)) = (a.trip, b.trip) else continue
    if x.out.path > y.out.path or x.back.path > y.back.path { return false }
    if x.out.end > y.out.end or x.back.start < y.back.start { return false }
  }

  true
}

test "no turn could take an earlier path, or a longer trip, at the same cost" (seed: u32) {
  world = worlds.draw(seed, 6, each(worlds.Style.all))
  choices = world.turns.map(turn => model.options(world.station, turn))
  for plan in [make_plan(world.station, world.turns, 1), polished_from_anywhere(world, seed)] {
    chosen = chosen_options(plan, choices)
    for turn, option in chosen {
      if plan.entries[turn].stops is none { continue }
      rivals = choices[turn].filter(rival => {
        rival != option and rival.cost == option.cost and is_as_prompt(rival.stops, option.stops)
      })

      expect model.best_cost(rivals, chosen[..turn] + chosen[turn + 1..]) is none
    }
  }
}

// Otherwise the tests above could pass without meeting any of these.
test "plans in intricate worlds have trains that divide and then join, and use both sidings" {
  var divide_then_join = 0, two_trips = 0, both_sidings = 0, two_sidings_in_a_turn = 0
  for seed in 0..200 {
    world = worlds.draw(seed, 6, :intricate)
    var used = Set<PlaceId>()
    for entry in make_plan(world.station, world.turns, 1).entries {
      stops = entry.stops else continue
      sidings = stops.filter_map(stop => stop.trip?.siding)
      used.extend(sidings)
      if entry.turn.trains[1..].any(train => train.event is :arrive)
          and entry.turn.trains[1].event is :depart {
        divide_then_join += 1
      }

      if sidings.size > 1 { two_trips += 1 }
      if Set.of(sidings).size > 1 { two_sidings_in_a_turn += 1 }
    }

    if used.size > 1 { both_sidings += 1 }
  }

  expect divide_then_join >= 50 and two_trips >= 20
  expect both_sidings >= 10 and two_sidings_in_a_turn >= 1
}

fn missing_trains(station: Station, turns: [Turn], effort: Effort) -> Cost {
  var total = Cost {}
  for entry in make_plan(station, turns, effort).entries {
    if entry.stops is none { total = total.plus(cost.of_leaving_out(entry.turn)) }
  }

  total
}

fn delayed(turns: [Turn], seconds: Int) -> List<Turn> {
  trains = turns.flat_map(turn => turn.trains)
  turn.group(trains.map(train => Train { ..train, time: train.time + seconds }))
}

// A drawn turn is over within a minute. The low effort leaves much to chance.
test "hours that can't affect each other lose no more trains together than alone" (seed: u32) {
  worlds.World { station, turns } = worlds.draw(seed, 60, each(worlds.Style.all))
  var rng = random.new(seed), hours = List.filled(3, List<Turn>())
  for turn in turns { hours[rng.below(3)].push(turn) }

  early = hours[0] + delayed(hours[1], 3600)
  late = delayed(hours[2], 7200)
  alone = missing_trains(station, early, 1).plus(missing_trains(station, late, 1))
  expect missing_trains(station, early + late, 1).left_out() <= alone.left_out()
}
