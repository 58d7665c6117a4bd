// Timetables of regular patterns, whose best plans are plain by hand. Times are in minutes.
import random
import ./chart
import ./clock
import ./plan { Plan }
import ./planner
import ./report
import ./samples { fixed_turns_of }
import ./station_file

// All the platforms share one track in and one out. The first few take 12 cars, and the rest 8.
fn terminal(platforms: Int, long: Int = 1) -> Text {
  var text = "margin 1m\nlines Main\nsections In Out\n"
  for p in 1..=platforms {
    text.add("platform {p} {if p <= long { 12 } else { 8 }} cars\n")
    text.add("path I{p} from Main to {p} takes 1m via In\n")
    text.add("path O{p} from {p} to Main takes 1m via Out\n")
  }

  text
}

// The `usual` and `fixed` cells of a regular train.
fn usually(platform: Int, is_fixed: Bool = false) -> Text {
  if is_fixed { "{platform},{platform}" } else { "{platform}," }
}

fn arrival(name: Str, time: Int, cars: Int, cells: Str) -> Text {
  "{name},arrive,{clock.format_time(time * 60)},Main,{cars},,{cells}\n"
}

fn departure(name: Str, time: Int, cars: Int, from: Str, cells: Str) -> Text {
  "{name},depart,{clock.format_time(time * 60)},Main,{cars},{from},{cells}\n"
}

// A turn of 8 cars every five minutes from 6:00.
fn locals(count: Int, stay: Int, cells: fn(Int) -> Text) -> Text {
  var rows = ""
  for n in 0..count {
    rows.add(arrival("A{n}", 360 + 5 * n, 8, cells(n)))
    rows.add(departure("D{n}", 360 + 5 * n + stay, 8, "A{n}", cells(n)))
  }

  rows
}

// A train of 12 cars, which leaves in equal portions five minutes apart.
fn long_stay(name: Str, from: Int, to: Int, portions: Int, cells: Str) -> Text {
  var rows = arrival("{name}1", from, 12, cells)
  for n in 0..portions {
    rows.add(departure("{name}{n + 2}", to + 5 * n, 12 / portions, "{name}1", cells))
  }

  rows
}

fn expresses(hours: [Int], cells: Str) -> Text {
  var rows = ""
  for hour in hours {
    rows.add(arrival("E{hour}", hour * 60 + 2, 12, cells))
    rows.add(departure("F{hour}", hour * 60 + 17, 12, "E{hour}", cells))
  }

  rows
}

fn plan_at(layout: Str, rows: Str) -> Plan {
  station = station_file.parse(layout)
  planner.make_plan(station, fixed_turns_of(station, rows))
}

fn left_out_titles(plan: Plan) -> List<Text> {
  plan.entries.filter(entry => entry.stops is none).map(entry => entry.turn.title())
}

fn printed(plan: Plan) -> Text {
  report.format(plan, chart.Options { width: 60, shows_sections: false })
}

fn summary(placed: Int, trains: Int, moved: Int, long_waits: Int) -> Text {
  """
    Placed {placed} of {trains} trains.
    Moved from their usual platforms: {moved}
    Trips to a siding: 0
    Long layovers at a platform: {long_waits}

    """
}

// L1 stands at the only platform that takes the expresses, until two minutes past this hour.
fn parked(local_turns: Int, hour: Int, express_hours: [Int], is_fixed: Bool) -> Plan {
  rows = locals(local_turns, 10, n => usually(2 + n % 5, is_fixed))
    + long_stay("L", 372, hour * 60 + 2, 2, usually(1, is_fixed))
    + expresses(express_hours, usually(1, is_fixed))
  plan_at(terminal(6), rows)
}

test "a stay of eight hours gives way to three expresses" {
  reason = """
    LEFT OUT
    L1 > L2+L3 (06:12-14:07, regular)
      These can't all fit. At 07:02 they need 2 tracks, with the margin, and can only use 1 (1):
        L1 > L2+L3 (06:12-14:07, regular)
        E7 > F7 (07:02-07:17, regular)
      It would fit into this plan without:
        E7 > F7 (07:02-07:17, regular)
        E10 > F10 (10:02-10:17, regular)
        E13 > F13 (13:02-13:17, regular)
    """
  expect printed(parked(96, 14, [7, 10, 13], false))
    .ends_with("{reason}\n\n{summary(198, 201, 0, 0)}")
}

test "a fixed long stay gives way to two fixed expresses" {
  plan = parked(60, 11, [7, 10], true)
  expect left_out_titles(plan) == ["L1 > L2+L3"]
  expect printed(plan).ends_with(summary(124, 127, 0, 0))
}

test "a stay of a whole day gives way to five expresses" {
  plan = parked(192, 21, [7, 10, 13, 16, 19], each(false, true))
  expect left_out_titles(plan) == ["L1 > L2+L3"]
  expect printed(plan).ends_with(summary(394, 397, 0, 0))
}

fn trains_left_out(plan: Plan) -> Int {
  plan.entries.filter(entry => entry.stops is none).sum(entry => entry.turn.trains.size)
}

// Each long platform has a stay of its own. So the expresses either all go, or else take the
// platform of the stay that has the fewest trains.
test "long stays and short ones cost the fewest trains, however many others run" {
  set_time_limit(120s)
  var rng = random.new(each(0..60))
  long = rng.between(1, 3)
  short = rng.between(3, 9)
  hours = rng.between(5, 15)
  kind = rng.below(3)  // extra, regular or fixed
  var rows = locals(hours * 12, 10, n => usually(long + 1 + n % short, kind == 2))
  express_hours = rng.sample(List.filled_by(hours - 2, n => 7 + n), rng.between(1, 5))
  rows.add(expresses(express_hours, if kind == 0 { "," } else { usually(1, kind == 2) }))

  var fewest = 2 * express_hours.size
  for platform in 1..=long {
    portions = [1, 2, 3, 4, 6][rng.below(5)]
    cells = if kind == 0 { "," } else { usually(platform, kind == 2) }
    (from, to) = (367 + 5 * platform, (5 + hours) * 60 + 2 + 30 * platform)
    rows.add(long_stay("L{platform}-", from, to, portions, cells))
    if kind != 2 or platform == 1 { fewest = min(fewest, 1 + portions) }
  }

  expect trains_left_out(plan_at(terminal(long + short, long), rows)) == fewest
}

fn holiday(from: Int, to: Int, cells: Str) -> Text {
  arrival("X", from, 12, cells) + departure("Y", to, 12, "X", cells)
}

fn first_platforms(plan: Plan) -> Text {
  names = plan.entries.filter_map(entry => plan.station.places[(try entry.stops)[0].platform].name)
  names.join("")
}

// Three of the first locals are fixed, so there's only one way for them all to take turns.
test "every local moves to make room for an announced train" {
  rows = locals(36, 15, n => usually(1 + n % 5, 1 <= n <= 3)) + holiday(362, 552, ",1")
  plan = plan_at(terminal(5), rows)
  expect first_platforms(plan) == "51{"2345".repeat(8)}234"
  expect printed(plan).ends_with(summary(74, 74, 56, 1))
}

// No plan for all 50 moves fewer than 30.
test "the locals make room for a holiday turn of 90 minutes, whether it's announced or not" {
  rows = locals(24, 20, n => usually(1 + n % 6)) + holiday(362, 452, each(",1", ","))
  expect printed(plan_at(terminal(6), rows)).ends_with(summary(50, 50, 30, 1))
}

test "the locals make room for a holiday turn of four hours" {
  rows = locals(60, 10, n => usually(1 + n % 4)) + holiday(362, 602, ",1")
  expect left_out_titles(plan_at(terminal(4), rows)).is_empty()
}

// The locals could just keep to the other platforms by taking them in turn, and a few are fixed to
// the ones that they'd have then. They usually take all the platforms in turn.
test "a stay of any length is placed if the locals could all make room for it" {
  set_time_limit(120s)
  var rng = random.new(each(0..30))
  platforms = rng.between(4, 9)
  count = rng.between(24, 80)
  fixed = rng.sample(List.filled_by(count, n => n), rng.below(3))
  var rows = locals(count, 5 * (platforms - 2), n => {
    if fixed.has(n) { usually(2 + n % (platforms - 1), true) } else { usually(1 + n % platforms) }
  })

  from = 362 + 5 * rng.below(count / 2)
  rows.add(holiday(from, from + 5 * rng.between(2, count), [",", ",1", "1,", "1,1"][rng.below(4)]))
  expect left_out_titles(plan_at(terminal(platforms), rows)) == []
}

// Each platform takes 12 cars, and has a track of its own.
fn separate(platforms: Int) -> Text {
  var text = "margin 1m\nlines Main\n"
  for p in 1..=platforms {
    text.add("sections T{p}\nplatform {p} 12 cars\n")
    text.add("path P{p} between Main and {p} takes 1m via T{p}\n")
  }

  text
}

// One turn too many for the platforms. The last has only one regular train, so it's the one to go.
fn crowded_morning(platforms: Int) -> Text {
  var rows = ""
  for n in 0..=platforms {
    cells = usually(1 + n % platforms)
    rows.add(arrival("M{n}", 480 + n, 8, cells))
    rows.add(departure("N{n}", 510 + n, 8, "M{n}", if n < platforms { cells } else { "," }))
  }

  rows
}

// In each hour, 1M clashes with both of the others at platform 1. The regular 3M keeps it out
// anyway, so it may give way to the fixed extra turn.
fn evenings(hours: [Int]) -> Text {
  var rows = ""
  for hour in hours {
    rows.add(arrival("1M-{hour}", hour * 60 + 5, 8, "1,1"))
    rows.add(departure("2M-{hour}", hour * 60 + 20, 8, "1M-{hour}", "1,1"))
    rows.add(arrival("3M-{hour}", hour * 60, 8, "1,1"))
    rows.add(departure("4M-{hour}", hour * 60 + 8, 8, "3M-{hour}", "1,"))
    rows.add(arrival("9001M-{hour}", hour * 60 + 15, 8, ",1"))
    rows.add(departure("9002M-{hour}", hour * 60 + 25, 8, "9001M-{hour}", ",1"))
  }

  rows
}

fn lost_in_evenings(hours: [Int]) -> List<Text> { hours.map(hour => "1M-{hour} > 2M-{hour}") }

test "a crowded morning costs no fixed train in the evening" {
  plan = plan_at(separate(7), crowded_morning(7) + evenings([20]))
  expect left_out_titles(plan) == ["M7 > N7", "1M-20 > 2M-20"]
  expect printed(plan).ends_with(summary(18, 22, 0, 7))
}

test "a crowded morning and ten such evening hours don't take long" {
  hours = List.filled_by(10, n => 11 + n)
  plan = plan_at(separate(7), crowded_morning(7) + evenings(hours))
  expect left_out_titles(plan) == ["M7 > N7"] + lost_in_evenings(hours)
  expect printed(plan).ends_with(summary(54, 76, 0, 7))
}

// Any track leads to any platform, and there are platforms to spare.
fn narrow_throat(tracks: Int) -> Text {
  var text = "margin 1m\nlines Main\n"
  for t in 1..=tracks { text.add("sections T{t}\n") }
  for p in 1..=tracks + 2 {
    text.add("platform {p} 12 cars\n")
    for t in 1..=tracks {
      text.add("path P{p}-{t} between Main and {p} takes 1m via T{t}\n")
    }
  }

  text
}

// One arrival too many for the tracks, which takes too long to show by trying everything.
fn jammed_morning(tracks: Int) -> Text {
  var rows = ""
  for n in 0..=tracks {
    rows.add(arrival("M{n}", 480, 8, usually(1 + n)))
    rows.add(
      departure("N{n}", 490 + 2 * n, 8, "M{n}", if n < tracks { usually(1 + n) } else { "," })
    )
  }

  rows
}

test "a morning of any size costs the evening nothing, even if a stay links the two" {
  set_time_limit(120s)
  (layout, morning, size) = each(
    (separate(9), crowded_morning(8), 8),
    (separate(21), crowded_morning(20), 20),
    (narrow_throat(7), jammed_morning(7), 8),
  )
  spare = usually(size + 1, true)
  rows = morning + evenings([19, 20]) + long_stay("L", 300, 1380, 1, spare)
  expect left_out_titles(plan_at(layout, rows))[1..] == lost_in_evenings([19, 20])
}
