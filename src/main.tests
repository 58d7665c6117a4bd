// These tests run the real main on a simulated machine.
import tasks
import server/scenarios { CommandResult, run_command, start_command, write_file }
import ./samples { header, small_layout, small_station }

const joining = """
  A,arrive,9:00,Main,4,,2
  B,arrive,9:04,Branch,4,,2
  X,depart,9:10,Main,8,A+B,1
  C,arrive,9:06,Main,12,,
  Y,depart,9:14,Main,4,C,
  Z,depart,9:16:30,Main,8,C,

  """

fn with_timetable(rows: Str, scene: fn()) {
  scenarios.run(main, autostart: false, () => {
    write_file("station", small_layout)
    write_file("trains", "{header}{rows}")
    scene()
  })
}

test "a plan is printed for trains that join and divide" with scenarios {
  expected = """
    OCCUPATION
    > arriving   = standing   < departing   ~ moving to or from a siding

            08:40     08:50
    1 (12)  :.........:.........
                               A+B > X
    2 (8)   :.........:........>
    S (8)   :.........:.........

            09:00     09:10
                 C > Y+Z
    1 (12)  :....>========<=<<..
            A+B > X
    2 (8)   ===>======<.........
    S (8)   :.........:.........

    PLAN
    Time      Train  Cars  Move            Platform  Path  Notes
    09:00     A         4  in from Main    2         M2
    09:04     B         4  in from Branch  2         B2    joins 4 cars
    09:06     C        12  in from Main    1         M1
    09:10     X         8  out to Main     2         M2    formed from A+B, MOVED from platform 1
    09:14     Y         4  out to Main     1         M1    formed from C, leaves 8 cars behind
    09:16:30  Z         8  out to Main     1         M1    formed from C

    Placed 6 of 6 trains.
    Moved from their usual platforms: 1
    Trips to a siding: 0
    Long layovers at a platform: 0

    """
  with_timetable(joining, () => {
    expect run_command("station trains --width 20") == CommandResult { stdout: expected }
  })
}

test "a long layover's trip to the siding is in the plan" with scenarios {
  with_timetable("A,arrive,9:00,Main,8,,\nX,depart,10:00,Main,8,A,", () => {
    output = run_command("station trains").stdout
    expect output.contains("09:02  A > X     8  out to S      1         1S    to siding\n")
    expect output.contains("09:58  A > X     8  in from S     1         1S    from siding\n")
    expect output.contains("Trips to a siding: 1\n")
  })
}

test "a train that doesn't fit is listed, and the exit code is 1" with scenarios {
  with_timetable("{joining}D,arrive,9:08,Main,10,,\nW,depart,9:20,Main,10,D,", () => {
    result = run_command("station trains")
    expect result.exit_code == 1
    expect result.stdout.contains("LEFT OUT\nD > W (09:08-09:20)\n")
    expect result.stdout.contains("without:\n    C > Y+Z (09:06-09:16:30)\n")
    expect result.stdout.contains("Placed 6 of 8 trains.")
  })
}

test "an empty timetable has an empty plan" with scenarios {
  with_timetable("", () => {
    result = run_command("station trains")
    expect result.exit_code == 0 and result.stdout.contains("Placed 0 of 0 trains.")
  })
}

const single_track = """
  margin 1m
  lines Main Branch
  sections MainIn MainOut Single
  platform 1 10 cars
  path In from Main to 1 takes 60s via MainIn
  path Out from 1 to Main takes 60s via MainOut
  path B between Branch and 1 takes 60s via Single

  """

// 301M clears the single track at 9:11, just as 302M would enter it.
const head_on = """
  101M,arrive,9:05,Main,8,,1
  301M,depart,9:10,Branch,4,101M,1
  302M,arrive,9:12,Branch,4,,1
  102M,depart,9:20,Main,8,101M+302M,1
  """

fn expect_result(layout: Str, rows: Str, expected: CommandResult) {
  scenarios.run(main, autostart: false, () => {
    write_file("station", layout)
    write_file("trains", "{header}{rows}")
    expect run_command("station trains --width 30") == expected
  })
}

test "two trains of a turn that share no car aren't sent head-on" with scenarios {
  stdout = """
    OCCUPATION
    > arriving   = standing   < departing   ~ moving to or from a siding

    PLAN
    Time  Train  Cars  Move  Platform  Path  Notes

    LEFT OUT
    101M > 301M > 302M > 102M (09:05-09:20, regular)
      Even in an empty station, its trains can't keep the margin from each other.

    Placed 0 of 4 trains.
    Moved from their usual platforms: 0
    Trips to a siding: 0
    Long layovers at a platform: 0

    """
  expect_result(single_track, head_on, CommandResult { exit_code: 1, stdout })
}

test "a gap of exactly the margin is enough within a turn" with scenarios {
  stdout = """
    OCCUPATION
    > arriving   = standing   < departing   ~ moving to or from a siding

            09:00     09:10     09:20
                101M > 301M > 302M > 102M
    1 (10)  :...>=====<=>=======<.........

    PLAN
    Time   Train  Cars  Move            Platform  Path  Notes
    09:05  101M      8  in from Main    1         In
    09:10  301M      4  out to Branch   1         B     formed from 101M, leaves 4 cars behind
    09:13  302M      4  in from Branch  1         B     joins 4 cars
    09:20  102M      8  out to Main     1         Out   formed from 101M+302M

    Placed 4 of 4 trains.
    Moved from their usual platforms: 0
    Trips to a siding: 0
    Long layovers at a platform: 0

    """
  expect_result(single_track, head_on.replace("9:12", "9:13"), CommandResult { stdout })
}

test "a train takes another path to keep the margin within its turn" with scenarios {
  layout = single_track + "sections Loop\npath L from Branch to 1 takes 60s via Loop"
  stdout = """
    OCCUPATION
    > arriving   = standing   < departing   ~ moving to or from a siding

            09:00     09:10     09:20
                101M > 301M > 302M > 102M
    1 (10)  :...>=====<>========<.........

    PLAN
    Time   Train  Cars  Move            Platform  Path  Notes
    09:05  101M      8  in from Main    1         In
    09:10  301M      4  out to Branch   1         B     formed from 101M, leaves 4 cars behind
    09:12  302M      4  in from Branch  1         L     joins 4 cars
    09:20  102M      8  out to Main     1         Out   formed from 101M+302M

    Placed 4 of 4 trains.
    Moved from their usual platforms: 0
    Trips to a siding: 0
    Long layovers at a platform: 0

    """
  expect_result(layout, head_on, CommandResult { stdout })
}

test "trains that join take another platform to keep the margin" with scenarios {
  layout = """
    margin 1m
    lines Main Branch
    sections MainIn MainOut Single North
    platform 1 10 cars
    platform 2 10 cars
    path In1 from Main to 1 takes 60s via MainIn North
    path B1 from Branch to 1 takes 60s via Single North
    path Out1 from 1 to Main takes 60s via North MainOut
    path In2 from Main to 2 takes 60s via MainIn North
    path B2 from Branch to 2 takes 60s via Single
    path Out2 from 2 to Main takes 60s via North MainOut
    """
  rows = """
    305M,arrive,9:05,Branch,4,,1
    107M,arrive,9:06,Main,6,,1
    108M,depart,9:15,Main,10,305M+107M,1
    """
  stdout = """
    OCCUPATION
    > arriving   = standing   < departing   ~ moving to or from a siding

            09:00     09:10     09:20
    1 (10)  :.........:.........:.........
                305M+107M > 108M
    2 (10)  :...>>=========<....:.........

    PLAN
    Time   Train  Cars  Move            Platform  Path  Notes
    09:05  305M      4  in from Branch  2         B2    MOVED from platform 1
    09:06  107M      6  in from Main    2         In2   joins 4 cars, MOVED from platform 1
    09:15  108M     10  out to Main     2         Out2  formed from 305M+107M, MOVED from platform 1

    Placed 3 of 3 trains.
    Moved from their usual platforms: 3
    Trips to a siding: 0
    Long layovers at a platform: 0

    """
  expect_result(layout, rows, CommandResult { stdout })
}

test "trains that have a car in common need no margin" with scenarios {
  layout = single_track.replace("margin 1m", "margin 3m")
  rows = """
    301D,arrive,9:05,Branch,2,,1
    302D,depart,9:06,Branch,2,301D,1
    """
  stdout = """
    OCCUPATION
    > arriving   = standing   < departing   ~ moving to or from a siding

            09:00     09:10     09:20
                301D > 302D
    1 (10)  :...>=<...:.........:.........

    PLAN
    Time   Train  Cars  Move            Platform  Path  Notes
    09:05  301D      2  in from Branch  1         B
    09:06  302D      2  out to Branch   1         B     formed from 301D

    Placed 2 of 2 trains.
    Moved from their usual platforms: 0
    Trips to a siding: 0
    Long layovers at a platform: 0

    """
  expect_result(layout, rows, CommandResult { stdout })
}

test "two portions keep the margin even with another between them" with scenarios {
  layout = single_track.replace("margin 1m", "margin 3m")
  rows = """
    101M,arrive,9:05,Main,10,,1
    301M,depart,9:10,Branch,2,101M,1
    102M,depart,9:11,Main,6,101M,1
    303M,depart,9:13,Branch,2,101M,1
    """
  stdout = """
    OCCUPATION
    > arriving   = standing   < departing   ~ moving to or from a siding

    PLAN
    Time  Train  Cars  Move  Platform  Path  Notes

    LEFT OUT
    101M > 301M+102M+303M (09:05-09:13, regular)
      Even in an empty station, its trains can't keep the margin from each other.

    Placed 0 of 4 trains.
    Moved from their usual platforms: 0
    Trips to a siding: 0
    Long layovers at a platform: 0

    """
  expect_result(layout, rows, CommandResult { exit_code: 1, stdout })
}

test "a trip to a siding keeps the margin from the trains that it shares no car with"
    with scenarios {
  layout = """
    margin 2m
    dwell 1m
    layover 15m
    lines Main Branch
    sections MainIn MainOut Single
    platform 1 10 cars
    siding S 10 cars
    path In from Main to 1 takes 60s via MainIn
    path Out from 1 to Main takes 60s via MainOut
    path B between Branch and 1 takes 60s via Single
    path 1-S between 1 and S takes 60s via Single
    """
  rows = """
    101M,arrive,9:02,Main,8,,1
    301M,depart,9:04,Branch,4,101M,1
    302M,arrive,9:24,Branch,4,,1
    102M,depart,9:27,Main,8,101M+302M,1
    """
  stdout = """
    OCCUPATION
    > arriving   = standing   < departing   ~ moving to or from a siding

            09:00     09:10     09:20
                                101M > 301M > 302M > 102M
             101M > 301M > 302M > 102M
    1 (10)  :>==<==~..:.........~==>===<..
                   101M > 301M > 302M > 102M
    S (10)  :......~============~.........

    PLAN
    Time   Train                      Cars  Move            Platform  Path  Notes
    09:02  101M                          8  in from Main    1         In
    09:04  301M                          4  out to Branch   1         B     formed from 101M, leaves 4 cars behind
    09:07  101M > 301M > 302M > 102M     4  out to S        1         1-S   to siding
    09:21  101M > 301M > 302M > 102M     4  in from S       1         1-S   from siding
    09:24  302M                          4  in from Branch  1         B     joins 4 cars
    09:27  102M                          8  out to Main     1         Out   formed from 101M+302M

    Placed 4 of 4 trains.
    Moved from their usual platforms: 0
    Trips to a siding: 1
    Long layovers at a platform: 0

    """
  expect_result(layout, rows, CommandResult { stdout })
}

test "the margin isn't blamed for a turn that wouldn't fit without it" with scenarios {
  rows = """
    101M,arrive,9:05,Main,8,,1
    301M,depart,9:10,Branch,4,101M,1
    303M,depart,9:10:30,Branch,4,101M,1
    """
  stdout = """
    OCCUPATION
    > arriving   = standing   < departing   ~ moving to or from a siding

    PLAN
    Time  Train  Cars  Move  Platform  Path  Notes

    LEFT OUT
    101M > 301M+303M (09:05-09:10:30, regular)
      Even in an empty station, its cars can't get from each of its trains to the next in time.

    Placed 0 of 3 trains.
    Moved from their usual platforms: 0
    Trips to a siding: 0
    Long layovers at a platform: 0

    """
  expect_result(single_track, rows, CommandResult { exit_code: 1, stdout })
}

fn refusal(message: Str) -> CommandResult {
  CommandResult { exit_code: 2, stderr: "platform-plan: {message}\n" }
}

test "bad input is refused with its file and line, and no plan" with scenarios {
  with_timetable("A,arrive,9:00,Main,4,,\nX,depart,9:10,Main,6,A,", () => {
    expect run_command("station trains")
      == refusal("trains:3: the cars don't match: A (4) in, but X (6) out")
    expect run_command("station missing") == refusal("missing: no such file or folder")

    write_file("bare", "lines Main")
    expect run_command("bare trains")
      == refusal("bare: the margin is missing: add a line such as \"margin 90s\"")
    expect run_command("station").exit_code == 2
    expect run_command("--help").stdout.contains("usage")
  })
}

fn damaged(text: Str, position: Int, new_byte: u8?) -> Text {
  var bytes = copy text.bytes
  index = position % bytes.size
  if new_byte is some(byte) { bytes[index] = byte } else { bytes.truncate(index) }
  bytes.utf8_lossy()
}

fn plan_or_mistake(layout: Str, trains: Str) -> Text {
  {
    station = station_file.parse(layout)
    plan = planner.make_plan(station, turn.group(timetable.parse(trains, station)), 1)
    report.format(plan, chart.Options { width: 60, shows_sections: true })
  } catch mistake {
    mistake.message
  }
}

test "damaged input doesn't crash or hang the program" (position: u16, new_byte: u8?) {
  trains = "{header}{joining}"
  _ = tasks.isolated(limits: tasks.Limits { cpu: :total(5s), memory: 1 << 28 }, () => {
    plan_or_mistake(damaged(small_layout, position, new_byte), trains).size
      + plan_or_mistake(small_layout, damaged(trains, position, new_byte)).size
  })
}

test "a reader that goes away ends the tool with 141" with scenarios {
  with_timetable(joining, () => {
    process = start_command("station trains")
    process.close_output()
    expect process.wait_for_exit(1m) == 141
  })
}
