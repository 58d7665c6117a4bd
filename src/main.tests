// These tests run the real main on a simulated machine.
import tasks
import server/scenarios { CommandResult, run_command, start_command, write_file }
import ./samples { fixed_header, header, holiday_layout, small_layout }

// Plays the scene on a machine that has these two files, as "station" and "trains".
pub fn with_files(layout: Str, trains: Str, scene: fn()) {
  scenarios.run(main, autostart: false, () => {
    write_file("station", layout)
    write_file("trains", trains)
    scene()
  })
}

// The chart's pages are narrow by default, to keep the expected reports short.
pub fn expect_result(
  layout: Str,
  trains: Str,
  expected: CommandResult,
  options: Str = "--width 30",
) {
  with_files(layout, trains, () => { expect run_command("station trains {options}") == expected })
}

pub fn refusal(message: Str) -> CommandResult {
  CommandResult { exit_code: 2, stderr: "platform-plan: {message}\n" }
}

const joining = """
  A,arrive,9:00,Main,4,,2
  B,arrive,9:04,Branch,4,,2
  X,depart,9:10,Main,8,A+B,1
  C,arrive,9:06,Main,12,,
  Y,depart,9:14,Main,4,C,
  Z,depart,9:16:30,Main,8,C,

  """

test "a plan is printed for trains that join and divide" with scenarios {
  expected = """
    OCCUPATION
    > arriving   = standing   < departing   ~ moving to or from a siding

            08:40     08:50
    1 (12)  :.........:.........
                               A+B > X
    2 (8)   :.........:........>
    S (8)   :.........:.........

            09:00     09:10
                 C > Y+Z
    1 (12)  :....>========<=<<..
            A+B > X
    2 (8)   ===>======<.........
    S (8)   :.........:.........

    PLAN
    Time      Train  Cars  Move            Platform  Path  Notes
    09:00     A         4  in from Main    2         M2
    09:04     B         4  in from Branch  2         B2    joins 4 cars
    09:06     C        12  in from Main    1         M1
    09:10     X         8  out to Main     2         M2    formed from A+B, MOVED from platform 1
    09:14     Y         4  out to Main     1         M1    formed from C, leaves 8 cars behind
    09:16:30  Z         8  out to Main     1         M1    formed from C

    Placed 6 of 6 trains.
    Moved from their usual platforms: 1
    Trips to a siding: 0
    Long layovers at a platform: 0

    """
  with_files(small_layout, header + joining, () => {
    expect run_command("station trains --width 20") == CommandResult { stdout: expected }
  })
}

test "a long layover's trip to the siding is in the plan" with scenarios {
  with_files(small_layout, "{header}A,arrive,9:00,Main,8,,\nX,depart,10:00,Main,8,A,", () => {
    output = run_command("station trains").stdout
    expect output.contains("09:02  A > X     8  out to S      1         1S    to siding\n")
    expect output.contains("09:58  A > X     8  in from S     1         1S    from siding\n")
    expect output.contains("Trips to a siding: 1\n")
  })
}

test "a train that doesn't fit is listed, and the exit code is 1" with scenarios {
  with_files(
    small_layout,
    "{header}{joining}D,arrive,9:08,Main,10,,\nW,depart,9:20,Main,10,D,",
    () => {
      result = run_command("station trains")
      expect result.exit_code == 1
      expect result.stdout.contains("LEFT OUT\nD > W (09:08-09:20)\n")
      expect result.stdout.contains("without:\n    C > Y+Z (09:06-09:16:30)\n")
      expect result.stdout.contains("Placed 6 of 8 trains.")
    },
  )
}

test "an empty timetable has an empty plan" with scenarios {
  with_files(small_layout, header, () => {
    result = run_command("station trains")
    expect result.exit_code == 0 and result.stdout.contains("Placed 0 of 0 trains.")
  })
}

const single_track = """
  margin 1m
  lines Main Branch
  sections MainIn MainOut Single
  platform 1 10 cars
  path In from Main to 1 takes 60s via MainIn
  path Out from 1 to Main takes 60s via MainOut
  path B between Branch and 1 takes 60s via Single

  """

// 301M clears the single track at 9:11, just as 302M would enter it.
const head_on = """
  101M,arrive,9:05,Main,8,,1
  301M,depart,9:10,Branch,4,101M,1
  302M,arrive,9:12,Branch,4,,1
  102M,depart,9:20,Main,8,101M+302M,1
  """

test "two trains of a turn that share no car aren't sent head-on" with scenarios {
  stdout = """
    OCCUPATION
    > arriving   = standing   < departing   ~ moving to or from a siding

    PLAN
    Time  Train  Cars  Move  Platform  Path  Notes

    LEFT OUT
    101M > 301M > 302M > 102M (09:05-09:20, regular)
      Even in an empty station, its trains can't keep the margin from each other.

    Placed 0 of 4 trains.
    Moved from their usual platforms: 0
    Trips to a siding: 0
    Long layovers at a platform: 0

    """
  expect_result(single_track, header + head_on, CommandResult { exit_code: 1, stdout })
}

test "a gap of exactly the margin is enough within a turn" with scenarios {
  stdout = """
    OCCUPATION
    > arriving   = standing   < departing   ~ moving to or from a siding

            09:00     09:10     09:20
                101M > 301M > 302M > 102M
    1 (10)  :...>=====<=>=======<.........

    PLAN
    Time   Train  Cars  Move            Platform  Path  Notes
    09:05  101M      8  in from Main    1         In
    09:10  301M      4  out to Branch   1         B     formed from 101M, leaves 4 cars behind
    09:13  302M      4  in from Branch  1         B     joins 4 cars
    09:20  102M      8  out to Main     1         Out   formed from 101M+302M

    Placed 4 of 4 trains.
    Moved from their usual platforms: 0
    Trips to a siding: 0
    Long layovers at a platform: 0

    """
  expect_result(single_track, header + head_on.replace("9:12", "9:13"), CommandResult { stdout })
}

test "a train takes another path to keep the margin within its turn" with scenarios {
  layout = single_track + "sections Loop\npath L from Branch to 1 takes 60s via Loop"
  stdout = """
    OCCUPATION
    > arriving   = standing   < departing   ~ moving to or from a siding

            09:00     09:10     09:20
                101M > 301M > 302M > 102M
    1 (10)  :...>=====<>========<.........

    PLAN
    Time   Train  Cars  Move            Platform  Path  Notes
    09:05  101M      8  in from Main    1         In
    09:10  301M      4  out to Branch   1         B     formed from 101M, leaves 4 cars behind
    09:12  302M      4  in from Branch  1         L     joins 4 cars
    09:20  102M      8  out to Main     1         Out   formed from 101M+302M

    Placed 4 of 4 trains.
    Moved from their usual platforms: 0
    Trips to a siding: 0
    Long layovers at a platform: 0

    """
  expect_result(layout, header + head_on, CommandResult { stdout })
}

test "trains that join take another platform to keep the margin" with scenarios {
  layout = """
    margin 1m
    lines Main Branch
    sections MainIn MainOut Single North
    platform 1 10 cars
    platform 2 10 cars
    path In1 from Main to 1 takes 60s via MainIn North
    path B1 from Branch to 1 takes 60s via Single North
    path Out1 from 1 to Main takes 60s via North MainOut
    path In2 from Main to 2 takes 60s via MainIn North
    path B2 from Branch to 2 takes 60s via Single
    path Out2 from 2 to Main takes 60s via North MainOut
    """
  rows = """
    305M,arrive,9:05,Branch,4,,1
    107M,arrive,9:06,Main,6,,1
    108M,depart,9:15,Main,10,305M+107M,1
    """
  stdout = """
    OCCUPATION
    > arriving   = standing   < departing   ~ moving to or from a siding

            09:00     09:10     09:20
    1 (10)  :.........:.........:.........
                305M+107M > 108M
    2 (10)  :...>>=========<....:.........

    PLAN
    Time   Train  Cars  Move            Platform  Path  Notes
    09:05  305M      4  in from Branch  2         B2    MOVED from platform 1
    09:06  107M      6  in from Main    2         In2   joins 4 cars, MOVED from platform 1
    09:15  108M     10  out to Main     2         Out2  formed from 305M+107M, MOVED from platform 1

    Placed 3 of 3 trains.
    Moved from their usual platforms: 3
    Trips to a siding: 0
    Long layovers at a platform: 0

    """
  expect_result(layout, header + rows, CommandResult { stdout })
}

test "trains that have a car in common need no margin" with scenarios {
  layout = single_track.replace("margin 1m", "margin 3m")
  rows = """
    301D,arrive,9:05,Branch,2,,1
    302D,depart,9:06,Branch,2,301D,1
    """
  stdout = """
    OCCUPATION
    > arriving   = standing   < departing   ~ moving to or from a siding

            09:00     09:10     09:20
                301D > 302D
    1 (10)  :...>=<...:.........:.........

    PLAN
    Time   Train  Cars  Move            Platform  Path  Notes
    09:05  301D      2  in from Branch  1         B
    09:06  302D      2  out to Branch   1         B     formed from 301D

    Placed 2 of 2 trains.
    Moved from their usual platforms: 0
    Trips to a siding: 0
    Long layovers at a platform: 0

    """
  expect_result(layout, header + rows, CommandResult { stdout })
}

test "two portions keep the margin even with another between them" with scenarios {
  layout = single_track.replace("margin 1m", "margin 3m")
  rows = """
    101M,arrive,9:05,Main,10,,1
    301M,depart,9:10,Branch,2,101M,1
    102M,depart,9:11,Main,6,101M,1
    303M,depart,9:13,Branch,2,101M,1
    """
  stdout = """
    OCCUPATION
    > arriving   = standing   < departing   ~ moving to or from a siding

    PLAN
    Time  Train  Cars  Move  Platform  Path  Notes

    LEFT OUT
    101M > 301M+102M+303M (09:05-09:13, regular)
      Even in an empty station, its trains can't keep the margin from each other.

    Placed 0 of 4 trains.
    Moved from their usual platforms: 0
    Trips to a siding: 0
    Long layovers at a platform: 0

    """
  expect_result(layout, header + rows, CommandResult { exit_code: 1, stdout })
}

test "a trip to a siding keeps the margin from the trains that it shares no car with"
    with scenarios {
  layout = """
    margin 2m
    dwell 1m
    layover 15m
    lines Main Branch
    sections MainIn MainOut Single
    platform 1 10 cars
    siding S 10 cars
    path In from Main to 1 takes 60s via MainIn
    path Out from 1 to Main takes 60s via MainOut
    path B between Branch and 1 takes 60s via Single
    path 1-S between 1 and S takes 60s via Single
    """
  rows = """
    101M,arrive,9:02,Main,8,,1
    301M,depart,9:04,Branch,4,101M,1
    302M,arrive,9:24,Branch,4,,1
    102M,depart,9:27,Main,8,101M+302M,1
    """
  stdout = """
    OCCUPATION
    > arriving   = standing   < departing   ~ moving to or from a siding

            09:00     09:10     09:20
                                101M > 301M > 302M > 102M
             101M > 301M > 302M > 102M
    1 (10)  :>==<==~..:.........~==>===<..
                   101M > 301M > 302M > 102M
    S (10)  :......~============~.........

    PLAN
    Time   Train                      Cars  Move            Platform  Path  Notes
    09:02  101M                          8  in from Main    1         In
    09:04  301M                          4  out to Branch   1         B     formed from 101M, leaves 4 cars behind
    09:07  101M > 301M > 302M > 102M     4  out to S        1         1-S   to siding
    09:21  101M > 301M > 302M > 102M     4  in from S       1         1-S   from siding
    09:24  302M                          4  in from Branch  1         B     joins 4 cars
    09:27  102M                          8  out to Main     1         Out   formed from 101M+302M

    Placed 4 of 4 trains.
    Moved from their usual platforms: 0
    Trips to a siding: 1
    Long layovers at a platform: 0

    """
  expect_result(layout, header + rows, CommandResult { stdout })
}

test "the margin isn't blamed for a turn that wouldn't fit without it" with scenarios {
  rows = """
    101M,arrive,9:05,Main,8,,1
    301M,depart,9:10,Branch,4,101M,1
    303M,depart,9:10:30,Branch,4,101M,1
    """
  stdout = """
    OCCUPATION
    > arriving   = standing   < departing   ~ moving to or from a siding

    PLAN
    Time  Train  Cars  Move  Platform  Path  Notes

    LEFT OUT
    101M > 301M+303M (09:05-09:10:30, regular)
      Even in an empty station, its cars can't get from each of its trains to the next in time.

    Placed 0 of 3 trains.
    Moved from their usual platforms: 0
    Trips to a siding: 0
    Long layovers at a platform: 0

    """
  expect_result(single_track, header + rows, CommandResult { exit_code: 1, stdout })
}

test "bad input is refused with its file and line, and no plan" with scenarios {
  with_files(small_layout, "{header}A,arrive,9:00,Main,4,,\nX,depart,9:10,Main,6,A,", () => {
    expect run_command("station trains")
      == refusal("trains:3: the cars don't match: A (4) in, but X (6) out")
    expect run_command("station missing") == refusal("missing: no such file or folder")

    write_file("bare", "lines Main")
    expect run_command("bare trains")
      == refusal("bare: the margin is missing: add a line such as \"margin 90s\"")
    expect run_command("station").exit_code == 2
    expect run_command("--help").stdout.contains("usage")
  })
}

fn damaged(text: Str, position: Int, new_byte: u8?) -> Text {
  var bytes = copy text.bytes
  index = position % bytes.size
  if new_byte is some(byte) { bytes[index] = byte } else { bytes.truncate(index) }
  bytes.utf8_lossy()
}

fn plan_or_mistake(layout: Str, trains: Str) -> Text {
  {
    station = station_file.parse(layout)
    plan = planner.make_plan(station, turn.group(timetable.parse(trains, station)), 1)
    report.format(plan, chart.Options { width: 60, shows_sections: true }, offer.add_to(plan, 5))
  } catch mistake {
    mistake.message
  }
}

test "damaged input doesn't crash or hang the program" (position: u16, new_byte: u8?) {
  trains = "{header}{joining}"
  _ = tasks.isolated(limits: tasks.Limits { cpu: :total(5s), memory: 1 << 28 }, () => {
    plan_or_mistake(damaged(small_layout, position, new_byte), trains).size
      + plan_or_mistake(small_layout, damaged(trains, position, new_byte)).size
  })
}

test "a reader that goes away ends the tool with 141" with scenarios {
  with_files(small_layout, header + joining, () => {
    process = start_command("station trains")
    process.close_output()
    expect process.wait_for_exit(1m) == 141
  })
}

// The report has just `offers` and `count` more than it has without the option.
fn expect_offers(layout: Str, trains: Str, minutes: Int, offers: Str, count: Str) {
  with_files(layout, trains, () => {
    plain = run_command("station trains --width 30")
    expect plain.exit_code == 1
    stdout = plain.stdout.replace("\nPlaced ", "\nOFFERS\n{offers}\n\nPlaced ")
      + "Left-out turns with an offer: {count}\n"
    expect run_command("station trains --width 30 --offer {minutes}")
      == CommandResult { exit_code: 1, stdout }
  })
}

test "a left-out train is offered the nearest time, and the later of two" with scenarios {
  trains = """
    train,event,time,line,cars,from,usual
    101M,arrive,9:05,Main,8,,2
    102M,depart,9:15,Main,8,101M,2
    9001M,arrive,9:05,Main,12,,
    9002M,depart,9:25,Main,12,9001M,
    """
  offers = """
    9001M > 9002M (09:05-09:25)
      Time   Train  Cars  Move          Platform  Path  Notes
      09:07  9001M    12  in from Main  1         In1   2 min later than 09:05
      09:25  9002M    12  out to Main   1         Out1  formed from 9001M
    """
  expect_offers(holiday_layout(2), trains, 5, offers, "1 of 1")
}

test "a departure moves with its arrival if the gap is already below the turnround" with scenarios {
  trains = """
    train,event,time,line,cars,from,usual
    101M,arrive,9:05,Main,8,,2
    102M,depart,9:25,Main,8,101M,2
    9001M,arrive,9:06,Main,12,,
    9002M,depart,9:14,Main,12,9001M,
    """
  offers = """
    9001M > 9002M (09:06-09:14)
      Time   Train  Cars  Move          Platform  Path  Notes
      09:07  9001M    12  in from Main  1         In1   1 min later than 09:06
      09:15  9002M    12  out to Main   1         Out1  formed from 9001M, 1 min later than 09:14
    """
  expect_offers(holiday_layout(2), trains, 5, offers, "1 of 1")
}

test "a shorter turnround lets the departure keep its time" with scenarios {
  trains = """
    train,event,time,line,cars,from,usual
    101M,arrive,9:05,Main,8,,2
    102M,depart,9:25,Main,8,101M,2
    9001M,arrive,9:06,Main,12,,
    9002M,depart,9:14,Main,12,9001M,
    """
  offers = """
    9001M > 9002M (09:06-09:14)
      Time   Train  Cars  Move          Platform  Path  Notes
      09:07  9001M    12  in from Main  1         In1   1 min later than 09:06
      09:14  9002M    12  out to Main   1         Out1  formed from 9001M
    """
  expect_offers("{holiday_layout(2)}turnround 7m", trains, 5, offers, "1 of 1")
}

test "an offer doesn't give way to the next one" with scenarios {
  trains = """
    train,event,time,line,cars,from,usual
    101M,arrive,9:05,Main,12,,1
    102M,depart,9:12,Main,12,101M,1
    9001M,arrive,9:12,Main,12,,
    9002M,depart,9:17,Main,12,9001M,
    9003M,arrive,9:13,Main,12,,
    9004M,depart,9:18,Main,12,9003M,
    9005M,arrive,9:14,Main,12,,
    9006M,depart,9:19,Main,12,9005M,
    """
  offers = """
    9001M > 9002M (09:12-09:17)
      Time   Train  Cars  Move          Platform  Path  Notes
      09:15  9001M    12  in from Main  1         In1   3 min later than 09:12
      09:20  9002M    12  out to Main   1         Out1  formed from 9001M, 3 min later than 09:17

    9003M > 9004M (09:13-09:18)
      Time   Train  Cars  Move          Platform  Path  Notes
      09:23  9003M    12  in from Main  1         In1   10 min later than 09:13
      09:28  9004M    12  out to Main   1         Out1  formed from 9003M, 10 min later than 09:18

    9005M > 9006M (09:14-09:19)
      No times within the limits fit this plan and the offers above.
    """
  expect_offers(holiday_layout(2), trains, 10, offers, "2 of 3")
}

test "a turn with a regular train has its offer first, and only its extra train moves"
    with scenarios {
  trains = """
    train,event,time,line,cars,from,usual
    301M,arrive,9:01,Branch,4,,2
    302M,depart,9:06,Branch,4,301M,2
    9301M,arrive,9:07,Branch,4,,
    9302M,depart,9:10,Branch,4,9301M,
    101M,arrive,9:10,Main,8,,2
    9303M,depart,9:14,Branch,4,101M,
    9304M,arrive,9:16,Branch,4,,
    102M,depart,9:27,Main,8,101M+9304M,2
    """
  offers = """
    101M > 9303M > 9304M > 102M (09:10-09:27, regular)
      Time   Train  Cars  Move            Platform  Path  Notes
      09:10  101M      8  in from Main    2         In2
      09:14  9303M     4  out to Branch   2         B2    formed from 101M, leaves 4 cars behind
      09:17  9304M     4  in from Branch  2         B2    joins 4 cars, 1 min later than 09:16
      09:27  102M      8  out to Main     2         Out2  formed from 101M+9304M

    9301M > 9302M (09:07-09:10)
      No times within the limits fit this plan and the offers above.
    """
  expect_offers(holiday_layout(2), trains, 3, offers, "1 of 2")
}

test "regular trains and those capped at 0 keep their times" with scenarios {
  trains = """
    train,event,time,line,cars,from,usual,leeway
    101M,arrive,9:05,Main,8,,2,
    102M,depart,9:15,Main,8,101M,2,
    103M,arrive,9:06,Main,8,,2,5
    104M,depart,9:20,Main,8,103M,2,5
    9001M,arrive,9:06,Main,12,,,9
    9002M,depart,9:12,Main,12,9001M,,0
    """
  offers = """
    103M > 104M (09:06-09:20, regular)
      None of its trains may be moved.

    9001M > 9002M (09:06-09:12)
      Time   Train  Cars  Move          Platform  Path  Notes
      09:03  9001M    12  in from Main  1         In1   3 min earlier than 09:06
      09:12  9002M    12  out to Main   1         Out1  formed from 9001M
    """
  expect_offers(holiday_layout(2), trains, 4, offers, "1 of 2")
}

test "an offer may have a trip to a siding" with scenarios {
  trains = """
    train,event,time,line,cars,from,usual
    101M,arrive,9:14,Main,12,,1
    102M,depart,9:20,Main,12,101M,1
    9001M,arrive,9:08,Main,12,,
    9002M,depart,9:26,Main,12,9001M,
    """
  offers = """
    9001M > 9002M (09:08-09:26)
      Time   Train          Cars  Move          Platform  Path  Notes
      09:07  9001M            12  in from Main  1         In1   1 min earlier than 09:08
      09:10  9001M > 9002M    12  out to S      1         Y1    to siding
      09:24  9001M > 9002M    12  in from S     1         Y1    from siding
      09:27  9002M            12  out to Main   1         Out1  formed from 9001M, 1 min later than 09:26
    """
  expect_offers(holiday_layout(2), trains, 3, offers, "1 of 1")
}

test "a turn whose extra trains are all capped at 0 may not be moved" with scenarios {
  trains = """
    train,event,time,line,cars,from,usual,leeway
    9001M,arrive,9:05,Main,16,,,0
    9002M,depart,9:15,Main,16,9001M,1,
    9003M,arrive,9:25,Main,16,,,0
    9004M,depart,9:35,Main,16,9003M,,1
    """
  offers = """
    9001M > 9002M (09:05-09:15, regular)
      None of its trains may be moved.

    9003M > 9004M (09:25-09:35)
      No times within the limits fit this plan and the offers above.
    """
  expect_offers(holiday_layout(2), trains, 30, offers, "0 of 2")
}

test "an arrival and a departure with one name each have their own note" with scenarios {
  trains = """
    train,event,time,line,cars,from,usual
    101M,arrive,9:05,Main,8,,2
    102M,depart,9:15,Main,8,101M,2
    9001M,arrive,9:05:30,Main,12,,
    9001M,depart,9:16,Main,12,9001M,
    """
  offers = """
    9001M > 9001M (09:05:30-09:16)
      Time      Train  Cars  Move          Platform  Path  Notes
      09:07:30  9001M    12  in from Main  1         In1   2 min later than 09:05:30
      09:18     9001M    12  out to Main   1         Out1  formed from 9001M, 2 min later than 09:16
    """
  expect_offers(holiday_layout(2), trains, 2, offers, "1 of 1")
}

test "--offer takes 1 to 30 minutes, and adds nothing if no train is left out" with scenarios {
  with_files(small_layout, header + joining, () => {
    for minutes in ["1", "30"] {
      expect run_command("station trains --offer {minutes}") == run_command("station trains")
    }

    for minutes in ["0", "31", "-1", "1.5", "5m", "soon", ""] {
      result = run_command("station trains --offer {minutes}")
      expect result.exit_code == 2 and result.stdout == "" and result.stderr.contains("--offer")
    }
  })
}

test "a bad leeway is refused with --offer, and ignored without it" with scenarios {
  trains = """
    train,event,time,line,cars,from,usual,leeway
    9001M,arrive,9:05,Main,12,,,soon
    9002M,depart,9:15,Main,12,9001M,,0
    """
  with_files(holiday_layout(2), trains, () => {
    expect run_command("station trains --width 30 --offer 5")
      == refusal("trains:2: \"soon\" isn't a leeway in whole minutes, such as 0 or 5")
    expect run_command("station trains").exit_code == 0
  })
}

test "a fixed train takes its platform, though another is listed first" with scenarios {
  rows = """
    9001M,arrive,9:05,Main,8,,,3
    9002M,depart,9:15,Main,8,9001M,,
    9003M,arrive,9:10,Main,8,,,
    9004M,depart,9:25,Main,8,9003M,,
    """
  stdout = """
    OCCUPATION
    > arriving   = standing   < departing   ~ moving to or from a siding

            09:00     09:10     09:20
                     9003M > 9004M
    1 (12)  :........>===============<....
    2 (8)   :.........:.........:.........
                9001M > 9002M
    3 (8)   :...>==========<....:.........
    S (12)  :.........:.........:.........

    PLAN
    Time   Train  Cars  Move          Platform  Path  Notes
    09:05  9001M     8  in from Main  3         In3
    09:10  9003M     8  in from Main  1         In1
    09:15  9002M     8  out to Main   3         Out3  formed from 9001M
    09:25  9004M     8  out to Main   1         Out1  formed from 9003M

    Placed 4 of 4 trains.
    Moved from their usual platforms: 0
    Trips to a siding: 0
    Long layovers at a platform: 0

    """
  expect_result(holiday_layout(3), fixed_header + rows, CommandResult { stdout })
}

test "a regular turn moves to make room for a fixed train" with scenarios {
  rows = """
    101M,arrive,9:05,Main,8,,2,
    102M,depart,9:15,Main,8,101M,2,
    9001M,arrive,9:08,Main,8,,,
    9002M,depart,9:20,Main,8,9001M,,2
    """
  stdout = """
    OCCUPATION
    > arriving   = standing   < departing   ~ moving to or from a siding

            09:00     09:10     09:20
                101M > 102M
    1 (12)  :...>==========<....:.........
                   9001M > 9002M
    2 (8)   :......>============<.........
    3 (8)   :.........:.........:.........
    S (12)  :.........:.........:.........

    PLAN
    Time   Train  Cars  Move          Platform  Path  Notes
    09:05  101M      8  in from Main  1         In1   MOVED from platform 2
    09:08  9001M     8  in from Main  2         In2
    09:15  102M      8  out to Main   1         Out1  formed from 101M, MOVED from platform 2
    09:20  9002M     8  out to Main   2         Out2  formed from 9001M

    Placed 4 of 4 trains.
    Moved from their usual platforms: 2
    Trips to a siding: 0
    Long layovers at a platform: 0

    """
  expect_result(holiday_layout(3), fixed_header + rows, CommandResult { stdout })
}

test "a turn goes by a siding between its fixed platforms, and is noted as moved" with scenarios {
  rows = """
    101M,arrive,9:05,Main,8,,1,1
    102M,depart,9:25,Main,8,101M,1,3
    """
  stdout = """
    OCCUPATION
    > arriving   = standing   < departing   ~ moving to or from a siding

            09:00     09:10     09:20
                101M > 102M
    1 (12)  :...>===~~:.........:.........
    2 (8)   :.........:.........:.........
                                101M > 102M
    3 (8)   :.........:.........~~===<....
                    101M > 102M
    S (12)  :.......~~==========~~........

    PLAN
    Time   Train        Cars  Move          Platform  Path  Notes
    09:05  101M            8  in from Main  1         In1
    09:08  101M > 102M     8  out to S      1         Y1    to siding
    09:22  101M > 102M     8  in from S     3         Y3    from siding
    09:25  102M            8  out to Main   3         Out3  formed from 101M, MOVED from platform 1

    Placed 2 of 2 trains.
    Moved from their usual platforms: 1
    Trips to a siding: 1
    Long layovers at a platform: 0

    """
  expect_result(holiday_layout(3), fixed_header + rows, CommandResult { stdout })
}

test "a train that's fixed to a siding is refused" with scenarios {
  rows = "9001M,arrive,9:05,Main,8,,,S\n9002M,depart,9:15,Main,8,9001M,,"
  message = "trains:2: \"S\" isn't one of the station's platforms, as \"fixed\" has to be"
  expect_result(holiday_layout(3), fixed_header + rows, refusal(message))
}

test "a turn that can't have its fixed platforms is told why" with scenarios {
  rows = """
    101M,arrive,9:02,Main,8,,3,
    102M,depart,9:12,Main,8,101M,3,
    9001M,arrive,9:05,Main,6,,,
    9003M,arrive,9:09,Main,4,,,
    9002M,depart,9:15,Main,10,9001M+9003M,,2
    9301D,arrive,9:07,Branch,4,,,1
    9302D,depart,9:14,Branch,4,9301D,,1
    9303D,arrive,9:18,Branch,2,,,
    9304D,depart,9:28,Branch,2,9303D,,3
    """
  stdout = """
    OCCUPATION
    > arriving   = standing   < departing   ~ moving to or from a siding

            09:00     09:10     09:20
    1 (12)  :.........:.........:.........
    2 (8)   :.........:.........:.........
             101M > 102M
    3 (8)   :>==========<.......:.........
    S (12)  :.........:.........:.........

    PLAN
    Time   Train  Cars  Move          Platform  Path  Notes
    09:02  101M      8  in from Main  3         In3
    09:12  102M      8  out to Main   3         Out3  formed from 101M

    LEFT OUT
    9001M+9003M > 9002M (09:05-09:15)
      9002M is fixed to platform 2, which is too short for 10 cars.

    9301D > 9302D (09:07-09:14)
      9301D is fixed to platform 1, which has no path from Branch.

    9303D > 9304D (09:18-09:28)
      9304D is fixed to platform 3, which has no path to Branch.

    Placed 2 of 9 trains.
    Moved from their usual platforms: 0
    Trips to a siding: 0
    Long layovers at a platform: 0

    """
  expect_result(holiday_layout(3), fixed_header + rows, CommandResult { exit_code: 1, stdout })
}

test "a fixed extra turn is kept before a larger one that isn't fixed" with scenarios {
  rows = """
    9001M,arrive,9:05,Main,12,,,
    9002M,depart,9:15,Main,8,9001M,,
    9004M,depart,9:20,Main,4,9001M,,
    9005M,arrive,9:05,Main,8,,,2
    9006M,depart,9:25,Main,8,9005M,,
    """
  stdout = """
    OCCUPATION
    > arriving   = standing   < departing   ~ moving to or from a siding

            09:00     09:10     09:20
    1 (12)  :.........:.........:.........
                9005M > 9006M
    2 (8)   :...>====================<....
    3 (8)   :.........:.........:.........
    S (12)  :.........:.........:.........

    PLAN
    Time   Train  Cars  Move          Platform  Path  Notes
    09:05  9005M     8  in from Main  2         In2
    09:25  9006M     8  out to Main   2         Out2  formed from 9005M

    LEFT OUT
    9001M > 9002M+9004M (09:05-09:20)
      These can't all fit, whichever platforms, paths and sidings they take:
        9001M > 9002M+9004M (09:05-09:20)
        9005M > 9006M (09:05-09:25)
      It would fit into this plan without:
        9005M > 9006M (09:05-09:25)

    Placed 2 of 5 trains.
    Moved from their usual platforms: 0
    Trips to a siding: 0
    Long layovers at a platform: 0

    """
  expect_result(holiday_layout(3), fixed_header + rows, CommandResult { exit_code: 1, stdout })
}

test "a fixed regular turn is kept before a larger one that isn't fixed" with scenarios {
  rows = """
    101M,arrive,9:05,Main,12,,1,
    102M,depart,9:15,Main,8,101M,1,
    104M,depart,9:20,Main,4,101M,1,
    105M,arrive,9:05,Main,8,,2,
    106M,depart,9:25,Main,8,105M,2,2
    """
  stdout = """
    OCCUPATION
    > arriving   = standing   < departing   ~ moving to or from a siding

            09:00     09:10     09:20
    1 (12)  :.........:.........:.........
                105M > 106M
    2 (8)   :...>====================<....
    3 (8)   :.........:.........:.........
    S (12)  :.........:.........:.........

    PLAN
    Time   Train  Cars  Move          Platform  Path  Notes
    09:05  105M      8  in from Main  2         In2
    09:25  106M      8  out to Main   2         Out2  formed from 105M

    LEFT OUT
    101M > 102M+104M (09:05-09:20, regular)
      These can't all fit, whichever platforms, paths and sidings they take:
        101M > 102M+104M (09:05-09:20, regular)
        105M > 106M (09:05-09:25, regular)
      It would fit into this plan without:
        105M > 106M (09:05-09:25, regular)

    Placed 2 of 5 trains.
    Moved from their usual platforms: 0
    Trips to a siding: 0
    Long layovers at a platform: 0

    """
  expect_result(holiday_layout(3), fixed_header + rows, CommandResult { exit_code: 1, stdout })
}

test "the turn with fewer fixed trains is left out, and its offer keeps its platform"
    with scenarios {
  rows = """
    9001M,arrive,9:04,Main,8,,,3
    9002M,depart,9:20,Main,8,9001M,,
    9003M,arrive,9:08,Main,12,,,1
    9004M,depart,9:20,Main,12,9003M,,1
    """
  stdout = """
    OCCUPATION
    > arriving   = standing   < departing   ~ moving to or from a siding

            09:00     09:10     09:20
                   9003M > 9004M
    1 (12)  :......>============<.........
    2 (8)   :.........:.........:.........
    3 (8)   :.........:.........:.........
    S (12)  :.........:.........:.........

    PLAN
    Time   Train  Cars  Move          Platform  Path  Notes
    09:08  9003M    12  in from Main  1         In1
    09:20  9004M    12  out to Main   1         Out1  formed from 9003M

    LEFT OUT
    9001M > 9002M (09:04-09:20)
      These can't all fit, whichever platforms, paths and sidings they take:
        9001M > 9002M (09:04-09:20)
        9003M > 9004M (09:08-09:20)
      It would fit into this plan without:
        9003M > 9004M (09:08-09:20)

    OFFERS
    9001M > 9002M (09:04-09:20)
      Time   Train  Cars  Move          Platform  Path  Notes
      09:04  9001M     8  in from Main  3         In3
      09:22  9002M     8  out to Main   3         Out3  formed from 9001M, 2 min later than 09:20

    Placed 2 of 4 trains.
    Moved from their usual platforms: 0
    Trips to a siding: 0
    Long layovers at a platform: 0
    Left-out turns with an offer: 1 of 1

    """
  expect_result(
    holiday_layout(3),
    fixed_header + rows,
    CommandResult { exit_code: 1, stdout },
    "--width 30 --offer 5",
  )
}

const two_platforms = """
  margin 1m
  lines Main
  sections T1 T2
  platform 1 12 cars
  platform 2 12 cars
  path P1 between Main and 1 takes 1m via T1
  path P2 between Main and 2 takes 1m via T2
  """

const stray_quote = "a cell runs on over what looks like another row: look for a stray quote (\")"

test "ditto marks that would swallow trains are refused" with scenarios {
  trains = """
    train,event,time,line,cars,from,usual,notes
    1M,arrive,9:05,Main,8,,1,holiday crew
    2M,depart,9:10,Main,8,1M,1,"
    3M,arrive,9:20,Main,8,,1,holiday crew
    4M,depart,9:25,Main,8,3M,1,"

    """
  expect_result(two_platforms, trains, refusal("trains:3: {stray_quote}"))
}

test "ditto marks that would give one train another's time are refused" with scenarios {
  trains = """
    train,notes,event,time,line,cars,from,usual
    1M,holiday crew,arrive,9:05,Main,8,,1
    2M,",depart,9:10,Main,8,1M,1
    4M,",depart,9:25,Main,8,1M,1

    """
  expect_result(two_platforms, trains, refusal("trains:3: {stray_quote}"))
}

test "a quoted note may have many commas, several lines or a ditto mark" with scenarios {
  trains = """
    train,event,time,line,cars,from,usual,notes
    1M,arrive,9:05,Main,8,,1,"cars 1,2,3,4,5,6,7,8"
    2M,depart,9:10,Main,8,1M,1,"reserved:
    cars 1,2,3,4,5,6,7"
    3M,arrive,9:20,Main,8,,1,"\"\""
    4M,depart,9:25,Main,8,3M,1,"\"\""

    """
  stdout = """
    OCCUPATION
    > arriving   = standing   < departing   ~ moving to or from a siding

            09:00     09:10     09:20
                1M > 2M        3M > 4M
    1 (12)  :...>=====<........>=====<....
    2 (12)  :.........:.........:.........

    PLAN
    Time   Train  Cars  Move          Platform  Path  Notes
    09:05  1M        8  in from Main  1         P1
    09:10  2M        8  out to Main   1         P1    formed from 1M
    09:20  3M        8  in from Main  1         P1
    09:25  4M        8  out to Main   1         P1    formed from 3M

    Placed 4 of 4 trains.
    Moved from their usual platforms: 0
    Trips to a siding: 0
    Long layovers at a platform: 0

    """
  expect_result(two_platforms, trains, CommandResult { stdout })
}
