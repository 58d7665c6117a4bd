// These tests run the real main on a simulated machine. So do those in main_*.tests, which each
// take one topic and share the helpers here.
import server/scenarios { CommandResult, run_command, start_command, write_file }
import ./samples { header, small_layout, through_layout }

// Plays the scene on a machine that has these two files, as "station" and "trains".
pub fn with_files(layout: Str, trains: Str, scene: fn()) {
  scenarios.run(main, autostart: false, () => {
    write_file("station", layout)
    write_file("trains", trains)
    scene()
  })
}

// The chart's pages are narrow by default, to keep the expected reports short.
pub fn expect_result(
  layout: Str,
  trains: Str,
  expected: CommandResult,
  options: Str = "--width 30",
) {
  with_files(layout, trains, () => { expect run_command("station trains {options}") == expected })
}

pub fn refusal(message: Str) -> CommandResult {
  CommandResult { exit_code: 2, stderr: "platform-plan: {message}\n" }
}

pub const joining = """
  A,arrive,9:00,Main,4,,2
  B,arrive,9:04,Branch,4,,2
  X,depart,9:10,Main,8,A+B,1
  C,arrive,9:06,Main,12,,
  Y,depart,9:14,Main,4,C,
  Z,depart,9:16:30,Main,8,C,

  """

test "a plan is printed for trains that join and divide" with scenarios {
  expected = """
    OCCUPATION
    > arriving   = standing   < departing   ~ moving to or from a siding

            08:40     08:50
    1 (12)  :.........:.........
                               A+B > X
    2 (8)   :.........:........>
    S (8)   :.........:.........

            09:00     09:10
                 C > Y+Z
    1 (12)  :....>========<=<<..
            A+B > X
    2 (8)   ===>======<.........
    S (8)   :.........:.........

    PLAN
    Time      Train  Cars  Move            Platform  Path  Notes
    09:00     A         4  in from Main    2         M2
    09:04     B         4  in from Branch  2         B2    joins 4 cars
    09:06     C        12  in from Main    1         M1
    09:10     X         8  out to Main     2         M2    formed from A+B, MOVED from platform 1
    09:14     Y         4  out to Main     1         M1    formed from C, leaves 8 cars behind
    09:16:30  Z         8  out to Main     1         M1    formed from C

    Placed 6 of 6 trains.
    Moved from their usual platforms: 1
    Trips to a siding: 0
    Long layovers at a platform: 0

    """
  with_files(small_layout, header + joining, () => {
    expect run_command("station trains --width 20") == CommandResult { stdout: expected }
  })
}

test "a long layover's trip to the siding is in the plan" with scenarios {
  with_files(small_layout, "{header}A,arrive,9:00,Main,8,,\nX,depart,10:00,Main,8,A,", () => {
    output = run_command("station trains").stdout
    expect output.contains("09:02  A > X     8  out to S      1         1S    to siding\n")
    expect output.contains("09:58  A > X     8  in from S     1         1S    from siding\n")
    expect output.contains("Trips to a siding: 1\n")
  })
}

test "a train that doesn't fit is listed, and the exit code is 1" with scenarios {
  with_files(
    small_layout,
    "{header}{joining}D,arrive,9:08,Main,10,,\nW,depart,9:20,Main,10,D,",
    () => {
      result = run_command("station trains")
      expect result.exit_code == 1
      expect result.stdout.contains("LEFT OUT\nD > W (09:08-09:20)\n")
      expect result.stdout.contains("without:\n    C > Y+Z (09:06-09:16:30)\n")
      expect result.stdout.contains("Placed 6 of 8 trains.")
    },
  )
}

test "the chart shows the sections, and a platform that a trip runs through" with scenarios {
  trains = """
    train,event,time,line,cars,from,usual
    101M,arrive,9:02,Main,8,,1
    102M,depart,9:40,Main,8,101M,1
    301D,arrive,9:04,Branch,4,,2
    302D,depart,9:10,Branch,4,301D,2
    """
  stdout = """
    OCCUPATION
    > arriving   = standing   < departing   ~ moving to or from a siding

            09:00     09:10     09:20     09:30     09:40     09:50
             101M > 102M                       101M > 102M
    1 (12)  :>==========~~~.....:.........:....~~===<.........:.........
              301D > 302D
    2 (8)   :.>>======<<~~~.....:.........:....~~...:.........:.........
                        101M > 102M
    S (8)   :.........:.~~~====================~~...:.........:.........
    In      :>........:.........:.........:.........:.........:.........
    Out     :.........:.........:.........:.........<.........:.........
    Single  :.>>......<<........:.........:.........:.........:.........
    Yard    :.........:.~~~.....:.........:....~~...:.........:.........

    PLAN
    Time      Train        Cars  Move            Platform  Path  Notes
    09:02     101M            8  in from Main    1         In1
    09:04     301D            4  in from Branch  2         B2
    09:10     302D            4  out to Branch   2         B2    formed from 301D
    09:12:30  101M > 102M     8  out to S        1         Y1    to siding
    09:37     101M > 102M     8  in from S       1         Y1    from siding
    09:40     102M            8  out to Main     1         Out1  formed from 101M

    Placed 4 of 4 trains.
    Moved from their usual platforms: 0
    Trips to a siding: 1
    Long layovers at a platform: 0

    """
  expect_result(through_layout, trains, CommandResult { stdout }, "--sections")
}

test "a first fit says that there may be room" with scenarios {
  trains = """
    train,event,time,line,cars,from,usual
    101M,arrive,9:05,Main,8,,1
    102M,depart,9:15,Main,8,101M,1
    9001M,arrive,9:10,Main,12,,
    9002M,depart,9:20,Main,12,9001M,
    """
  stdout = """
    OCCUPATION
    > arriving   = standing   < departing   ~ moving to or from a siding

            09:00     09:10     09:20
                101M > 102M
    1 (12)  :...>==========<....:.........
    2 (8)   :.........:.........:.........
    S (8)   :.........:.........:.........

    PLAN
    Time   Train  Cars  Move          Platform  Path  Notes
    09:05  101M      8  in from Main  1         In1
    09:15  102M      8  out to Main   1         Out1  formed from 101M

    LEFT OUT
    9001M > 9002M (09:10-09:20)
      No room was found, though there may be some. A higher --effort searches longer.
      It would fit into this plan without:
        101M > 102M (09:05-09:15, regular)

    Placed 2 of 4 trains.
    Moved from their usual platforms: 0
    Trips to a siding: 0
    Long layovers at a platform: 0

    """
  expect_result(
    through_layout,
    trains,
    CommandResult { exit_code: 1, stdout },
    "--effort 0 --width 30",
  )
}

test "0:05 and 24:05 are a day apart, and the chart skips the time between" with scenarios {
  trains = """
    train,event,time,line,cars,from,usual
    1M,arrive,0:05,Main,12,,1
    2M,depart,0:15,Main,12,1M,1
    3M,arrive,23:55,Main,12,,1
    4M,depart,24:15,Main,12,3M,1
    """
  stdout = """
    OCCUPATION
    > arriving   = standing   < departing   ~ moving to or from a siding

            00:00     00:10
                1M > 2M
    1 (12)  :...>==========<....
    2 (8)   :.........:.........
    S (8)   :.........:.........

            23:40     23:50
                          3M > 4M
    1 (12)  :.........:...>=====
    2 (8)   :.........:.........
    S (8)   :.........:.........

            24:00     24:10
            3M > 4M
    1 (12)  ===============<....
    2 (8)   :.........:.........
    S (8)   :.........:.........

    PLAN
    Time   Train  Cars  Move          Platform  Path  Notes
    00:05  1M       12  in from Main  1         In1
    00:15  2M       12  out to Main   1         Out1  formed from 1M
    23:55  3M       12  in from Main  1         In1
    24:15  4M       12  out to Main   1         Out1  formed from 3M

    Placed 4 of 4 trains.
    Moved from their usual platforms: 0
    Trips to a siding: 0
    Long layovers at a platform: 0

    """
  expect_result(through_layout, trains, CommandResult { stdout }, "--width 20")
}

test "turns that couldn't run in an empty station are told why" with scenarios {
  trains = """
    train,event,time,line,cars,from,usual
    9001M,arrive,9:05,Main,8,,
    9003M,arrive,9:10,Main,6,,
    9002M,depart,9:20,Main,14,9001M+9003M,
    9005M,arrive,9:30,Main,10,,
    9302M,depart,9:40,Branch,10,9005M,
    """
  stdout = """
    OCCUPATION
    > arriving   = standing   < departing   ~ moving to or from a siding

    PLAN
    Time  Train  Cars  Move  Platform  Path  Notes

    LEFT OUT
    9001M+9003M > 9002M (09:05-09:20)
      No platform is long enough for 14 cars.

    9005M > 9302M (09:30-09:40)
      9302M has no path to Branch from a platform for 10 cars.

    Placed 0 of 5 trains.
    Moved from their usual platforms: 0
    Trips to a siding: 0
    Long layovers at a platform: 0

    """
  expect_result(through_layout, trains, CommandResult { exit_code: 1, stdout }, "")
}

test "an empty timetable has an empty plan" with scenarios {
  with_files(small_layout, header, () => {
    result = run_command("station trains")
    expect result.exit_code == 0 and result.stdout.contains("Placed 0 of 0 trains.")
  })
}

test "a reader that goes away ends the tool with 141" with scenarios {
  with_files(small_layout, header + joining, () => {
    process = start_command("station trains")
    process.close_output()
    expect process.wait_for_exit(1m) == 141
  })
}
