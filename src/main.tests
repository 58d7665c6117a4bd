// These tests run the real main on a simulated machine. So do those in main_*.tests, which each
// take one topic and share the helpers here.
import server/scenarios { CommandResult, run_command, start_command, write_file }
import ./samples { header, small_layout }

// Plays the scene on a machine that has these two files, as "station" and "trains".
pub fn with_files(layout: Str, trains: Str, scene: fn()) {
  scenarios.run(main, autostart: false, () => {
    write_file("station", layout)
    write_file("trains", trains)
    scene()
  })
}

// The chart's pages are narrow by default, to keep the expected reports short.
pub fn expect_result(
  layout: Str,
  trains: Str,
  expected: CommandResult,
  options: Str = "--width 30",
) {
  with_files(layout, trains, () => { expect run_command("station trains {options}") == expected })
}

pub fn refusal(message: Str) -> CommandResult {
  CommandResult { exit_code: 2, stderr: "platform-plan: {message}\n" }
}

pub const joining = """
  A,arrive,9:00,Main,4,,2
  B,arrive,9:04,Branch,4,,2
  X,depart,9:10,Main,8,A+B,1
  C,arrive,9:06,Main,12,,
  Y,depart,9:14,Main,4,C,
  Z,depart,9:16:30,Main,8,C,

  """

test "a plan is printed for trains that join and divide" with scenarios {
  expected = """
    OCCUPATION
    > arriving   = standing   < departing   ~ moving to or from a siding

            08:40     08:50
    1 (12)  :.........:.........
                               A+B > X
    2 (8)   :.........:........>
    S (8)   :.........:.........

            09:00     09:10
                 C > Y+Z
    1 (12)  :....>========<=<<..
            A+B > X
    2 (8)   ===>======<.........
    S (8)   :.........:.........

    PLAN
    Time      Train  Cars  Move            Platform  Path  Notes
    09:00     A         4  in from Main    2         M2
    09:04     B         4  in from Branch  2         B2    joins 4 cars
    09:06     C        12  in from Main    1         M1
    09:10     X         8  out to Main     2         M2    formed from A+B, MOVED from platform 1
    09:14     Y         4  out to Main     1         M1    formed from C, leaves 8 cars behind
    09:16:30  Z         8  out to Main     1         M1    formed from C

    Placed 6 of 6 trains.
    Moved from their usual platforms: 1
    Trips to a siding: 0
    Long layovers at a platform: 0

    """
  with_files(small_layout, header + joining, () => {
    expect run_command("station trains --width 20") == CommandResult { stdout: expected }
  })
}

test "a long layover's trip to the siding is in the plan" with scenarios {
  with_files(small_layout, "{header}A,arrive,9:00,Main,8,,\nX,depart,10:00,Main,8,A,", () => {
    output = run_command("station trains").stdout
    expect output.contains("09:02  A > X     8  out to S      1         1S    to siding\n")
    expect output.contains("09:58  A > X     8  in from S     1         1S    from siding\n")
    expect output.contains("Trips to a siding: 1\n")
  })
}

test "a train that doesn't fit is listed, and the exit code is 1" with scenarios {
  with_files(
    small_layout,
    "{header}{joining}D,arrive,9:08,Main,10,,\nW,depart,9:20,Main,10,D,",
    () => {
      result = run_command("station trains")
      expect result.exit_code == 1
      expect result.stdout.contains("LEFT OUT\nD > W (09:08-09:20)\n")
      expect result.stdout.contains("without:\n    C > Y+Z (09:06-09:16:30)\n")
      expect result.stdout.contains("Placed 6 of 8 trains.")
    },
  )
}

test "an empty timetable has an empty plan" with scenarios {
  with_files(small_layout, header, () => {
    result = run_command("station trains")
    expect result.exit_code == 0 and result.stdout.contains("Placed 0 of 0 trains.")
  })
}

test "a reader that goes away ends the tool with 141" with scenarios {
  with_files(small_layout, header + joining, () => {
    process = start_command("station trains")
    process.close_output()
    expect process.wait_for_exit(1m) == 141
  })
}
