// These tests run the real main on a simulated machine.
import tasks
import server/scenarios { CommandResult, run_command, start_command, write_file }
import ./samples { header, small_layout, small_station }

const joining = """
  A,arrive,9:00,Main,4,,2
  B,arrive,9:04,Branch,4,,2
  X,depart,9:10,Main,8,A+B,1
  C,arrive,9:06,Main,12,,
  Y,depart,9:14,Main,4,C,
  Z,depart,9:16:30,Main,8,C,

  """

fn with_timetable(rows: Str, scene: fn()) {
  scenarios.run(main, autostart: false, () => {
    write_file("station", small_layout)
    write_file("trains", "{header}{rows}")
    scene()
  })
}

test "a plan is printed for trains that join and divide" with scenarios {
  expected = """
    OCCUPATION
    > arriving   = standing   < departing   ~ moving to or from a siding

            08:40     08:50
    1 (12)  :.........:.........
                               A+B > X
    2 (8)   :.........:........>
    S (8)   :.........:.........

            09:00     09:10
                 C > Y+Z
    1 (12)  :....>========<=<<..
            A+B > X
    2 (8)   ===>======<.........
    S (8)   :.........:.........

    PLAN
    Time      Train  Cars  Move            Platform  Path  Notes
    09:00     A         4  in from Main    2         M2
    09:04     B         4  in from Branch  2         B2    joins 4 cars
    09:06     C        12  in from Main    1         M1
    09:10     X         8  out to Main     2         M2    formed from A+B, MOVED from platform 1
    09:14     Y         4  out to Main     1         M1    formed from C, leaves 8 cars behind
    09:16:30  Z         8  out to Main     1         M1    formed from C

    Placed 6 of 6 trains.
    Moved from their usual platforms: 1
    Trips to a siding: 0
    Long layovers at a platform: 0

    """
  with_timetable(joining, () => {
    expect run_command("station trains --width 20") == CommandResult { stdout: expected }
  })
}

test "a long layover's trip to the siding is in the plan" with scenarios {
  with_timetable("A,arrive,9:00,Main,8,,\nX,depart,10:00,Main,8,A,", () => {
    output = run_command("station trains").stdout
    expect output.contains("09:02  A > X     8  out to S      1         1S    to siding\n")
    expect output.contains("09:58  A > X     8  in from S     1         1S    from siding\n")
    expect output.contains("Trips to a siding: 1\n")
  })
}

test "a train that doesn't fit is listed, and the exit code is 1" with scenarios {
  with_timetable("{joining}D,arrive,9:08,Main,10,,\nW,depart,9:20,Main,10,D,", () => {
    result = run_command("station trains")
    expect result.exit_code == 1
    expect result.stdout.contains("LEFT OUT\nD > W (09:08-09:20)\n")
    expect result.stdout.contains("without:\n    C > Y+Z (09:06-09:16:30)\n")
    expect result.stdout.contains("Placed 6 of 8 trains.")
  })
}

test "an empty timetable has an empty plan" with scenarios {
  with_timetable("", () => {
    result = run_command("station trains")
    expect result.exit_code == 0 and result.stdout.contains("Placed 0 of 0 trains.")
  })
}

const single_track = """
  margin 1m
  lines Main Branch
  sections MainIn MainOut Single
  platform 1 10 cars
  path In from Main to 1 takes 60s via MainIn
  path Out from 1 to Main takes 60s via MainOut
  path B between Branch and 1 takes 60s via Single

  """

// 301M clears the single track at 9:11, just as 302M would enter it.
const head_on = """
  101M,arrive,9:05,Main,8,,1
  301M,depart,9:10,Branch,4,101M,1
  302M,arrive,9:12,Branch,4,,1
  102M,depart,9:20,Main,8,101M+302M,1
  """

fn run_at(layout: Str, rows: Str) -> CommandResult {
  write_file("station", layout)
  write_file("trains", "{header}{rows}")
  run_command("station trains --width 30")
}

test "two trains of a turn that share no car aren't sent head-on" with scenarios {
  scenarios.run(main, autostart: false, () => {
    result = run_at(single_track, head_on)
    expect result.exit_code == 1 and result.stdout.contains("Placed 0 of 4 trains.")
  })
}

fn refusal(message: Str) -> CommandResult {
  CommandResult { exit_code: 2, stderr: "platform-plan: {message}\n" }
}

test "bad input is refused with its file and line, and no plan" with scenarios {
  with_timetable("A,arrive,9:00,Main,4,,\nX,depart,9:10,Main,6,A,", () => {
    expect run_command("station trains")
      == refusal("trains:3: the cars don't match: A (4) in, but X (6) out")
    expect run_command("station missing") == refusal("missing: no such file or folder")

    write_file("bare", "lines Main")
    expect run_command("bare trains")
      == refusal("bare: the margin is missing: add a line such as \"margin 90s\"")
    expect run_command("station").exit_code == 2
    expect run_command("--help").stdout.contains("usage")
  })
}

fn damaged(text: Str, position: Int, new_byte: u8?) -> Text {
  var bytes = copy text.bytes
  index = position % bytes.size
  if new_byte is some(byte) { bytes[index] = byte } else { bytes.truncate(index) }
  bytes.utf8_lossy()
}

fn plan_or_mistake(layout: Str, trains: Str) -> Text {
  {
    station = station_file.parse(layout)
    plan = planner.make_plan(station, turn.group(timetable.parse(trains, station)), 1)
    report.format(plan, chart.Options { width: 60, shows_sections: true })
  } catch mistake {
    mistake.message
  }
}

test "damaged input doesn't crash or hang the program" (position: u16, new_byte: u8?) {
  trains = "{header}{joining}"
  _ = tasks.isolated(limits: tasks.Limits { cpu: :total(5s), memory: 1 << 28 }, () => {
    plan_or_mistake(damaged(small_layout, position, new_byte), trains).size
      + plan_or_mistake(small_layout, damaged(trains, position, new_byte)).size
  })
}

test "a reader that goes away ends the tool with 141" with scenarios {
  with_timetable(joining, () => {
    process = start_command("station trains")
    process.close_output()
    expect process.wait_for_exit(1m) == 141
  })
}
