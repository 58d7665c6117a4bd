// How the command takes files that are wrong, damaged or oddly quoted.
import tasks
import server/scenarios { CommandResult, run_command, write_file }
import ./chart
import ./main { expect_result, joining, refusal, with_files }
import ./offer
import ./planner
import ./report
import ./samples { header, small_layout, through_layout }
import ./station_file
import ./timetable_file
import ./turn

test "bad input is refused with its file and line, and no plan" with scenarios {
  with_files(small_layout, "{header}A,arrive,9:00,Main,4,,\nX,depart,9:10,Main,6,A,", () => {
    expect run_command("station trains")
      == refusal("trains:3: the cars don't match: A (4) in, but X (6) out")
    expect run_command("station missing") == refusal("missing: no such file or folder")

    write_file("bare", "lines Main")
    expect run_command("bare trains")
      == refusal("bare: the margin is missing: add a line such as \"margin 90s\"")
    expect run_command("station").exit_code == 2
    expect run_command("--help").stdout.contains("usage")
  })
}

test "a file from a Japanese spreadsheet is read, and its names line up" with scenarios {
  trains = "\u{feff}備考,Train,Time,Event,Line,Cars,Usual,From\r\n"
    + "臨時,あおば１号,９：０５,Arrive,Main,１２,,\r\n"
    + ",,,,,,,\r\n"
    + ",あおば２号,9:15:30,depart,Main,12,,あおば1号\r\n"
  stdout = """
    OCCUPATION
    > arriving   = standing   < departing   ~ moving to or from a siding

            09:00     09:10     09:20
                あおば1号 > あおば2号
    1 (12)  :...>==========<<...:.........
    2 (8)   :.........:.........:.........
    S (8)   :.........:.........:.........

    PLAN
    Time      Train      Cars  Move          Platform  Path  Notes
    09:05     あおば1号    12  in from Main  1         In1
    09:15:30  あおば2号    12  out to Main   1         Out1  formed from あおば1号

    Placed 2 of 2 trains.
    Moved from their usual platforms: 0
    Trips to a siding: 0
    Long layovers at a platform: 0

    """
  expect_result(through_layout, trains, CommandResult { stdout })
}

test "a join whose cars don't add up is refused" with scenarios {
  trains = """
    train,event,time,line,cars,from,usual
    101M,arrive,9:05,Main,4,,1
    103M,arrive,9:10,Main,4,,1
    102M,depart,9:20,Main,9,101M+103M,1
    """
  message = "trains:4: the cars don't match: 101M (4) + 103M (4) in, but 102M (9) out"
  expect_result(through_layout, trains, refusal(message))
}

test "a misspelled section is refused" with scenarios {
  layout = through_layout.replace("via Single", "via Singel")
  trains = """
    train,event,time,line,cars,from,usual
    101M,arrive,9:05,Main,8,,1
    102M,depart,9:15,Main,8,101M,1
    """
  expect_result(layout, trains, refusal("station:11: Singel isn't declared above this line"))
}

fn damaged(text: Str, position: Int, new_byte: u8?) -> Text {
  var bytes = copy text.bytes
  index = position % bytes.size
  if new_byte is some(byte) { bytes[index] = byte } else { bytes.truncate(index) }
  bytes.utf8_lossy()
}

fn plan_or_mistake(layout: Str, trains: Str) -> Text {
  {
    station = station_file.parse(layout)
    plan = planner.make_plan(station, turn.group(timetable_file.parse(trains, station)), 1)
    report.format(plan, chart.Options { width: 60, shows_sections: true }, offer.add_to(plan, 5))
  } catch mistake {
    mistake.message
  }
}

test "damaged input doesn't crash or hang the program" (position: u16, new_byte: u8?) {
  trains = "{header}{joining}"
  _ = tasks.isolated(limits: tasks.Limits { cpu: :total(5s), memory: 1 << 28 }, () => {
    plan_or_mistake(damaged(small_layout, position, new_byte), trains).size
      + plan_or_mistake(small_layout, damaged(trains, position, new_byte)).size
  })
}

const two_platforms = """
  margin 1m
  lines Main
  sections T1 T2
  platform 1 12 cars
  platform 2 12 cars
  path P1 between Main and 1 takes 1m via T1
  path P2 between Main and 2 takes 1m via T2
  """

const stray_quote = "a cell runs on over what looks like another row: look for a stray quote (\")"

test "ditto marks that would swallow trains are refused" with scenarios {
  trains = """
    train,event,time,line,cars,from,usual,notes
    1M,arrive,9:05,Main,8,,1,holiday crew
    2M,depart,9:10,Main,8,1M,1,"
    3M,arrive,9:20,Main,8,,1,holiday crew
    4M,depart,9:25,Main,8,3M,1,"

    """
  expect_result(two_platforms, trains, refusal("trains:3: {stray_quote}"))
}

test "ditto marks that would give one train another's time are refused" with scenarios {
  trains = """
    train,notes,event,time,line,cars,from,usual
    1M,holiday crew,arrive,9:05,Main,8,,1
    2M,",depart,9:10,Main,8,1M,1
    4M,",depart,9:25,Main,8,1M,1

    """
  expect_result(two_platforms, trains, refusal("trains:3: {stray_quote}"))
}

test "ditto marks side by side are refused" with scenarios {
  trains = """
    train,event,time,line,cars,from,usual,crew,stock,notes
    1M,arrive,9:05,Main,8,,1,Minato,E5,holiday
    2M,depart,9:10,Main,8,1M,1,Minato,E5,holiday
    3M,arrive,9:20,Main,8,,1,",","
    4M,depart,9:25,Main,8,3M,1,",","
    """
  expect_result(through_layout, trains, refusal("trains:4: {stray_quote}"))
}

test "a quoted note may have many commas, several lines or a ditto mark" with scenarios {
  trains = """
    train,event,time,line,cars,from,usual,notes
    1M,arrive,9:05,Main,8,,1,"cars 1,2,3,4,5,6,7,8"
    2M,depart,9:10,Main,8,1M,1,"reserved:
    cars 1,2,3,4,5,6,7"
    3M,arrive,9:20,Main,8,,1,"\"\""
    4M,depart,9:25,Main,8,3M,1,"\"\""

    """
  stdout = """
    OCCUPATION
    > arriving   = standing   < departing   ~ moving to or from a siding

            09:00     09:10     09:20
                1M > 2M        3M > 4M
    1 (12)  :...>=====<........>=====<....
    2 (12)  :.........:.........:.........

    PLAN
    Time   Train  Cars  Move          Platform  Path  Notes
    09:05  1M        8  in from Main  1         P1
    09:10  2M        8  out to Main   1         P1    formed from 1M
    09:20  3M        8  in from Main  1         P1
    09:25  4M        8  out to Main   1         P1    formed from 3M

    Placed 4 of 4 trains.
    Moved from their usual platforms: 0
    Trips to a siding: 0
    Long layovers at a platform: 0

    """
  expect_result(two_platforms, trains, CommandResult { stdout })
}
