// What the command prints for turns whose own moves have to keep the margin.
import server/scenarios { CommandResult }
import ./main { expect_result }
import ./samples { header }

const single_track = """
  margin 1m
  lines Main Branch
  sections MainIn MainOut Single
  platform 1 10 cars
  path In from Main to 1 takes 60s via MainIn
  path Out from 1 to Main takes 60s via MainOut
  path B between Branch and 1 takes 60s via Single

  """

// 301M clears the single track at 9:11, just as 302M would enter it.
const head_on = """
  101M,arrive,9:05,Main,8,,1
  301M,depart,9:10,Branch,4,101M,1
  302M,arrive,9:12,Branch,4,,1
  102M,depart,9:20,Main,8,101M+302M,1
  """

test "two trains of a turn that share no car aren't sent head-on" with scenarios {
  stdout = """
    OCCUPATION
    > arriving   = standing   < departing   ~ moving to or from a siding

    PLAN
    Time  Train  Cars  Move  Platform  Path  Notes

    LEFT OUT
    101M > 301M > 302M > 102M (09:05-09:20, regular)
      Even in an empty station, its trains can't keep the margin from each other.

    Placed 0 of 4 trains.
    Moved from their usual platforms: 0
    Trips to a siding: 0
    Long layovers at a platform: 0

    """
  expect_result(single_track, header + head_on, CommandResult { exit_code: 1, stdout })
}

test "a gap of exactly the margin is enough within a turn" with scenarios {
  stdout = """
    OCCUPATION
    > arriving   = standing   < departing   ~ moving to or from a siding

            09:00     09:10     09:20
                101M > 301M > 302M > 102M
    1 (10)  :...>=====<=>=======<.........

    PLAN
    Time   Train  Cars  Move            Platform  Path  Notes
    09:05  101M      8  in from Main    1         In
    09:10  301M      4  out to Branch   1         B     formed from 101M, leaves 4 cars behind
    09:13  302M      4  in from Branch  1         B     joins 4 cars
    09:20  102M      8  out to Main     1         Out   formed from 101M+302M

    Placed 4 of 4 trains.
    Moved from their usual platforms: 0
    Trips to a siding: 0
    Long layovers at a platform: 0

    """
  expect_result(single_track, header + head_on.replace("9:12", "9:13"), CommandResult { stdout })
}

test "a train takes another path to keep the margin within its turn" with scenarios {
  layout = single_track + "sections Loop\npath L from Branch to 1 takes 60s via Loop"
  stdout = """
    OCCUPATION
    > arriving   = standing   < departing   ~ moving to or from a siding

            09:00     09:10     09:20
                101M > 301M > 302M > 102M
    1 (10)  :...>=====<>========<.........

    PLAN
    Time   Train  Cars  Move            Platform  Path  Notes
    09:05  101M      8  in from Main    1         In
    09:10  301M      4  out to Branch   1         B     formed from 101M, leaves 4 cars behind
    09:12  302M      4  in from Branch  1         L     joins 4 cars
    09:20  102M      8  out to Main     1         Out   formed from 101M+302M

    Placed 4 of 4 trains.
    Moved from their usual platforms: 0
    Trips to a siding: 0
    Long layovers at a platform: 0

    """
  expect_result(layout, header + head_on, CommandResult { stdout })
}

test "trains that join take another platform to keep the margin" with scenarios {
  layout = """
    margin 1m
    lines Main Branch
    sections MainIn MainOut Single North
    platform 1 10 cars
    platform 2 10 cars
    path In1 from Main to 1 takes 60s via MainIn North
    path B1 from Branch to 1 takes 60s via Single North
    path Out1 from 1 to Main takes 60s via North MainOut
    path In2 from Main to 2 takes 60s via MainIn North
    path B2 from Branch to 2 takes 60s via Single
    path Out2 from 2 to Main takes 60s via North MainOut
    """
  rows = """
    305M,arrive,9:05,Branch,4,,1
    107M,arrive,9:06,Main,6,,1
    108M,depart,9:15,Main,10,305M+107M,1
    """
  stdout = """
    OCCUPATION
    > arriving   = standing   < departing   ~ moving to or from a siding

            09:00     09:10     09:20
    1 (10)  :.........:.........:.........
                305M+107M > 108M
    2 (10)  :...>>=========<....:.........

    PLAN
    Time   Train  Cars  Move            Platform  Path  Notes
    09:05  305M      4  in from Branch  2         B2    MOVED from platform 1
    09:06  107M      6  in from Main    2         In2   joins 4 cars, MOVED from platform 1
    09:15  108M     10  out to Main     2         Out2  formed from 305M+107M, MOVED from platform 1

    Placed 3 of 3 trains.
    Moved from their usual platforms: 3
    Trips to a siding: 0
    Long layovers at a platform: 0

    """
  expect_result(layout, header + rows, CommandResult { stdout })
}

test "trains that have a car in common need no margin" with scenarios {
  layout = single_track.replace("margin 1m", "margin 3m")
  rows = """
    301D,arrive,9:05,Branch,2,,1
    302D,depart,9:06,Branch,2,301D,1
    """
  stdout = """
    OCCUPATION
    > arriving   = standing   < departing   ~ moving to or from a siding

            09:00     09:10     09:20
                301D > 302D
    1 (10)  :...>=<...:.........:.........

    PLAN
    Time   Train  Cars  Move            Platform  Path  Notes
    09:05  301D      2  in from Branch  1         B
    09:06  302D      2  out to Branch   1         B     formed from 301D

    Placed 2 of 2 trains.
    Moved from their usual platforms: 0
    Trips to a siding: 0
    Long layovers at a platform: 0

    """
  expect_result(layout, header + rows, CommandResult { stdout })
}

test "two portions keep the margin even with another between them" with scenarios {
  layout = single_track.replace("margin 1m", "margin 3m")
  rows = """
    101M,arrive,9:05,Main,10,,1
    301M,depart,9:10,Branch,2,101M,1
    102M,depart,9:11,Main,6,101M,1
    303M,depart,9:13,Branch,2,101M,1
    """
  stdout = """
    OCCUPATION
    > arriving   = standing   < departing   ~ moving to or from a siding

    PLAN
    Time  Train  Cars  Move  Platform  Path  Notes

    LEFT OUT
    101M > 301M+102M+303M (09:05-09:13, regular)
      Even in an empty station, its trains can't keep the margin from each other.

    Placed 0 of 4 trains.
    Moved from their usual platforms: 0
    Trips to a siding: 0
    Long layovers at a platform: 0

    """
  expect_result(layout, header + rows, CommandResult { exit_code: 1, stdout })
}

test "a trip to a siding keeps the margin from the trains that it shares no car with"
    with scenarios {
  layout = """
    margin 2m
    dwell 1m
    layover 15m
    lines Main Branch
    sections MainIn MainOut Single
    platform 1 10 cars
    siding S 10 cars
    path In from Main to 1 takes 60s via MainIn
    path Out from 1 to Main takes 60s via MainOut
    path B between Branch and 1 takes 60s via Single
    path 1-S between 1 and S takes 60s via Single
    """
  rows = """
    101M,arrive,9:02,Main,8,,1
    301M,depart,9:04,Branch,4,101M,1
    302M,arrive,9:24,Branch,4,,1
    102M,depart,9:27,Main,8,101M+302M,1
    """
  stdout = """
    OCCUPATION
    > arriving   = standing   < departing   ~ moving to or from a siding

            09:00     09:10     09:20
                                101M > 301M > 302M > 102M
             101M > 301M > 302M > 102M
    1 (10)  :>==<==~..:.........~==>===<..
                   101M > 301M > 302M > 102M
    S (10)  :......~============~.........

    PLAN
    Time   Train                      Cars  Move            Platform  Path  Notes
    09:02  101M                          8  in from Main    1         In
    09:04  301M                          4  out to Branch   1         B     formed from 101M, leaves 4 cars behind
    09:07  101M > 301M > 302M > 102M     4  out to S        1         1-S   to siding
    09:21  101M > 301M > 302M > 102M     4  in from S       1         1-S   from siding
    09:24  302M                          4  in from Branch  1         B     joins 4 cars
    09:27  102M                          8  out to Main     1         Out   formed from 101M+302M

    Placed 4 of 4 trains.
    Moved from their usual platforms: 0
    Trips to a siding: 1
    Long layovers at a platform: 0

    """
  expect_result(layout, header + rows, CommandResult { stdout })
}

test "the margin isn't blamed for a turn that wouldn't fit without it" with scenarios {
  rows = """
    101M,arrive,9:05,Main,8,,1
    301M,depart,9:10,Branch,4,101M,1
    303M,depart,9:10:30,Branch,4,101M,1
    """
  stdout = """
    OCCUPATION
    > arriving   = standing   < departing   ~ moving to or from a siding

    PLAN
    Time  Train  Cars  Move  Platform  Path  Notes

    LEFT OUT
    101M > 301M+303M (09:05-09:10:30, regular)
      Even in an empty station, its cars can't get from each of its trains to the next in time.

    Placed 0 of 3 trains.
    Moved from their usual platforms: 0
    Trips to a siding: 0
    Long layovers at a platform: 0

    """
  expect_result(single_track, header + rows, CommandResult { exit_code: 1, stdout })
}
