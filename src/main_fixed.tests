// What the command prints for trains whose platforms have been announced.
import server/scenarios { CommandResult }
import ./main { expect_result, refusal }
import ./samples { fixed_header, holiday_layout }

test "a fixed train takes its platform, though another is listed first" with scenarios {
  rows = """
    9001M,arrive,9:05,Main,8,,,3
    9002M,depart,9:15,Main,8,9001M,,
    9003M,arrive,9:10,Main,8,,,
    9004M,depart,9:25,Main,8,9003M,,
    """
  stdout = """
    OCCUPATION
    > arriving   = standing   < departing   ~ moving to or from a siding

            09:00     09:10     09:20
                     9003M > 9004M
    1 (12)  :........>===============<....
    2 (8)   :.........:.........:.........
                9001M > 9002M
    3 (8)   :...>==========<....:.........
    S (12)  :.........:.........:.........

    PLAN
    Time   Train  Cars  Move          Platform  Path  Notes
    09:05  9001M     8  in from Main  3         In3
    09:10  9003M     8  in from Main  1         In1
    09:15  9002M     8  out to Main   3         Out3  formed from 9001M
    09:25  9004M     8  out to Main   1         Out1  formed from 9003M

    Placed 4 of 4 trains.
    Moved from their usual platforms: 0
    Trips to a siding: 0
    Long layovers at a platform: 0

    """
  expect_result(holiday_layout(3), fixed_header + rows, CommandResult { stdout })
}

test "a regular turn moves to make room for a fixed train" with scenarios {
  rows = """
    101M,arrive,9:05,Main,8,,2,
    102M,depart,9:15,Main,8,101M,2,
    9001M,arrive,9:08,Main,8,,,
    9002M,depart,9:20,Main,8,9001M,,2
    """
  stdout = """
    OCCUPATION
    > arriving   = standing   < departing   ~ moving to or from a siding

            09:00     09:10     09:20
                101M > 102M
    1 (12)  :...>==========<....:.........
                   9001M > 9002M
    2 (8)   :......>============<.........
    3 (8)   :.........:.........:.........
    S (12)  :.........:.........:.........

    PLAN
    Time   Train  Cars  Move          Platform  Path  Notes
    09:05  101M      8  in from Main  1         In1   MOVED from platform 2
    09:08  9001M     8  in from Main  2         In2
    09:15  102M      8  out to Main   1         Out1  formed from 101M, MOVED from platform 2
    09:20  9002M     8  out to Main   2         Out2  formed from 9001M

    Placed 4 of 4 trains.
    Moved from their usual platforms: 2
    Trips to a siding: 0
    Long layovers at a platform: 0

    """
  expect_result(holiday_layout(3), fixed_header + rows, CommandResult { stdout })
}

test "a turn goes by a siding between its fixed platforms, and is noted as moved" with scenarios {
  rows = """
    101M,arrive,9:05,Main,8,,1,1
    102M,depart,9:25,Main,8,101M,1,3
    """
  stdout = """
    OCCUPATION
    > arriving   = standing   < departing   ~ moving to or from a siding

            09:00     09:10     09:20
                101M > 102M
    1 (12)  :...>===~~:.........:.........
    2 (8)   :.........:.........:.........
                                101M > 102M
    3 (8)   :.........:.........~~===<....
                    101M > 102M
    S (12)  :.......~~==========~~........

    PLAN
    Time   Train        Cars  Move          Platform  Path  Notes
    09:05  101M            8  in from Main  1         In1
    09:08  101M > 102M     8  out to S      1         Y1    to siding
    09:22  101M > 102M     8  in from S     3         Y3    from siding
    09:25  102M            8  out to Main   3         Out3  formed from 101M, MOVED from platform 1

    Placed 2 of 2 trains.
    Moved from their usual platforms: 1
    Trips to a siding: 1
    Long layovers at a platform: 0

    """
  expect_result(holiday_layout(3), fixed_header + rows, CommandResult { stdout })
}

test "a train that's fixed to a siding is refused" with scenarios {
  rows = "9001M,arrive,9:05,Main,8,,,S\n9002M,depart,9:15,Main,8,9001M,,"
  message = "trains:2: \"S\" isn't one of the station's platforms, as \"fixed\" has to be"
  expect_result(holiday_layout(3), fixed_header + rows, refusal(message))
}

test "a turn that can't have its fixed platforms is told why" with scenarios {
  rows = """
    101M,arrive,9:02,Main,8,,3,
    102M,depart,9:12,Main,8,101M,3,
    9001M,arrive,9:05,Main,6,,,
    9003M,arrive,9:09,Main,4,,,
    9002M,depart,9:15,Main,10,9001M+9003M,,2
    9301D,arrive,9:07,Branch,4,,,1
    9302D,depart,9:14,Branch,4,9301D,,1
    9303D,arrive,9:18,Branch,2,,,
    9304D,depart,9:28,Branch,2,9303D,,3
    """
  stdout = """
    OCCUPATION
    > arriving   = standing   < departing   ~ moving to or from a siding

            09:00     09:10     09:20
    1 (12)  :.........:.........:.........
    2 (8)   :.........:.........:.........
             101M > 102M
    3 (8)   :>==========<.......:.........
    S (12)  :.........:.........:.........

    PLAN
    Time   Train  Cars  Move          Platform  Path  Notes
    09:02  101M      8  in from Main  3         In3
    09:12  102M      8  out to Main   3         Out3  formed from 101M

    LEFT OUT
    9001M+9003M > 9002M (09:05-09:15)
      9002M is fixed to platform 2, which is too short for 10 cars.

    9301D > 9302D (09:07-09:14)
      9301D is fixed to platform 1, which has no path from Branch.

    9303D > 9304D (09:18-09:28)
      9304D is fixed to platform 3, which has no path to Branch.

    Placed 2 of 9 trains.
    Moved from their usual platforms: 0
    Trips to a siding: 0
    Long layovers at a platform: 0

    """
  expect_result(holiday_layout(3), fixed_header + rows, CommandResult { exit_code: 1, stdout })
}

test "a fixed extra turn is kept before a larger one that isn't fixed" with scenarios {
  rows = """
    9001M,arrive,9:05,Main,12,,,
    9002M,depart,9:15,Main,8,9001M,,
    9004M,depart,9:20,Main,4,9001M,,
    9005M,arrive,9:05,Main,8,,,2
    9006M,depart,9:25,Main,8,9005M,,
    """
  stdout = """
    OCCUPATION
    > arriving   = standing   < departing   ~ moving to or from a siding

            09:00     09:10     09:20
    1 (12)  :.........:.........:.........
                9005M > 9006M
    2 (8)   :...>====================<....
    3 (8)   :.........:.........:.........
    S (12)  :.........:.........:.........

    PLAN
    Time   Train  Cars  Move          Platform  Path  Notes
    09:05  9005M     8  in from Main  2         In2
    09:25  9006M     8  out to Main   2         Out2  formed from 9005M

    LEFT OUT
    9001M > 9002M+9004M (09:05-09:20)
      These can't all fit, whichever platforms, paths and sidings they take:
        9001M > 9002M+9004M (09:05-09:20)
        9005M > 9006M (09:05-09:25)
      It would fit into this plan without:
        9005M > 9006M (09:05-09:25)

    Placed 2 of 5 trains.
    Moved from their usual platforms: 0
    Trips to a siding: 0
    Long layovers at a platform: 0

    """
  expect_result(holiday_layout(3), fixed_header + rows, CommandResult { exit_code: 1, stdout })
}

test "a fixed regular turn is kept before a larger one that isn't fixed" with scenarios {
  rows = """
    101M,arrive,9:05,Main,12,,1,
    102M,depart,9:15,Main,8,101M,1,
    104M,depart,9:20,Main,4,101M,1,
    105M,arrive,9:05,Main,8,,2,
    106M,depart,9:25,Main,8,105M,2,2
    """
  stdout = """
    OCCUPATION
    > arriving   = standing   < departing   ~ moving to or from a siding

            09:00     09:10     09:20
    1 (12)  :.........:.........:.........
                105M > 106M
    2 (8)   :...>====================<....
    3 (8)   :.........:.........:.........
    S (12)  :.........:.........:.........

    PLAN
    Time   Train  Cars  Move          Platform  Path  Notes
    09:05  105M      8  in from Main  2         In2
    09:25  106M      8  out to Main   2         Out2  formed from 105M

    LEFT OUT
    101M > 102M+104M (09:05-09:20, regular)
      These can't all fit, whichever platforms, paths and sidings they take:
        101M > 102M+104M (09:05-09:20, regular)
        105M > 106M (09:05-09:25, regular)
      It would fit into this plan without:
        105M > 106M (09:05-09:25, regular)

    Placed 2 of 5 trains.
    Moved from their usual platforms: 0
    Trips to a siding: 0
    Long layovers at a platform: 0

    """
  expect_result(holiday_layout(3), fixed_header + rows, CommandResult { exit_code: 1, stdout })
}

test "the turn with fewer fixed trains is left out, and its offer keeps its platform"
    with scenarios {
  rows = """
    9001M,arrive,9:04,Main,8,,,3
    9002M,depart,9:20,Main,8,9001M,,
    9003M,arrive,9:08,Main,12,,,1
    9004M,depart,9:20,Main,12,9003M,,1
    """
  stdout = """
    OCCUPATION
    > arriving   = standing   < departing   ~ moving to or from a siding

            09:00     09:10     09:20
                   9003M > 9004M
    1 (12)  :......>============<.........
    2 (8)   :.........:.........:.........
    3 (8)   :.........:.........:.........
    S (12)  :.........:.........:.........

    PLAN
    Time   Train  Cars  Move          Platform  Path  Notes
    09:08  9003M    12  in from Main  1         In1
    09:20  9004M    12  out to Main   1         Out1  formed from 9003M

    LEFT OUT
    9001M > 9002M (09:04-09:20)
      These can't all fit, whichever platforms, paths and sidings they take:
        9001M > 9002M (09:04-09:20)
        9003M > 9004M (09:08-09:20)
      It would fit into this plan without:
        9003M > 9004M (09:08-09:20)

    OFFERS
    9001M > 9002M (09:04-09:20)
      Time   Train  Cars  Move          Platform  Path  Notes
      09:04  9001M     8  in from Main  3         In3
      09:22  9002M     8  out to Main   3         Out3  formed from 9001M, 2 min later than 09:20

    Placed 2 of 4 trains.
    Moved from their usual platforms: 0
    Trips to a siding: 0
    Long layovers at a platform: 0
    Left-out turns with an offer: 1 of 1

    """
  expect_result(
    holiday_layout(3),
    fixed_header + rows,
    CommandResult { exit_code: 1, stdout },
    "--width 30 --offer 5",
  )
}
