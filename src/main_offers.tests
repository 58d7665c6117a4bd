// What the command prints with --offer.
import server/scenarios { CommandResult, run_command }
import ./main { joining, refusal, with_files }
import ./samples { header, holiday_layout, small_layout }

// The report has just `offers` and `count` more than it has without the option.
fn expect_offers(layout: Str, trains: Str, minutes: Int, offers: Str, count: Str) {
  with_files(layout, trains, () => {
    plain = run_command("station trains --width 30")
    expect plain.exit_code == 1
    stdout = plain.stdout.replace("\nPlaced ", "\nOFFERS\n{offers}\n\nPlaced ")
      + "Left-out turns with an offer: {count}\n"
    expect run_command("station trains --width 30 --offer {minutes}")
      == CommandResult { exit_code: 1, stdout }
  })
}

test "a left-out train is offered the nearest time, and the later of two" with scenarios {
  trains = """
    train,event,time,line,cars,from,usual
    101M,arrive,9:05,Main,8,,2
    102M,depart,9:15,Main,8,101M,2
    9001M,arrive,9:05,Main,12,,
    9002M,depart,9:25,Main,12,9001M,
    """
  offers = """
    9001M > 9002M (09:05-09:25)
      Time   Train  Cars  Move          Platform  Path  Notes
      09:07  9001M    12  in from Main  1         In1   2 min later than 09:05
      09:25  9002M    12  out to Main   1         Out1  formed from 9001M
    """
  expect_offers(holiday_layout(2), trains, 5, offers, "1 of 1")
}

test "a departure moves with its arrival if the gap is already below the turnround" with scenarios {
  trains = """
    train,event,time,line,cars,from,usual
    101M,arrive,9:05,Main,8,,2
    102M,depart,9:25,Main,8,101M,2
    9001M,arrive,9:06,Main,12,,
    9002M,depart,9:14,Main,12,9001M,
    """
  offers = """
    9001M > 9002M (09:06-09:14)
      Time   Train  Cars  Move          Platform  Path  Notes
      09:07  9001M    12  in from Main  1         In1   1 min later than 09:06
      09:15  9002M    12  out to Main   1         Out1  formed from 9001M, 1 min later than 09:14
    """
  expect_offers(holiday_layout(2), trains, 5, offers, "1 of 1")
}

test "a shorter turnround lets the departure keep its time" with scenarios {
  trains = """
    train,event,time,line,cars,from,usual
    101M,arrive,9:05,Main,8,,2
    102M,depart,9:25,Main,8,101M,2
    9001M,arrive,9:06,Main,12,,
    9002M,depart,9:14,Main,12,9001M,
    """
  offers = """
    9001M > 9002M (09:06-09:14)
      Time   Train  Cars  Move          Platform  Path  Notes
      09:07  9001M    12  in from Main  1         In1   1 min later than 09:06
      09:14  9002M    12  out to Main   1         Out1  formed from 9001M
    """
  expect_offers("{holiday_layout(2)}turnround 7m", trains, 5, offers, "1 of 1")
}

test "an offer doesn't give way to the next one" with scenarios {
  trains = """
    train,event,time,line,cars,from,usual
    101M,arrive,9:05,Main,12,,1
    102M,depart,9:12,Main,12,101M,1
    9001M,arrive,9:12,Main,12,,
    9002M,depart,9:17,Main,12,9001M,
    9003M,arrive,9:13,Main,12,,
    9004M,depart,9:18,Main,12,9003M,
    9005M,arrive,9:14,Main,12,,
    9006M,depart,9:19,Main,12,9005M,
    """
  offers = """
    9001M > 9002M (09:12-09:17)
      Time   Train  Cars  Move          Platform  Path  Notes
      09:15  9001M    12  in from Main  1         In1   3 min later than 09:12
      09:20  9002M    12  out to Main   1         Out1  formed from 9001M, 3 min later than 09:17

    9003M > 9004M (09:13-09:18)
      Time   Train  Cars  Move          Platform  Path  Notes
      09:23  9003M    12  in from Main  1         In1   10 min later than 09:13
      09:28  9004M    12  out to Main   1         Out1  formed from 9003M, 10 min later than 09:18

    9005M > 9006M (09:14-09:19)
      No times within the limits fit this plan and the offers above.
    """
  expect_offers(holiday_layout(2), trains, 10, offers, "2 of 3")
}

test "a turn with a regular train has its offer first, and only its extra train moves"
    with scenarios {
  trains = """
    train,event,time,line,cars,from,usual
    301M,arrive,9:01,Branch,4,,2
    302M,depart,9:06,Branch,4,301M,2
    9301M,arrive,9:07,Branch,4,,
    9302M,depart,9:10,Branch,4,9301M,
    101M,arrive,9:10,Main,8,,2
    9303M,depart,9:14,Branch,4,101M,
    9304M,arrive,9:16,Branch,4,,
    102M,depart,9:27,Main,8,101M+9304M,2
    """
  offers = """
    101M > 9303M > 9304M > 102M (09:10-09:27, regular)
      Time   Train  Cars  Move            Platform  Path  Notes
      09:10  101M      8  in from Main    2         In2
      09:14  9303M     4  out to Branch   2         B2    formed from 101M, leaves 4 cars behind
      09:17  9304M     4  in from Branch  2         B2    joins 4 cars, 1 min later than 09:16
      09:27  102M      8  out to Main     2         Out2  formed from 101M+9304M

    9301M > 9302M (09:07-09:10)
      No times within the limits fit this plan and the offers above.
    """
  expect_offers(holiday_layout(2), trains, 3, offers, "1 of 2")
}

test "regular trains and those capped at 0 keep their times" with scenarios {
  trains = """
    train,event,time,line,cars,from,usual,leeway
    101M,arrive,9:05,Main,8,,2,
    102M,depart,9:15,Main,8,101M,2,
    103M,arrive,9:06,Main,8,,2,5
    104M,depart,9:20,Main,8,103M,2,5
    9001M,arrive,9:06,Main,12,,,9
    9002M,depart,9:12,Main,12,9001M,,0
    """
  offers = """
    103M > 104M (09:06-09:20, regular)
      None of its trains may be moved.

    9001M > 9002M (09:06-09:12)
      Time   Train  Cars  Move          Platform  Path  Notes
      09:03  9001M    12  in from Main  1         In1   3 min earlier than 09:06
      09:12  9002M    12  out to Main   1         Out1  formed from 9001M
    """
  expect_offers(holiday_layout(2), trains, 4, offers, "1 of 2")
}

test "an offer may have a trip to a siding" with scenarios {
  trains = """
    train,event,time,line,cars,from,usual
    101M,arrive,9:14,Main,12,,1
    102M,depart,9:20,Main,12,101M,1
    9001M,arrive,9:08,Main,12,,
    9002M,depart,9:26,Main,12,9001M,
    """
  offers = """
    9001M > 9002M (09:08-09:26)
      Time   Train          Cars  Move          Platform  Path  Notes
      09:07  9001M            12  in from Main  1         In1   1 min earlier than 09:08
      09:10  9001M > 9002M    12  out to S      1         Y1    to siding
      09:24  9001M > 9002M    12  in from S     1         Y1    from siding
      09:27  9002M            12  out to Main   1         Out1  formed from 9001M, 1 min later than 09:26
    """
  expect_offers(holiday_layout(2), trains, 3, offers, "1 of 1")
}

test "a turn whose extra trains are all capped at 0 may not be moved" with scenarios {
  trains = """
    train,event,time,line,cars,from,usual,leeway
    9001M,arrive,9:05,Main,16,,,0
    9002M,depart,9:15,Main,16,9001M,1,
    9003M,arrive,9:25,Main,16,,,0
    9004M,depart,9:35,Main,16,9003M,,1
    """
  offers = """
    9001M > 9002M (09:05-09:15, regular)
      None of its trains may be moved.

    9003M > 9004M (09:25-09:35)
      No times within the limits fit this plan and the offers above.
    """
  expect_offers(holiday_layout(2), trains, 30, offers, "0 of 2")
}

test "an arrival and a departure with one name each have their own note" with scenarios {
  trains = """
    train,event,time,line,cars,from,usual
    101M,arrive,9:05,Main,8,,2
    102M,depart,9:15,Main,8,101M,2
    9001M,arrive,9:05:30,Main,12,,
    9001M,depart,9:16,Main,12,9001M,
    """
  offers = """
    9001M > 9001M (09:05:30-09:16)
      Time      Train  Cars  Move          Platform  Path  Notes
      09:07:30  9001M    12  in from Main  1         In1   2 min later than 09:05:30
      09:18     9001M    12  out to Main   1         Out1  formed from 9001M, 2 min later than 09:16
    """
  expect_offers(holiday_layout(2), trains, 2, offers, "1 of 1")
}

test "--offer takes 1 to 30 minutes, and adds nothing if no train is left out" with scenarios {
  with_files(small_layout, header + joining, () => {
    for minutes in ["1", "30"] {
      expect run_command("station trains --offer {minutes}") == run_command("station trains")
    }

    for minutes in ["0", "31", "-1", "1.5", "5m", "soon", ""] {
      result = run_command("station trains --offer {minutes}")
      expect result.exit_code == 2 and result.stdout == "" and result.stderr.contains("--offer")
    }
  })
}

test "a bad leeway is refused with --offer, and ignored without it" with scenarios {
  trains = """
    train,event,time,line,cars,from,usual,leeway
    9001M,arrive,9:05,Main,12,,,soon
    9002M,depart,9:15,Main,12,9001M,,0
    """
  with_files(holiday_layout(2), trains, () => {
    expect run_command("station trains --width 30 --offer 5")
      == refusal("trains:2: \"soon\" isn't a leeway in whole minutes, such as 0 or 5")
    expect run_command("station trains").exit_code == 0
  })
}
