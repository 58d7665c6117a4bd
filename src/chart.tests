import ./planner
import ./samples { small_station, turns_of }

// The chart without its legend.
fn drawn(rows: Str, width: Minutes, shows_sections: Bool = false) -> Text {
  plan = planner.make_plan(small_station(), turns_of(small_station(), rows))
  format(plan, Options { width, shows_sections }).lines()[2..].join("\n")
}

test "the chart shows a trip to the siding, a division and the approach sections" {
  rows = """
    A,arrive,9:02,Main,8,,1
    X,depart,9:38,Main,8,A,1
    B,arrive,9:10,Main,12,,
    Y,depart,9:20,Main,4,B,
    Z,depart,9:24:30,Main,8,B,
    """
  expected = """
            09:00     09:10     09:20     09:30     09:40     09:50
             A > X   B > Y+Z                   A > X
    1 (12)  :>==~....>==========<===<<....:....~==<.:.........:.........
    2 (8)   :.........:.........:.........:.........:.........:.........
                A > X
    S (8)   :...~==============================~....:.........:.........
    X       :>.......>:.........<...<<....:.......<.:.........:.........
    Y       :.........:.........:.........:.........:.........:.........
    Z       :...~.....:.........:.........:....~....:.........:.........
    """
  expect drawn(rows, 60, shows_sections: true) == expected
}

test "labels are placed by their width on screen, and stack where they'd collide" {
  rows = """
    はやぶさ1号,arrive,9:01,Main,12,,
    回2,depart,9:03,Main,12,はやぶさ1号,
    B,arrive,9:09,Main,12,,
    Y,depart,9:11,Main,12,B,
    C,arrive,9:21,Main,12,,
    Z,depart,9:23,Main,12,C,
    """
  expected = """
            09:00     09:10     09:20
                    B > Y
            はやぶさ1号 > 回2   C > Z
    1 (12)  >==<....>==<........>==<......
    2 (8)   :.........:.........:.........
    S (8)   :.........:.........:.........
    """
  expect drawn(rows, 30) == expected
}

test "a bar is labeled again on a later page, and pages where nothing moves are skipped" {
  expected = """
            -00:10
                     A > X
    1 (12)  :........>
    2 (8)   :.........
    S (8)   :.........

            24:00
            A > X
    1 (12)  =====<....
    2 (8)   :.........
    S (8)   :.........
    """
  expect drawn("A,arrive,0:00,Main,12,,\nX,depart,24:05,Main,12,A,", 10) == expected
}
