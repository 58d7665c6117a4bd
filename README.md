# platform-plan

This command makes the platform plan for a railway terminal, as its staff have to whenever holiday
trains are added. It reads the station's layout and a timetable, and chooses a platform and a path
for every train, including trains that join, divide or wait in a siding. It prints an occupation
chart, a table of every move, and the trains that can't all fit. It never changes a published time,
but it can offer nearby ones for the trains that are left out.

This page and the report use a few words in a particular way:
- A *train* is one arrival or one departure.
- A *turn* is the trains that share cars, directly or through others. The simplest is an arrival and
  the departure that its cars form, which is written `101M > 102M`. Trains that join, as in
  `305M+107M > 108M`, or divide, as in `103M > 104M+304M`, are one turn too.
- A *regular* train has a usual platform, and an *extra* train has none. A turn is regular if any of
  its trains is. A *fixed* train, of either kind, has to use the platform that was announced for it.
- The *margin* is the least time from one train's leaving a piece of track until
  another may take it.

## Making a plan
Build the program, and give it a station file and a timetable. From the top of this project, run:

    stet build -o tmp/platform-plan
    tmp/platform-plan sample/station.txt sample/holiday.csv

It prints this, and exits with code 1, because one turn of the sample doesn't fit:

    OCCUPATION
    > arriving   = standing   < departing   ~ moving to or from a siding

             09:00     09:10     09:20     09:30     09:40     09:50
                                     9003M > 9004M
                  あおば1号 > あおば4号                        あおば1号 > あおば4号
    1 (12)   :....>===~~.........:...>==========<<...:.........~~===<<...
              101M > 102M                   105M > 106M
    2 (12)   :>============<.....:.........:>==========<.......:.........
                             103M > 104M+304M       305M+107M > 108M
    3 (10)   :.........:.....>>========<===<........>====>>=====<........
                 301D > 302D    9301D > 9302D
    4 (6)    :...>==========<...>=========================<....:.........
                      あおば1号 > あおば4号
    S1 (12)  :........~~=======================================~~........
    S2 (6)   :.........:.........:.........:.........:.........:.........

    PLAN
    Time   Train                  Cars  Move            Platform  Path  Notes
    09:02  101M                     10  in from Main    2         In2
    09:05  301D                      2  in from Branch  4         B4
    09:06  あおば1号                12  in from Main    1         In1
    09:09  あおば1号 > あおば4号    12  out to S1       1         1-S1  to siding
    09:14  102M                     10  out to Main     2         Out2  formed from 101M
    09:15  302D                      2  out to Branch   4         B4    formed from 301D
    09:18  103M                     10  in from Main    3         In3
    09:20  9301D                     4  in from Branch  4         B4
    09:25  9003M                    12  in from Main    1         In1
    09:26  104M                      6  out to Main     3         Out3  formed from 103M, leaves 4 cars behind
    09:30  304M                      4  out to Branch   3         B3    formed from 103M
    09:32  105M                      8  in from Main    2         In2
    09:35  9004M                    12  out to Main     1         Out1  formed from 9003M
    09:40  305M                      4  in from Branch  3         B3
    09:42  106M                      8  out to Main     2         Out2  formed from 105M
    09:45  9302D                     4  out to Branch   4         B4    formed from 9301D
    09:46  107M                      6  in from Main    3         In3   joins 4 cars
    09:51  108M                     10  out to Main     3         Out3  formed from 305M+107M
    09:52  あおば1号 > あおば4号    12  in from S1      1         1-S1  from siding
    09:55  あおば4号                12  out to Main     1         Out1  formed from あおば1号

    LEFT OUT
    9001M > 9002M (09:22-09:38)
      These can't all fit. At 09:31 they need 5 tracks, with the margin, and can only use 4 (1, 2, 3, S1):
        あおば1号 > あおば4号 (09:06-09:55, regular)
        103M > 104M+304M (09:18-09:30, regular)
        9001M > 9002M (09:22-09:38)
        9003M > 9004M (09:25-09:35)
        105M > 106M (09:32-09:42, regular)
      It would fit into this plan without:
        9003M > 9004M (09:25-09:35)

    Placed 18 of 20 trains.
    Moved from their usual platforms: 0
    Trips to a siding: 1
    Long layovers at a platform: 0

The chart has a row for each track, with its length in cars, and a column for each minute. Where
cars stand, their trains' names are above the start of the bar.

The exit code is 0 if every train is placed, 1 if some are left out, 2 for bad input, and 3 if the
output couldn't be written. The same input always gives the same plan. There are four options:
- `--sections` charts the approach sections too.
- `--width MINUTES` sets the minutes on each page of the chart, which are 60 by default.
- `--effort N` says how hard to search. The default is 50, and 0 takes the first fit.
- `--offer MINUTES` offers new times for each turn that's left out, within 1 to 30 minutes.

## The station file
The station file gives the layout and the rules for timing. Like the timetable, it's in UTF-8. Its
names have no spaces or `#`, and are declared before they're used. A comment begins with a `#` at the
start of a line, or with a space on each side.

    margin 1m      # between trains that share no car (see below)
    dwell 3m       # the least stop before and after each move to or from a siding (the default)
    layover 30m    # a wait this long is better spent in a siding (the default)
    turnround 10m  # an offer can't shrink the time between trains below this (the default)

    lines Main Branch
    sections MainIn MainOut Single North
    platform 1 12 cars
    siding S1 12 cars

    path In1  from Main to 1 takes 60s via MainIn North
    path Out1 from 1 to Main takes 60s via North MainOut
    path B1   between Branch and 1 takes 90s via Single North
    path 1-S1 between 1 and S1 takes 2m via North

A path joins a platform to a line or a siding, and `between` makes it run both ways. There can be
several for the same two places. `via` lists the sections that it holds, and may name another
platform or siding that it runs through. **Name the approach track in every path.** A line is
protected only by the sections in `via`, so two trains may be on it at once if their paths share
none.

Different turns keep the margin on every section, platform and siding. Within a turn, two moves that
have no car in common, such as the portions of a division or a join, keep it on every place that
both of their paths name in `via`. A turn's trains need no margin on the platform or siding where
its cars stand. So a portion may run through a track just before the rest of its turn sets off to
stand there, or just after it has left. **A `dwell` no shorter than the `margin` rules out that
close call.**

A turn makes one move at a time. Between two of its trains, all the cars that are standing may make
one trip to a siding and back, which is their only way to change platforms. Platforms are dead ends,
so the cars that came last leave first.

## The timetable
The timetable is a CSV file with a row for each train. It needs these columns, and ignores others.
**A column with any other heading, such as `fixed platform` for `fixed`, is ignored without a word.**

    train,event,time,line,cars,from,usual
    305M,arrive,9:40,Branch,4,,1
    107M,arrive,9:46,Main,6,,1
    108M,depart,9:51:30,Main,10,305M+107M,1
    9001M,arrive,23:55,Main,12,,
    9002M,depart,24:05,Main,8,9001M,
    9302M,depart,24:10,Branch,4,9001M,

- `time` is when the train stops at the platform, or starts from it.
- `from` names the arrivals whose cars a departure takes. Two names make a join, and two departures
  that name one arrival make a division. Every car has to arrive and leave within the timetable, and
  a wrong car count is refused.
- `usual` is a regular service's platform. Leave it empty for an extra train.
- An optional column, `fixed`, names the platform that's been announced for a train. It arrives at
  or departs from that platform, or else its turn is left out. Empty means no restriction. It binds
  that train alone, so the rest of its turn may use another platform, by way of a siding. It doesn't
  make a train regular, and a regular train that's fixed away from its usual platform counts as
  moved.
- An optional column, `leeway`, caps how far an offer may move a train, in whole minutes, such as 0
  where seats are on sale. Empty means no cap. It's ignored without `--offer`.

A hand-typed ditto mark (`"`) opens a quoted cell, which would take in the rows below it. So **no cell
may hold both a line break and enough commas for a whole row,** which is one fewer than the header
has columns. That goes for every column, and for the header. Nor may a row of several lines have that
many commas among its cells, along with a second train's event and time, or a header of several lines
have any train's. Each is refused, with the line on which the row begins. Other quoted cells, such as
notes of several lines, are fine.

A timetable is one run of time, and doesn't repeat daily: **0:05 is never compared with 24:05.** So
include the next morning's first trains, with hours past 24.

## What it aims for
In order of importance, the program aims to leave out the fewest fixed trains, then the fewest
regular ones, then the fewest extra ones, to move the fewest from their usual platforms, to leave
the fewest long layovers at a platform, and to make the fewest trips to a siding.

Wherever the timetable has a moment at which no turn could be holding any track, counting the margin,
the parts before and after it are planned separately. Each gets the plan that it would get alone.

**Extra trains alone never keep a regular turn out, even if they're fixed.** A regular turn moves to
make room for a fixed extra one. But if only one of the two can run, it's the regular turn, unless
other regular turns keep that out anyway.

A turn is placed or left out whole, even where a holiday portion costs a regular train its place.
For one that's left out, the report gives the reason, such as that a fixed platform is too short,
that its own trains can't keep the margin, or that it's in a group that no plan could hold. Every
reason takes fixed platforms as given. If other turns are in its way, the report says which to
withdraw. Those may be fixed too, and aren't marked if they are.

## Offers
With `--offer`, a section headed OFFERS follows LEFT OUT, and the summary counts the turns that have
one. The rest of the report and the exit code stay the same. With `--offer 30`, the sample has this:

    OFFERS
    9001M > 9002M (09:22-09:38)
      Time   Train  Cars  Move          Platform  Path  Notes
      09:48  9001M    12  in from Main  2         In2   26 min later than 09:22
      09:58  9002M    12  out to Main   2         Out2  formed from 9001M, 20 min later than 09:38

An offer keeps every rule against the printed plan and the offers above it, none of which gives way.
So any of them, or all together, can be added to that plan. **Planning again with the new times is a
fresh search, which may give another plan.**

- Each extra train may move by its own whole number of minutes, at most MINUTES or its `leeway`
  either way, and not before 0:00. Regular trains keep their times, and fixed ones their platforms.
- A turn's trains keep their order. The time from one to the next may not shrink below `turnround`,
  nor at all if it's already less.
- Turns with a regular train are taken first, and then the rest, each in LEFT OUT's order.
- The best offer moves the fewest minutes, added up over its trains, and then does best by the aims
  above. After that, later times win, comparing the turn's trains in order.

A turn with no offer says that none of its trains may be moved, or that no times within the limits
fit.

## Speed, and the limits of the search
The plan comes from a search, so a better one may exist. That's likeliest where sidings are tight,
or where every platform is needed for hours and several trains are fixed. If the search neither
finds room for a turn nor shows that there's none, the report says that no room was found. Then try a
higher `--effort`.

- A day of 1,000 trains takes under a second if each can have its first choice, some seconds if many
  have to be moved, and a minute or two if hundreds don't fit.
- The time grows steeply if one train has many portions within a margin of each other, and as many
  separate paths for them. Twelve portions take a second, and 16 take 40 seconds.
- A jam on the approach tracks can be slow if a long stay links it to later clashes. With seven
  tracks, 30 such trains took 3 seconds.
- Offers for 20 turns of six trains usually take from under a second to some seconds. They took a
  minute at a station with 400 paths, a margin of 10 minutes, and no dwell or turnround.

## What's proved and what's tested
The proofs start from the station and the trains as they were read, and stop at the plan and the rows
of its table. Reading the files, and turning the plan into text, are only tested.

These are **proved** of every timetable that's accepted:
- Each train is in exactly one turn of the plan, unchanged, whether that turn is placed or left out.
  The plan has no other trains.
- A turn holds only trains that are linked by their `from` columns.
- In each turn, as many cars leave as arrive, and none leaves before enough have come.
- Each of a departure's cars is one that an arrival in its `from` brought, and each of those
  arrivals gives it at least one. The cars that came last leave first.

The plan is **checked on every run,** before anything is printed. The planner isn't proved, and if
its plan ever failed this check, the program would stop with no plan. It's proved that a plan passes
only if:
- no two turns are on the same section, platform or siding within the margin
- no two moves of one turn are within the margin on a place that both name in `via`, unless some car
  is in both of them
- every platform and siding is long enough for all the cars that stand there
- every placed train arrives or departs at its published time, and at its fixed platform if it has
  one
- each train runs between its own line and its platform, by one of the station's paths and in just
  that path's time, and so does each move to or from a siding
- a turn makes one move at a time, its cars change platforms only by way of a siding, and they stand
  for the dwell before and after each such move

The offers are checked on every run too. It's proved that they pass only if:
- the plan with all of them added passes the check above, at their new times, and every placed turn
  is just as it was
- each has its turn's trains in their order, with nothing changed but their times
- no regular train has moved, and the others have by whole minutes, within `--offer` and `leeway`
- no time from one train to the next has shrunk to less than the turnround

These are **proved** of the report:
- A row is made for every placed train, with its published time and length and its planned move.
  So is one for each train of an offer, with its new time. Putting those rows in the right tables,
  the rows for moves to and from sidings, and the notes are only tested.
- If the report blames a platform's length or a missing path, the turn really can't run, even in an
  empty station, while it keeps to any fixed platforms. That this is the right reason, and the
  train, platform and cars that it names, are only tested.
- If a plan is printed and the exit code is 0, no train was left out.

The rest is **only tested:**
- A valid timetable is accepted. Drawn ones are compared with a model that follows each car.
- No train's row is read as part of another's cell. The tests draw ditto marks and quoted notes.
- The planner finds a good plan, trains that are said not to fit together really can't, and the
  report names the right turns to withdraw. These are compared with a brute-force model, on small
  drawn stations with one or two sidings, and turns of up to five trains. "Can't fit" means with one
  turn on a track at a time, and one trip to a siding at most between two trains.
- A turn that's said not to fit an empty station, for lack of time or of the margin, really can't,
  and the margin is blamed just if the turn would fit without it. The same model is used.
- Extra trains alone never keep a regular turn out, and ties go to the first path listed.
- The fewest fixed trains are left out, short of letting extra trains keep a regular turn out. This
  is compared with trying every set of turns, in 180 drawn stations with seven turns each.
- In drawn stations, parts that are far apart in time lose no more trains together than alone.
- A long stay gives way to several short ones, local trains move to make room for a long stay, and a
  crowded morning costs the evening nothing. These tests use timetables of regular patterns, with up
  to 21 platforms, whose best plans are known.
- A turn is only refused an offer if none exists, its offer is the best, and turns are taken in the
  right order. These are compared with the brute-force model for moves of a minute or two, and with
  planning the turn at every combination of times for moves of up to five.
- The printed report has each train in its table or under LEFT OUT, and the chart shows what the
  table says. Drawn reports are read back, and compared cell by cell. Where two moves share a minute
  on one row, the chart shows only one of them.
- A script plans five full days at a large terminal, and checks the printed tables against the
  margin, the lengths and the published times. Two of the days are checked with their offers added,
  one has fixed trains, and three have to do as well by the aims as they have before. It also checks
  that an empty `fixed` column changes nothing.

`stet prove --thorough` runs the proofs, and `stet test --thorough --scripts` runs the tests.
NOTES.md lists the rules that must always hold, and the finer ones that this page leaves out.
