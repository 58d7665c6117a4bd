# Notes

## Open questions
- **Should ditto marks side by side be refused, though no one cell holds a whole row's commas?** With
  three columns of notes that are all dittoed in two rows, the second train vanishes, and the cell
  that holds it is two commas short of the limit. The owner asked that other quoted cells be read as
  before, but rule 16 outranks that, so such a row is refused too. README.md gives the test.
- **Is it enough that full days do better on the whole?** Rule 17 means that each part has its own
  random search, so a day can't keep the luck of an earlier version's. A few days do slightly worse.

## Rules that must always hold
1. No two turns hold the same section, platform or siding within the margin. A *turn* is the trains
   that share cars, directly or through other trains.
2. A train only stands at a platform, or in a siding, that's long enough for all the cars there.
3. When trains join or divide, no car appears or vanishes.
4. Published times are never changed. An offer only proposes new ones, and leaves the plan as it is.
5. A train can really follow its plan: each path starts where its cars are, after their last move
   has ended.
6. No train is dropped silently. Each is in the plan, or is listed as left out.
7. Trains are only said to be unable to all fit if no plan that keeps the rules here could hold them.
8. A turn that has a regular train is never kept out just by turns that have none, even if those
   have fixed trains.
9. Two moves with no car in common are never on the same section of their paths within the margin,
   in one turn or in two.
10. A turn is only said not to fit an empty station if no plan that keeps the rules could hold it.
11. Any of the offers, or all together, can be added to the printed plan without breaking a rule.
12. No offer moves a regular train's time, or another's beyond its limits: `--offer`, its `leeway`,
    the times that a timetable can hold, its turn's order and the `turnround`.
13. A turn is only refused an offer if none exists, beside the plan and the offers above it.
14. A fixed train is never planned or offered at another platform.
15. A `fixed` column that's empty throughout changes nothing in the answer.
16. No train's row is ever read as part of another row's cell.
17. Parts of a timetable that are too far apart in time to affect each other lose no more trains
    together, by the aims, than when each is planned alone.

## Other rules
The owner has settled these:
- A timetable is one run of time, and doesn't repeat daily.
- A line is protected only by the sections in `via`.
- A turn is placed or left out whole, even where a holiday portion costs a regular train its place.
- A track takes one turn at a time, however long it is.
- Between two of a turn's trains, its cars make one trip to a siding at most, all together.
- There's no least time to couple or turn round, so a train may leave in the second that it arrives.
- Platforms are dead ends, so the cars that came last leave first.
- Every car has to arrive and leave within the timetable, and a wrong car count is refused.
- If a portion runs through a track where its turn then stands, no margin applies between the two.
- The turns that the report says to withdraw may be fixed ones, and aren't marked.
- Where sidings are tight, a higher `--effort` may be needed, so long as the report says so.

And these are the rest:
- A turn makes one move at a time. Two parts of a train that would move at once are left out.
- A gap of exactly the margin is enough. The margin applies to platforms and sidings too.
- A train holds all of a path's sections for the path's whole time, and releases none early.
- A platform or a siding is held from when cars set off toward it until they've finished leaving.
- Trains join and divide only at platforms. Those of a turn that have the same time are taken to run
  arrivals first, and then in the order of their rows.
- A trip to a siding is the only way to change platforms. It leaves as early and comes back as late
  as it can.
- A short layover goes to a siding only if its turn has to change platforms, or to meet a higher aim.
- A train takes a later-listed path if that lets its turn's trip leave sooner or come back later.
- Each long wait at a platform counts as a layover, so a trip with one on each side counts as two.
- Where choices cost the same and free the platforms for as long, the paths listed first win.
- An arrival and a departure may share a name, but two arrivals or two departures can't.
- Names are case-sensitive, and are read in Unicode's NFKC form, so `１０１Ｍ` is `101M`.
- A timetable that has `fixed` or one of the needed columns twice is refused, and with `--offer`, so
  is one that has `leeway` twice.
- The first aim counts fixed trains, and not the other trains of their turns. Each also counts as a
  regular or an extra train in the aims that follow.
- Under rule 8, a regular turn gives way to a fixed extra one only if it's shown not to fit beside
  the regular turns that are placed, however those are moved. So where two regular turns clash, a
  fixed extra train can decide which of them runs, even if that's the one with fewer trains.
  A left-out regular turn at another time only prevents that if it's shown that it would fit.
- For a fixed train, length is blamed before the lack of a path, and both are judged at its own
  platform. The turn's first train with either problem, fixed or not, gives the reason.
- A `leeway` is digits alone, and may be of any size. A regular train's has to be valid too, though
  it has no effect.
- An offer keeps a train's seconds, so 9:05:30 can become 9:07:30.
- The `turnround` applies between any two trains that are next to each other in a turn, even two
  arrivals or two departures, and is measured between their times.
- Hours go up to 9999, and lengths up to 9999 cars. Only the first mistake in the input is reported.
- The chart skips a page in which nothing starts or stops moving.
