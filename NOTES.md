# Notes

A *turn* is the trains that share cars, directly or through other trains.

## Rules that must always hold
1. Cars that aren't together keep the margin. No two turns hold the same section, platform or siding
   within it, however long the track is. Nor are two moves of one turn on the same section of their
   paths within it, unless they have a car in common.
2. A train only stands at a platform, or in a siding, that's long enough for all the cars there.
3. When trains join or divide, no car appears or vanishes.
4. Published times are never changed. An offer only proposes new ones, and leaves the plan as it is.
5. A train can really follow its plan: each path starts where its cars are, after their last move
   has ended.
6. No train is dropped silently. Its row is never read as part of another row's cell, and it's either
   in the plan or listed as left out.
7. Turns are only said not to fit, together or alone in an empty station, if no plan that keeps the
   rules could hold them.
8. A turn that has a regular train is never kept out just by turns that have none, even if those
   have fixed trains.
9. A fixed train is never planned or offered at another platform.
10. Any of the offers, or all together, can be added to the printed plan without breaking a rule.
11. No offer moves a regular train's time, or another's beyond its limits: `--offer`, its `leeway`,
    the times that a timetable can hold, its turn's order and the `turnround`.
12. A turn is only refused an offer if none exists, beside the plan and the offers above it.
13. Parts of a timetable that are too far apart in time to affect each other lose no more trains
    together, by the aims, than when each is planned alone.

## Other rules
These are the ones that neither SPEC.md nor README.md gives.

Moves:
- A gap of exactly the margin is enough.
- A train holds all of a path's sections for the path's whole time, and releases none early.
- A platform or a siding is held from when cars set off toward it until they've finished leaving.
- There's no least time to couple or turn round, so a train may leave in the second that it arrives.
- Trains join and divide only at platforms. Those of a turn that have the same time are taken to run
  arrivals first, and then in the order of their rows.

Choices:
- A short layover goes to a siding only if its turn has to change platforms, or to meet a higher aim.
- Each long wait at a platform counts as a layover, so a trip with one on each side counts as two.
- A trip to a siding leaves as early and comes back as late as it can, even if a train has to take a
  later-listed path for that. Otherwise, where choices cost the same, the paths listed first win.
- The first aim counts fixed trains, and not the other trains of their turns. Each also counts as a
  regular or an extra train in the aims that follow.
- Under rule 8, a regular turn gives way to a fixed extra one only if it's shown not to fit beside
  the regular turns that are placed, however those are moved. So where two regular turns clash, a
  fixed extra train can decide which of them runs, even if that's the one with fewer trains.
  A left-out regular turn at another time only prevents that if it's shown that it would fit.

Offers:
- An offer keeps a train's seconds, so 9:05:30 can become 9:07:30.
- The `turnround` applies between any two trains that are next to each other in a turn, even two
  arrivals or two departures, and is measured between their times.

Input:
- An arrival and a departure may share a name, but two arrivals or two departures can't.
- Names are case-sensitive, and are read in Unicode's NFKC form, so `１０１Ｍ` is `101M`.
- A timetable that has `fixed` or one of the needed columns twice is refused, and with `--offer`, so
  is one that has `leeway` twice.
- A `leeway` is digits alone, and may be of any size. A regular train's has to be valid too, though
  it has no effect.
- Hours go up to 9999, and lengths up to 9999 cars. Only the first mistake in the input is reported.

The report:
- For a fixed train, length is blamed before the lack of a path, and both are judged at its own
  platform. The turn's first train with either problem, fixed or not, gives the reason.
- The chart skips a page in which nothing starts or stops moving.
