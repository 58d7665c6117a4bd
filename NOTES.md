# Notes

## Open questions
- **Which trains are "related"?** Those that share cars, directly or through other trains. Together
  they make a *turn*. They may share a platform and need no margin between them, but only one of
  them moves at a time.
- **What gives way when not everything fits?** A whole turn is left out, since its cars have to go
  somewhere. So a holiday train that joins a regular one stands or falls with it. Regular trains
  come before holiday trains, and fitting a train comes before keeping another in its usual place.
- **Is a wrong car count a train that doesn't fit, or a mistake in the input?** It's taken as a
  mistake: the timetable is refused, and no plan is printed.
- **What about cars that stay overnight?** Every car has to arrive and leave within the timetable.
  Hours go on past 24, so a timetable can begin the evening before and end the morning after.
- **Are all platforms dead ends?** They're taken to be, so the cars that came last leave first.

## Rules that must always hold
1. No two unrelated trains hold the same track section within the margin.
2. A train only stands at a platform, or in a siding, that's long enough for all the cars there.
3. When trains join or divide, no car appears or vanishes.
4. Published times are never changed.
5. A train can really follow its plan: each path starts where its cars are, after their last move
   has ended.
6. No train is dropped silently. Each is in the plan, or is listed as left out.
7. Trains are only said to be unable to all fit if no plan at all could hold them.
8. A turn that has a regular train is never kept out just by turns that have none.

## Other rules
- A gap of exactly the margin is enough. The margin applies to platforms and sidings too.
- A train holds all of a path's sections for the path's whole time, and releases none early.
- A platform or a siding is held from when cars set off toward it until they've finished leaving.
  It takes one turn at a time, however long it is.
- A line isn't a section. To keep trains apart on an approach track, name it in the paths' `via`.
- Trains join and divide only at platforms. The time to couple or to turn round is the timetable's
  business, and isn't checked.
- Between two of a turn's trains, all its cars may make one trip to a siding. That's the only way to
  change platforms. A trip leaves as early and comes back as late as it can.
- A short layover goes to a siding only to fit another train, or to keep a usual platform.
- Where choices are otherwise equal, the path that's listed first wins.
- An arrival and a departure may share a name, but two arrivals or two departures can't.
- Names are case-sensitive, and are read in Unicode's NFKC form, so `１０１Ｍ` is `101M`.
- Hours go up to 9999, and lengths up to 9999 cars. Only the first mistake in the input is reported.
- The chart skips a page in which nothing starts or stops moving.
