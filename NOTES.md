# Notes

## Open questions
- **Which trains are "related"?** Those that share cars, directly or through other trains. Together
  they make a *turn*. They may share a platform and need no margin between them, but only one of
  them moves at a time. So if X divides off a train and B then joins the rest, X and B get no margin,
  though they share no car: B may enter a single track in the second that X leaves it. Should the
  margin apply between all of a turn's moves on a section? That's safer, but fewer trains would fit.
- **What if a timetable repeats every day?** It's planned as a single run. Nothing is compared with
  the same time on another day, so a train at 0:05 may get the platform that another holds from 23:55
  to 24:20, with no warning. The same happens if 24:05 is written as 0:05 for a whole turn. The
  alternative is to compare times modulo 24 hours, or to refuse a timetable that spans more.
- **What gives way when not everything fits?** A whole turn is left out, since its cars have to go
  somewhere. So a holiday train that joins a regular one stands or falls with it, and can cost the
  regular one its place by making it too long. Regular trains come before holiday trains, and fitting
  a train comes before keeping another in its usual place.
- **May cars be shunted more freely?** They make one trip at most between two trains, all together,
  and a track takes one turn at a time. "These can't all fit" means under those rules, so staff might
  still fit them with a second trip, or with two short trains in one siding.
- **Should a turn need a least time to couple or turn round?** None is checked, so a train may leave
  in the second that it arrives. Two parts of a train that would move at once are left out.
- **Should every path name its approach track?** A line isn't a section, so two trains may use one
  line at the same time, in either direction, unless their paths share a section in `via`.
- **Is a wrong car count a train that doesn't fit, or a mistake in the input?** It's taken as a
  mistake: the timetable is refused, and no plan is printed.
- **What about cars that stay overnight?** Every car has to arrive and leave within the timetable.
  Hours go on past 24, so a timetable can begin the evening before and end the morning after.
- **Are all platforms dead ends?** They're taken to be, so the cars that came last leave first.

## Rules that must always hold
1. No two unrelated trains hold the same track section within the margin.
2. A train only stands at a platform, or in a siding, that's long enough for all the cars there.
3. When trains join or divide, no car appears or vanishes.
4. Published times are never changed.
5. A train can really follow its plan: each path starts where its cars are, after their last move
   has ended.
6. No train is dropped silently. Each is in the plan, or is listed as left out.
7. Trains are only said to be unable to all fit if no plan that keeps the rules here could hold them.
8. A turn that has a regular train is never kept out just by turns that have none.

## Other rules
- A gap of exactly the margin is enough. The margin applies to platforms and sidings too.
- A train holds all of a path's sections for the path's whole time, and releases none early.
- A platform or a siding is held from when cars set off toward it until they've finished leaving.
  It takes one turn at a time, however long it is.
- Trains join and divide only at platforms. Those of a turn that have the same time are taken to run
  arrivals first, and then in the order of their rows.
- Between two of a turn's trains, all its cars may make one trip to a siding. That's the only way to
  change platforms. A trip leaves as early and comes back as late as it can.
- A short layover goes to a siding only if its turn has to change platforms, or to meet a higher aim.
- Each long wait at a platform counts as a layover, so a trip with one on each side counts as two.
- Where choices cost the same and free the platforms for as long, the paths listed first win.
- An arrival and a departure may share a name, but two arrivals or two departures can't.
- Names are case-sensitive, and are read in Unicode's NFKC form, so `１０１Ｍ` is `101M`.
- A timetable that has one of the needed columns twice is refused.
- Hours go up to 9999, and lengths up to 9999 cars. Only the first mistake in the input is reported.
- The chart skips a page in which nothing starts or stops moving.
