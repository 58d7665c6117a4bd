# Reviews

## 2027-01-08, of 7330d61

### Bugs
Both use these files. The station has seven alike platforms, the morning has eight regular turns at
once, and each evening hour has three turns that are fixed to platform 1.

    { echo 'margin 1m'; echo 'lines Main'
      for p in 1 2 3 4 5 6 7; do
        echo "sections T$p"; echo "platform $p 12 cars"
        echo "path P$p between Main and $p takes 1m via T$p"
      done; } > station.txt
    header() { echo train,event,time,line,cars,from,usual,fixed; }
    morning() {
      for i in 0 1 2 3 4 5 6 7; do
        echo "A$i,arrive,8:0$i,Main,8,,$((i % 7 + 1)),"
        echo "D$i,depart,8:3$i,Main,8,A$i,$((i % 7 + 1)),"
      done; }
    evening() {
      for h in "$@"; do
        echo "1M-$h,arrive,$h:05,Main,8,,1,1";    echo "2M-$h,depart,$h:20,Main,8,1M-$h,1,1"
        echo "3M-$h,arrive,$h:00,Main,8,,1,1";    echo "4M-$h,depart,$h:08,Main,8,3M-$h,1,"
        echo "9001M-$h,arrive,$h:15,Main,8,,,1";  echo "9002M-$h,depart,$h:25,Main,8,9001M-$h,,1"
      done; }
    { header; evening 20; } > evening.csv
    { header; morning; evening 20; } > day.csv
    { header; morning; evening $(seq 11 20); } > long.csv

**1. A crowded morning makes the plan leave out more fixed trains in the evening.**
- Input: `station.txt day.csv`, 22 trains.
- Right answer: leave out one morning turn and `1M-20 > 2M-20`, which loses 2 fixed trains and places
  18 of 22. The first aim asks for that, and rule 8 allows it, since the regular `3M-20` keeps `1M-20`
  out anyway. It's what the program does with `evening.csv`, and the morning is over 11 hours earlier.
- What it did: it left out one morning turn, `3M-20 > 4M-20` and `9001M-20 > 9002M-20`, which loses
  3 fixed trains and places 16 of 22. Nothing hints at a better plan: every reason is "These can't
  all fit". `--effort 200` leaves out `9001M-20` too, so this isn't a search that was too short.
- Every such evening hour is hit: `long.csv` loses 30 fixed trains, where 20 would do. With six
  platforms and seven morning turns the answer is right. It also went wrong with 23 drawn crowded
  hours of regular trains as the morning, at the terminal of test/large.py.

**2. The same timetables take minutes, where their parts take a fraction of a second.**
- Input: `station.txt long.csv`, 76 trains.
- Right answer: a plan in about a second. Its morning alone and its ten evening hours alone each take
  0.2 s or less, and they can't affect each other. README.md gives "a minute or two" for 1,000 trains
  of which hundreds don't fit.
- What it did: it took 2 minutes. `day.csv`, with 22 trains, took 20 s.

### For the owner to decide
- **An unfixed regular turn beats a fixed extra one.** With one platform, a regular turn at 9:00-9:10
  is kept, and an extra one at 9:05-9:15 with both trains fixed is left out. The ticket's first aim
  says the opposite. This is the open question in NOTES.md.
- **The report may advise withdrawing an announced train needlessly.** With two platforms, take extra
  turns F (9:05-9:20, fixed to 1), X (9:06-9:21) and U (9:00-9:30). U "would fit into this plan
  without" F, though withdrawing X would do, and nothing marks F as fixed.
- **A misspelled `fixed` heading is ignored without a word.** Under `fixed platform`, trains meant for
  platform 2 were planned at 1, with exit code 0. The report doesn't show which trains were fixed.
- Three gaps that you've settled act as README.md says, with exit code 0 and no warning: 0:05 and 24:05
  share a platform, two trains meet head-on on a line that no `via` names, and with `dwell 0s` a turn
  sets off for a siding in the second that its portion clears it.

### What was tried, with no other bug found
- 28,000 drawn stations of 3 to 7 turns, with sidings, joins, divisions, fixed trains, leeways and
  `--offer 2`, against a separate brute-force model. It checked the plan's safety, the summary, rule 8,
  the fewest trains left out, each "can't all fit" and "would fit without", and each offer's being
  the best. Summaries and offers were skipped where a trip began between whole minutes.
- Crowded peaks and days of up to 860 trains, a quarter of them fixed, which took 1 to 61 s. Each of
  their 129 left-out regular turns was planned again with only the placed regular ones, and none fit.
- Turns that stay all day, times at 0:00 and 9999:59:59, a byte-order mark before `fixed`, full-width
  text, bad quotes and line ends, repeated headers, bad options, and a full disk.

## 2027-01-08, of 1b4f859
A second look at the same code, mostly at long stays, sidings and timetables with a known answer.

### Bugs
README.md says that a better plan may exist. These two count anyway, since the better plan is plain
by hand, trains are lost, and 100 times the effort doesn't find it. Both use these files. The station
has six platforms, of which only platform 1 takes 12 cars, and a local turn comes every five minutes.

    { echo 'margin 1m'; echo 'lines Main'; echo 'sections In Out'
      for p in 1 2 3 4 5 6; do
        echo "platform $p $((p == 1 ? 12 : 8)) cars"
        echo "path I$p from Main to $p takes 1m via In"
        echo "path O$p from $p to Main takes 1m via Out"
      done; } > six.txt
    at() { printf %d:%02d $(($1 / 60)) $(($1 % 60)); }
    locals() {  # how many turns, their stay in minutes, and the lowest platform that they use
      echo train,event,time,line,cars,from,usual,fixed
      for i in $(seq 0 $(($1 - 1))); do
        p=$(($3 + i % (7 - $3)))
        echo "A$i,arrive,$(at $((360 + 5 * i))),Main,8,,$p,"
        echo "D$i,depart,$(at $((360 + 5 * i + $2))),Main,8,A$i,$p,"
      done; }
    expresses() {
      echo L1,arrive,6:12,Main,12,,1,
      echo L2,depart,21:02,Main,6,L1,1,; echo L3,depart,21:07,Main,6,L1,1,
      for h in 7 10 13 16 19; do
        echo "E$h,arrive,$h:02,Main,12,,1,"; echo "F$h,depart,$h:17,Main,12,E$h,1,"
      done; }
    holiday() { echo X,arrive,6:02,Main,12,,,1; echo Y,depart,7:32,Main,12,X,,1; }
    { locals 0 10 2; expresses; } > expresses.csv
    { locals 192 10 2; expresses; } > parked.csv
    sed -E 's/,([1-6]),$/,\1,\1/' parked.csv > parked-fixed.csv
    { locals 24 20 1; holiday; } > holiday.csv
    { locals 24 20 2; holiday; } > holiday-by-hand.csv

**1. One long stay keeps out five regular turns, if unrelated trains run at other platforms.**
- Input: `six.txt parked.csv`, 397 regular trains, none of them fixed.
- Right answer: leave out `L1 > L2+L3`, which stands at platform 1 all day. That loses 3 trains and
  places 394. It's what the program does with `expresses.csv`, and it places all 394 once the L rows
  are deleted. The locals use platforms 2 to 6, and are in nobody's way.
- What it did: it kept `L1` and left out all five expresses, which loses 10 regular trains. So did
  `--effort 5000`. Each reason is "These can't all fit", and none says that the search fell short.
- The first aim fails in the same way: `parked-fixed.csv`, where every train is fixed to its usual
  platform, loses 10 fixed trains where 3 would do. Unlike the last review's bug 1, this needs no
  extra train and no crowded hour.

**2. An announced train is left out, though moving other turns would make room for it.**
- Input: `six.txt holiday.csv`, 50 trains.
- Right answer: place all 50, since "other turns move to make room". A local holds its platform for
  23 minutes with the margin, so five platforms take them all, and `X > Y` can have platform 1.
  `holiday-by-hand.csv` differs only in `usual`, and the program places all of it.
- What it did: it left out `X > Y`, said "No room was found, though there may be some. A higher
  --effort searches longer", and named four regular turns to withdraw. `--effort 20000` leaves it out
  too, with or without `fixed`, and `--offer 30` has no offer.
- It also happened with four platforms, locals that stay 10 minutes, and a holiday stay of four hours.

### For the owner to decide
- **The default effort can lose a regular turn where sidings are tight, even in a small timetable.**
  Ten turns that come six minutes apart, and stay overnight at 4 platforms and 6 sidings, all fit. One
  was left out with "No room was found". `--effort 1000` placed it, in about a second.
- **Ditto marks in a notes column can swallow trains.** If two rows each end in a bare `"`, CSV makes
  one cell of all that's between them. Four such hand-typed trains gave "Placed 2 of 2 trains", with
  exit code 0. A spreadsheet would have quoted the marks. Should a cell of several lines be refused?

### What was tried, with no other bug found
- 2,000 timetables packed from a known plan, with up to 6 platforms and 6 sidings. One lost a turn,
  which `--effort 1000` placed, and ten moved trains needlessly. Of 400 more at the terminal of
  test/large.py, with and without fixed trains, none lost a train and 11 moved one or two.
- 1,500 overbooked ones with sidings, half with fixed trains, at efforts of 0, 1, 5 and 50, with
  `--offer 30`. None panicked or was slow. Each group that "can't all fit" was planned again alone,
  and above effort 0, so was each left-out regular turn with just the placed regular ones. None fit.
- 360 compared with `--effort 0`. The default did worse once, by two extra trains of 646.
- A week of 4,072 trains, a turn of 62 trains, and 33 turns stabled overnight, each in under 4 s.
- Both sample files cut at every byte, swapped files, a link, a folder, a pipe, the report fed back in,
  UTF-16, CR line ends, a header alone, and a chart of an odd width that begins before 0:00.
