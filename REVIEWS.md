# Reviews

## 2027-01-08, of 7330d61

### Bugs
Both use these files. The station has seven alike platforms, the morning has eight regular turns at
once, and each evening hour has three turns that are fixed to platform 1.

    { echo 'margin 1m'; echo 'lines Main'
      for p in 1 2 3 4 5 6 7; do
        echo "sections T$p"; echo "platform $p 12 cars"
        echo "path P$p between Main and $p takes 1m via T$p"
      done; } > station.txt
    header() { echo train,event,time,line,cars,from,usual,fixed; }
    morning() {
      for i in 0 1 2 3 4 5 6 7; do
        echo "A$i,arrive,8:0$i,Main,8,,$((i % 7 + 1)),"
        echo "D$i,depart,8:3$i,Main,8,A$i,$((i % 7 + 1)),"
      done; }
    evening() {
      for h in "$@"; do
        echo "1M-$h,arrive,$h:05,Main,8,,1,1";    echo "2M-$h,depart,$h:20,Main,8,1M-$h,1,1"
        echo "3M-$h,arrive,$h:00,Main,8,,1,1";    echo "4M-$h,depart,$h:08,Main,8,3M-$h,1,"
        echo "9001M-$h,arrive,$h:15,Main,8,,,1";  echo "9002M-$h,depart,$h:25,Main,8,9001M-$h,,1"
      done; }
    { header; evening 20; } > evening.csv
    { header; morning; evening 20; } > day.csv
    { header; morning; evening $(seq 11 20); } > long.csv

**1. A crowded morning makes the plan leave out more fixed trains in the evening.**
- Input: `station.txt day.csv`, 22 trains.
- Right answer: leave out one morning turn and `1M-20 > 2M-20`, which loses 2 fixed trains and places
  18 of 22. The first aim asks for that, and rule 8 allows it, since the regular `3M-20` keeps `1M-20`
  out anyway. It's what the program does with `evening.csv`, and the morning is over 11 hours earlier.
- What it did: it left out one morning turn, `3M-20 > 4M-20` and `9001M-20 > 9002M-20`, which loses
  3 fixed trains and places 16 of 22. Nothing hints at a better plan: every reason is "These can't
  all fit". `--effort 200` leaves out `9001M-20` too, so this isn't a search that was too short.
- Every such evening hour is hit: `long.csv` loses 30 fixed trains, where 20 would do. With six
  platforms and seven morning turns the answer is right. It also went wrong with 23 drawn crowded
  hours of regular trains as the morning, at the terminal of test/large.py.

**2. The same timetables take minutes, where their parts take a fraction of a second.**
- Input: `station.txt long.csv`, 76 trains.
- Right answer: a plan in about a second. Its morning alone and its ten evening hours alone each take
  0.2 s or less, and they can't affect each other. README.md gives "a minute or two" for 1,000 trains
  of which hundreds don't fit.
- What it did: it took 2 minutes. `day.csv`, with 22 trains, took 20 s.

### For the owner to decide
- **An unfixed regular turn beats a fixed extra one.** With one platform, a regular turn at 9:00-9:10
  is kept, and an extra one at 9:05-9:15 with both trains fixed is left out. The ticket's first aim
  says the opposite. This is the open question in NOTES.md.
- **The report may advise withdrawing an announced train needlessly.** With two platforms, take extra
  turns F (9:05-9:20, fixed to 1), X (9:06-9:21) and U (9:00-9:30). U "would fit into this plan
  without" F, though withdrawing X would do, and nothing marks F as fixed.
- **A misspelled `fixed` heading is ignored without a word.** Under `fixed platform`, trains meant for
  platform 2 were planned at 1, with exit code 0. The report doesn't show which trains were fixed.
- Three gaps that you've settled act as README.md says, with exit code 0 and no warning: 0:05 and 24:05
  share a platform, two trains meet head-on on a line that no `via` names, and with `dwell 0s` a turn
  sets off for a siding in the second that its portion clears it.

### What was tried, with no other bug found
- 28,000 drawn stations of 3 to 7 turns, with sidings, joins, divisions, fixed trains, leeways and
  `--offer 2`, against a separate brute-force model. It checked the plan's safety, the summary, rule 8,
  the fewest trains left out, each "can't all fit" and "would fit without", and each offer's being
  the best. Summaries and offers were skipped where a trip began between whole minutes.
- Crowded peaks and days of up to 860 trains, a quarter of them fixed, which took 1 to 61 s. Each of
  their 129 left-out regular turns was planned again with only the placed regular ones, and none fit.
- Turns that stay all day, times at 0:00 and 9999:59:59, a byte-order mark before `fixed`, full-width
  text, bad quotes and line ends, repeated headers, bad options, and a full disk.
