#!/bin/sh
# Tests the output and exit codes of the built program, $PROGRAM. It runs in an empty folder.
set -eu

# Runs a command, saves what it prints in the files out and err, and checks its exit code.
expect_exit() {
  expected_code=$1
  shift
  code=0
  "$@" > out 2> err || code=$?
  if [ "$code" != "$expected_code" ]; then
    echo "$*: expected exit code $expected_code, but got $code: $(cat err)"
    exit 1
  fi
}

expect_text() {
  grep -qF -- "$2" "$1" || { echo "expected '$2' in $1, but got: $(cat "$1")"; exit 1; }
}

cat > station <<'END'
margin 1m
lines Main
sections A
platform 1 8 cars
path P between Main and 1 takes 1m via A
END
cat > trains <<'END'
train,event,time,line,cars,from,usual
1M,arrive,9:00,Main,8,,1
2M,depart,9:10,Main,8,1M,1
END
expect_exit 0 "$PROGRAM" station trains
expect_text out 'Placed 2 of 2 trains.'

cat >> trains <<'END'
9001M,arrive,9:05,Main,8,,
9002M,depart,9:15,Main,8,9001M,
END
expect_exit 1 "$PROGRAM" station trains
expect_text out '9001M > 9002M (09:05-09:15)'

expect_exit 2 "$PROGRAM" station missing
expect_text err 'no such file or folder'

# Excel in Japan saves CSV as Shift JIS unless it's asked for UTF-8.
printf '\223\214\213\236' > shift-jis
expect_exit 2 "$PROGRAM" station shift-jis
expect_text err 'UTF-8'

expect_exit 0 "$PROGRAM" --help
expect_text out usage

# The README's example.
sample=$(dirname "$0")/../sample
expect_exit 1 "$PROGRAM" "$sample/station.txt" "$sample/holiday.csv" --sections
expect_text out 'Placed 18 of 20 trains.'
expect_text out 'Moved from their usual platforms: 0'
expect_text out "These can't all fit."
expect_text out 'MainIn   :>'

expect_exit 1 "$PROGRAM" "$sample/station.txt" "$sample/holiday.csv" --offer 30
expect_text out '  09:48  9001M    12  in from Main  2         In2   26 min later than 09:22'
expect_text out 'Left-out turns with an offer: 1 of 1'
