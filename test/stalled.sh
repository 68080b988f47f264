#!/bin/sh
# Tries the built program, $PROGRAM, with a standard error that isn't being read, as under a pager.
set -eu

# check STEPS plays one maneuver against a shell, which runs each line that it's sent. Semicolons
# separate the steps. The exit code goes in the file code, and the report in out.
check() {
  echo "critical sh;warmup;maneuver m;$1" | tr ';' '\n' > script
  code=0
  timeout -s KILL 20 sh -c 'CHECKER=$$ exec "$PROGRAM" --script script run sh 2>&3' > out || code=$?
  echo $code > code
}

expect_report() {
  [ "$(cat code)" = "$1" ] && grep -qF -- "$2" out || { head script code out; exit 1; }
}

mkfifo unread
check 'shell head -c 1M /dev/zero;shell kill $CHECKER;wait 1h' 3<> unread
expect_report 143 'the checker was interrupted'
