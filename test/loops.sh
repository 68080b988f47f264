#!/bin/sh
# Tries the built program, $PROGRAM, on loops.c, whose processor time is counted by the real kernel.
set -eu

command -v cc > /dev/null || { echo "there's no C compiler" > "$SKIP_FILE"; exit 0; }
[ -e /proc/self/schedstat ] || { echo "this kernel has no schedstat" > "$SKIP_FILE"; exit 0; }
cc -O1 -pthread -Wl,-z,now -o loops "$(dirname "$0")/loops.c"
./loops < /dev/null > /dev/null || { echo "memory can't be locked" > "$SKIP_FILE"; exit 0; }

# play CODE LINES plays a script. Semicolons separate its lines.
play() {
  echo "$2" | tr ';' '\n' > script
  code=0
  "$PROGRAM" --script script run sh -c 'echo $$ > pid; exec ./loops' > out 2> err || code=$?
  [ "$code" = "$1" ] || { echo "$*: got exit code $code"; cat out err; exit 1; }
}

expect_line() {
  grep -qE -- "$1" out || { echo "expected '$1', but got:"; cat out; exit 1; }
}

expect_stall() { expect_line "^  steering \(thread [0-9]+\) stalled at [0-9.-]+ s, during \"$1\"\.$"; }

ready='warmup;await 20s ready'
steering="critical steering;active 400ms steering;$ready"
park='send park;await 20s ok'
go='send go;await 20s ok'

settings='active 400ms steering;critical steering;critical wheel;threads 2 wheel;active 400ms wheel'
play 0 "$settings;$ready;maneuver cruise;wait 600ms;maneuver blink;$park;$go"
expect_line '^  cruise +steering \(thread [0-9]+\) +[1-9][0-9]+ +0\.[0-9]{3} s +0\.[0-9]{3} s$'
[ "$(grep -cE '^  (cruise|blink) +wheel ' out)" = 4 ]

play 3 "$steering;maneuver cruise;wait 100ms;maneuver brake;$park"
expect_stall brake
play 3 "$steering;maneuver lap;$park;wait 1s;$go;wait 100ms"
expect_stall lap

play 0 "$steering;maneuver parked;idle steering;$park;wait 1s;maneuver set off;wait 50ms;$go"
play 3 "$steering;maneuver parked;idle steering;$park;maneuver set off;wait 10ms"
expect_stall 'set off'
play 1 "$steering;maneuver lap;$park;maneuver parked;idle steering;$go;send fault;await 20s ok"
expect_stall lap

play 3 "critical wheel;threads 2 wheel;$ready;send drop;await 20s ok;maneuver cruise;wait 100ms"
expect_line '^  Only 1 of 2 threads named wheel were there when warmup ended\.$'

play 0 "$steering;send spin;await 20s ok;maneuver lap;wait 600ms"
expect_line '^  lap +steering \(thread [0-9]+\) +0 '

play 3 "$steering;maneuver lap;shell kill -STOP \$(cat pid);wait 600ms;shell kill -CONT \$(cat pid)"
expect_stall lap
