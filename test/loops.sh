#!/bin/sh
# Tries the built program, $PROGRAM, on control.c, whose processor time the real kernel counts.
. "$(dirname "$0")/common.sh"

[ -e /proc/self/schedstat ] || skip "this kernel has no schedstat"
compile_locking "$tests/control.c"

# drive CODE LINES plays a script, whose `shell` steps find the program's id in the file pid.
drive() { play "$1" "$2" run sh -c 'echo $$ > pid; exec ./control steering wheel wheel'; }

expect_stall() {
  expect_line out "^  steering \(thread [0-9]+\) stalled at [0-9.-]+ s, during \"$1\"\.$"
}

ready='warmup;await 20s ready'
steering="critical steering;active 400ms steering;$ready"
hang=$(order hang 1)
go=$(order go 1)

settings='active 400ms steering;critical steering;critical wheel;threads 2 wheel;active 400ms wheel'
drive 0 "$settings;$ready;maneuver cruise;wait 600ms;maneuver blink;$hang;$go"
expect_line out '^  cruise +steering \(thread [0-9]+\) +[1-9][0-9]+ +0\.[0-9]{3} s +0\.[0-9]{3} s$'
[ "$(grep -cE '^  (cruise|blink) +wheel ' out)" = 4 ] || fail 'expected two wheels in each maneuver'

drive 3 "$steering;maneuver cruise;wait 100ms;maneuver brake;$hang"
expect_stall brake
drive 3 "$steering;maneuver lap;$hang;wait 1s;$go;wait 100ms"
expect_stall lap

drive 0 "$steering;maneuver parked;idle steering;$hang;wait 1s;maneuver set off;wait 50ms;$go"
drive 3 "$steering;maneuver parked;idle steering;$hang;maneuver set off;wait 10ms"
expect_stall 'set off'
drive 1 "$steering;maneuver lap;$hang;maneuver parked;idle steering;$go;$(order leak 1 4)"
expect_stall lap

drive 3 "critical wheel;threads 2 wheel;$ready;$(order end 3);maneuver cruise;wait 100ms"
expect_line out '^  Only 1 of 2 threads named wheel were there when warmup ended\.$'

drive 0 "$steering;$(order spin 1);maneuver lap;wait 600ms"
expect_line out '^  lap +steering \(thread [0-9]+\) +0 '

drive 3 "$steering;maneuver lap;shell kill -STOP \$(cat pid);wait 600ms;shell kill -CONT \$(cat pid)"
expect_stall lap
