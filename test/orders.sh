#!/bin/sh
# Tries the built program, $PROGRAM, on control.c, which falls behind on a real pipe.
. "$(dirname "$0")/common.sh"

compile_locking "$tests/control.c"

# replay CODE STEPS plays one maneuver, after which the brakes have to go on. The pipe stays open
# until the program has ended, which may be after the checker has.
replay() {
  write_script "critical steering;warmup;await 20s ready;maneuver replay;$2"
  run_checker 0 run ./control steering 3>&1 | cat > err
  expect_code "$1"
  expect_line err '^brakes on$'
}

trace=$(seq -f 'send joystick x=0.25 y=0.75 n=%g' 5000)

replay 3 "send deaf;$trace;send leak 1 1;wait 300ms"
expect_line out '^  The script stopped during "replay": on line [0-9]+, the program was behind on its input'
replay 0 "send nap;$trace;wait 2s"
replay 1 "$(order leak 1 1);send deaf;$trace;wait 300ms"
expect_line out 'the program was behind on its input'

# A line that fits in the pipe has been sent, though it's never read.
replay 0 'send deaf;wait 100ms;send leak 1 1;wait 100ms'

# However the run ends, and even if the checker doesn't live to see it.
replay 3 "send deaf;$trace;shell exit 4"
replay 143 "send deaf;$trace;shell kill -TERM \$CHECKER;wait 1h"
replay 129 "send deaf;$trace;shell kill -HUP \$CHECKER;wait 1h"
replay 137 "send deaf;$trace;shell kill -KILL \$CHECKER;wait 1h"
