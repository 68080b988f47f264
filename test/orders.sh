#!/bin/sh
# Tries the built program, $PROGRAM, on orders.c, which falls behind on a real pipe.
set -eu

command -v cc > /dev/null || { echo "there's no C compiler" > "$SKIP_FILE"; exit 0; }
cc -O1 -pthread -Wl,-z,now -o orders "$(dirname "$0")/orders.c"
./orders || { echo "memory can't be locked" > "$SKIP_FILE"; exit 0; }

# play CODE LINES plays one maneuver, after which the brakes have to go on. Semicolons separate the
# lines. A shell step finds the checker's id in $CHECKER.
play() {
  echo "critical steering;warmup;await 20s ready;maneuver replay;$2" | tr ';' '\n' > script
  {
    code=0
    sh -c 'CHECKER=$$ exec env --default-signal "$PROGRAM" "$@"' sh \
      --script script run ./orders steering > out || code=$?
    echo $code > code
  } 2>&1 | cat > err
  [ "$(cat code)" = "$1" ] && grep -q '^brakes on$' err ||
    { tail -n 3 script; echo "got exit code $(cat code)"; head -n 20 out err; exit 1; }
}

expect_line() {
  grep -qE -- "$1" out || { echo "expected '$1', but got:"; cat out; exit 1; }
}

trace=$(seq -f 'send joystick x=0.25 y=0.75 n=%g' 5000)

play 3 "send deaf;$trace;send fault;wait 300ms"
expect_line '^  The script stopped during "replay": on line [0-9]+, the program was behind on its input'
play 0 "send nap;$trace;wait 2s"
play 1 "send fault;await 20s ok;send deaf;$trace;wait 300ms"
expect_line 'the program was behind on its input'

# A line that fits in the pipe has been sent, though it's never read.
play 0 'send deaf;wait 100ms;send fault;wait 100ms'

# However the run ends, and even if the checker doesn't live to see it.
play 3 "send deaf;$trace;shell exit 4"
play 143 "send deaf;$trace;shell kill -TERM \$CHECKER;wait 1h"
play 129 "send deaf;$trace;shell kill -HUP \$CHECKER;wait 1h"
play 137 "send deaf;$trace;shell kill -KILL \$CHECKER;wait 1h"
