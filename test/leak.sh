#!/bin/sh
# Tries `--join` in the built program, $PROGRAM, on leak.c, whose faults are the kernel's own.
set -eu

command -v cc > /dev/null || { echo "there's no C compiler" > "$SKIP_FILE"; exit 0; }
cc -O1 -pthread -Wl,-z,now -o leak "$(dirname "$0")/leak.c"
./leak < /dev/null > /dev/null || { echo "memory can't be locked" > "$SKIP_FILE"; exit 0; }

# play CODE OPTIONS LINES plays a script. Semicolons separate its lines.
play() {
  echo "$3" | tr ';' '\n' > script
  code=0
  "$PROGRAM" --script script $2 run ./leak > out 2> err || code=$?
  [ "$code" = "$1" ] || { echo "$*: got exit code $code"; cat out err; exit 1; }
}

expect_line() {
  grep -qE -- "$1" out || { echo "expected '$1', but got:"; cat out; exit 1; }
}

# Checks the maneuver and the thread of each entry among the late faults.
expect_entries() {
  entries=$(sed -nE 's/.* during "(.*)": (.*) \(thread [0-9]+\) took .*/\1 \2/p' out | paste -sd ';')
  [ "$entries" = "$1" ] || { echo "expected the entries '$1', but got:"; cat out; exit 1; }
}

leak() { echo "send $1 $2;await 20s ok"; }
ready='critical steering;warmup;await 20s ready'

play 1 '--join 1s' "$ready;maneuver leak;$(leak s 10)"
expect_entries 'leak steering'
expect_line ' took 10 minor, 0 major, in [0-9]+ samples$'

play 1 '--join 0s' "$ready;maneuver cruise;wait 100ms;maneuver doorway;$(leak s 1)"
expect_entries 'doorway steering'
expect_line ' took 1 minor, 0 major$'

play 0 '--join 1s' "$ready;$(leak s 5);maneuver cruise;$(leak l 10)"
expect_entries ''

# The longer times leave room for a busy machine, so only that run's entries are checked.
lap="critical logger;$ready;maneuver lap;$(leak s 3);$(leak l 3)"
play 1 '--join 200ms --nearby 0s' "$lap;wait 400ms;$(leak s 3)"
play 1 '--join 1s --nearby 0s' "$lap;wait 2s;$(leak s 3)"
expect_entries 'lap steering;lap logger;lap steering'

play 1 '--join 1h' "$ready;maneuver cruise;$(leak s 5);maneuver brake;$(leak s 5)"
expect_entries 'cruise steering;brake steering'

play 2 '--join soon' "$ready;maneuver cruise;wait 100ms"
[ ! -s out ]
grep -q -- '--join has to be a length of time' err

play 3 '--join 1s' "active 300ms steering;$ready;maneuver brake;$(leak s -1);wait 50ms"
