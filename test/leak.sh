#!/bin/sh
# Tries `--join` in the built program, $PROGRAM, on control.c, whose faults are the kernel's own.
. "$(dirname "$0")/common.sh"

compile_locking "$tests/control.c"
target='run ./control steering logger'

# Checks the maneuver and the thread of each entry among the late faults.
expect_entries() {
  entries=$(sed -nE 's/.* during "(.*)": (.*) \(thread [0-9]+\) took .*/\1 \2/p' out | paste -sd ';')
  [ "$entries" = "$1" ] || fail "expected the entries '$1'"
}

ready='critical steering;warmup;await 20s ready'

play 1 "$ready;maneuver leak;$(order leak 1 10)" --join 1s $target
expect_entries 'leak steering'
expect_line out ' took 10 minor, 0 major, in [0-9]+ samples$'

play 1 "$ready;maneuver cruise;wait 100ms;maneuver doorway;$(order leak 1 1)" --join 0s $target
expect_entries 'doorway steering'
expect_line out ' took 1 minor, 0 major$'

play 0 "$ready;$(order leak 1 5);maneuver cruise;$(order leak 2 10)" --join 1s $target
expect_entries ''

# The longer times leave room for a busy machine, so only that run's entries are checked.
lap="critical logger;$ready;maneuver lap;$(order leak 1 3);$(order leak 2 3)"
play 1 "$lap;wait 400ms;$(order leak 1 3)" --join 200ms --nearby 0s $target
play 1 "$lap;wait 2s;$(order leak 1 3)" --join 1s --nearby 0s $target
expect_entries 'lap steering;lap logger;lap steering'

play 1 "$ready;maneuver cruise;$(order leak 1 5);maneuver brake;$(order leak 1 5)" --join 1h $target
expect_entries 'cruise steering;brake steering'

play 2 "$ready;maneuver cruise;wait 100ms" --join soon $target
expect_no_report
expect_text err '--join has to be a length of time'

play 3 "active 300ms steering;$ready;maneuver brake;$(order hang 1);wait 50ms" --join 1s $target
