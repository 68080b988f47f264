#!/bin/sh
# Tries the built program, $PROGRAM, on scripts that never get past their warmup.
. "$(dirname "$0")/common.sh"

# expect_cutoff REASON checks the whole report.
expect_cutoff() {
  printf 'INCONCLUSIVE\n  The script stopped during warmup: %s.\n' "$1" | cmp -s - out ||
    fail "expected just the reason '$1'"
}

cruise='maneuver cruise;wait 100ms'

# An `await` sees only whole lines on standard output.
play 3 "critical sleep;warmup;await 500ms ready;$cruise" \
  run sh -c 'echo ready >&2; printf ready; exec sleep 60'
expect_cutoff "on line 3, the program didn't print \"ready\" in 500ms"
expect_text err ready

# Comments and blank lines count toward a step's line number.
cat > script <<'END'
# The ramp is stuck.
critical sleep

warmup
  shell echo stuck; exit 4
maneuver cruise
  wait 100ms
END
run_checker 0 run sleep 60 3> err
expect_code 3
expect_cutoff 'on line 5, the command exited with 4'
expect_text err stuck

play 3 "critical sh;warmup;wait 3s;$cruise" run sh -c 'exit 7'
expect_cutoff 'the process exited with 7'

# Linux never gives out an id this large.
absent=4194305
play 3 "critical steering;warmup;$cruise" attach $absent
expect_cutoff 'the process ended'

# The script is checked before the process is looked for.
play 2 'critical steering;warmup;wait 100ms;maneuver turn;send left;wait 100ms' attach $absent
expect_no_report
expect_text err 'script:5:'
