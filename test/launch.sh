#!/bin/sh
# Tries the built program, $PROGRAM, on launch.c, whose threads call exec again and again in warmup.
. "$(dirname "$0")/common.sh"

compile "$tests/launch.c"
compile_locking "$demo/chair.c"

course='critical steering;warmup;await 60s ready;maneuver turn;wait 10ms'

for _ in 1 2 3 4 5; do
  play 0 "$course" --interval 1ms run ./launch 100 ./chair
  expect_text out PASS
done

play 3 "$course" --interval 1ms run ./launch 100 ./absent
expect_text out 'The script stopped during warmup: the process exited with 1.'
