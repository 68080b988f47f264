#!/bin/sh
# Tries the built program, $PROGRAM, on one_page.c, whose memory is only partly locked.
. "$(dirname "$0")/common.sh"

compile_locking "$tests/one_page.c"

course='warmup;await 20s ready;wait 300ms;maneuver cruise;wait 100ms'

play 1 "critical one_page;$course" run ./one_page
expect_text out "Some memory wasn't locked at the end of warmup."

play 0 "critical one_page;lock some;$course" run ./one_page

# A missing thread may mean that the wrong process was watched, so its memory doesn't fail the run.
play 3 "critical one_page;critical steering;$course" run ./one_page
expect_text out 'No thread was named steering when warmup ended.'
expect_text out "Some memory wasn't locked at the end of warmup."
