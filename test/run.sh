#!/bin/sh
# Tries the built program, $PROGRAM, on a real process. It runs in an empty folder.
set -eu

printf 'critical sleep\nwarmup\nwait 1s\nmaneuver rest\nwait 100ms\n' > rest
sleep 20 &
trap 'kill $!' EXIT
"$PROGRAM" --script rest --pid $! | grep "Some memory wasn't locked at the end of warmup"
