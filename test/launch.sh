#!/bin/sh
# Tries the built program, $PROGRAM, on launch.c, whose threads call exec again and again in warmup.
set -eu

here=$(dirname "$0")
command -v cc > /dev/null || { echo "there's no C compiler" > "$SKIP_FILE"; exit 0; }
cc -O1 -pthread -Wl,-z,now -o launch "$here/launch.c"
cc -O1 -pthread -Wl,-z,now -o chair "$here/../demo/chair.c"
./chair < /dev/null > /dev/null || { echo "memory can't be locked" > "$SKIP_FILE"; exit 0; }

printf 'critical steering\nwarmup\nawait 60s ready\nmaneuver turn\nwait 10ms\n' > script

# play CODE PROGRAM TEXT has the launcher end with PROGRAM, and looks for TEXT in the report.
play() {
  code=0
  "$PROGRAM" --script script --interval 1ms run ./launch 100 "$2" > out 2> err || code=$?
  [ "$code" = "$1" ] && grep -qF -- "$3" out || { echo "$*: got exit code $code"; cat out err; exit 1; }
}

for _ in 1 2 3 4 5; do play 0 ./chair PASS; done
play 3 ./absent 'The script stopped during warmup: the process exited with 1.'
