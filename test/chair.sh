#!/bin/sh
# Tries the built program, $PROGRAM, on demo/chair.c, whose faults and locks are the kernel's own.
set -eu

demo=$(dirname "$0")/../demo
command -v cc > /dev/null || { echo "there's no C compiler" > "$SKIP_FILE"; exit 0; }
cc -O1 -pthread -Wl,-z,now -o chair "$demo/chair.c"
./chair < /dev/null > /dev/null || { echo "memory can't be locked" > "$SKIP_FILE"; exit 0; }

# play CODE MODE LINES plays the rest of the warmup, and the maneuvers. Semicolons separate the lines.
play() {
  printf 'critical steering;warmup;await 20s ready;%s\n' "$3" | tr ';' '\n' > script
  code=0
  "$PROGRAM" --script script run sh -c 'echo $$ > pid; exec ./chair $0' "$2" > out 2> err || code=$?
  [ "$code" = "$1" ] || { echo "$*: got exit code $code"; cat out err; exit 1; }
}

# try CODE MODE STEPS plays one maneuver, m, and then a quiet one.
try() { play "$1" "$2" "send turn;await 20s done;maneuver m;$3;maneuver rest;wait 50ms"; }

expect_line() {
  grep -qE -- "$1" out || { echo "expected '$1', but got:"; head -n 100 out; exit 1; }
}

try 0 locked 'send turn;await 20s done'
expect_line '^PASS$'

try 0 locked 'send log;await 20s done'
expect_line '^  m +chair \(thread [0-9]+\) +[1-9]'

# Locking a new mapping faults its pages in, and that's counted against the thread that asked.
try 1 locked 'send plan route;await 20s done'
expect_line 'during "m": steering \(thread [0-9]+\) took [1-9]'
expect_line 'nearby, .*: mapped 64 KiB .*, rw-p, locked$'

try 1 on-touch 'send touch;await 20s done'
expect_line '^  Critical threads took 1 page fault after warmup'
expect_line 'nearby, .*: [0-9]+ KiB came into RAM'

try 1 unlocked 'wait 10ms'
expect_line "Some memory wasn't locked at the end of warmup"

try 1 locked 'send unlock;await 20s done'
expect_line 'during "m": 64 KiB .* is now not locked$'

try 0 locked 'send end main;wait 200ms'
try 0 locked 'send churn;send churn;wait 1s'

try 3 locked 'shell exit 5'
expect_line 'on line 7, the command exited with 5'

try 3 locked 'send end steering;await 20s done'
expect_line 'steering \(thread [0-9]+\) vanished at .*, during "m"'

# A worker's faults are late if they came after warmup, and it takes a critical name at any time.
boot='send start worker;await 20s done;send work;await 20s done'
takeover='maneuver takeover;send take over;await 20s done'
play 1 locked "maneuver boot;$boot;$takeover"
expect_line 'during "boot": steering \(thread [0-9]+\) took [1-9]'
play 0 locked "maneuver boot;$boot;maneuver rest;wait 100ms"
expect_line '^  boot +worker \(thread [0-9]+\) +[1-9]'
play 0 locked "$boot;maneuver rest;wait 100ms;$takeover"

# A maneuver may be answered during an earlier maneuver, but not during warmup.
play 3 locked 'send turn;wait 200ms;maneuver lap;await 500ms done'
expect_line "on line 7, the program didn't print \"done\" in 500ms"
play 0 locked 'maneuver set off;send turn;wait 200ms;maneuver lap;await 20s done'

# A stopped program can't fault, so only a stop that's over before warmup ends may pass.
stop='shell kill -STOP $(cat pid);wait 200ms'
resume='shell kill -CONT $(cat pid);send turn;await 20s done'
play 3 locked "$stop;maneuver lap;wait 300ms"
expect_line '^  steering \(thread [0-9]+\) was stopped at the end of warmup\.$'
play 0 locked "$stop;$resume;maneuver lap;wait 100ms"
try 3 locked "$stop;$resume"
expect_line '^  steering \(thread [0-9]+\) was stopped at [0-9.-]+ s, during "m"\.$'

"$PROGRAM" --script "$demo/course.txt" run ./chair > out 2> err || true
expect_line 'during "doorway": steering'

# A large process and a long script: 1,000 threads, 1 GiB of mappings and 300 maneuvers.
printf 'critical steering\nwarmup\nawait 20s ready\nsend crowd 1000 1024\nawait 60s done\n' > long
for i in $(seq 300); do printf 'maneuver m%s\nsend turn\nawait 20s done\n' "$i"; done >> long
"$PROGRAM" --script long run ./chair unlocked > out 2> err || [ $? = 1 ]
expect_line '^  m300 '
expect_line "Some memory wasn't locked at the end of warmup"
