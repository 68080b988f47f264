#!/bin/sh
# Tries the built program, $PROGRAM, on demo/chair.c, whose faults and locks are the kernel's own.
. "$(dirname "$0")/common.sh"

compile_locking "$demo/chair.c"

# drive CODE MODE LINES plays the rest of the warmup, and the maneuvers.
drive() {
  play "$1" "critical steering;warmup;await 20s ready;$3" \
    run sh -c 'echo $$ > pid; exec ./chair $0' "$2"
}

# try CODE MODE STEPS plays one maneuver, m, and then a quiet one.
try() { drive "$1" "$2" "send turn;await 20s done;maneuver m;$3;maneuver rest;wait 50ms"; }

try 0 locked 'send turn;await 20s done'
expect_line out '^PASS$'

try 0 locked 'send log;await 20s done'
expect_line out '^  m +chair \(thread [0-9]+\) +[1-9]'

# Locking a new mapping faults its pages in, and that's counted against the thread that asked.
try 1 locked 'send plan route;await 20s done'
expect_line out 'during "m": steering \(thread [0-9]+\) took [1-9]'
expect_line out 'nearby, .*: mapped 64 KiB .*, rw-p, locked$'

try 1 on-touch 'send touch;await 20s done'
expect_line out '^  Critical threads took 1 page fault after warmup'
expect_line out 'nearby, .*: [0-9]+ KiB came into RAM'

try 1 unlocked 'wait 10ms'
expect_line out "Some memory wasn't locked at the end of warmup"

try 1 locked 'send unlock;await 20s done'
expect_line out 'during "m": 64 KiB .* is now not locked$'

try 0 locked 'send end main;wait 200ms'
try 0 locked 'send churn;send churn;wait 1s'

try 3 locked 'shell exit 5'
expect_line out 'on line 7, the command exited with 5'

try 3 locked 'send end steering;await 20s done'
expect_line out 'steering \(thread [0-9]+\) vanished at .*, during "m"'

# A worker's faults are late if they came after warmup, and it takes a critical name at any time.
boot='send start worker;await 20s done;send work;await 20s done'
takeover='maneuver takeover;send take over;await 20s done'
drive 1 locked "maneuver boot;$boot;$takeover"
expect_line out 'during "boot": steering \(thread [0-9]+\) took [1-9]'
drive 0 locked "maneuver boot;$boot;maneuver rest;wait 100ms"
expect_line out '^  boot +worker \(thread [0-9]+\) +[1-9]'
drive 0 locked "$boot;maneuver rest;wait 100ms;$takeover"

# A maneuver may be answered during an earlier maneuver, but not during warmup.
drive 3 locked 'send turn;wait 200ms;maneuver lap;await 500ms done'
expect_line out "on line 7, the program didn't print \"done\" in 500ms"
drive 0 locked 'maneuver set off;send turn;wait 200ms;maneuver lap;await 20s done'

# A stopped program can't fault, so only a stop that's over before warmup ends may pass.
stop='shell kill -STOP $(cat pid);wait 200ms'
resume='shell kill -CONT $(cat pid);send turn;await 20s done'
drive 3 locked "$stop;maneuver lap;wait 300ms"
expect_line out '^  steering \(thread [0-9]+\) was stopped at the end of warmup\.$'
drive 0 locked "$stop;$resume;maneuver lap;wait 100ms"
try 3 locked "$stop;$resume"
expect_line out '^  steering \(thread [0-9]+\) was stopped at [0-9.-]+ s, during "m"\.$'

play 1 "$(cat "$demo/course.txt")" run ./chair
expect_line out 'during "doorway": steering'

# A large process and a long script: 1,000 threads, 1 GiB of mappings and 300 maneuvers.
maneuvers=$(seq -f 'maneuver m%g;send turn;await 20s done' 300)
drive 1 unlocked "send crowd 1000 1024;await 60s done;$maneuvers"
expect_line out '^  m300 '
expect_line out "Some memory wasn't locked at the end of warmup"
