#!/bin/sh
# Tries the built program, $PROGRAM, on real processes.
. "$(dirname "$0")/common.sh"

rest='critical sleep;warmup;wait 1s;maneuver rest;wait 100ms'

# A process that's watched by its id is left running. This one locks nothing.
sleep 60 &
sleeper=$!
trap 'kill $sleeper' EXIT
play 1 "$rest" attach $sleeper
expect_text out "Some memory wasn't locked at the end of warmup"
kill -0 $sleeper

# A program that the checker starts gets its arguments, and is stopped at the end.
play 1 "$rest" run sh -c 'echo $$; exec sleep 60'
expect_text out "Some memory wasn't locked at the end of warmup"
[ ! -e "/proc/$(cat err)" ] || fail 'the program is still there'

play 3 "$rest" run sh -c 'kill -SEGV $$'
expect_text out 'The script stopped during warmup: the process was killed by signal 11.'

play 3 'critical cat;warmup;send hello;await 20s hello;maneuver m;await 100ms hello' run cat
expect_text out 'stopped during "m": on line 6, the program didn'"'"'t print "hello" in 100ms.'

# A program can't be told anything once it has closed its input, but it may close it afterward.
play 3 'critical sleep;warmup;await 20s ready;wait 1s;maneuver m;send go;wait 100ms' \
  run sh -c 'exec <&-; echo ready; exec sleep 60'
expect_text out "on line 6, the program's input was closed."
play 1 'critical sleep;warmup;send go;await 20s go;wait 1s;maneuver m;wait 100ms' \
  run sh -c 'read line; exec <&-; echo $line; exec sleep 60'

# expect_small LINES PROGRAM... checks that a program's output doesn't fill the checker's memory.
expect_small() {
  write_script "$1"';shell grep VmHWM "/proc/$CHECKER/status" > peak'
  shift
  rm -f peak err
  run_checker 0 run "$@" 3> /dev/null
  expect_code 1
  [ "$(tr -dc 0-9 < peak)" -lt 100000 ] || fail "$*: $(cat peak)"
}

# flood COMMAND has the program print what COMMAND does, and then its answer.
flood() {
  expect_small 'critical sh;warmup;await 60s done;maneuver m' sh -c "$1; echo done; read line"
}

expect_small 'critical yes;warmup;await 20s y;maneuver m;wait 1s' yes
flood 'head -c 200M /dev/zero'

# However its lines end, and whether they have none of the answer, part of it or all of it.
for text in speed don done; do
  for ending in '\r' ' '; do flood "yes $text | tr '\n' '$ending' | head -c 120M"; done
done
flood 'yes don | head -c 120M'
