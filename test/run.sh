#!/bin/sh
# Tries the built program, $PROGRAM, on real processes. It runs in an empty folder.
set -eu

# Runs the checker, saves what it prints in the files out and err, and checks its exit code.
expect_exit() {
  expected_code=$1
  shift
  code=0
  "$PROGRAM" "$@" > out 2> err || code=$?
  [ "$code" = "$expected_code" ] || { echo "$*: expected $expected_code, got $code"; cat out err; exit 1; }
}

expect_text() {
  grep -qF -- "$2" "$1" || { echo "expected '$2' in $1, but got:"; cat "$1"; exit 1; }
}

printf 'critical sleep\nwarmup\nwait 1s\nmaneuver rest\nwait 100ms\n' > rest

# A process that's watched by its id is left running. This one locks nothing.
sleep 60 &
sleeper=$!
trap 'kill $sleeper' EXIT
expect_exit 1 --script rest attach $sleeper
expect_text out "Some memory wasn't locked at the end of warmup"
kill -0 $sleeper

# A program that the checker starts gets its arguments, and is stopped at the end.
expect_exit 1 --script rest run sh -c 'echo $$; exec sleep 60'
expect_text out "Some memory wasn't locked at the end of warmup"
[ ! -e "/proc/$(cat err)" ]

expect_exit 3 --script rest run sh -c 'kill -SEGV $$'
expect_text out 'The script stopped during warmup: the process was killed by signal 11.'

printf 'critical cat\nwarmup\nsend hello\nawait 20s hello\nmaneuver m\nawait 100ms hello\n' > talk
expect_exit 3 --script talk run cat
expect_text out 'stopped during "m": on line 6, the program didn'"'"'t print "hello" in 100ms.'

# A program can't be told anything once it has closed its input, but it may close it afterward.
printf 'critical sleep\nwarmup\nawait 20s ready\nwait 1s\nmaneuver m\nsend go\nwait 100ms\n' > order
expect_exit 3 --script order run sh -c 'exec <&-; echo ready; exec sleep 60'
expect_text out "on line 6, the program's input was closed."
printf 'critical sleep\nwarmup\nsend go\nawait 20s go\nwait 1s\nmaneuver m\nwait 100ms\n' > order
expect_exit 1 --script order run sh -c 'read line; exec <&-; echo $line; exec sleep 60'

# A program that floods its output doesn't fill the checker's memory.
cat > flood <<'END'
critical yes
warmup
await 20s y
maneuver m
wait 1s
shell grep VmHWM "/proc/$CHECKER/status" > peak
END
sh -c 'CHECKER=$$ exec "$PROGRAM" --script flood run yes' > out 2> /dev/null || [ $? = 1 ]
[ "$(tr -dc 0-9 < peak)" -lt 100000 ] || { cat peak; exit 1; }

# flood COMMAND has the program print what COMMAND does, and then its answer.
flood() {
  printf 'critical sh\nwarmup\nawait 60s done\nmaneuver m\n' > flood
  echo 'shell grep VmHWM "/proc/$CHECKER/status" > peak' >> flood
  rm peak
  sh -c 'CHECKER=$$ exec "$PROGRAM" --script flood run sh -c "$0; echo done; read line"' "$1" \
    > out 2> /dev/null || [ $? = 1 ]
  [ "$(tr -dc 0-9 < peak)" -lt 100000 ] || { echo "$1"; cat peak; exit 1; }
}

flood 'head -c 200M /dev/zero'

# However its lines end, and whether they have none of the answer, part of it or all of it.
for text in speed don done; do
  for ending in '\r' ' '; do flood "yes $text | tr '\n' '$ending' | head -c 120M"; done
done
flood 'yes don | head -c 120M'
