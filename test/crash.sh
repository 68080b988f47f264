#!/bin/sh
# Tries the built program, $PROGRAM, on crash.c, which is still dumping core when the script ends.
set -eu

command -v cc > /dev/null || { echo "there's no C compiler" > "$SKIP_FILE"; exit 0; }
if grep -q '[|/@]' /proc/sys/kernel/core_pattern || ! (ulimit -c unlimited); then
  echo "cores can't be written to this folder" > "$SKIP_FILE"
  exit 0
fi

cc -O1 -pthread -Wl,-z,now -o crash "$(dirname "$0")/crash.c"
mkfifo orders replies

# play STEPS TARGET... plays the warmup and the maneuver "brake". Semicolons separate the steps.
play() {
  echo "critical steering;lock some;warmup;$1;wait 100ms" | tr ';' '\n' > script
  shift
  code=0
  "$PROGRAM" --script script "$@" > out 2> err || code=$?
  [ "$code" = 3 ] && grep -qE '^  steering \(thread [0-9]+\) vanished at .*, during "brake"\.$' out ||
    { echo "$*: got exit code $code"; cat out err; exit 1; }
}

for limit in 0 unlimited; do
  for thread in main steering; do
    crash="ulimit -c $limit; exec ./crash $thread"
    mkdir cores
    play 'await 20s ready;maneuver brake;send brake' run sh -c "cd cores; ln ../crash; $crash"
    rm -r cores

    mkdir cores
    sh -c "cd cores; ln ../crash; $crash" <> orders > replies &
    read -r ready < replies
    play 'maneuver brake;shell echo brake > orders' attach $!
    wait $! || true
    rm -r cores
  done
done
