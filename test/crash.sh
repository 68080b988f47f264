#!/bin/sh
# Tries the built program, $PROGRAM, on crash.c, which is still dumping core when the script ends.
. "$(dirname "$0")/common.sh"

if grep -q '[|/@]' /proc/sys/kernel/core_pattern || ! (ulimit -c unlimited); then
  skip "cores can't be written to this folder"
fi

compile "$tests/crash.c"
mkfifo orders replies

# expect_crash STEPS TARGET... plays the warmup and the maneuver "brake".
expect_crash() {
  steps=$1
  shift
  play 3 "critical steering;lock some;warmup;$steps;wait 100ms" "$@"
  expect_line out '^  steering \(thread [0-9]+\) vanished at .*, during "brake"\.$'
}

for limit in 0 unlimited; do
  for thread in main steering; do
    crash="cd cores; ln ../crash; ulimit -c $limit; exec ./crash $thread"
    mkdir cores
    expect_crash 'await 20s ready;maneuver brake;send brake' run sh -c "$crash"
    rm -r cores

    mkdir cores
    sh -c "$crash" <> orders > replies &
    read -r ready < replies
    expect_crash 'maneuver brake;shell echo brake > orders' attach $!
    wait $! || true
    rm -r cores
  done
done
