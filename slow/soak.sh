#!/bin/sh
# Interrupts the built program, $PROGRAM, after two minutes of wheels.c's faults, and keeps the end
# of its long report waiting for a further 40 s. Run it by hand, in an empty folder.
set -eu

cc -O1 -pthread -o wheels "$(dirname "$0")/wheels.c"
cat > script <<'END'
critical wheel
warmup
wait 500ms
maneuver soak
wait 2m
shell kill -INT $CHECKER
wait 1h
END

{
  code=0
  sh -c 'CHECKER=$$ exec env --default-signal=INT "$PROGRAM" "$@"' sh \
    --script script --interval 1ms --nearby 2s run ./wheels || code=$?
  echo $code > code
} | {
  read -r verdict || true
  echo "$verdict" > out
  sleep 40
  tail -n 1 >> out
}

[ "$(cat code)" = 130 ] && grep -q '^FAIL$' out && grep -q ' samples, at most ' out ||
  { head code out; exit 1; }
