#!/bin/sh
# Tries the built program, $PROGRAM, on threads of orders.c whose names the real kernel cuts short.
set -eu

command -v cc > /dev/null || { echo "there's no C compiler" > "$SKIP_FILE"; exit 0; }
cc -O1 -pthread -Wl,-z,now -o orders "$(dirname "$0")/orders.c"
./orders || { echo "memory can't be locked" > "$SKIP_FILE"; exit 0; }

# play CODE SETTINGS NAME... has the first of the named threads fault. Semicolons separate the lines.
play() {
  expected_code=$1
  echo "$2;warmup;await 20s ready;maneuver turn;send fault;await 20s ok;$later" | tr ';' '\n' > script
  shift 2
  code=0
  "$PROGRAM" --script script run ./orders "$@" > out 2> err || code=$?
  [ "$code" = "$expected_code" ] || { echo "$*: got exit code $code"; cat out err; exit 1; }
}

expect_text() {
  grep -qF -- "$2" "$1" || { echo "expected '$2' in $1, but got:"; cat "$1"; exit 1; }
}

later=
play 1 'critical steering wheel left' 'steering wheel left' 'steering wheel'
expect_text out 'during "turn": steering wheel left (thread '
play 0 'critical steering wheel left' 'steering wheel' 'steering wheel left'

play 2 'critical steering wheel left;critical steering wheel right'
expect_text err 'script:2: '
[ ! -s out ]

later='maneuver park;idle управление;wait 100ms'
settings='critical управление;threads 1 управление;active 400ms управление'
play 0 "$settings" управле управление
expect_text out 'Critical threads at the end: управление (thread '
play 1 "$settings" управление управле

# This name is cut inside another letter.
play 3 "$settings" управлять управлещ
expect_text out 'No thread was named управление'
