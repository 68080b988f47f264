#!/bin/sh
# Tries the built program, $PROGRAM, on threads of control.c whose names the real kernel cuts short.
. "$(dirname "$0")/common.sh"

compile_locking "$tests/control.c"

# The first of the threads that the program is given faults.
turn="warmup;await 20s ready;maneuver turn;$(order leak 1 1)"

course="critical steering wheel left;$turn"
play 1 "$course" run ./control 'steering wheel left' 'steering wheel'
expect_text out 'during "turn": steering wheel left (thread '
play 0 "$course" run ./control 'steering wheel' 'steering wheel left'

play 2 "critical steering wheel left;critical steering wheel right;$turn" run ./control
expect_text err 'script:2: '
expect_no_report

settings='critical управление;threads 1 управление;active 400ms управление'
course="$settings;$turn;maneuver park;idle управление;wait 100ms"
play 0 "$course" run ./control управле управление
expect_text out 'Critical threads at the end: управление (thread '
play 1 "$course" run ./control управление управле

# This name is cut inside another letter.
play 3 "$course" run ./control управлять управлещ
expect_text out 'No thread was named управление'
