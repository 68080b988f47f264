#!/bin/sh
# Tries the built program, $PROGRAM, with a standard error that isn't being read, as under a pager.
. "$(dirname "$0")/common.sh"

# check STEPS plays one maneuver against a shell, which runs each line that it's sent.
check() {
  write_script "critical sh;warmup;maneuver m;$1"
  run_checker 20 run sh
}

mkfifo unread
check 'shell head -c 1M /dev/zero;shell kill $CHECKER;wait 1h' 3<> unread
expect_code 143
expect_text out 'the checker was interrupted'

# Whoever prints, and however much, the script is played to its end before anything is read. Then
# each byte arrives, or is counted as left out.
for mebibytes in 1 15 40; do
  print="head -c ${mebibytes}M /dev/zero"
  for steps in "shell $print" "send $print && echo done;await 20s done"; do
    rm -f played code
    check "$steps;shell touch played" 3>&1 | {
      until [ -e played ] || [ -e code ]; do sleep 0.05; done
      cat > err
    }

    expect_code 1
    expect_text out "Some memory wasn't locked"
    printed=$((mebibytes << 20))
    case $steps in send*) printed=$((printed + 5)) ;; esac
    left_out=$(tail -c 200 err | sed -n 's/^nofaults: \([0-9]*\) bytes of output were left out.*/\1/p')
    if [ $mebibytes -lt 16 ]; then
      [ "$(wc -c < err)" = $printed ]
    else
      # The last line, and the newline before it, are the checker's own.
      [ $(($(head -n -1 err | wc -c) - 1 + left_out)) = $printed ]
    fi || fail "output was lost"
  done
done
