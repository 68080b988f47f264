# What the scripts in this folder share. Each runs in an empty folder, with the built checker in
# $PROGRAM, and keeps its latest run in the files script, out, err and code.
set -eu

tests=$(dirname "$0")
demo=$tests/../demo

skip() {
  echo "$1" > "$SKIP_FILE"
  exit 0
}

# compile FOLDER/NAME.c makes ./NAME. Its symbols are bound at its start, so no first call faults.
compile() {
  command -v cc > /dev/null || skip "there's no C compiler"
  cc -O1 -pthread -Wl,-z,now -o "$(basename "$1" .c)" "$1"
}

# compile_locking also skips the test if the program, given no input, can't lock its memory.
compile_locking() {
  compile "$1"
  "./$(basename "$1" .c)" < /dev/null > /dev/null || skip "memory can't be locked"
}

# write_script LINES writes a bench script. Semicolons separate its lines.
write_script() { printf '%s\n' "$1" | tr ';' '\n' > script; }

# run_checker SECONDS ARGUMENT... runs the checker on that script, and kills it after that long,
# unless that's 0. A `shell` step finds the checker's id in $CHECKER. Its standard error is the
# caller's descriptor 3, which keeps it apart from what this shell says of a signal.
run_checker() {
  seconds=$1
  shift
  code=0
  timeout --foreground -s KILL "$seconds" \
    sh -c 'CHECKER=$$ exec env --default-signal "$PROGRAM" --script script "$@" 2>&3 3>&-' sh "$@" \
    > out || code=$?
  echo $code > code
}

# play CODE LINES ARGUMENT... runs the checker on these lines, and expects this exit code.
play() {
  expected_code=$1
  write_script "$2"
  shift 2
  run_checker 0 "$@" 3> err
  expect_code "$expected_code"
}

fail() {
  echo "$1"
  for file in script out err; do
    [ ! -e $file ] || { echo "--- $file"; head -n 100 $file | head -c 20000; }
  done
  exit 1
}

expect_code() { [ "$(cat code)" = "$1" ] || fail "expected exit code $1, but got $(cat code)"; }

# expect_line FILE PATTERN takes an extended regular expression, and expect_text takes plain text.
expect_line() { grep -qE -- "$2" "$1" || fail "expected a line like '$2' in $1"; }
expect_text() { grep -qF -- "$2" "$1" || fail "expected '$2' in $1"; }

expect_no_report() { [ ! -s out ] || fail 'expected no report'; }

# order TEXT prints the steps that give control.c an order, and wait until it has been obeyed.
order() { echo "send $*;await 20s ok"; }
