#!/bin/sh
# Tries the built program, $PROGRAM, on a real process. It runs in an empty folder.
set -eu

"$PROGRAM" --pid $$ | grep -E ': [1-9][0-9]* minor, [0-9]+ major$'
