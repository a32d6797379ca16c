#!/bin/sh
# Plays the built program, $PROGRAM. It runs in an empty folder.
set -eu

expect_text() {
  grep -qF -- "$1" out || { echo "expected '$1', but got: $(cat out)"; exit 1; }
}

yes 'swap 1 2' | head -n 10 | "$PROGRAM" 2 > out
expect_text 'UNCLE WINS'

"$PROGRAM" --help > out
expect_text usage
