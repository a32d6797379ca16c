#!/bin/sh
# Plays the built program, $PROGRAM. It runs in an empty folder.
set -eu

expect_text() {
  grep -qF -- "$1" out || { echo "expected '$1', but got: $(tail -n 40 out)"; exit 1; }
}

# A whole evening: every ring won in par. These are spoilers.
printf '%s\n' \
  'swap dadi chintu' 'swap 1 2' 'nudge 1' next \
  'n 4' 's 4 5' 's 1 2' 'n 1' next \
  's 3 4' 'n 1' 's 1 2' 'n 1' 'n 2' next \
  'n 2' 's 5 1' 's 3 4' 's 2 3' 's 1 2' 'n 5' next \
  's 5 1' 's 5 1' 's 3 4' 's 5 1' 's 3 4' 's 1 2' 'n 1' quit | "$PROGRAM" > out
for par in 3 4 5 6 7; do expect_text "YOU WIN, in $par moves"; done
expect_text 'Make me one more.'
expect_text 'Come hungry tomorrow!'

yes 'swap 1 2' | head -n 10 | "$PROGRAM" 2 > out
expect_text 'UNCLE WINS'

# A very long line costs no move, and a long session on the hardest ring keeps up.
{ head -c 10000000 /dev/zero | tr '\0' x; echo; echo board; } | "$PROGRAM" | tail -n 1 > out
expect_text 'Move 1:'
yes "$(printf 'swap 1 2\nhint\nundo')" | head -n 30000 | "$PROGRAM" 5 | tail -n 1 > out
expect_text 'Move 1:'

# The slowest hints that random searches found, and a refusal that takes a full search.
printf '%s\n' 'n 1' 's 1 2' hint | timeout 5 "$PROGRAM" make c:9:1 z:9 m:9:2 r:7:2 d:9:3 > out
expect_text 'no sure win in the next 10 moves'
printf '%s\n' 's 1 2' 's 4 5' hint | timeout 5 "$PROGRAM" make z:9 c:9:1 m:9:2 d:9:3 r:9:2 > out
expect_text 'no sure win in the next 10 moves'
echo 'make c:9 z:9 m:9 r:9 f:9' | timeout 5 "$PROGRAM" > out
expect_text 'no sure win in 7 moves'

# A folder can be opened as the input, but not read.
status=0
"$PROGRAM" < . > /dev/null 2> out || status=$?
[ "$status" = 1 ] || { echo "unreadable input exited with $status"; exit 1; }
expect_text 'uncle: '

# Output that's lost to a full disk isn't passed off as a success.
status=0
echo quit | "$PROGRAM" > /dev/full 2> out || status=$?
[ "$status" = 101 ] || { echo "lost output exited with $status"; exit 1; }
expect_text 'standard output'

"$PROGRAM" --help > out
expect_text usage
