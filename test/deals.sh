#!/bin/sh
# Plays all 500 deals on the built program, $PROGRAM. It runs in an empty folder.
set -eu

fail() { echo "$1"; exit 1; }

# Checks the 25 deals of $1 moves that start at number $2.
check_deals() {
  moves=$1 which="deals $1 $2 to $(($2 + 24))" out="out-$1-$2"

  # Tries each first move, and then asks for a hint. A nudge of an empty bowl is refused, and so is
  # the undo after it.
  for number in $(seq "$2" $(($2 + 24))); do
    printf '%s\n' "deal $moves $number" recipe
    for move in 'n 1' 'n 2' 'n 3' 'n 4' 'n 5' 's 1 2' 's 2 3' 's 3 4' 's 4 5' 's 5 1'; do
      printf '%s\n' "$move" hint undo
    done
  done | "$PROGRAM" | sed -n '/^=== Dealt/,$p' > "$out"

  announcement="It can be won in $moves moves, whatever Uncle does."
  [ "$(grep -cxF "$announcement" "$out")" = 25 ] || fail "one of $which has the wrong length"

  traps=$(awk '/^=== / { deal = $0 } /^UNCLE WINS|^Psst: he has you now/ { print deal }' "$out")
  [ "$(echo "$traps" | sort -u | wc -l)" = 25 ] || fail "one of $which has no trap"

  made=$(grep '^make ' "$out" | "$PROGRAM" | sed -n '/^=== Your own/,$p')
  [ "$(echo "$made" | grep -cxF "$announcement")" = 25 ] || fail "make differs on one of $which"
}

jobs=
for first in 1 26 51 76; do
  for moves in 3 4 5 6 7; do check_deals "$moves" "$first"; done &
  jobs="$jobs $!"
done

status=0
for job in $jobs; do wait "$job" || status=1; done
exit "$status"
