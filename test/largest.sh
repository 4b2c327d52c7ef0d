#!/bin/sh
# Runs the built program, $PROGRAM, on arguments about as long as Linux allows.
set -eu

repeat() { awk -v text="$1" -v count="$2" 'BEGIN { while (count-- > 0) printf "%s", text }'; }

# Prints the moves on the line of the file `out` that begins with $1.
moves() { sed -n "s/^$1: *\(.*\)  (.* moves)\$/\1/p" out; }

# Checks that the printed moves, made one after the other, come to zero.
expect_undone() {
  moves 'To tie' > tying
  moves 'To undo' > undoing
  test -s tying
  test -s undoing
  "$PROGRAM" show $(cat tying undoing) > undone
  test "$(head -n 1 undone)" = 'Fraction: 0'
}

# These moves make a fraction with 18,000 digits in each part.
long=$(repeat T3R 43000)
"$PROGRAM" show "$long" --size 500 > out
expect_undone
"$PROGRAM" same "$long" "$(sed -n 's/^Fraction: //p' out)" > verdict
code=0
"$PROGRAM" same "$long" "${long}T" > verdict || code=$?
test "$code" = 1

# This target takes more moves than could ever be listed.
"$PROGRAM" show "$(repeat 9 130000)/7" > out
expect_undone

# With --home they're still undone, and the first person ends at the top left.
for tangle in "$long" "$(repeat 9 130000)/7"; do
  "$PROGRAM" show "$tangle" --home > out
  expect_undone
  tail -n 1 out | grep -q '^ end  *Ann .* 0$'
done

"$PROGRAM" show 1000000 --steps 1000000 > out
tail -n 1 out | grep -q '^ *end .* 0$'
test "$(tail -n 2 out | head -n 1)" = '(no more steps can be listed)'

# A session's plan between two such tangles, typed back in, reaches its goal.
printf 'goal %s\nplan\n' "$(repeat T3R 20000)$(repeat T4R 20000)" > requests
"$PROGRAM" lead "$long" --steps 0 < requests > out
moves 'To reach [^:]*' >> requests
"$PROGRAM" lead "$long" --steps 0 < requests > out
tail -n 1 out | grep -q "That's the goal"

# A long session can be taken back to its start.
{ repeat 'T\n' 100000; repeat 'back\n' 100000; } | "$PROGRAM" lead > out
test "$(wc -l < out)" = 200001
test "$(tail -n 1 out)" = "$(head -n 1 out)"
