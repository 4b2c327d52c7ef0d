#!/bin/sh
# Leads sessions of the built program, $PROGRAM, through real pipes.
set -eu

expect_exit() {
  code=0
  wait "$session" || code=$?
  test "$code" = "$1"
}

# The session is stopped if it hangs, which makes the reads below fail.
start_session() {
  timeout 20 "$PROGRAM" lead < requests > answers 2> complaints &
  session=$!
  exec 3> requests 4< answers
  expect_answer "Now 0: Ann, Ben, Cat, Dan. That's the goal."
}

expect_answer() {
  read -r answer <&4
  test "$answer" = "$1"
}

mkfifo requests answers

# Each answer comes while the input is still open, and quit doesn't wait for it to close.
start_session
echo T >&3
expect_answer 'Now 1: Ann, Cat, Ben, Dan. 2 moves to 0.'
echo hint >&3
expect_answer 'Next: rotate.'
echo quit >&3
expect_exit 0
exec 3>&- 4<&-

# An answer that nobody is left to read is lost, and that ends the session.
for request in T hint plan show; do
  start_session
  exec 4<&-
  echo "$request" >&3
  expect_exit 101
  test "$(wc -l < complaints)" = 1
  exec 3>&-
done

# A folder can't be read, which isn't the same as the end of the input.
"$PROGRAM" lead < . > out 2> complaints &
session=$!
expect_exit 2
test "$(wc -l < complaints)" = 1
